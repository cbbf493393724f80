// Reads the numbers that people type.
import big { Integer, Nat }
import ./fraction { Fraction }

const max_entry_digits = 12
const max_digits = 5_000

pub table BadNumber | message: Str {
  unreadable        | "Write a number like 3, -2/5 or 0.75."
  zero_denominator  | "A fraction can’t have 0 on the bottom."
  too_long          | "That has too many digits. The most is {max_entry_digits}."
  far_too_long      | "That has too many digits. The most is {max_digits.with_commas()}."
}

// A decimal is read exactly, so "0.1" is one tenth. Word processors turn a minus into an en dash.
pub fn parse(text: Str) -> Fraction {
  plain = text.trim().replace("−", "-").replace("–", "-")
  if plain.strip_prefix("-") is some(rest) { return parse_unsigned(rest).negated() }
  parse_unsigned(plain.strip_prefix("+") else plain)
}

// Elimination makes numbers many times longer, so very long entries would freeze the page.
pub fn parse_entry(text: Str) -> Fraction {
  entry = parse(text) catch :far_too_long { fail BadNumber.too_long }
  if entry.digits() > max_entry_digits { fail BadNumber.too_long }
  entry
}

fn parse_unsigned(text: Str) -> Fraction {
  if text.cut('/') is (top, some(bottom)) {
    return quotient(parse_digits(top.trim()), parse_digits(bottom.trim()))
  }

  (units, after_point) = text.trim().cut('.')
  decimals = after_point else ""

  // A link has the decimal as a fraction, so the power of ten is held to the same limit.
  quotient(parse_digits("{units}{decimals}"), parse_digits("1{"0".repeat(decimals.size)}"))
}

fn parse_digits(text: Str) -> Integer {
  if text.size > max_digits { fail BadNumber.far_too_long }
  digits = Nat.parse_decimal(text, max_digits: max_digits) else fail BadNumber.unreadable
  digits.to_integer()
}

fn quotient(top: Integer, bottom: Integer) -> Fraction {
  if bottom.is_zero() { fail BadNumber.zero_denominator }
  Fraction.from_ratio(top, bottom.abs())
}
