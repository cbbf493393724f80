// Reads the numbers that people type.
import big { Integer, Nat }
import ./fraction { Fraction }

const max_entry_digits = 12

pub table BadNumber | message: Str {
  unreadable        | "Write a number like 3, -2/5 or 0.75."
  zero_denominator  | "A fraction can’t have 0 on the bottom."
  too_long          | "That has too many digits. The most is {max_entry_digits}."
}

// A decimal is read exactly, so "0.1" is one tenth.
pub fn parse(text: Str) -> Fraction {
  plain = text.trim().replace("−", "-")
  if plain.strip_prefix("-") is some(rest) { return parse_unsigned(rest).negated() }
  parse_unsigned(plain.strip_prefix("+") else plain)
}

// Elimination makes numbers many times longer, so very long entries would freeze the page.
pub fn parse_entry(text: Str) -> Fraction {
  entry = parse(text)
  if entry.digits() > max_entry_digits { fail BadNumber.too_long }
  entry
}

fn parse_unsigned(text: Str) -> Fraction {
  if text.cut('/') is (top, some(bottom)) {
    return quotient(parse_digits(top.trim()), parse_digits(bottom.trim()))
  }

  (units, after_point) = text.trim().cut('.')
  decimals = after_point else ""
  quotient(parse_digits("{units}{decimals}"), Integer.from_int(10).pow(decimals.size))
}

fn parse_digits(text: Str) -> Integer {
  digits = Nat.parse_decimal(text) else fail BadNumber.unreadable
  digits.to_integer()
}

fn quotient(top: Integer, bottom: Integer) -> Fraction {
  if bottom.is_zero() { fail BadNumber.zero_denominator }
  Fraction.from_ratio(top, bottom.abs())
}
