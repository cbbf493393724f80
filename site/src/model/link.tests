import ../math/fraction { Fraction }
import ../math/helpers { Sample, Small, text_of }

type Index = Int where 0 <= it <= 3

type Deed =
  | visit(Index, Index)
  | finish
  | swap(Index, Index)
  | scale(Index, Small)
  | add(Index, Index, Small)
  | erase

test "any notebook reads back from its link" (sample: Sample, deeds: [Deed; 8]) {
  var book = Notebook(sample.matrix())
  third = Fraction(3).reciprocal()
  for deed in deeds {
    match deed {
      :visit(attempt, position) => book.go_to(attempt % book.attempts.size, position)
      :finish => book.go_to(book.chosen, book.length())
      :swap(first, second) => try_move(edit book, :swap(first, second))
      :scale(row, factor) => try_move(edit book, :scale(row, third.times(Fraction(factor))))
      :add(source, target, factor) => try_move(edit book, :add(source, target, Fraction(factor)))
      :erase => if book.attempts.size > 1 { book.erase(1) }
    }
  }

  expect decode(encode(book)) == book
}

fn try_move(edit book: Notebook, move: Move) {
  if move.refusal(book.system().height()) is none { book.play(move) }
}

test "the example in the comment is a swap after one of the method's steps" {
  book = try decode("2_3_7~4_-1_2.1_2.1.2~1_swap_0_1")
  expect text_of(book.matrix()) == "4 -1 2; 1 3/2 7/2"
}

test "a link that's damaged or breaks a rule is refused" {
  expect decode(
    each(
      "",
      "..",
      "5.0_0.0",
      "1_2~3.0_0.0",
      "1_2_3_4_5_6_7_8.0_0.0",
      "1_1/0.0_0.0",
      "1_2.1_0.0",
      "1_2.0_0.0.1",
      "1_2.0_0.0.1~0_scale_0_0",
      "1_2.0_0.0.1~0_add_0_0_-1",
      "1_2.0_0.0.1~0_swap_0_1",
      "1_2.0_0.0.1~9_scale_0_2",
    )
  ) is none
}
