import tasks
import ../math/fraction { Fraction }
import ../math/helpers { Index, Mix, Sample, long_system, matrix_of, text_of }
import ./review { Review }

type Position = Int where 0 <= it <= 40

type Deed = visit(Index, Position) | finish | play(Mix) | add_long(Index, Index) | erase

test "any notebook reads back from its link" (sample: Sample, deeds: [Deed; 13]) {
  var book = Notebook(sample.matrix())
  (third, height) = (Fraction(3).reciprocal(), sample.height)
  for deed in deeds {
    match deed {
      :visit(attempt, position) => book.go_to(attempt % book.attempts.size, position)
      :finish => book.go_to(book.chosen, book.length())
      :play(mix) => try_move(edit book, mix.move(height, unit: third))
      :add_long(source, target) => {
        // Like a factor that the page suggests, this can be far longer than an entry may be.
        factor = book.matrix().rows[target % height][sample.unknowns]
        try_move(edit book, :add(source % height, target % height, factor))
      }
      :erase => if book.attempts.size > 1 { book.erase(1) }
    }
  }

  expect decode(encode(book)) == book
}

fn try_move(edit book: Notebook, move: Move) {
  if move.refusal(book.system().height()) is none { book.play(move) }
}

test "the example in the comment is a swap after one of the method's steps" {
  book = try decode("2_3_7~4_-1_2.1_2.1.2~1_swap_0_1")
  expect text_of(book.matrix()) == "4 -1 2; 1 3/2 7/2"
  expect (book.chosen, book.position, book.length()) == (1, 2, 6)
}

test "a Combine has its own factor first" {
  book = try decode("2_3_7~3_-1_5.1_1.0.1~0_combine_0_1_2_-3")
  expect text_of(book.matrix()) == "2 3 7; 0 -11 -11"
}

test "a link can't bring in a Combine that would be refused" {
  rest = each("0_1_0_1", "0_1_2_0", "1_1_1_-1", "0_2_2_-3", "0_1_2", "0_1_2_-")
  expect decode("2_3_7~3_-1_5.1_1.0.1~0_combine_{rest}") is none
}

test "a link that's damaged or breaks a rule is refused" {
  expect decode(
    each(
      "",
      "..",
      "5.0_0.0",
      "1_2~3.0_0.0",
      "1_2_3_4_5_6_7_8.0_0.0",
      "1_1/0.0_0.0",
      "1_2.1_0.0",
      "1_2.0_0.0.1",
      "1_2.0_0.0.1~0_scale_0_0",
      "1_2.0_0.0.1~0_add_0_0_-1",
      "1_2.0_0.0.1~0_swap_0_1",
      "1_2.0_0.0.1~9_scale_0_2",
      "1_2.0_0.0.1~0_halve_0",
      "1_2.0.0",
      "1_2.0_x.0",
      "1_2.0_-1.0",
      "1_2~1_2~1_2~1_2~1_2~1_2~1_2.0_0.0",
      "1_1000000000000.0_0.0",
    )
  ) is none
}

test "a link whose moves are out of order is refused, and doesn't open with some of them gone" {
  expect decode("2_3_7~4_-1_2.1_3.1.3~2_swap_0_1~3_scale_0_5") is not none
  expect decode("2_3_7~4_-1_2.1_3.1.3~2_swap_0_1~{each(0, 2)}_scale_0_5") is none
}

// Opens a link to one of the largest systems. At each of these steps of the method's, the student
// swapped two rows and swapped them back.
fn expect_to_open_quickly(stops: [Int]) {
  plain = Notebook(long_system(6, 6, 3))
  var text = "{encode(plain)}.0"
  for done, stop in stops.sorted() {
    position = min(stop, plain.length()) + 2 * done
    text.add("~{position}_swap_0_1~{position + 1}_swap_0_1")
  }

  // In a test this is counted work, and not the machine's time. Reducing the system takes 8 ms.
  book = tasks.isolated(limits: tasks.Limits { cpu: :total(80ms) }, () => decode(text))
  expect book?.attempts[1].route.steps.size == plain.length() + 2 * stops.size
}

test "a link with forty moves doesn't have its system reduced forty times" {
  expect_to_open_quickly([0; 20])
}

test "forty moves are quick to open, wherever on the route they were made" (stops: [Position; 20]) {
  expect_to_open_quickly(stops.map(stop => Int(stop)))
}

test "a factor at the limit on digits is refused, or else its link opens" {
  places = each(4_999, 5_000)
  factor = numerals.parse(".{"1".pad_start(places, fill: '0')}") catch _ {
    expect places == 5_000
    return
  }

  var book = Notebook(matrix_of("1 1"))
  book.play(:scale(0, factor))
  expect decode(encode(book)) == book
}

// Six equations in five unknowns can lead to six unrelated ones, which takes the longest factors.
test "the longest moves that the page fills in fit in a link" {
  independent = List
    .filled_by(20, seed => long_system(6, 5, seed))
    .filter(system => Notebook(system).route().end().rows[5][5].is_one())
  review = Review(independent[..3])
  var book = Notebook(independent[0])
  book.follow(review.route)
  expect review.filled_in == [2, 3] and decode(encode(book)) == book
}
