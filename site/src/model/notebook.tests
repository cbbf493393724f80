import ../math/fraction { Fraction }
import ../math/helpers { matrix_of, text_of }
import ../math/move { Refusal }

// The method takes four steps on this.
fn fresh() -> Notebook { Notebook(matrix_of("3 1 5; 1 1 3")) }

test "rewinding keeps what was written, and stops at the ends" {
  var book = fresh()
  book.go_to(0, 99)
  expect book.position == 4 and text_of(book.matrix()) == "1 0 1; 0 1 2"
  book.go_to(0, -1)
  expect book.position == 0 and book.attempts[0].written == 4
}

test "moves made one after another share a route, even with the method's steps between" {
  var book = fresh()
  book.play(:add(1, 0, Fraction(-1)))
  book.go_to(1, 2)
  book.play(:scale(0, Fraction(5)))
  expect book.attempts.size == 2 and book.position == 3
  expect text_of(book.matrix()) == "5 5 15; 2 0 2"
}

test "a different move after a rewind starts a new route, but the same move doesn't" {
  var book = fresh()
  for factor in [2, 3, 2] {
    book.go_to(book.chosen, 0)
    book.play(:scale(0, Fraction(factor)))
  }

  expect book.attempts.size == 3 and book.chosen == 1
}

test "a move after the end is undone by the method" {
  var book = fresh()
  book.go_to(0, 4)
  book.play(:swap(0, 1))
  expect book.length() == 6 and book.attempts[0].route.steps.size == 4
}

test "multiplying a row by zero is refused" {
  var book = fresh()
  expect book.play(:scale(0, Fraction(0))) fails Refusal.zero_factor
  expect book == fresh()
}

test "erasing another route keeps the place, and erasing this one goes back to the start" {
  var book = fresh()
  book.play(:scale(0, Fraction(2)))
  book.go_to(1, 0)
  book.play(:scale(0, Fraction(3)))
  book.erase(1)
  expect book.chosen == 1 and text_of(book.matrix()) == "9 3 15; 1 1 3"
  book.erase(1)
  expect book == fresh()
}

test "erasing a later route keeps the place" {
  var book = fresh()
  book.play(:scale(0, Fraction(2)))
  book.go_to(1, 0)
  book.play(:scale(0, Fraction(3)))
  book.go_to(1, 1)
  book.erase(2)
  expect book.attempts.size == 2 and text_of(book.matrix()) == "6 2 10; 1 1 3"
}

test "a replay that's refused partway adds nothing" {
  var book = fresh()
  turns = [
    Turn { position: 0, move: :swap(0, 1) },
    Turn { position: 2, move: :scale(0, Fraction(0)) },
  ]
  expect book.replay(turns, 3) fails Refusal.zero_factor
  expect book == fresh()
}

test "a route that's followed joins the others once, and keeps what's been written of it" {
  var book = fresh(), begun = Route(fresh().system())
  begun.push(:scale(0, Fraction(2)), :student)
  book.play(:swap(0, 1))
  earlier = copy book.attempts
  book.follow(begun)
  book.go_to(2, 3)
  book.go_to(1, 1)
  book.follow(begun)
  expect book.attempts.size == 3 and book.attempts[..2] == earlier
  expect (book.chosen, book.position) == (2, 1) and book.attempts[2].written == 3
}

test "following the moves that were played, or no moves, adds no route" {
  var book = fresh()
  book.play(:swap(0, 1))
  count = each(0, 1)
  book.follow(book.route().up_to(count))
  expect book.attempts.size == 2 and book.chosen == count and book.position == count
}

// Every move on three rows whose factors are 1 or −1, and which changes something.
fn small_moves() -> List<Move> {
  var moves = List<Move>()
  signs = [Fraction(1), Fraction(-1)]
  for target in 0..3 {
    moves.push(:scale(target, Fraction(-1)))
    for source in 0..3 {
      if source == target { continue }
      moves.push(:swap(source, target))
      for factor in signs {
        moves.push(:add(source, target, factor))
        for own_factor in signs { moves.push(:combine(source, target, own_factor, factor)) }
      }
    }
  }

  moves
}

type Arrival = played | checked | undone

// These rows are independent, so two moves make the same matrix only if they always would.
test "two moves share a route just when they do the same thing, however the second arrives" {
  arrival = each(Arrival.all)
  blank = Notebook(matrix_of("1 0 0; 0 1 0; 0 0 1"))
  for first in small_moves() {
    for second in small_moves() {
      var book = copy blank, other = copy blank
      book.play(first)
      other.play(second)
      is_same = book.matrix() == other.matrix()
      book.go_to(1, 0)
      match arrival {
        :played => book.play(second)
        :checked => book.follow(other.route().up_to(1))
        :undone => book.take_in(other)
      }

      expect book.attempts.size == if is_same { 2 } else { 3 }
      expect book.attempts[1].route.steps[0].move == first
      if arrival != :undone {
        expect book.chosen == book.attempts.size - 1 and book.position == 1
      }
    }
  }
}

test "the student's route stands apart from the method's, even with the same moves" {
  var book = fresh()
  book.play(each(Move.swap(0, 1), Move.swap(1, 0)))
  expect book.chosen == 1 and book.route().matrices == book.attempts[0].route.matrices
}
