// Whatever puts the student's work away, and the Undo that brings it back.
import widgets/toasts
import ../math/matrix { Matrix }
import ../model/examples { Example }
import ../model/notebook { Notebook }
import ./desk

pub fn open(start: Matrix) { put_away_for(Notebook(start)) }

pub fn erase(attempt: Size) {
  offer_undo("Route {attempt} was erased.", desk.book)
  var without = copy desk.book
  without.erase(attempt)
  desk.turn_to(without)
}

fn put_away_for(next: Notebook) {
  earlier = copy desk.book
  desk.turn_to(next)
  was_entered = not Example.all.any(example => example.system() == earlier.system())
  if earlier.attempts.size > 1 {
    offer_undo("Your routes were put away.", earlier)
  } else if was_entered and earlier.system() != next.system() {
    offer_undo("Your last system was put away.", earlier)
  }
}

action offer_undo(notice: Text, earlier: Notebook) {
  restart if running

  if await toasts.show_with_button(notice, "Undo") { bring_back(earlier) }
}

// The student may have done more since Undo was offered, and that mustn't be lost either.
fn bring_back(earlier: Notebook) {
  later = desk.book
  if earlier.system() == later.system() {
    var both = copy earlier
    both.take_in(later)
    desk.turn_to(both)
  } else {
    put_away_for(earlier)
  }
}
