// The move that the student is setting up in the form.
import ../model/draft { Draft, Kind }
import ../model/suggestion { Suggestion }
import ./desk

pub live draft: Draft? = if desk.mode is :drafting(begun) { begun } else { none }

// Opens the form on this move. If it has that one already, its factors are left alone.
pub fn propose(kind: Kind, source: Size, target: Size) {
  is_under_way =
    @draft is some(begun) and (begun.kind, begun.source, begun.target) == (kind, source, target)
  if not is_under_way {
    desk.interrupt()
    desk.set_mode(:drafting(Draft(desk.matrix, kind, source, target)))
  }

  Window.focus("make-move")
}

// A Multiply has no row to use, but the student can go on to a kind of move that has. That should
// be a different row, so it starts as the next one, or the top one after the last.
pub fn propose_to_multiply(row: Size) { propose(:scale, (row + 1) % desk.matrix.height(), row) }

pub fn take_over() {
  match @draft {
    some(begun) => propose(begun.kind, begun.source, begun.target)
    none if desk.matrix.height() == 1 => propose_to_multiply(0)
    none => propose(:add, 0, 1)
  }
}

pub fn choose_rows(source: Size, target: Size) {
  change(@draft?.with_rows(desk.matrix, source, target))
}

pub fn set_own_factor(text: Str) { change(@draft?.with_own_factor(text)) }

pub fn set_factor(text: Str) { change(@draft?.with_factor(text)) }

pub fn take_suggestion(way: Suggestion) { change(@draft?.with_suggestion(desk.matrix, way)) }

pub fn confirm() {
  if @draft?.legality(desk.matrix) is some(:legal(move)) { desk.make_move(move) }
}

fn change(changed: Draft?) {
  if changed is some(next) { desk.set_mode(:drafting(next)) }
}
