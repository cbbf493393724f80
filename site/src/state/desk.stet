// The open notebook, and the ways to move about in it. Each change is saved in the address.
import ../math/move { Move }
import ../math/route { Route }
import ../math/trace
import ../model/answer { solution_with }
import ../model/draft { Draft }
import ../model/notebook { Notebook }
import ./address
import ./findings

// Starting to play drops a move that's half made, and starting a move stops the playing.
pub type Mode = idle | playing | drafting(Draft)

pub var book = address.first_notebook()
pub var mode = Mode.idle

// The move to animate. There's none after a jump or a rewind.
pub var just_made: Move? = none

// The values that are being tried for a family's free variables, by column.
pub var free_values = Map<Int, Int>()

pub live system = @book.system()
pub live outcome = @book.outcome()
pub live solution = solution_with(@outcome, @free_values)
pub live route = @book.route()
pub live matrix = @book.matrix()
pub live origins = trace.origins(@route, @book.position)

pub fn set_mode(next: Mode) { @mode = next }

// Stops the method, and drops any move that's half made.
pub fn interrupt() {
  @mode = :idle
  @just_made = none
}

pub fn set_free_value(column: Size, value: Int) { @free_values[column] = value }

pub fn go_to(attempt: Size, position: Int) {
  interrupt()
  @book.go_to(attempt, position)
  address.save(@book)
}

pub fn rewind_to(position: Int) { go_to(@book.chosen, position) }

pub fn finish() { go_to(@book.chosen, @book.length()) }

pub fn step_back() { rewind_to(@book.position - 1) }

pub fn step_forward() {
  interrupt()
  advance()
}

// Takes the next step, and leaves the mode as it is.
pub fn advance() {
  @just_made = @book.next_step()?.move
  @book.go_to(@book.chosen, @book.position + 1)
  address.save(@book)
}

pub fn make_move(move: Move) {
  interrupt()
  @book.play(move)
  @just_made = move
  address.save(@book)
}

pub fn follow(begun: Route) {
  interrupt()
  @book.follow(begun)
  address.save(@book)
}

// Replaces the notebook in a way that the browser's Back button undoes.
pub fn turn_to(next: Notebook) {
  show(next)
  address.save_as_new(@book)
}

task follow_address {
  restart on address.text

  if address.other_than(@book) is some(linked) { show(linked) }
}

fn show(next: Notebook) {
  interrupt()
  @book = next
  @free_values = Map()
  findings.put_away()
}
