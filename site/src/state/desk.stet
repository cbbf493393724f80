// The page's state, and everything that can be done to it.
import ../math/move { Move }
import ../math/route { Route }
import ../math/trace
import ../model/answer { solution_with }
import ../model/draft { Draft, Kind }
import ../model/notebook { Notebook }
import ../model/suggestion { Suggestion }
import ./address
import ./findings

const time_per_step = 1800ms

pub var book = address.first_notebook()
pub var is_playing = false
pub var draft: Draft? = none

// The move to animate. There's none after a jump or a rewind.
pub var just_made: Move? = none

// The values that are being tried for a family's free variables, by column.
pub var free_values = Map<Int, Int>()

pub live system = @book.system()
pub live outcome = @book.outcome()
pub live solution = solution_with(@outcome, @free_values)
pub live route = @book.route()
pub live matrix = @book.matrix()
pub live origins = trace.origins(@route, @book.position)

pub fn follow(begun: Route) {
  interrupt()
  @book.follow(begun)
  address.save(@book)
}

pub fn set_free_value(column: Size, value: Int) { @free_values[column] = value }

pub fn go_to(attempt: Size, position: Int) {
  interrupt()
  @book.go_to(attempt, position)
  address.save(@book)
}

pub fn rewind_to(position: Int) { go_to(@book.chosen, position) }

pub fn finish() { go_to(@book.chosen, @book.length()) }

pub fn step_back() { rewind_to(@book.position - 1) }

pub fn step_forward() {
  interrupt()
  advance()
}

// Playing from the end starts again from the beginning.
pub fn toggle_playing() {
  was_playing = @is_playing
  interrupt()
  if was_playing { return }
  if @book.is_at_end() { rewind_to(0) } else { advance() }
  @is_playing = not @book.is_at_end()
}

pub fn pause() { @is_playing = false }

task play_on {
  run while @is_playing

  loop {
    await sleep(time_per_step)
    advance()
    @is_playing = not @book.is_at_end()
  }
}

fn advance() {
  @just_made = @book.next_step()?.move
  @book.go_to(@book.chosen, @book.position + 1)
  address.save(@book)
}

pub fn propose(kind: Kind, source: Size, target: Size) {
  is_under_way =
    @draft is some(begun) and (begun.kind, begun.source, begun.target) == (kind, source, target)
  if not is_under_way {
    interrupt()
    @draft = Draft(@matrix, kind, source, target)
  }

  Window.focus("make-move")
}

// A Multiply has no row to use, but the student can go on to a kind of move that has. That should
// be a different row, so it starts as the next one, or the top one after the last.
pub fn propose_to_multiply(row: Size) { propose(:scale, (row + 1) % @matrix.height(), row) }

pub fn take_over() {
  match @draft {
    some(begun) => propose(begun.kind, begun.source, begun.target)
    none if @matrix.height() == 1 => propose_to_multiply(0)
    none => propose(:add, 0, 1)
  }
}

pub fn choose_rows(source: Size, target: Size) {
  @draft = @draft?.with_rows(@matrix, source, target)
}

pub fn set_own_factor(text: Str) { @draft = @draft?.with_own_factor(text) }

pub fn set_factor(text: Str) { @draft = @draft?.with_factor(text) }

pub fn take_suggestion(way: Suggestion) { @draft = @draft?.with_suggestion(@matrix, way) }

pub fn play_draft() {
  some(:legal(move)) = @draft?.legality(@matrix) else return
  interrupt()
  @book.play(move)
  @just_made = move
  address.save(@book)
}

// Stops the method, and drops any move that's half made.
pub fn interrupt() {
  @draft = none
  @is_playing = false
  @just_made = none
}

// Replaces the notebook in a way that the browser's Back button undoes.
pub fn turn_to(next: Notebook) {
  show(next)
  address.save_as_new(@book)
}

task follow_address {
  restart on address.text

  if address.other_than(@book) is some(linked) { show(linked) }
}

fn show(next: Notebook) {
  interrupt()
  @book = next
  @free_values = Map()
  findings.put_away()
}
