// The matrix that's being worked on, whose rows can be dragged onto each other.
import icons { Icon }
import page
import ../model/notation { row_name }
import ../state/desk
import ../state/drafting
import ../state/playing
import ./symbols { width_in_ems }
import ./tableau { Marks, Tableau, TableauRow, marks_before }

// A press that wanders fewer pixels than this is still a click.
const click_slack = 6.0

data Grip {
  row: Size,
  pointer: Int,
  start: (F64, F64),
  is_dragging: Bool = false,
  offset: F64 = 0.0,
  over: Size? = none,
}

var grip: Grip? = none

// A key can change the matrix in the middle of a drag.
task let_go_when_rows_change {
  restart on desk.matrix, desk.book.position

  @grip = none
}

task let_go_on_escape {
  run while @grip is not none

  await Window.wait_for_key("Escape")
  @grip = none
}

pub view Rows() {
  live widest = desk.route.matrices.map(width_in_ems).max() else 1
  live marks = if drafting.draft is none { marks_before(desk.book.next_step()) } else { Marks {} }

  <div class="rows" style.--ems={@widest}>
    // A new key starts the rows' animations again.
    <Tableau key={desk.book.position} matrix={desk.matrix}>
      for row, origin in desk.origins key row {
        <LiveRow row={row} origin={origin} marks={@marks}/>
      }
    </Tableau>
    <p class="invitation">
      <span class="hint">
        if @grip is some(held) and held.over is some(target) {
          "Let go to use row {held.row + 1} on row {target + 1}."
        } else {
          "Drag a row onto another, or click one to multiply it."
        }
      </span>
      <button class="small pill" on.click={drafting.take_over()}>
        <Icon name={icons.pencil}/>"Make my own move"
      </button>
    </p>
  </div>
}

view LiveRow(row: Size, origin: Int, marks: Marks) {
  live is_dragged = @grip is some(held) and held.row == row and held.is_dragging
  live is_target = if @grip is some(held) {
    held.over == row
  } else {
    drafting.draft?.target == row
  }

  <TableauRow
    matrix={desk.matrix}
    row={row}
    origin={origin}
    marks={marks}
    id="row-{row + 1}"
    class="live-row"
    class.dragged={@is_dragged}
    class.target={@is_target}
    class.rewritten={desk.just_made?.target() == row}
    class.swapped={distance_swapped(row) != 0}
    style.--distance={distance_swapped(row)}
    style.--offset="{@grip?.offset else 0.0}px"
    on.pointerdown={pick_up(row, event)}
    on.pointermove={carry(event)}
    on.pointerup={put_down(event)}
    on.pointercancel={if @grip?.pointer == event.id { @grip = none }}
    // A browser follows a tap with a click on whatever is under the finger by then, and opening the
    // form may have scrolled a button there.
    on.touchend={event.prevent_default()}
  >
    <span class="handle math"><Icon name={icons.grip_vertical}/><i>{row_name(row)}</i></span>
  </TableauRow>
}

fn pick_up(row: Size, event: PointerEvent) {
  is_second_finger = @grip is some(held) and held.pointer != event.id
  if event.button != 0 or is_second_finger { return }
  playing.pause()
  @grip = Grip { row, pointer: event.id, start: (event.client_x, event.client_y) }
}

fn carry(event: PointerEvent) {
  held = @grip else return
  if held.pointer != event.id { return }
  (across, down) = (event.client_x - held.start.0, event.client_y - held.start.1)
  @grip = Grip {
    ..held,
    is_dragging: held.is_dragging or across.abs() + down.abs() > click_slack,
    offset: down.clamp(
      -F64(held.row) * event.height,
      F64(desk.matrix.height() - 1 - held.row) * event.height,
    ),
    over: row_under(event, held.row),
  }
}

fn put_down(event: PointerEvent) {
  held = @grip else return
  if held.pointer != event.id { return }
  @grip = none
  if held.over is some(target) {
    drafting.propose(:add, held.row, target)
  } else if not held.is_dragging {
    drafting.propose_to_multiply(held.row)
  }
}

fn row_under(event: PointerEvent, carried: Size) -> Size? {
  for row in 0..desk.matrix.height() {
    box = page.rect("#row-{row + 1}") else continue
    is_inside =
      box.x <= event.client_x < box.x + box.width and box.y <= event.client_y < box.y + box.height
    if is_inside and row != carried { return row }
  }

  none
}

// How many rows further down this one was, before the move that's just been made.
fn distance_swapped(row: Size) -> Int {
  match desk.just_made {
    some(:swap(first, second)) if row == first => Int(second) - first
    some(:swap(first, second)) if row == second => Int(first) - second
    else => 0
  }
}
