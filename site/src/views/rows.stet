// The matrix that's being worked on.
import icons { Icon }
import ../desk
import ../model/notation { row_name }
import ./tableau { Tableau, TableauRow, marks_before }

pub view Rows() {
  live marks = marks_before(desk.book.next_step())

  <div class="rows">
    // A new key starts the rows' animations again.
    <Tableau key={desk.book.position} matrix={desk.matrix}>
      for row, origin in desk.origins key row {
        <TableauRow
          matrix={desk.matrix}
          row={row}
          origin={origin}
          marks={@marks}
          class="live-row"
          class.rewritten={desk.just_made?.target() == row}
          class.swapped={distance_swapped(row) != 0}
          style.--distance={distance_swapped(row)}
        >
          <span class="handle math"><i>{row_name(row)}</i></span>
        </TableauRow>
      }
    </Tableau>
    <p class="invitation">
      <button class="small pill" on.click={desk.take_over()}>
        <Icon name={icons.pencil}/>"Make my own move"
      </button>
    </p>
  </div>
}

// How many rows further down this one was, before the move that's just been made.
fn distance_swapped(row: Size) -> Int {
  match desk.just_made {
    some(:swap(first, second)) if row == first => Int(second) - first
    some(:swap(first, second)) if row == second => Int(first) - second
    else => 0
  }
}
