// The dialog in which a student enters a system.
import browser
import icons { Icon }
import widgets/dialog
import ../model/grid { BadCell, Grid, Side, max_side, right_side }
import ../model/notation { unknown_names }
import ../state/desk
import ../state/undo

// Escape is easy to press by mistake, so what had been typed is kept for the next time.
var set_aside: Grid? = none

pub view Editor(on.close) {
  var typed = @set_aside else Grid.from_system(desk.system)

  // Half-typed numbers such as "-" aren't complained about until the form has been sent.
  var was_sent = false
  live problem: BadCell? = if @was_sent { @typed.first_problem() } else { none }

  fn send() {
    @was_sent = true
    system = @typed.system() catch bad {
      Window.focus("cell-{bad.row}-{bad.place}")
      return
    }

    undo.open(system)
    close(none)
  }

  fn escape() {
    close(if @typed == Grid.from_system(desk.system) { none } else { @typed })
  }

  fn close(kept: Grid?) {
    @set_aside = kept
    on.close()
  }

  <dialog.AlertDialog class="form-dialog" aria-label="Enter a system" on.close={escape()}>
    <form on.submit={send()}>
      <h2>"Enter a system"</h2>
      <div class="row">
        <Stepper noun="equation" count={edit @typed.equations}/>
        <Stepper noun="unknown" count={edit @typed.unknowns}/>
      </div>
      <Cells typed={edit @typed} problem={@problem}/>
      if @problem is some(bad) {
        <p class="danger" role="alert">"{cell_name(@typed, bad.row, bad.place)}: {bad.message}"</p>
      } else {
        <p class="why">"Use whole numbers, fractions like -2/5, or decimals. A blank is 0."</p>
      }
      <footer>
        <button
          type="button"
          class="ghost"
          on.click={@typed = Grid.blank(@typed.equations, @typed.unknowns)}
        >
          "Clear"
        </button>
        <button
          type="button"
          class="ghost random"
          on.click={@typed = Grid.random(@typed.equations, @typed.unknowns)}
        >
          <Icon name={icons.dices}/>"Random"
        </button>
        <button type="button" on.click={close(none)}>"Cancel"</button>
        <button class="primary">"Reduce it"</button>
      </footer>
    </form>
  </dialog.AlertDialog>
}

view Stepper(noun: Str, edit count: Side) {
  <div class="stepper">
    <button
      type="button"
      class="icon small"
      aria-label="Fewer {noun}s"
      disabled={@count == 1}
      on.click={@count -= 1}
    >
      <Icon name={icons.minus}/>
    </button>
    <span>{@count.with_noun(noun, "{noun}s")}</span>
    <button
      type="button"
      class="icon small"
      aria-label="More {noun}s"
      disabled={@count == max_side}
      on.click={@count += 1}
    >
      <Icon name={icons.plus}/>
    </button>
  </div>
}

view Cells(edit typed: Grid, problem: BadCell?) {
  live names = unknown_names(@typed.unknowns)

  <div class="scroller">
    for row in 0..@typed.equations {
      <div class="cells math">
        for place in @typed.places() {
          if place == right_side { "=" } else if place > 0 { "+" }
          <input
            id="cell-{row}-{place}"
            aria-label={cell_name(@typed, row, place)}
            aria-invalid={problem is some(bad) and bad.row == row and bad.place == place}
            autocomplete="off"
            autofocus={row == 0 and place == 0}
            placeholder="0"
            on.focus={select_focused_text()}
            value={edit @typed.cells[row][place]}
          />
          if @names.get(place) is some(name) { <i>{name}</i> }
        }
      </div>
    }
  </div>
}

// So typing in a cell replaces the number that was there.
fn select_focused_text() {
  if document.active_element?.as<HTMLInputElement>() is some(field) { field.select() }
}

fn cell_name(typed: Grid, row: Int, place: Int) -> Text {
  "Row {row + 1}, {unknown_names(typed.unknowns).get(place) else "right side"}"
}
