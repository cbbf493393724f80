// The written record of the chosen route, which the page heads "Working". Each move is beside the
// equations that it led to.
import icons { Icon }
import ../math/route { Step }
import ../math/trace { origins }
import ../model/notation { row_name }
import ../state/desk
import ./account { Account }
import ./tableau { Tableau, TableauRow, marks_after }

live written = desk.book.attempts[desk.book.chosen].written

pub view Journal() {
  <section class="sheet journal" aria-label="Working">
    <header><h2>"Working"</h2></header>
    <ol>
      for position in 0..=@written { <Entry position={position}/> }
    </ol>
    if @written < desk.book.length() {
      <p class="unwritten why">"Each move is written here as it’s made."</p>
    }
  </section>
}

view Entry(position: Size) {
  live step: Step? = desk.route.steps[..position].last()
  live matrix = desk.route.matrices[position]

  <li class.current={position == desk.book.position}>
    <span class="count math">"{position}"</span>
    <div class="prose">
      if @step is some(made) {
        <Account
          heading={if made.author == :student { "You" } else { "The method" }}
          step={made}
          before={desk.route.matrices[position - 1]}
        />
      } else {
        <h3 class="eyebrow">"The original rows"</h3>
        <p class="why">"Each row is an equation, with its right side after the bar."</p>
      }
    </div>
    <div class="rows-after">
      <Tableau matrix={@matrix}>
        for row, origin in origins(desk.route, position) key row {
          <TableauRow
            matrix={@matrix}
            row={row}
            origin={origin}
            marks={marks_after(@step)}
            class="written-row"
            class.changed={@step?.move.changes(row) else false}
          >
            <i class="name math">{row_name(row)}</i>
          </TableauRow>
        }
      </Tableau>
    </div>
    <button
      class="ghost small"
      aria-label="Return to step {position}"
      on.click={
        desk.rewind_to(position)
        Window.scroll_into_view("bench")
      }
    >
      <Icon name={icons.undo_2}/>"Return here"
    </button>
  </li>
}
