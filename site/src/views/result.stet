// What the reduced matrix says about the system.
import ../geometry/frame { free_range }
import ../math/fraction { Fraction }
import ../math/outcome { Direction }
import ../model/answer { first_contradiction, formulas, substitutions }
import ../model/notation { number_text, unknown_names }
import ../state/desk
import ./symbols { Number, Sum, Calculation }

const no_break_space = "\u{a0}"

live names = unknown_names(desk.system.unknowns())

pub view Result() {
  <div class="panel outcome">
    match desk.outcome {
      :single(_) => <Single/>
      :family(point, directions) => <Family point={point} directions={directions}/>
      :impossible => <Impossible/>
    }
  </div>
}

view Single() {
  <div class="prose">
    <h3 class="eyebrow solved">"One solution"</h3>
    <p class="answer math"><Point/></p>
    <p class="why">"Every unknown has a pivot, so each has just one possible value."</p>
  </div>
  <div class="check"><Check/></div>
}

view Family(point: [Fraction], directions: [Direction]) {
  <div class="prose">
    <h3 class="eyebrow solved">"A family of solutions"</h3>
    <ul class="answer math">
      for unknown, formula in formulas(point, directions) key unknown {
        <li>
          <i>{@names[unknown]}</i>
          if formula is some(sum) { " = " <Sum terms={sum}/> } else { " is free" }
        </li>
      }
    </ul>
    <p class="why">
      "An unknown with no pivot can be any number, and each choice gives a solution. Try some."
    </p>
    for direction in directions key direction.free { <FreeVariable column={direction.free}/> }
  </div>
  <div class="check">
    <p class="member math"><Point/></p>
    <Check/>
  </div>
}

// The slider keeps the arrow keys, which would otherwise step through the route.
view FreeVariable(column: Size) {
  live chosen = desk.free_values.get(column) else 0

  <div class="free">
    <input
      type="range"
      aria-label="Value of {@names[column]}"
      min={-free_range}
      max={free_range}
      value={@chosen}
      on.keydown={if event.key.starts_with("Arrow") { event.stop_propagation() }}
      on.input={desk.set_free_value(column, value)}
    />
    <span class="math"><i>{@names[column]}</i> " = " <Number number={Fraction(@chosen)}/></span>
  </div>
}

view Point() {
  values = desk.solution else panic("this is drawn only for a system that has a solution")

  "(" <i>{@names.join(", ")}</i> ") ="
  for i, number in values key i {
    " "
    <span class="unbroken">
      if i == 0 { "(" }
      <Number number={number}/>
      if i == values.size - 1 { ")" } else { "," }
    </span>
  }
}

view Check() {
  values = desk.solution else panic("this is drawn only for a system that has a solution")

  <p class="why">"Put back in the original equations:"</p>
  <ul class="substitutions math">
    for i, line in substitutions(desk.system, values) key i {
      <li>
        "{line.text().replace("− ", "−{no_break_space}")} "
        <span class={if line.holds() { "solved" } else { "wrong" }}>
          {line.mark()}
        </span>
      </li>
    }
  </ul>
}

view Impossible() {
  found = first_contradiction(desk.book.route()) else panic("an impossible system has one")

  <div class="prose">
    <h3 class="eyebrow impossible">"No solution"</h3>
    <p class="answer math">
      "0 = " <span class="unbroken"><Number number={found.constant}/></span>
    </p>
    <p class="why">
      if found.step == 0 {
        "Row {found.row + 1} said this as it was entered, and no values can make it true."
      } else {
        "Row {found.row + 1} came to say this at step {found.step}. It’s a sum of multiples of "
        "the original rows, so anything that solved them would have to make it true."
      }
    </p>
    if not found.constant.is_one() {
      constant = number_text(found.constant)
      <p class="why difference">
        "The matrix now shows 0 = 1 because later moves reduced the last column too, and made its "
        "pivot 1. It’s the same contradiction: divide both sides of 0 = {constant} by {constant}."
      </p>
    }
  </div>
  if found.step > 0 {
    <div class="check">
      <p class="why">"Traced to the original rows:"</p>
      <Calculation lines={found.lines}/>
    </div>
  }
}
