// What "Check my working" found.
import icons { Icon }
import ../math/matrix { Matrix }
import ../model/answer { substitutions }
import ../model/notation { number_text, row_name }
import ../model/review { Review, Slip }
import ../state/desk
import ../state/findings
import ./tableau { Marks, Tableau, TableauRow }

pub view Verdict(review: Review, moves_left: Int) {
  live right = review.stops.size

  <section id="verdict" class="sheet verdict" aria-labelledby="verdict-title" tabindex="-1">
    <header>
      <h2 id="verdict-title">
        match @right {
          _ if review.slip is not none => "The slip is in matrix {@right + 1}"
          1 => "There’s only the system so far"
          2 => "Both matrices are right"
          else => "All {@right} matrices are right"
        }
      </h2>
      <button
        class="ghost small icon"
        aria-label="Put the verdict away"
        on.click={findings.put_away()}
      >
        <Icon name={icons.x}/>
      </button>
    </header>
    <div class="findings">
      if review.slip is some(slip) {
        <div class="pair">
          <Copied number={@right} matrix={slip.before} marked={[]}/>
          <Copied number={@right + 1} matrix={slip.after} marked={slip.marked}/>
        </div>
        <Explanation slip={slip} number={@right + 1}/>
      } else if moves_left == 0 {
        <p>"Your last matrix is fully reduced."</p>
      } else {
        <p>
          "From your last matrix, the method needs {moves_left.with_noun("more move", "more moves")}."
        </p>
      }
      if not review.filled_in.is_empty() {
        <p class="why">
          "The page filled in the moves that lead to {matrices_named(review.filled_in)}. "
          "They may not be the ones that you made."
        </p>
      }
    </div>
  </section>
}

view Copied(number: Int, matrix: Matrix, marked: [Size]) {
  <div class="copied">
    <h3 class="eyebrow yours">"Matrix {number}"</h3>
    <Tableau matrix={matrix}>
      for row in 0..matrix.height() {
        is_marked = marked.has(Size(row))
        <TableauRow
          matrix={matrix}
          row={row}
          origin={row}
          marks={Marks {}}
          class="copied-row"
          class.marked={is_marked}
        >
          <span class="name math">
            if is_marked { <b role="img" aria-label="Marked">"✗"</b> }
            <i>{row_name(row)}</i>
          </span>
        </TableauRow>
      }
    </Tableau>
  </div>
}

view Explanation(slip: Slip, number: Int) {
  live lines = if desk.outcome is :single(point) { substitutions(slip.after, point) } else { [] }

  if slip.marked.is_empty() {
    <p>
      "An equation was lost in matrix {number}, as when a row is multiplied by zero. Its rows can "
      "all be made from matrix {number - 1}, but no moves could bring that matrix back."
    </p>
  }
  for row in slip.marked {
    <p>
      "Row {row + 1} isn’t a sum of multiples of the rows of matrix {number - 1}."
      if @lines.get(row) is some(line) {
        " The system’s solution gives {number_text(line.total)} there, and not {number_text(line.right)}."
      }
    </p>
  }
}

// Such as "matrices 2, 3 and 5".
fn matrices_named(numbers: [Int]) -> Text {
  last = numbers.size - 1
  if last == 0 { return "matrix {numbers[0]}" }
  "matrices {numbers[..last].map(number => "{number}").join(", ")} and {numbers[last]}"
}
