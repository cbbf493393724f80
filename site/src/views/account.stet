// A step in symbols and in words, as it's given both before it's made and in the journal.
import ../math/matrix { Matrix }
import ../math/route { Step }
import ../model/commentary { describe, reason }
import ./symbols { MoveFormula }

// Only the method has a reason to give. `before` is the matrix that the move is made on.
pub view Account(heading: Str, step: Step, before: Matrix) {
  <h3 class="eyebrow" class.yours={step.author == :student}>{heading}</h3>
  <MoveFormula move={step.move}/>
  <p class="why">
    {describe(step.move)}
    if step.author is :method(pivot) { " {reason(before, step.move, pivot)}" }
  </p>
}
