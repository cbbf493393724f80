// A short account of the method, and the list of shortcuts.
import widgets/dialog
import widgets/shortcuts
import ../keys { commands }

pub view Help(on.close) {
  <dialog.Dialog class="help" aria-label="How it works" on.close={on.close()}>
    <h2 tabindex="-1" autofocus>"How it works"</h2>
    <div class="columns">
      <div class="wide">
        <p>
          "Each row of the matrix is an equation. There are four moves, and none of them changes "
          "the solutions: swap two rows, multiply a row by anything but zero, add a multiple of "
          "one row to another, or combine two rows."
        </p>
        <p>
          "Combine multiplies a row and adds a multiple of another in one move, such as "
          <span class="unbroken">"R₂ ← 2R₂ − 3R₁,"</span>
          " so you can keep to whole numbers. Neither factor can be zero."
        </p>
        <p>
          "Gauss-Jordan elimination goes through the columns from left to right. In each it picks a "
          <mark>"pivot"</mark>
          " if it can, makes that 1, and uses it to clear the rest of the column."
        </p>
        <p>
          "You can rewind to any step and make a different move, and the method carries on from "
          "there. You can’t spoil it, since every route ends at the same reduced matrix. But you "
          "may find a shorter one."
        </p>
        <p>
          "If you’ve worked a system on paper, “Check my working” finds the first matrix that legal "
          "moves couldn’t have made."
        </p>
      </div>
      <shortcuts.Sheet commands={commands}/>
    </div>
    <footer><button on.click={on.close()}>"Close"</button></footer>
  </dialog.Dialog>
}
