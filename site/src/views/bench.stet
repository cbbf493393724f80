// The workbench has the controls, the matrix, and what happens to it next.
import icons { Icon }
import ../math/outcome { contradiction_in }
import ../math/route { Step }
import ../model/commentary { calculation }
import ../model/notation { equation_text }
import ../state/desk
import ../state/drafting
import ../state/playing
import ./account
import ./account { Account }
import ./composer { Composer }
import ./result { Result }
import ./rows { Rows }
import ./symbols { Calculation }

pub view Bench() {
  <section id="bench" class="sheet bench" aria-label="Workbench" tabindex="-1">
    <header>
      <h2 role="status">"Step {desk.book.position} of {desk.book.length()}"</h2>
      <Controls/>
    </header>
    <Rows/>
    if drafting.draft is some(draft) {
      <Composer draft={draft}/>
    } else if desk.book.next_step() is some(step) {
      <NextMove step={step}/>
    } else {
      <Result/>
    }
  </section>
}

view Controls() {
  live is_at_start = desk.book.position == 0

  <div class="controls">
    <button
      class="ghost icon"
      aria-label="Rewind to the start"
      data-tip="Rewind to the start"
      disabled={@is_at_start}
      on.click={desk.rewind_to(0)}
    >
      <Icon name={icons.skip_back}/>
    </button>
    <button class="ghost" disabled={@is_at_start} on.click={desk.step_back()}>
      <Icon name={icons.chevron_left}/>"Back"
    </button>
    <button class="primary play" disabled={desk.book.length() == 0} on.click={playing.toggle()}>
      if playing.is_on {
        <Icon name={icons.pause}/>"Pause"
      } else if desk.book.is_at_end() {
        <Icon name={icons.rotate_ccw}/>"Replay"
      } else {
        <Icon name={icons.play}/>"Play"
      }
    </button>
    <button class="ghost" disabled={desk.book.is_at_end()} on.click={desk.step_forward()}>
      "Next"<Icon name={icons.chevron_right}/>
    </button>
    <button
      class="ghost icon"
      aria-label="Finish from here"
      data-tip="Finish from here"
      disabled={desk.book.is_at_end()}
      on.click={desk.finish()}
    >
      <Icon name={icons.skip_forward}/>
    </button>
  </div>
}

view NextMove(step: Step) {
  <div class="panel next">
    <div class="prose">
      <account.Account
        heading={if step.author == :student { "Your next move" } else { "The method’s next move" }}
        step={step}
        before={desk.matrix}
      />
      if contradiction_in(desk.matrix) is some(row) {
        <p class="danger">
          "Row {row + 1} says {equation_text(desk.matrix.rows[row])}, so there’s no solution. "
          "The moves that are left only tidy up."
        </p>
      }
    </div>
    <Calculation lines={calculation(desk.matrix, step.move)}/>
  </div>
}
