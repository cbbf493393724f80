// The dialog in which a student types the working that's to be checked.
import extra/code_view
import widgets/dialog
import ../model/folder { Folder }
import ../model/review { Review }
import ../model/transcript { BadLine }
import ../state/desk
import ../state/findings
import ../state/undo

// This outlasts the dialog, so each system keeps its text until a reload.
var folder = Folder(desk.system)

task follow_system {
  restart on desk.system

  @folder.turn_to(desk.system)
}

// If the text can't be read, this fails and changes nothing.
fn check() {
  review = Review(transcript.parse(@folder.text))
  start = review.route.start()
  @folder.hand_over(start)
  if start != desk.system { undo.open(start) }
  desk.follow(review.route)
  findings.show(review, desk.book.length() - desk.book.position)
}

pub view Checker(on.close) {
  // Half-typed text isn't complained about until the form has been sent.
  var was_sent = false
  live problem: BadLine? = if @was_sent { transcript.first_problem(@folder.text) } else { none }

  // The browser's Back can open another system while the box is open.
  task forget_sending {
    restart on desk.system

    @was_sent = false
  }

  fn send() {
    @was_sent = true
    check() catch _ {
      Window.focus("typed-working")
      return
    }

    on.close()
    Window.focus("verdict")
  }

  fn close() {
    @folder.leave()
    on.close()
  }

  <dialog.AlertDialog class="form-dialog checker" aria-label="Check my working" on.close={close()}>
    <form on.submit={send()}>
      <h2>"Check my working"</h2>
      <p class="why">
        "Type or paste your matrices in order, starting with the system. Put each row on a line, "
        "with spaces between its entries, and leave a blank line between matrices."
      </p>
      <code_view.CodeField
        id="typed-working"
        aria-label="Your matrices"
        aria-invalid={@problem is not none}
        autofocus
        indent=""
        marks={marks_for(@problem, @folder.text)}
        on.keydown={leave_on_tab(event)}
        value={edit @folder.text}
      />
      if @problem is some(bad) {
        <p class="danger" role="alert">"Line {bad.number}: {bad.message}"</p>
      }
      <footer>
        <button id="close-checker" type="button" on.click={close()}>"Close"</button>
        <button id="check-it" class="primary">"Check it"</button>
      </footer>
    </form>
  </dialog.AlertDialog>
}

// The field would keep Tab until Escape is pressed, and here Escape closes the dialog.
fn leave_on_tab(event: KeyEvent) {
  if event.key != "Tab" { return }
  event.prevent_default()
  Window.focus(if event.shift { "check-it" } else { "close-checker" })
}

fn marks_for(problem: BadLine?, text: Str) -> List<code_view.Mark> {
  bad = problem else return []
  line = text.lines().get(bad.number - 1) else return []
  [code_view.Mark { line: bad.number, start: 0, end: line.size }]
}
