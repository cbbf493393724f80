import browser
import icons { Icon }
import widgets/shortcuts
import widgets/toasts
import widgets/tooltips
import ./keys { Action, commands }
import ./model/examples { Example }
import ./state/desk
import ./state/drafting
import ./state/findings
import ./state/playing
import ./state/undo
import ./views/bench { Bench }
import ./views/checker { Checker }
import ./views/editor { Editor }
import ./views/help { Help }
import ./views/journal { Journal }
import ./views/picture { Picture }
import ./views/routes { Routes }
import ./views/verdict { Verdict }

var is_editing = false
var is_checking = false
var shows_help = false
var listener = shortcuts.Listener()

view Page() {
  <main on.keydown={press(event)}>
    <header class="masthead">
      <hgroup>
        <h1>"Row Reduction Notebook"</h1>
        <p>"Watch Gauss-Jordan elimination in exact fractions, and take over whenever you like."</p>
      </hgroup>
      <div class="tools">
        <button class="ghost" on.click={run(:help)}>
          <Icon name={icons.book_open}/>"How it works"
        </button>
        <button class="ghost" on.click={copy_link()}><Icon name={icons.link}/>"Copy link"</button>
      </div>
    </header>
    <div class="systems">
      <button class="small pill own" on.click={run(:enter_system)}>
        <Icon name={icons.brackets}/>"Enter a system"
      </button>
      <button class="small pill own" on.click={open_checker()}>
        <Icon name={icons.list_checks}/>"Check my working"
      </button>
      <span class="muted">"or try"</span>
      <Examples/>
    </div>
    if findings.showing is some(latest) {
      <Verdict review={latest.review} moves_left={latest.moves_left}/>
    }
    <div class="spread">
      <Bench/>
      if desk.system.unknowns() is 2..=3 { <Picture key={desk.system}/> }
    </div>
    <Routes/>
    <Journal/>
    <tooltips.Tooltips/>
    <toasts.ToastList/>
    if @is_editing { <Editor on.close={@is_editing = false}/> }
    if @is_checking { <Checker on.close={@is_checking = false}/> }
    if @shows_help { <Help on.close={@shows_help = false}/> }
  </main>
}

view Examples() {
  for example in Example.all {
    <button
      class="small pill"
      aria-pressed={example.system() == desk.system}
      on.click={undo.open(example.system())}
    >
      {example.title}
    </button>
  }
}

fn press(event: KeyEvent) {
  if event.key.starts_with("Arrow") and is_focus_on_scroller() { return }
  if @listener.press(event, commands) is some(chosen) { run(chosen) }
}

fn is_focus_on_scroller() -> Bool {
  focused = document.active_element else return false
  focused.scroll_width > focused.client_width
    and window.get_computed_style(focused).get_property_value("overflow-x") == "auto"
}

fn run(chosen: Action) {
  if chosen != :play { playing.pause() }
  match chosen {
    :next => desk.step_forward()
    :back => desk.step_back()
    :finish => desk.finish()
    :rewind => desk.rewind_to(0)
    :play => playing.toggle()
    :take_over => drafting.take_over()
    :cancel => desk.interrupt()
    :enter_system => @is_editing = true
    :help => @shows_help = true
  }
}

fn open_checker() {
  playing.pause()
  @is_checking = true
}

action copy_link() {
  skip if running

  if await Clipboard.write(window.location.href) {
    toasts.show("Copied. The link opens this step, with all of your routes.", kind: :success)
  } else {
    toasts.show("This browser wouldn’t copy it, but the address bar has the same link.")
  }
}
