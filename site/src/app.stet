import browser
import icons { Icon }
import widgets/toasts
import widgets/tooltips
import ./desk
import ./model/examples { Example }
import ./views/bench { Bench }
import ./views/editor { Editor }
import ./views/journal { Journal }
import ./views/picture { Picture }
import ./views/routes { Routes }

view Page() {
  var is_editing = false

  <main>
    <header class="masthead">
      <hgroup>
        <h1>"Row Reduction Notebook"</h1>
        <p>"Watch Gauss-Jordan elimination in exact fractions, and take over whenever you like."</p>
      </hgroup>
      <div class="tools">
        <button class="ghost" on.click={copy_link()}><Icon name={icons.link}/>"Copy link"</button>
      </div>
    </header>
    <div class="systems">
      <button
        class="small pill own"
        on.click={
          desk.pause()
          @is_editing = true
        }
      >
        <Icon name={icons.brackets}/>"Enter a system"
      </button>
      <span class="muted">"or try"</span>
      <Examples/>
    </div>
    <div class="spread">
      <Bench/>
      if desk.system.unknowns() is 2..=3 { <Picture key={desk.system}/> }
    </div>
    <Routes/>
    <Journal/>
    <tooltips.Tooltips/>
    <toasts.ToastList/>
    if @is_editing { <Editor on.close={@is_editing = false}/> }
  </main>
}

view Examples() {
  for example in Example.all {
    <button
      class="small pill"
      aria-pressed={example.system() == desk.system}
      on.click={desk.open(example.system())}
    >
      {example.title}
    </button>
  }
}

action copy_link() {
  skip if running

  if await Clipboard.write(window.location.href) {
    toasts.show("Copied. The link opens this step, with all of your routes.", kind: :success)
  } else {
    toasts.show("This browser wouldn’t copy it, but the address bar has the same link.")
  }
}
