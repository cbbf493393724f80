import ./desk
import ./model/examples { Example }
import ./views/bench { Bench }

view Page() {
  <main>
    <header class="masthead">
      <hgroup>
        <h1>"Row Reduction Notebook"</h1>
        <p>"Watch Gauss-Jordan elimination in exact fractions, and take over whenever you like."</p>
      </hgroup>
    </header>
    <Examples/>
    <div class="spread">
      <Bench/>
    </div>
  </main>
}

view Examples() {
  <div class="examples" role="group" aria-label="Examples">
    for example in Example.all {
      <button
        class="small pill"
        aria-pressed={example.system() == desk.book.system()}
        on.click={desk.open(example.system())}
      >
        {example.title}
      </button>
    }
  </div>
}
