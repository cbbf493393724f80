// The form in which a student sets up a move, and sees what it would do.
import ../model/commentary { calculation }
import ../model/draft { Draft, Kind }
import ../state/desk
import ../state/drafting
import ./symbols { Calculation }

const room_to_type = 40

pub view Composer(draft: Draft) {
  live legality = draft.legality(desk.matrix)

  <form class="panel composer" aria-label="Your move" on.submit={drafting.confirm()}>
    <div class="prose">
      <div class="phrase">
        <h3 class="eyebrow yours">"Your move"</h3>
        <Kinds draft={draft}/>
      </div>
      <div class="phrase"><Sentence draft={draft}/></div>
      <div class="phrase">
        <button id="make-move" class="yours" disabled={@legality is :refused(_)}>
          "Make this move"
        </button>
        <button type="button" class="ghost" on.click={desk.interrupt()}>"Cancel"</button>
      </div>
    </div>
    match @legality {
      :legal(move) => <Calculation lines={calculation(desk.matrix, move)}/>
      :refused(reason) => <p class="alert danger" role="alert">{reason}</p>
    }
  </form>
}

view Kinds(draft: Draft) {
  <div class="segmented" role="group" aria-label="Kind of move">
    for kind in Kind.all {
      <button
        type="button"
        class="small"
        aria-pressed={kind == draft.kind}
        on.click={drafting.propose(kind, draft.source, draft.target)}
      >
        {kind.label}
      </button>
    }
  </div>
}

view Sentence(draft: Draft) {
  match draft.kind {
    :add => {
      "Add" <Factor draft={draft}/> "times" <Source draft={draft}/> "to" <Target draft={draft}/>
    }
    :scale => {
      "Multiply" <Target draft={draft}/> "by" <Factor draft={draft}/>
    }
    :swap => {
      "Swap" <Source draft={draft}/> "with" <Target draft={draft}/>
    }
    :combine => <Combination draft={draft}/>
  }
  <span class="suggestions">
    for suggestion in draft.suggestions(desk.matrix) {
      <button
        type="button"
        class="small pill"
        aria-pressed={(draft.own_factor, draft.factor) == suggestion.as_typed()}
        on.click={drafting.take_suggestion(suggestion)}
      >
        {suggestion.label}
      </button>
    }
  </span>
}

view Combination(draft: Draft) {
  <span class="clause">
    "Replace" <Target draft={draft}/> "with"
    <FactorField
      draft={draft}
      label="Factor for the row to change"
      text={draft.own_factor}
      on.retype={drafting.set_own_factor(value)}
    />
    "times itself,"
  </span>
  <span class="clause">
    "plus" <Factor draft={draft} label="Factor for the row to use"/> "times" <Source draft={draft}/>
  </span>
}

view Factor(draft: Draft, label: Str = "Factor") {
  <FactorField
    draft={draft}
    label={label}
    text={draft.factor}
    on.retype={drafting.set_factor(value)}
  />
}

// A suggested factor can be very long, and there has to be room to change it.
view FactorField(draft: Draft, label: Str, text: Str, on.retype: Text) {
  live longest = draft.suggestions(desk.matrix)
      .map(way => way.as_typed())
      .map(((own_factor, factor)) => max(own_factor.size, factor.size))
      .max()
    else 0

  <input
    aria-label={label}
    autocomplete="off"
    maxlength={max(@longest + room_to_type, text.size)}
    value={text}
    on.input={on.retype(value)}
  />
}

view Source(draft: Draft) {
  <RowChoice
    label="Row to use"
    row={draft.source}
    on.choose={drafting.choose_rows(value, draft.target)}
  />
}

view Target(draft: Draft) {
  <RowChoice
    label="Row to change"
    row={draft.target}
    on.choose={drafting.choose_rows(draft.source, value)}
  />
}

view RowChoice(label: Str, row: Size, on.choose: Size) {
  <select aria-label={label} value={row} on.change={on.choose(value)}>
    for choice in 0..desk.matrix.height() { <option value="{choice}">"row {choice + 1}"</option> }
  </select>
}
