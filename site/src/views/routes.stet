// A map of every route that's been tried. They part where the student took over, and meet at the
// end.
import icons { Icon }
import ../math/route { Step }
import ../model/lanes { lanes_of }
import ../model/notation { move_text }
import ../state/desk
import ../state/undo

// The map is 100 units wide and each lane is one high. The longest route ends here, and the rest of
// the width is for bringing the lanes together.
const finish_line = 92.0

live attempts = desk.book.attempts
live paths = lanes_of(@attempts)
live longest = @attempts.map(attempt => attempt.route.steps.size).max() else 0

pub view Routes() {
  <section class="sheet routes" aria-label="Routes" tabindex="-1">
    <header>
      <h2>"Routes"</h2>
      <p class="why">
        if @attempts.size == 1 {
          "Make a move of your own at any step, and a new route branches off here."
        } else {
          "These {@attempts.size} routes end at the same reduced matrix. Every legal route does."
        }
      </p>
    </header>
    <div class="chart">
      <ul>
        for lane in 0..@attempts.size { <Name lane={lane}/> }
      </ul>
      <div class="scroller">
        <div class="map" style.--lanes={@attempts.size} style.--steps={@longest}>
          <Tracks/>
          for lane, path in @paths key lane {
            for position, drawn_in in path key position {
              if drawn_in == lane { <Stop lane={lane} position={position}/> }
            }
          }
          <span class="terminus" data-tip="The reduced matrix"><Icon name={icons.flag}/></span>
        </div>
      </div>
    </div>
  </section>
}

view Name(lane: Size) {
  attempt = @attempts[lane]

  <li class.yours={lane > 0}>
    <button
      class="ghost small name"
      aria-pressed={lane == desk.book.chosen}
      on.click={desk.go_to(lane, attempt.written)}
    >
      <strong>{route_name(lane)}</strong> " "
      <span class="why">{attempt.route.steps.size.with_noun("move", "moves")}</span>
    </button>
    if lane > 0 {
      <button class="ghost small icon" aria-label="Erase route {lane}" on.click={undo.erase(lane)}>
        <Icon name={icons.x}/>
      </button>
    }
  </li>
}

view Tracks() {
  <svg viewBox="0 -0.5 100 {@attempts.size}" preserveAspectRatio="none" aria-hidden="true">
    for lane, path in @paths key lane {
      <path
        class="run-out"
        d="M{across(path.size - 1)} {lane} H{finish_line} {bend(finish_line, lane, 100.0, 0)}"
      />
      <path d={track(path)}/>
    }
    <path class="travelled" d={track(@paths[desk.book.chosen][..desk.book.position + 1])}/>
  </svg>
}

view Stop(lane: Size, position: Size) {
  attempt = @attempts[lane]
  step: read Step? = attempt.route.steps[..position].last()
  is_on_chosen_route = @paths[desk.book.chosen].get(position) == lane

  <button
    class="plain stop"
    class.yours={step?.author == :student}
    class.written={position <= attempt.written}
    style.left="{across(position)}%"
    style.--lane={lane}
    tabindex="-1"
    aria-label="{route_name(lane)}, step {position}"
    aria-current={is_on_chosen_route and position == desk.book.position}
    data-tip={step.map(made => move_text(made.move)) else "The original rows"}
    on.click={desk.go_to(if is_on_chosen_route { desk.book.chosen } else { lane }, position)}
  ></button>
}

fn route_name(lane: Size) -> Text {
  if lane == 0 { "The method" } else { "Your route {lane}" }
}

fn across(position: Int) -> F64 { finish_line * F64(position) / F64(max(@longest, 1)) }

fn track(path: [Size]) -> Text {
  var drawn = "M0 0"
  for i in 1..path.size {
    drawn.add(bend(across(i - 1), path[i - 1], across(i), path[i]))
  }

  drawn
}

fn bend(from: F64, from_lane: Size, to: F64, to_lane: Size) -> Text {
  middle = (from + to) / 2.0
  "C{middle} {from_lane} {middle} {to_lane} {to} {to_lane}"
}
