// A system in two or three unknowns, drawn as lines or planes.
import ../geometry/frame { Frame, vector_of }
import ../geometry/plane { Plane }
import ../model/notation { equation_text, row_name }
import ../state/desk
import ./lines { Lines }
import ./planes { Planes }

const swing_ms = 900.0

pub view Picture() {
  live is_flat = desk.system.unknowns() == 2
  live frame = Frame(desk.system, desk.outcome)
  live dot = desk.solution.map(point => @frame.place(vector_of(point)))
  live wanted = planes_by_origin(@frame)
  var shown = @wanted

  task swing {
    restart on @wanted

    if @shown != @wanted and not Window.matches_media("(prefers-reduced-motion: reduce)") {
      from = @shown
      began = await Window.next_frame()
      loop {
        time = (await Window.next_frame() - began) / swing_ms
        if time >= 1.0 { break }
        @shown = blend(from, @wanted, time * time * (3.0 - 2.0 * time))
      }
    }

    @shown = @wanted
  }

  <section class="sheet picture" aria-label="Picture">
    <header>
      <h2>
        if @is_flat { "Each row is a line" } else { "Each row is a plane" }
      </h2>
      <p class="legend math">
        for row, origin in desk.origins key row {
          <i class="ink-{origin}" class.absent={@wanted[origin] is none}>{row_name(row)}</i>
        }
      </p>
    </header>
    <div class="drawing">
      if @is_flat {
        <Lines frame={@frame} lines={@shown} dot={@dot}/>
      } else {
        <Planes planes={@shown} dot={@dot}/>
      }
    </div>
    <p class="caption why">
      match desk.outcome {
        :single(_) => "Moves can turn them, but the one point that they all share stays put."
        :family(_, _) => "They share more than one point, and no move adds or loses any."
        :impossible => "No point satisfies all of the rows at once."
      }
      for row, origin in desk.origins key row {
        if @wanted[origin] is none {
          <span>
            "Row {row + 1} says {equation_text(desk.matrix.rows[row])}, so it isn’t drawn."
          </span>
        }
      }
    </p>
  </section>
}

// A swap leaves this order alone, so that it moves nothing in the picture.
fn planes_by_origin(frame: Frame) -> List<Plane?> {
  var found = List<Plane?>.filled(desk.origins.size, none)
  for row, origin in desk.origins { found[origin] = frame.plane(desk.matrix.rows[row]) }
  found
}

fn blend(from: [Plane?], to: [Plane?], share: F64) -> List<Plane?> {
  List.filled_by(to.size, i => to[i].map(end => from[i]?.toward(end, share) else end))
}
