// Two unknowns, on graph paper.
import ../geometry/frame { Frame }
import ../geometry/plane { Plane }
import ../geometry/vector { Vector, axes }

const half = 150.0

pub view Lines(frame: Frame, lines: [Plane?], dot: Vector?) {
  origin = on_paper(frame.place(Vector {}))

  <svg viewBox="-150 -150 300 300" role="img" aria-label="The rows, drawn as lines">
    for x in frame.ticks(frame.center.x) key "{x}" {
      at = on_paper(frame.place(Vector { x })).x
      <path class="rule" class.axis={x == 0.0} d="M{at} {-half} V{half}"/>
      if x != 0.0 {
        <text class="tick" x={at} y={origin.y + 13.0} text-anchor="middle">{tick_text(x)}</text>
      }
    }
    for y in frame.ticks(frame.center.y) key "{y}" {
      at = on_paper(frame.place(Vector { y })).y
      <path class="rule" class.axis={y == 0.0} d="M{-half} {at} H{half}"/>
      if y != 0.0 {
        <text class="tick" x={origin.x - 4.0} y={at + 4.0} text-anchor="end">{tick_text(y)}</text>
      }
    }
    <text class="name" x={half - 11.0} y={origin.y - 6.0}>"x"</text>
    <text class="name" x={origin.x + 6.0} y={12.0 - half}>"y"</text>
    for index, slot in lines key index {
      shown = slot else continue
      (from, to) = (far_end(shown, -2.0), far_end(shown, 2.0))
      <line class="ink-{index}" x1={from.x} y1={from.y} x2={to.x} y2={to.y}/>
    }
    if dot is some(point) {
      <circle class="solution" cx={on_paper(point).x} cy={on_paper(point).y} r="5.5"/>
    }
  </svg>
}

fn on_paper(point: Vector) -> Vector { Vector { x: point.x * half, y: -point.y * half } }

fn far_end(line: Plane, distance: F64) -> Vector {
  on_paper(line.nearest_to(Vector {}).plus(line.normal.cross(axes[2]).times(distance)))
}

// Long numbers would run into each other, so their zeros are written as an exponent.
fn tick_text(tick: F64) -> Text {
  if tick < 0.0 { return "−{tick_text(-tick)}" }
  if tick < 10_000.0 { return tick.to_fixed(0) }
  exponent = tick.log10().floor()
  "{(tick / 10.0.pow(exponent)).to_fixed(1).replace(".0", "")}e{exponent.to_fixed(0)}"
}

expect tick_text(-20.0) == "−20" and tick_text(150_000.0) == "1.5e5" and tick_text(1e6) == "1e6"
