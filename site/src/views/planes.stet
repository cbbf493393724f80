// Three unknowns, in a box that can be turned.
import extra/gestures
import ../geometry/frame { vector_of }
import ../geometry/plane { Plane, facets }
import ../geometry/vector { Vector, axes }
import ../model/notation { unknown_names }
import ../state/desk

const zoom = 90.0
const radians_per_pixel = 0.01
const pixels_per_key = 15.0

var heading = 0.66
var tilt = 0.3

// The directions in space of the viewer, and of the screen's right and top.
live eye = Vector {
  x: @heading.cos() * @tilt.cos(),
  y: @heading.sin() * @tilt.cos(),
  z: @tilt.sin(),
}

live right = Vector { x: -@heading.sin(), y: @heading.cos() }
live up = @eye.cross(@right)

pub view Planes(planes: [Plane?], dot: Vector?) {
  var pointers = gestures.Pointers.new()

  <svg
    viewBox="-160 -160 320 320"
    role="img"
    aria-label="The rows, drawn as planes. The arrow keys turn them."
    tabindex="0"
    on.keydown={turn_by_key(event)}
    on.pointerdown={
      event.prevent_default()  // A drag doesn't take the focus, so the arrow keys still step.
      @pointers.press(event)
    }
    on.pointermove={if @pointers.move(event) is some(motion) { turn(motion) }}
    on.pointerup={_ = @pointers.lift(event)}
    on.pointercancel={@pointers.cancel(event)}
  >
    <Cage/>
    for i, facet in facets(planes, @eye) key i {
      <polygon class="ink-{facet.plane}" points={points(facet.corners)}/>
    }
    if desk.outcome is :family(_, [direction]) {
      along = vector_of(direction.changes)
      end = along.times(1.0 / along.reach())
      <polyline class="shared" points={points([end, end.times(-1.0)])}/>
    }
    if dot is some(point) {
      <circle class="solution" cx={project(point).x} cy={project(point).y} r="5.5"/>
    }
    <text class="tip" x="158" y="156">"Drag to turn, or Tab here and use the arrow keys"</text>
  </svg>
}

// The box has four edges along each axis. One of each is named, at the end where its unknown is
// largest.
view Cage() {
  for i, name in unknown_names(3) key i {
    (axis, side, other_side) = (axes[i], axes[(i + 1) % 3], axes[(i + 2) % 3])
    for edge in 0..4 {
      middle = side.times(F64(edge % 2 * 2 - 1)).plus(other_side.times(F64(edge / 2 * 2 - 1)))
      <polyline class.axis={edge == 0} points={points([middle.minus(axis), middle.plus(axis)])}/>
      if edge == 0 {
        label = project(middle.plus(axis.times(1.16)))
        <text x={label.x} y={label.y + 4.0}>{name}</text>
      }
    }
  }
}

fn turn_by_key(event: KeyEvent) {
  motion = gestures.key(event, 10.0 * pixels_per_key, 10.0 * pixels_per_key) else return

  // That motion is a scroll's, which goes the opposite way to a drag's.
  turn(gestures.Motion { ..motion, dx: -motion.dx, dy: -motion.dy })
  event.prevent_default()
  event.stop_propagation()
}

fn turn(motion: gestures.Motion) {
  @heading -= motion.dx * radians_per_pixel
  @tilt = (@tilt + motion.dy * radians_per_pixel).clamp(-1.5, 1.5)
}

fn project(point: Vector) -> Vector {
  Vector { x: point.dot(@right) * zoom, y: -point.dot(@up) * zoom }
}

fn points(corners: [Vector]) -> Text {
  corners
    .map(corner => project(corner))
    .map(at => "{at.x.to_fixed(1)},{at.y.to_fixed(1)}")
    .join(" ")
}
