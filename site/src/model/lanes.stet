// Arranges a notebook's routes like a railway map. Each route has a lane, which it enters at the
// step where it parts from the routes above it.
import ../math/route { Step }
import ./notebook { Attempt }

// For each route, the lane in which each of its positions is drawn.
pub fn lanes_of(attempts: [Attempt]) -> List<List<Size>> {
  var lanes = List<List<Size>>()
  for own, attempt in attempts {
    steps = attempt.route.steps
    var path: List<Size> = [0]
    for above, other in attempts[..own] {
      shared = shared_steps(steps, other.route.steps)
      if shared >= path.size { path = lanes[above][..shared + 1] }
    }

    // A route always ends in its own lane, even if another one contains all of it.
    path.truncate(steps.size)
    path.grow_by(steps.size + 1 - path.size, own)
    lanes.push(path)
  }

  lanes
}

fn shared_steps(a: [Step], b: [Step]) -> Size {
  var count: Size = 0
  while count < min(a.size, b.size) and a[count].is_same_as(b[count]) { count += 1 }
  count
}
