// Checks a student's matrices in order, as far as the first that isn't right.
import ../math/bridge { bridge_between }
import ../math/fraction { values_of }
import ../math/matrix { Matrix, are_same_size }
import ../math/route { Route, leads_to }
import ../math/span { is_combination, stray_rows }

// `stops` has the route's position at each right matrix, starting with the system. `filled_in` has
// the numbers, counting from 1, of those that the page chose the moves for.
pub data Review { route: Route, stops: List<Size>, filled_in: List<Int>, slip: Slip? }

// If no row of `after` is marked, an equation was lost.
pub data Slip { before: Matrix, after: Matrix, marked: List<Size> }

pub fn Review.new(matrices: [Matrix]) -> Review {
  proved require matrices.size > 0
    and every matrix in matrices { are_same_size(matrices[0], matrix) }

  // A matrix is called right just when legal moves lead to it from the one before.
  claim 1 <= result.stops.size <= matrices.size
  claim every i in 1..result.stops.size { leads_to(matrices[i - 1], matrices[i]) }
  claim match result.slip {
    none => result.stops.size == matrices.size
    some(slip) => matrices.get(result.stops.size - 1) == slip.before
      and matrices.get(result.stops.size) == slip.after
      and not leads_to(slip.before, slip.after)
  }

  claim if result.slip is some(slip) {
    every row, entries in slip.after.rows {
      slip.marked.has(row) == not is_combination(values_of(entries), slip.before)
    }
  }

  claim result.route.start() == matrices[0] and result.route.is_by_student()
  claim passes_through(result.route, result.stops, matrices)
  claim result.stops.last() == result.route.steps.size

  var route = Route(matrices[0]), stops: List<Size> = [0], filled_in = List<Int>()
  for i in 1..matrices.size {
    (before, after) = (matrices[i - 1], matrices[i])
    bridge = bridge_between(before, after) else {
      slip = Slip { before, after, marked: stray_rows(before, after) }
      return Review { route, stops, filled_in, slip }
    }

    route.append(bridge.route)
    stops.push(route.steps.size)
    if bridge.is_filled_in { filled_in.push(i + 1) }
  }

  Review { route, stops, filled_in, slip: none }
}

// At each stop, in order, the route has exactly the next of these matrices.
pub spec fn passes_through(route: Route, stops: [Size], matrices: [Matrix]) -> Bool {
  stops.size <= matrices.size and every i, stop in stops {
    stop < route.matrices.size
      and route.matrices[stop] == matrices[i]
      and (i == 0 or stops[i - 1] <= stop)
  }
}
