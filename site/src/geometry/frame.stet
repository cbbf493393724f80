// Chooses the part of space to draw, and maps it to the cube from -1 to 1.
import ../math/fraction { Fraction }
import ../math/matrix { Matrix, scaled }
import ../math/outcome { Outcome }
import ./plane { Plane }
import ./vector { Vector }

// A free variable can be tried at any whole number up to this far from 0.
pub const free_range = 3

pub data Frame { center: Vector = Vector {}, radius: F64 = 1.0 }

// Looks at a solution from far enough off to see the origin, and every solution that can be tried.
pub fn Frame.new(system: Matrix, outcome: Outcome) -> Frame {
  planes = system.rows.filter_map(row => Frame {}.plane(row))
  (center, spread) = match outcome {
    :single(point) => (vector_of(point), 0.0)
    :family(point, directions) =>
      (vector_of(point), F64(free_range) * directions.sum(way => vector_of(way.changes).reach()))
    :impossible => near_miss(planes)
  }

  Frame { center, radius: 1.3 * max(3.0, max(center.reach(), spread)) }
}

// A point that's close to all of the planes, and the room that it takes to see how they miss.
fn near_miss(planes: [Plane]) -> (Vector, F64) {
  var point = Vector {}, gap = 0.0
  for _ in 0..300 {
    for plane in planes { point = point.toward(plane.nearest_to(point), 0.1) }
  }

  for plane in planes { gap = max(gap, plane.height_of(point).abs()) }
  (point, 2.0 * gap)
}

pub fn Frame.place(self, point: Vector) -> Vector { point.minus(@center).times(1.0 / @radius) }

// A row that has no unknowns left has no plane.
pub fn Frame.plane(self, row: [Fraction]) -> Plane? {
  last = row.size - 1
  var largest = Fraction(0)
  for entry in row[..last] {
    if is_larger(entry, largest) { largest = entry }
  }

  if largest.is_zero() { return none }

  // Dividing exactly first keeps a row of enormous numbers within the range of a float.
  tamed = scaled(row, largest.reciprocal())
  slope = vector_of(tamed[..last])
  normal = slope.times(1.0 / slope.length())
  Plane {
    normal,
    offset: (approximate(tamed[last]) / slope.length() - normal.dot(@center)) / @radius,
  }
}

// This ignores their signs.
fn is_larger(a: Fraction, b: Fraction) -> Bool {
  a.top.abs().mul(b.bottom).compare(b.top.abs().mul(a.bottom)) > 0
}

pub fn vector_of(values: [Fraction]) -> Vector {
  near = values.map(approximate)
  Vector { x: near[0], y: near.get(1) else 0.0, z: near.get(2) else 0.0 }
}

fn approximate(number: Fraction) -> F64 {
  far = 1e100
  size = min(number.top.abs().divide_to_float(number.bottom) else far, far)
  if number.is_negative() { -size } else { size }
}

// The numbers to rule a grid at, for a frame that's centered on `middle` along some axis.
pub fn Frame.ticks(self, middle: F64) -> List<F64> {
  var unit = 1.0
  while unit * 25.0 < @radius { unit *= 10.0 }
  gap = unit * ([1.0, 2.0].first_where(size => size * unit * 5.0 >= @radius) else 5.0)
  var ticks = List<F64>(), tick = ((middle - @radius) / gap).ceil()
  while tick * gap <= middle + @radius {
    ticks.push(tick * gap)
    tick += 1.0
  }

  ticks
}
