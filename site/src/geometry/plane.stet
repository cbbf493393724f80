// Planes, and the pieces of them that show inside the cube from -1 to 1.
import ./vector { Vector, axes }

const hair = 1e-7

// The normal has length 1. With two unknowns the plane stands upright, and is seen as a line.
pub data Plane { normal: Vector, offset: F64 }

pub fn Plane.height_of(self, point: Vector) -> F64 { @normal.dot(point) - @offset }

pub fn Plane.nearest_to(self, point: Vector) -> Vector {
  point.minus(@normal.times(@height_of(point)))
}

// A blend of two equations holds wherever both do, so the plane swings around the line they share.
pub fn Plane.toward(self, other: Plane, share: F64) -> Plane {
  side = if @normal.dot(other.normal) < 0.0 { -1.0 } else { 1.0 }
  normal = @normal.toward(other.normal.times(side), share)
  offset = @offset + (other.offset * side - @offset) * share
  Plane { normal: normal.times(1.0 / normal.length()), offset: offset / normal.length() }
}

// A piece of the plane at index `plane`, which no other plane passes through.
pub data Facet { plane: Int, corners: List<Vector> }

// Lists the facets from back to front, for someone far off in the direction of `eye`. One facet can
// only hide another if fewer planes lie between it and the eye.
pub fn facets(planes: [Plane?], eye: Vector) -> List<Facet> {
  present = planes.filter_map(plane => plane)
  var found = List<Facet>()
  for index, slot in planes {
    plane = slot else continue
    var pieces: List<List<Vector>> = [section(plane)]
    for knife in present { pieces = pieces.flat_map(piece => cut(piece, knife)) }
    for corners in pieces {
      if corners.size >= 3 { found.push(Facet { plane: index, corners }) }
    }
  }

  found.sorted_by(facet => -present.count(plane => hides(plane, facet.corners, eye)))
}

fn hides(plane: Plane, corners: [Vector], eye: Vector) -> Bool {
  corners.any(corner => plane.height_of(corner) * plane.normal.dot(eye) < -hair)
}

// Starts with a square that's larger than the cube, and trims it to each face.
fn section(plane: Plane) -> List<Vector> {
  along = plane.normal.cross(if plane.normal.x.abs() < 0.7 { axes[0] } else { axes[1] }).times(9.0)
  across = plane.normal.cross(along)
  middle = plane.nearest_to(Vector {})
  var corners: List<Vector> = [
    middle.plus(along),
    middle.plus(across),
    middle.minus(along),
    middle.minus(across),
  ]
  for axis in axes {
    corners = keep_side(corners, Plane { normal: axis, offset: 1.0 }, -1.0)
    corners = keep_side(corners, Plane { normal: axis, offset: -1.0 }, 1.0)
  }

  corners
}

fn cut(corners: [Vector], knife: Plane) -> List<List<Vector>> {
  heights = corners.map(corner => knife.height_of(corner))
  is_crossed = heights.any(height => height > hair) and heights.any(height => height < -hair)
  if not is_crossed { return [corners] }
  [keep_side(corners, knife, 1.0), keep_side(corners, knife, -1.0)]
}

// The part of a polygon that's above the knife if `side` is 1, or below it if `side` is -1.
fn keep_side(corners: [Vector], knife: Plane, side: F64) -> List<Vector> {
  var kept = List<Vector>()
  for i, corner in corners {
    next = corners[(i + 1) % corners.size]
    (here, there) = (knife.height_of(corner) * side, knife.height_of(next) * side)
    if here >= 0.0 { kept.push(corner) }
    if here * there < 0.0 { kept.push(corner.toward(next, here / (here - there))) }
  }

  kept
}
