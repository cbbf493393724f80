const floor = Plane { normal: axes[2], offset: 0.0 }
const wall = Plane { normal: axes[0], offset: 0.5 }

test "crossing planes are cut in two, and one that lies on another isn't" {
  expect facets([floor, none, wall], axes[1]).map(facet => facet.plane) == [0, 0, 2, 2]
  expect facets([floor, floor], axes[1]).size == 2
}

test "the nearer of two parallel planes is drawn last" {
  planes: List<Plane?> = [Plane { ..floor, offset: 0.5 }, floor]
  expect facets(planes, axes[2]).map(facet => facet.plane) == [1, 0]
  expect facets(planes, axes[2].times(-1.0)).map(facet => facet.plane) == [0, 1]
}

expect facets([Plane { ..floor, offset: 1.5 }], axes[2]).is_empty()

test "a swinging plane keeps the points that both of its ends have" {
  swung = floor.toward(wall, each(0.0, 0.3, 1.0))
  expect swung.height_of(Vector { x: 0.5, y: 7.0 }).abs() < hair
}

test "multiplying a row by a negative number doesn't move its plane" {
  expect wall.toward(Plane { normal: axes[0].times(-1.0), offset: -0.5 }, 0.5) == wall
}
