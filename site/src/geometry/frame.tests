import ../math/helpers { Sample }
import ../math/method { reduce }
import ../math/numerals { parse }
import ../math/outcome { outcome_of }

test "each plane is in view, and at every step it passes through the solution" (sample: Sample) {
  system = Sample { ..sample, unknowns: min(sample.unknowns, 3) }.matrix()
  worked = reduce(system)
  answer = outcome_of(worked)
  view = Frame(system, answer)
  expect system.rows.filter_map(row => view.plane(row)).all(shown => shown.offset.abs() < 0.5)
  if answer == :impossible { return }
  for stage in worked.matrices {
    expect stage.rows.filter_map(row => view.plane(row)).all(shown => shown.offset.abs() < 1e-9)
  }
}

expect Frame { radius: 2.5 }.ticks(1.0) == [-1.0, 0.0, 1.0, 2.0, 3.0]
expect Frame { radius: 130.0 }.ticks(100.0) == [0.0, 50.0, 100.0, 150.0, 200.0]

test "a line whose first coefficient is minute is still drawn in the right place" {
  minute = parse("1/1{"0".repeat(120)}")
  line = try Frame {}.plane([minute, Fraction(1), Fraction(2)])
  expect line.height_of(Vector { y: 2.0 }).abs() < 1e-9
}
