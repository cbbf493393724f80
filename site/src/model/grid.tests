import ../math/helpers { Sample, typed_system }

test "a system is read exactly as it was typed" (sample: Sample) {
  typed = typed_system(sample.height, sample.unknowns, sample.seed)
  var filled = Grid.blank(sample.height, sample.unknowns)
  for row, entries in typed {
    for column in 0..sample.unknowns { filled.cells[row][column] = entries[column].text }
    filled.cells[row][right_side] = entries[sample.unknowns].text
  }

  expect filled.system().rows == typed.map(row => row.map(entry => entry.value))
}

test "a system that's opened for editing, and left alone, stays the same" (sample: Sample) {
  system = sample.matrix()
  expect Grid.from_system(system).system() == system
}
