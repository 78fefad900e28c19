// The point is `across` and `down` from the first cell, in eighths of a cell.
fn around(cells: [F32?; 4], across: Int, down: Int) -> Neighbors {
  Neighbors { cells, across: across << 21, down: down << 21 }
}

test "bilinear weighs each neighbor by how near it is" {
  neighbors = around([0.0, 8.0, 16.0, 56.0], 2, 4)
  expect sample(neighbors, :bilinear, each(Fallback.all)) == 14.0
}

test "nearest copies the nearest cell, or the earlier of two" {
  cells: [F32?; 4] = [1.0, 2.0, 3.0, 4.0]
  fallback = each(Fallback.all)
  expect sample(around(cells, 5, 3), :nearest, fallback) == 2.0
  expect sample(around(cells, 3, 5), :nearest, fallback) == 3.0
  expect sample(around(cells, 4, 4), :nearest, fallback) == 1.0
}

test "a missing neighbor gives the nearest valid cell, or a missing result" {
  far_missing = around([1.0, 2.0, 3.0, none], 1, 2)
  expect sample(far_missing, :bilinear, :nearest) == 1.0
  expect sample(far_missing, :bilinear, :missing) is none
  expect sample(far_missing, :nearest, :missing) == 1.0

  near_missing = around([none, 2.0, 3.0, 4.0], 1, 2)
  expect sample(near_missing, each(Interpolation.all), :nearest) == 3.0
  expect sample(near_missing, each(Interpolation.all), :missing) is none
}

test "a valid cell that's a whole cell away or more isn't used" {
  expect sample(around([none, none, none, 4.0], 2, 2), each(Interpolation.all), :nearest) is none
  expect sample(around([none, none, none, 4.0], 3, 3), each(Interpolation.all), :nearest) == 4.0
}

test "on the border of a valid cell and a missing one, nearest takes the valid one" {
  expect sample(around([none, 2.0, none, 2.0], 4, 0), :nearest, :missing) == 2.0
}

fn expect_within_range(values: [F32; 4], across: ColumnOffset, down: Offset) {
  cells: [F32?; 4] = [values[0], values[1], values[2], values[3]]
  value = sample(Neighbors { cells, across, down }, :bilinear, :missing) else panic("all are valid")
  expect values.any(other => other <= value) and values.any(other => other >= value)
}

test "a blend stays within its neighbors' range" (
  values: [F32; 4],
  across: ColumnOffset,
  down: Offset,
) {
  if values.all(value => value.is_finite()) { expect_within_range(values, across, down) }
}

test "a constant field stays constant, however large or small" (
  across: ColumnOffset,
  down: Offset,
) {
  for value in [F32(0.1), F32.max_value(), F32.min_value(), F32.from_bits(1)] {
    expect_within_range([value; 4], across, down)
  }
}
