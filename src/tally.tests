fn tally_of(overlaps: [(F32?, F64)]) -> Tally {
  var tally = Tally()
  for (cell, overlap) in overlaps { tally.add(cell, overlap) }
  tally
}

test "a mean weighs each valid cell by its overlap" {
  tally = tally_of([(2.0, 3.0), (none, 4.0), (10.0, 1.0)])
  expect tally.result(:mean(0.0), 8.0) == 4.0
  expect tally.result(:cover, 8.0) == 0.5
}

test "with no valid overlap, a mean is missing and the cover is 0" {
  tally = tally_of([(none, 1.0), (7.0, 0.0)])
  expect tally.result(:mean(each(0.0, 0.001, 1.0)), 1.0) is none
  expect tally.result(:cover, 1.0) == 0.0
}

test "a cover may be short by 0.001, and no more" {
  thousandths = each(2..=1000)
  needed: Measure = :mean(F64(thousandths) / 1000.0)
  expect tally_of([(7.0, F64(thousandths - 1))]).result(needed, 1000.0) == 7.0
  expect tally_of([(7.0, F64(thousandths - 1) - 1e-5)]).result(needed, 1000.0) is none
}

test "a cover is at most 1" {
  expect tally_of([(7.0, 1.000001)]).result(:cover, 1.0) == 1.0
}

test "a constant keeps its very bits, however large or small" (overlaps: [u32]) {
  for value in [F32(0.1), -0.0, 0.0, F32.max_value(), F32.min_value(), F32.from_bits(1)] {
    var tally = tally_of([(value, 1e-30)])
    for overlap in overlaps { tally.add(value, F64(overlap) * 1e-10) }
    expect tally.result(:mean(0.0), 1.0)?.bits() == value.bits()
  }
}
