test "a set has a bit for each analyte, up to the last" {
  set = AnalyteSet.of(32, analyte => analyte is 0 | 2 | 31)
  expect set.bits == 0x8000_0005
  expect set.has(each(0, 2, 31)) and not set.has(each(-1, 1, 30, 32, 64))
}

expect AnalyteSet.of(2, _ => true).bits == 3

test "one set can be cut down by another" {
  (one, other) = (AnalyteSet { bits: 0b011 }, AnalyteSet { bits: 0b110 })
  expect one.within(other).bits == 0b010 and one.without(other).bits == 0b001
  expect one.without(one).is_empty() and not one.is_empty()
}
