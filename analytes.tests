test "a set has a bit for each analyte, up to the last" {
  set = AnalyteSet.of(32, analyte => analyte is 0 | 2 | 31)
  expect set.bits == 0x8000_0005
  expect set.has(each(0, 2, 31)) and not set.has(each(-1, 1, 30, 32, 64))
}

expect AnalyteSet.of(2, _ => true).bits == 3
