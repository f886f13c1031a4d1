import ./fixtures { calibrated, failed, journal_of, passed, rinse, sample, usual }

const water = sample(0, :value(7))

test "a check passes up to its tolerance, on either side" {
  for found in [450, 500, 550] { expect check_passes(usual, 500, :value(i32(found))) }
  for found in [449, 551, 0, -500] { expect not check_passes(usual, 500, :value(i32(found))) }
}

expect not check_passes(usual, 500, :lost)
expect not check_passes(usual, 500, :saturated)
expect not check_passes(usual, i32.max_value(), :value(i32.min_value()))

test "the nearest checks confirm a measurement" {
  log = journal_of([passed, passed, water, water, passed, failed])
  expect log.bracket(each(2, 3)) == Bracket { opening_check: 1, closing_check: 4 }
}

test "one passing check isn't enough" {
  expect journal_of([passed, water]).bracket(1) is none
  expect journal_of([water, passed]).bracket(0) is none
}

test "a failed check isn't made good by a passing one beyond it" {
  expect journal_of([passed, water, failed, passed]).bracket(1) is none
  expect journal_of([passed, failed, water, passed]).bracket(2) is none
}

test "checks under different calibrations confirm nothing" {
  expect journal_of([passed, water, calibrated, passed]).bracket(1) is none
  expect journal_of([passed, calibrated, water, passed]).bracket(2) is none
}

test "traces last until a rinse reads clean" {
  strong = each(sample(0, :value(601)), sample(0, :saturated), sample(0, :lost), calibrated)
  log = journal_of([strong, rinse(:value(6)), sample(1, :value(0)), rinse(:value(5)), water])
  expect log.entries.map(entry => entry.may_carry_traces) == [false, true, true, true, false]
}

test "a rinse reads clean only if it's near zero" {
  expect not journal_of([calibrated, rinse(:value(i32(each(-5, 0, 5))))]).is_dirty
  expect journal_of([calibrated, rinse(:value(i32(each(-6, 6, i32.min_value()))))]).is_dirty
}
