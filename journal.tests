import ./fixtures { calibrated, copper, failed, journal_of, lead, metals, of_metals, passed }
import ./fixtures { rinse, sample, usual_limits }
import ./step { Point }

const water = sample(0, :value(7))

test "a check passes up to its tolerance, on either side" {
  for found in [450, 500, 550] { expect check_passes(usual_limits, 500, :value(i32(found))) }
  for found in [449, 551, 0, -500] {
    expect not check_passes(usual_limits, 500, :value(i32(found)))
  }
}

expect not check_passes(usual_limits, 500, :lost)
expect not check_passes(usual_limits, 500, :saturated)
expect not check_passes(usual_limits, i32.max_value(), :value(i32.min_value()))

test "the nearest checks confirm a measurement" {
  log = journal_of([passed, passed, water, water, passed, failed])
  expect log.bracket(0, each(2, 3)) == Bracket { opening_check: 1, closing_check: 4 }
}

test "one passing check isn't enough" {
  expect journal_of([passed, water]).bracket(0, 1) is none
  expect journal_of([water, passed]).bracket(0, 0) is none
}

test "a failed check isn't made good by a passing one beyond it" {
  expect journal_of([passed, water, failed, passed]).bracket(0, 1) is none
  expect journal_of([passed, failed, water, passed]).bracket(0, 2) is none
}

test "checks under different calibrations confirm nothing" {
  expect journal_of([passed, water, calibrated, passed]).bracket(0, 1) is none
  expect journal_of([passed, calibrated, water, passed]).bracket(0, 2) is none
}

test "traces last until a rinse reads clean" {
  strong = each(sample(0, :value(601)), sample(0, :saturated), sample(0, :lost), calibrated)
  log = journal_of([strong, rinse(:value(6)), sample(1, :value(0)), rinse(:value(5)), water])
  expect log.entries.map(entry => entry.traces.has(0)) == [false, true, true, true, false]
}

test "a rinse reads clean only if it's near zero" {
  expect not journal_of([calibrated, rinse(:value(i32(each(-5, 0, 5))))]).dirty.has(0)
  expect journal_of([calibrated, rinse(:value(i32(each(-6, 6, i32.min_value()))))]).dirty.has(0)
}

test "the needle is dirty for each analyte until a rinse reads clean for that one" {
  log = journal_of(
    [
      of_metals(:sample, :value(20_001), each(Reading.lost, :saturated, :value(1001))),
      of_metals(:rinse, :value(50), :value(6)),
      of_metals(:rinse, :lost, :value(5)),
      of_metals(:rinse, :value(0), :value(40)),
      of_metals(:rinse, :value(51), :value(0)),
      of_metals(:rinse, :value(0), :value(0)),
    ],
    metals,
  )

  expect log.entries.map(entry => entry.traces.has(lead)) == [false, true, false, true, false, true]
  expect log.entries.map(entry => entry.traces.has(copper))
    == [false, true, true, false, true, false]
  expect log.dirty == AnalyteSet {}
}

test "a calibration is in doubt for just the analytes that the needle was dirty for" {
  first = Point { known: [0, 0], is_first: true, is_last: false }
  log = journal_of(
    [
      of_metals(:sample, :value(300), :value(1001)),
      of_metals(:standard(first), :value(0), :value(0)),
    ],
    metals,
  )

  expect log.entries[1].doubt.has(copper) and not log.entries[1].doubt.has(lead)
  expect log.dirty.has(each(lead, copper))
}
