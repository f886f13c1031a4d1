import ./analytes { AnalyteSet }
import ./fixtures { Measurement, calibrated, failed, journal_of, passed, rinse, sample }
import ./fixtures { copper, lead, metals, of_metals }
import ./step { Step }

fn final_outcome(measurements: [Measurement]) -> Outcome {
  outcome(journal_of(measurements), 0, 0, is_run_over: true)
}

test "a result is released as soon as its closing check passes" {
  measured = [passed, sample(1, :value(9)), sample(0, :value(7)), passed]
  expect outcome(journal_of(measured[..3]), 0, 0, is_run_over: false) == :pending
  expect outcome(journal_of(measured), 0, 0, is_run_over: false) == :released(Result {
    concentration: 7,
    dilution: 1,
    measured_at: 2,
    confirmed_by: Bracket { opening_check: 0, closing_check: 3 },
  })
}

test "after a failed check, it's the rerun that's released" {
  expect final_outcome([
    passed,
    sample(0, :value(7)),
    failed,
    calibrated,
    rinse(:value(0)),
    passed,
    sample(0, :value(11)),
    passed,
  ]) is :released(Result { concentration: 11, .. })
}

test "the top of the range is released, and so is a reading just below zero" {
  found = i32(each(1000, -3, -5))
  expect final_outcome([passed, sample(0, :value(found)), rinse(:value(0)), passed])
      is :released(released)
    and released.concentration == found
}

test "a sample without a result has a reason" {
  expect final_outcome([]) == :measure_again(:not_measured)
  expect final_outcome([passed, sample(0, :lost), passed]) == :measure_again(:reading_lost)
  expect final_outcome([passed, sample(0, :value(7))]) == :measure_again(:not_confirmed)
  expect final_outcome([passed, sample(0, :saturated), failed]) == :measure_again(:not_confirmed)
  expect final_outcome([passed, sample(0, :saturated), passed]) == :measure_again(:above_range)
  expect final_outcome([passed, sample(0, :value(1001)), passed]) == :measure_again(:above_range)
}

const strong = sample(1, :value(900))
const water = sample(0, :value(7))
const clean = rinse(:value(0))

test "traces in the sample or in either check flag the result, once the run is over" {
  measured = each(
    [passed, strong, water, clean, passed],
    [strong, passed, clean, water, passed],
    [passed, clean, water, strong, passed],
  )

  expect outcome(journal_of(measured), 0, 0, is_run_over: false) == :pending
  expect final_outcome(measured) is :flagged(Result { concentration: 7, .. })
}

test "a flagged result outlasts a rerun that's lost or unconfirmed, but not one that's too high" {
  suspect = [passed, strong, water, clean, passed]
  expect final_outcome(suspect + [sample(0, :lost), clean, passed]) is :flagged(_)
  expect final_outcome(suspect + [water, failed]) is :flagged(_)
  expect final_outcome(suspect + [sample(0, :saturated), clean, passed])
    == :measure_again(:above_range)
}

fn diluted(found: i32) -> Measurement { (Step { ..water.0, dilution: 10 }, [:value(found)]) }

test "a dilution that's too low to trust isn't flagged, and leaves no result if it's confirmed" {
  suspect = [passed, strong, diluted(50), clean, passed]
  expect final_outcome(suspect) is :flagged(Result { concentration: 500, .. })
  expect final_outcome(suspect + [diluted(49), failed])
    is :flagged(Result { concentration: 500, .. })
  expect final_outcome(suspect + [diluted(49), passed]) == :measure_again(:too_low_to_trust)
  expect final_outcome([passed, diluted(49), failed]) == :measure_again(:not_confirmed)
}

test "a reading far below zero isn't flagged either, and leaves no result if it's confirmed" {
  far_below = sample(0, :value(-6))
  expect final_outcome([passed, strong, far_below, passed]) == :measure_again(:too_low_to_trust)
  expect final_outcome([passed, strong, water, clean, far_below, passed])
    == :measure_again(:too_low_to_trust)
}

fn check_of(of_copper: i32) -> Measurement {
  of_metals(:check([15_000, 600]), :value(15_000), :value(of_copper))
}

const tap_water = of_metals(:sample, :value(300), :value(120))

test "one analyte's passing check doesn't confirm another" {
  log = journal_of([check_of(600), tap_water, check_of(691)], metals)
  expect outcome(log, lead, 0, is_run_over: false) is :released(Result { concentration: 300, .. })
  expect outcome(log, copper, 0, is_run_over: false) == :pending
  expect outcome(log, copper, 0, is_run_over: true) == :measure_again(:not_confirmed)
}

test "a draw gives neither a result nor a reason to an analyte that it wasn't for" {
  for_copper = (Step { ..tap_water.0, analytes: AnalyteSet { bits: 2 } }, tap_water.1)
  log = journal_of([check_of(600), for_copper, check_of(600)], metals)
  expect outcome(log, lead, 0, is_run_over: true) == :measure_again(:not_measured)
  expect outcome(log, copper, 0, is_run_over: true) is :released(Result { concentration: 120, .. })
}
