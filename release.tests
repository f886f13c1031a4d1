import ./fixtures { Measurement, calibrated, failed, journal_of, passed, sample }

fn final_outcome(measurements: [Measurement]) -> Outcome {
  outcome(journal_of(measurements), 0, is_run_over: true)
}

test "a result is released as soon as its closing check passes" {
  measured = [passed, sample(1, :value(9)), sample(0, :value(7)), passed]
  expect outcome(journal_of(measured[..3]), 0, is_run_over: false) == :pending
  expect outcome(journal_of(measured), 0, is_run_over: false) == :released(Result {
    concentration: 7,
    measured_at: 2,
    confirmed_by: Bracket { opening_check: 0, closing_check: 3 },
  })
}

test "after a failed check, it's the rerun that's released" {
  expect final_outcome([
    passed,
    sample(0, :value(7)),
    failed,
    calibrated,
    passed,
    sample(0, :value(11)),
    passed,
  ]) is :released(Result { concentration: 11, .. })
}

test "the top of the range is released, and so is a reading below zero" {
  found = i32(each(1000, -3))
  expect final_outcome([passed, sample(0, :value(found)), passed]) is :released(released)
    and released.concentration == found
}

test "a sample without a result has a reason" {
  expect final_outcome([]) == :measure_again(:not_measured)
  expect final_outcome([passed, sample(0, :lost), passed]) == :measure_again(:reading_lost)
  expect final_outcome([passed, sample(0, :value(7))]) == :measure_again(:not_confirmed)
  expect final_outcome([passed, sample(0, :saturated), failed]) == :measure_again(:not_confirmed)
  expect final_outcome([passed, sample(0, :saturated), passed]) == :measure_again(:above_range)
  expect final_outcome([passed, sample(0, :value(1001)), passed]) == :measure_again(:above_range)
}
