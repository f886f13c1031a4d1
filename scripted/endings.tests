// Runs that are ended by what has run out, by their deadline or by the caller.

import ../director { Run }
import ../fixtures { demo, demo_tray, tray_of, usual }
import ../method { Method }
import ../step { Reading, Step }
import ./script { no_deadline, play, start, usual_readings, usual_start, verdicts, with_volume }

test "a tray with no samples uses nothing" {
  var run = Run(usual, tray_of(0))
  expect play(edit run) == ""
}

test "if the calibrations and the standards have both run out, the ending names the calibrations" {
  (max_calibrations, ending) = each((u32(1), "out_of_calibrations"), (u32(2), "out_of_standard"))
  var vials = demo_tray(1)
  for standard in ["std0", "std5000", "std50000"] { vials = with_volume(vials, standard, 1000) }
  var run = Run(Method { ..demo, max_calibrations }, vials)
  expect play(edit run, "A 300, check 10000") == "{start} A check ({ending})"
  expect verdicts(run) == "not_confirmed"
}

// Deadlines

test "the last batch is closed early, so that its results are ready in time" {
  var run = Run(Method { ..usual, samples_between_checks: 10 }, tray_of(9))
  expect play(edit run, "C 900, rinse 50, rinse 50", minutes: 11)
    == "{usual_start} A B C rinse rinse rinse check (out_of_time)"
  expect verdicts(run) == "20, 20, 900{", not_measured".repeat(6)}"
}

test "a calibration is only begun if a sample could be confirmed after it" {
  var short = Run(usual, tray_of(1)), enough = Run(usual, tray_of(1))
  expect play(edit short, minutes: 8) == "(out_of_time)"
  expect play(edit enough, minutes: 9) == "{usual_start} A check"
}

test "a calibration's check is only made if a sample could be confirmed after it" {
  var run = Run(usual, tray_of(1))
  expect play(edit run, steps: 3) == "std0 std1000 rinse ..."

  // The check, the sample, three rinses and the closing check take six minutes.
  var late = copy run
  expect late.next(359) == :finished(:out_of_time)
  expect play(edit run, minutes: 6) == "check A check"
}

test "with no deadline, even the longest steps and rinsing don't run out of time" {
  most = u32.max_value()
  var run = Run(Method { ..usual, seconds_per_step: most, max_rinses: most }, tray_of(1))
  while run.next(no_deadline) is :measure(step) { run.report(usual_readings(step, run.vials())) }
  expect run.next(no_deadline) == :finished(:complete) and verdicts(run) == "20"
}

// Returns a run that has just measured a strong sample.
fn run_with_an_open_batch(method: Method = usual, samples: Size = 2) -> Run {
  var run = Run(method, tray_of(samples))
  expect play(edit run, "A 900", steps: 5) == "{usual_start} A ..."
  run
}

test "if time runs short, the check comes before the rinse" {
  var run = run_with_an_open_batch()
  expect play(edit run, minutes: 1) == "check (out_of_time)"
  expect verdicts(run) == "flagged 900, not_measured"
}

test "a run that lacks only the time for a rerun doesn't call itself complete" {
  one_rinse = Method { ..usual, max_rinses: 1, samples_between_checks: 10 }
  var run = run_with_an_open_batch(one_rinse, samples: 1)
  expect run.next(102) is :measure(Step { purpose: :check(_), .. })
  run.report([:value(500)])
  expect run.next(each(42, 119, 120, 179)) == :finished(:out_of_time)
  expect verdicts(run) == "flagged 900"
}

test "once the time is up, nothing more is measured" {
  var run = run_with_an_open_batch()
  expect run.next(each(59, 0, Int.min_value())) == :finished(:out_of_time)
  expect verdicts(run) == "not_confirmed, not_measured"
}

// Stopping

test "stopping a run leaves its open batch unconfirmed, and its last reading lost" {
  var run = run_with_an_open_batch()
  _ = run.next(no_deadline)
  run.stop()
  expect play(edit run) == "(stopped)"
  expect run.journal().last()?.readings == [Reading.lost]
  expect verdicts(run) == "not_confirmed, not_measured"
}

test "stopping a run keeps what was released, and settles what was pending" {
  var run = Run(Method { ..demo, samples_between_checks: 1 }, demo_tray(3))
  expect play(edit run, "A 300, B 45000, rinse 900, rinse 400, rinse 100", steps: 12)
    == "{start} A check B rinse rinse rinse check ..."
  expect verdicts(run) == "300, pending, pending"
  run.stop()
  expect play(edit run) == "(stopped)"
  expect verdicts(run) == "300, flagged 45000, not_measured"
}

test "stopping a finished run keeps its ending" {
  var run = Run(usual, tray_of(1))
  _ = play(edit run)
  run.stop()
  expect run.next(no_deadline) == :finished(:complete) and verdicts(run) == "20"
}
