// The calls that a run refuses. Whole nights are in scripted/ and generated/.

import ./fixtures { full, metals, metals_tray, tray_of, usual }
import ./scripted/script { no_deadline, play, start, verdicts }

expect Run(usual, [full(:standard([1000]))]) fails :no_check_vial

test "calls out of turn are refused" {
  var run = Run(usual, tray_of(1))
  expect run.report([:value(1)]) fails :no_step_to_report
  _ = run.next(no_deadline)
  expect run.next(no_deadline) fails :reading_is_due
}

test "a report with the wrong count of readings is refused, and they're still due" {
  var run = Run(usual, tray_of(1))
  _ = run.next(no_deadline)
  expect run.report(List.filled(each(0, 2), Reading.lost)) fails :wrong_reading_count
  expect run.journal().is_empty()
  expect run.next(no_deadline) fails :reading_is_due
  run.report([:value(0)])
}

test "a report with one reading or with three is refused, and the sample's are still due" {
  var run = Run(metals, metals_tray(1))
  expect play(edit run, steps: 5) == "{start} ..."
  _ = run.next(no_deadline)
  expect run.report(List.filled(each(1, 3), Reading.value(999))) fails :wrong_reading_count
  expect run.next(no_deadline) fails :reading_is_due
  run.report([:value(300), :value(120)])
  expect play(edit run) == "check" and verdicts(run) == "300/120"
}

test "only a sample has an outcome" {
  run = Run(usual, tray_of(1))
  expect run.outcome(0, 0) == :pending and run.outcome(each(-1, 1, 99), 0) is none
  expect run.outcome(0, each(-1, 1)) is none
}
