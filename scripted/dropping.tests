// Analytes that fail when no other calibration can be begun, and so are dropped.

import ../director { Run }
import ../fixtures { metals, metals_tray }
import ../method { Method }
import ./script { play, start, verdicts, with_volume }

const check_each = Method { ..metals, samples_between_checks: 1 }
const one_calibration = Method { ..check_each, max_calibrations: 1 }
const copper_fails = "A 300/120, check 15000/700"

test "with no calibration left, copper is dropped and the lead goes on" {
  var run = Run(one_calibration, metals_tray(2))
  expect play(edit run, "{copper_fails}, B:Pb 4200/1500")
    == "{start} A check B:Pb check:Pb (out_of_calibrations)"
  expect verdicts(run) == "300/not_confirmed, 4200/not_measured"
}

test "with a standard run out, copper is dropped and the lead goes on" {
  var run = Run(check_each, with_volume(metals_tray(2), "std5000", 1999))
  expect play(edit run, copper_fails) == "{start} A check B:Pb check:Pb (out_of_standard)"
}

test "a dropped analyte's checks and traces call for nothing, and what it had released stands" {
  var run = Run(one_calibration, metals_tray(3))
  expect play(edit run, "B 700/1500, rinse 0/0, check 15000/1100, check:Pb 15000/lost")
    == "{start} A check B rinse check C:Pb check:Pb (out_of_calibrations)"
  expect verdicts(run) == "20/10, 700/not_confirmed, 20/not_measured"
}

test "the run ends once every analyte is dropped" {
  var run = Run(one_calibration, metals_tray(3))
  expect play(edit run, "{copper_fails}, check:Pb 10000/600")
    == "{start} A check B:Pb check:Pb (out_of_calibrations)"
  expect verdicts(run) == "300/not_confirmed, not_confirmed/not_measured, not_measured/not_measured"
}

test "a run is complete if the dropped analyte had no work left" {
  var run = Run(one_calibration, metals_tray(1))
  expect play(edit run, "A 60000/120, A/10:Pb 6000/12, check 15000/700")
    == "{start} A rinse check A/10:Pb rinse check"
  expect verdicts(run) == "60000/120"
}

test "a dropped analyte's work may lack the time or the check solution first" {
  var run = Run(one_calibration, with_volume(metals_tray(1), "check", 2000))
  expect play(edit run, copper_fails, steps: 7) == "{start} A check ..."

  // A calibration, its rinse and check, the sample, three rinses and a check take ten steps.
  var late = copy run
  expect late.next(1799) == :finished(:out_of_time)
  expect run.next(1800) == :finished(:out_of_check_solution)
}

test "a last calibration that gives no number for copper is finished for lead" {
  var run = Run(one_calibration, metals_tray(1))
  expect play(edit run, "std5000 5000/saturated, A:Pb 300/120")
    == "std0 std5000 std50000:Pb rinse:Pb check:Pb A:Pb check:Pb (out_of_calibrations)"
  expect verdicts(run) == "300/not_measured"
}

test "a last calibration that gives no number for either metal isn't finished" {
  var run = Run(one_calibration, metals_tray(1))
  expect play(edit run, "std5000 lost/lost") == "std0 std5000 (out_of_calibrations)"
}
