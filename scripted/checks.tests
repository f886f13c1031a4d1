// Checks, and the batches between them.

import ../director { Run }
import ../fixtures { demo, demo_tray, metals, metals_tray, tray_of, usual }
import ../tray { Vial }
import ./script { play, start, usual_start, verdicts, with_volume }

test "a quiet night has a check after every batch" {
  var run = Run(usual, tray_of(3))
  expect play(edit run) == "{usual_start} A B check C check"
  expect verdicts(run) == "20, 20, 20"
  expect run.vials().map(vial => 10_000 - vial.microliters)
    == [100, 100, 100, 100, 100, 300, 100, 0]
  expect run.journal().size == 9
}

test "a failed check calls for a recalibration, and reruns only its own batch" {
  var run = Run(usual, tray_of(4))
  expect play(edit run, "C 16, check 400")
    == "{usual_start} A B check C D check {usual_start} C D check"
  expect verdicts(run) == "20, 20, 20, 20"
}

test "a check that gives no number has failed, and is rinsed away" {
  var run = Run(demo, demo_tray(1))
  expect play(edit run, "A 300, check {each("lost", "saturated")}, A 320")
    == "{start} A check rinse {start} A check"
  expect verdicts(run) == "320"
}

test "no sample is measured under a calibration that can't pass a check" {
  var run = Run(usual, tray_of(1))
  expect play(edit run, "check 400, check 400, check 400")
    == "{usual_start} {usual_start} {usual_start} (out_of_calibrations)"
  expect verdicts(run) == "not_measured"
}

test "a sample with too little left isn't rerun after a failed check" {
  var run = Run(usual, with_volume(tray_of(2), "A", 199))
  expect play(edit run, "check 500, check 400") == "{usual_start} A B check {usual_start} B check"
  expect verdicts(run) == "not_confirmed, 20"
}

test "a check that fails for copper releases the lead at once, and reruns the copper" {
  var run = Run(metals, metals_tray(1))
  expect play(edit run, "A 300/120, check 15000/691", steps: 7) == "{start} A check ..."
  expect verdicts(run) == "300/pending"
  expect play(edit run, "A:Cu 999/130") == "{start} A:Cu check"
  expect verdicts(run) == "300/130"
}

test "a check has its own tolerance for each analyte" {
  var run = Run(metals, metals_tray(1))
  expect play(edit run, "A 300/120, check 15000/690") == "{start} A check"
  expect verdicts(run) == "300/120"
}

test "a spare check vial is used, and no sample is started without a check to follow it" {
  spare = Vial { contents: :check([90]), microliters: 100 }
  var run = Run(usual, with_volume(tray_of(3), "check", 199) + [spare])
  expect play(edit run) == "{usual_start} A B check (out_of_check_solution)"
  expect verdicts(run) == "20, 20, not_measured"
}
