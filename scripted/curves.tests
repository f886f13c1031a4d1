// Curves that can't be trusted: calibrations in doubt, and those that a rinse shows to be bad.

import ../director { Run }
import ../fixtures { copper, demo, demo_tray, lead, metals, metals_tray }
import ../method { Method }
import ./script { play, start, verdicts, with_volume }

// Calibrations in doubt

// The check after the first sample fails high, and its traces outlast the rinses.
const into_doubt = "A 300, check 25000, rinse 400, rinse 400, rinse 400"
const until_doubt = "{start} A check rinse rinse rinse"

const check_each = Method { ..demo, samples_between_checks: 1 }

test "a result from a calibration that began on a dirty needle is flagged" {
  var run = Run(demo, demo_tray(1))
  expect play(edit run, "{into_doubt}, A 78") == "{until_doubt} {start} A check"
  expect verdicts(run) == "flagged 78"
}

test "the journal shows that it's the calibration that's in doubt, and not the needle" {
  var run = Run(demo, demo_tray(1))
  _ = play(edit run, into_doubt)
  :flagged(found) = run.outcome(0, 0) else panic("it's flagged")
  entry = run.journal()[found.measured_at]
  expect entry.doubt.has(0) and not entry.traces.has(0)
}

test "a calibration can be in doubt for copper alone" {
  var run = Run(Method { ..metals, samples_between_checks: 1 }, metals_tray(2))
  failure = "check 15000/1100, rinse 0/40, rinse 0/40, rinse 0/40"
  expect play(edit run, "A 300/120, {failure}, A:Cu 310/85, B 700/55")
    == "{until_doubt} {start} A:Cu check B check"
  expect verdicts(run) == "300/flagged 85, 700/flagged 55"
}

test "first readings and dilutions go on in tray order under a calibration in doubt" {
  var run = Run(demo, demo_tray(2))
  expect play(edit run, "{into_doubt}, A saturated, A/10 8300")
    == "{start} A B check rinse rinse rinse {start} A rinse A/10 rinse B check"
  expect verdicts(run) == "flagged 83000, flagged 20"
}

test "a step back is made under a calibration in doubt" {
  var run = Run(demo, demo_tray(1))
  expect play(edit run, "{into_doubt}, A saturated, A/10 3, A 78")
    == "{until_doubt} {start} A rinse A/10 rinse A check"
  expect verdicts(run) == "flagged 78"
}

test "a result from a calibration in doubt is rerun under a later one that isn't" {
  var run = Run(check_each, demo_tray(2))
  expect play(edit run, "{into_doubt}, A 78, B 500, check 10000, A 300, B 700")
    == "{until_doubt} {start} A check B check {start} A check B check"
  expect verdicts(run) == "300, 700"
}

test "once a calibration in doubt has failed a check, the next is made even for a rerun alone" {
  var run = Run(check_each, with_volume(demo_tray(2), "B", 1000))
  expect play(edit run, "{into_doubt}, B 500, check 10000, A 300")
    == "{until_doubt} {start} A check B check {start} A check"
  expect verdicts(run) == "300, not_confirmed"
}

// Doubt and restarts

const lost_standard = "std5000 lost, rinse lost, rinse lost, rinse lost"
const both_unread = "rinse lost/lost, rinse lost/lost, rinse lost/lost"
const broken_start = "std0 std5000 rinse rinse rinse"

test "the rinses that can't be read after a lost standard put no calibration in doubt" {
  var run = Run(demo, demo_tray(1))
  expect play(edit run, "{lost_standard}, A 300") == "{broken_start} {start} A check"
  expect verdicts(run) == "300"
}

test "a standard that gives no number for copper starts the calibration again, in no doubt" {
  var run = Run(metals, metals_tray(1))
  expect play(edit run, "std5000 5000/saturated, {both_unread}, A 300/120")
    == "{broken_start} {start} A check"
  expect verdicts(run) == "300/120"
}

test "a calibration in doubt is still in doubt when it starts again" {
  var run = Run(demo, demo_tray(1))
  expect play(edit run, "{into_doubt}, {lost_standard}, A 78")
    == "{until_doubt} {broken_start} {start} A check"
  expect verdicts(run) == "flagged 78"
}

// A needs a rerun for both, and the second calibration is in doubt for lead alone.
const into_doubt_for_lead = "A 45000/1500, rinse 400/40, rinse 400/40, rinse 400/40, "
  + "check 15000/600, check 25000/600, rinse 400/0, rinse 400/0, rinse 400/0"

const until_doubt_for_lead = "{start} A rinse rinse rinse check rinse check rinse rinse rinse"

test "a broken calibration starts again for just the reruns that it isn't in doubt for" {
  var run = Run(metals, metals_tray(1))
  expect play(edit run, "{into_doubt_for_lead}, std5000 lost/lost, {both_unread}")
    == "{until_doubt_for_lead} {broken_start} {start} A:Cu check"
  expect verdicts(run) == "flagged 45000/10"
}

test "a calibration gets no check if it's in doubt for all the reruns that are left" {
  var run = Run(Method { ..metals, max_calibrations: 2 }, metals_tray(1))
  expect play(edit run, "{into_doubt_for_lead}, std5000 5000/lost")
    == "{until_doubt_for_lead} std0 std5000 std50000:Pb (out_of_calibrations)"
  expect verdicts(run) == "flagged 45000/flagged 1500"
}

// Rinses that show a bad curve

test "a rinse far below zero fails the next check for that analyte, even after a clean one" {
  var run = Run(metals, metals_tray(1))
  expect play(edit run, "A 30000/120, rinse {each(-101, i32.min_value())}/0", steps: 9)
    == "{start} A rinse rinse check ..."
  expect verdicts(run) == "pending/120"
  expect play(edit run, "A:Pb 31000/130") == "{start} A:Pb rinse check"
  expect verdicts(run) == "31000/120"
}

test "a rinse at just twice the clean level below zero fails no check" {
  var run = Run(metals, metals_tray(1))
  expect play(edit run, "A 30000/120, rinse -100/0") == "{start} A rinse rinse check"
  expect verdicts(run) == "30000/120"
}

test "a bad curve for copper fails only copper's check, and the journal says why" {
  var run = Run(metals, metals_tray(1))
  expect play(edit run, "A 300/1500, rinse 0/-11, rinse 0/0, A:Cu 310/1400")
    == "{start} A rinse rinse check {start} A:Cu rinse check"
  expect run.journal()[8].bad_curve.has(copper) and not run.journal()[8].bad_curve.has(lead)
  expect verdicts(run) == "300/1400"
}

test "a rinse is judged for a bad curve by copper's own clean level" {
  var run = Run(metals, metals_tray(1))
  expect play(edit run, "A 300/1500, rinse 0/-10, rinse 0/0") == "{start} A rinse rinse check"
  expect verdicts(run) == "300/1500"
}

test "a bad curve doesn't bring the next check forward, or cost the batch before" {
  first_batch = "A 100, B 200, C 300, D 400, E 500"
  var run = Run(demo, demo_tray(7))
  expect play(edit run, "{first_batch}, F 30000, rinse -101, rinse 0, G 700, F 31000, G 720")
    == "{start} A B C D E check F rinse rinse G check {start} F rinse G check"
  expect verdicts(run) == "100, 200, 300, 400, 500, 31000, 720"
}

test "a rinse far below zero fails no check if a standard comes first" {
  var run = Run(metals, metals_tray(1))
  expect play(edit run, "A 300/120, check 25000/600, rinse -830/-40")
    == "{start} A check rinse rinse {start} A:Pb check"
  expect verdicts(run) == "20/120"
}

test "an analyte whose curve is bad is dropped if no calibration is left" {
  var run = Run(Method { ..metals, max_calibrations: 1 }, metals_tray(1))
  expect play(edit run, "A 30000/120, rinse -101/0")
    == "{start} A rinse rinse check (out_of_calibrations)"
  expect verdicts(run) == "not_confirmed/120"
}
