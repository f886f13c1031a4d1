// Calibrations: the order of the standards, restarts, and rinses that give up partway.

import ../director { Run }
import ../fixtures { demo, demo_tray, full, metals, metals_tray, tray_of, usual }
import ../tray { Vial }
import ./script { play, start, usual_start, verdicts, with_volume }

fn tray_with_five_standards() -> List<Vial> {
  tray_of(1) + [full(:standard([500])), full(:standard([10])), full(:standard([100]))]
}

const five_standards = "std0 std10 std100 std500 std1000"

test "a calibration measures every standard, weakest first" {
  var run = Run(usual, tray_with_five_standards())
  expect play(edit run) == "{five_standards} rinse check A check"
}

test "standards that tie in lead go in the order of their copper" {
  var run = Run(metals, [full(:standard([5000, 300]))] + metals_tray(1))
  _ = play(edit run, steps: 4)
  expect run.journal().map(entry => entry.step.draw.vial) == [2, 3, 0, 4]
}

test "a calibration isn't begun if one of its standards is short" {
  var run = Run(usual, tray_of(1) + [Vial { contents: :standard([2000]), microliters: 99 }])
  expect play(edit run) == "(out_of_standard)"
}

// Restarts

test "a calibration starts over if a standard gives no number" {
  var run = Run(usual, tray_of(1))
  expect play(edit run, "std0 {each("lost", "saturated")}") == "std0 rinse {usual_start} A check"
}

test "a calibration starts over from its first standard, however far it had got" {
  (broken, begun) = each(
    ("std10", "std0 std10"),
    ("std100", "std0 std10 std100"),
    ("std500", "std0 std10 std100 std500"),
    ("std1000", five_standards),
  )

  var run = Run(usual, tray_with_five_standards())
  expect play(edit run, "{broken} {each("lost", "saturated")}")
    == "{begun} rinse {five_standards} rinse check A check"
}

// Rinses that give up during a calibration, when only reruns are left

const both_samples = "A 300, B 45000"
const slow_rinses = "rinse 400, rinse 200, rinse 100"
const unread_rinses = "rinse lost, rinse lost, rinse lost"

// Their check may carry traces, so both samples need a rerun. Then the extra check fails.
const only_reruns_left = "{both_samples}, rinse 900, rinse 400, rinse 100, check 15000, check 10000"

const until_reruns = "{start} A B rinse rinse rinse check rinse check"
const broken_start = "std0 std5000 rinse rinse rinse"
const slow_start = "std0 std5000 std50000 rinse rinse rinse check"
const the_reruns = "A check B rinse check"

test "a broken calibration starts again for reruns alone" {
  broken = "std5000 {each("lost", "saturated")}, {unread_rinses}"
  var run = Run(demo, demo_tray(2))
  expect play(edit run, "{only_reruns_left}, {broken}, {both_samples}")
    == "{until_reruns} {broken_start} {start} {the_reruns}"
  expect verdicts(run) == "300, 45000"
}

test "a broken calibration doesn't start again for reruns if the rinse has run out" {
  var run = Run(demo, with_volume(demo_tray(2), "rinse", each(8000, 8999)))
  expect play(edit run, "{only_reruns_left}, std5000 lost, {unread_rinses}")
    == "{until_reruns} {broken_start}"
  expect verdicts(run) == "flagged 300, flagged 45000"
}

test "a run that lacks only the time to go on with its calibration says so" {
  var run = Run(demo, demo_tray(2))
  expect play(edit run, "{only_reruns_left}, std5000 lost, {unread_rinses}", minutes: 47)
    == "{until_reruns} {broken_start} (out_of_time)"
}

test "a whole calibration whose rinses give up gets its check, and then more rinses" {
  var run = Run(demo, demo_tray(2))
  expect play(edit run, "{only_reruns_left}, {slow_rinses}, {both_samples}")
    == "{until_reruns} {slow_start} rinse check {the_reruns}"
  expect verdicts(run) == "300, 45000"
}

test "a run with only reruns left ends if the rinses give up after the opening check too" {
  var run = Run(demo, demo_tray(2))
  expect play(edit run, "{only_reruns_left}, {slow_rinses}, {slow_rinses}")
    == "{until_reruns} {slow_start} rinse rinse rinse"
  expect verdicts(run) == "flagged 300, flagged 45000"
}
