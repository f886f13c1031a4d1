// Traces: when the needle is rinsed, and what's rerun or flagged if the rinses give up.

import ../director { Run }
import ../fixtures { copper, demo, demo_tray, lead, metals, metals_tray, tray_of, usual }
import ../method { Method }
import ./script { play, start, usual_start, verdict, verdicts, with_volume }

// With these methods, one dirty rinse is enough to give up.
const one_rinse = Method { ..usual, max_rinses: 1, samples_between_checks: 10 }
const metals_one_rinse = Method { ..metals, max_rinses: 1 }

// When a rinse is made

test "a strong sample is followed by rinses until one reads clean" {
  var run = Run(usual, tray_of(2))
  expect play(edit run, "A 601, rinse 6, rinse lost, rinse 5")
    == "{usual_start} A rinse rinse rinse B check"
  expect verdicts(run) == "601, 20"
}

test "a sample at the limit for strong ones needs no rinse" {
  var run = Run(usual, tray_of(2))
  expect play(edit run, "A 600") == "{usual_start} A B check"
}

test "a check that reads far below zero is rinsed away before the next calibration" {
  var run = Run(demo, demo_tray(1))
  expect play(edit run, "check -51") == "{start} rinse {start} A check"
}

test "a rinse for copper that doesn't read clean for lead is followed by another" {
  (of_lead, rinses) = each((15_021, "rinse rinse"), (51, "rinse rinse"), (50, "rinse"))
  var run = Run(metals, metals_tray(2))
  expect play(edit run, "A 19000/1500, rinse {of_lead}/2, B 305/100")
    == "{start} A {rinses} B check"
  expect verdicts(run) == "19000/1500, 305/100"
}

// Samples that may carry traces

test "a sample that may carry traces is rerun once the needle is clean" {
  var run = Run(one_rinse, tray_of(2))
  expect play(edit run, "A 900, rinse 50, B 45") == "{usual_start} A rinse B rinse B check"
  expect verdicts(run) == "900, 20"
}

test "a sample that may carry traces is flagged if there's none left to rerun" {
  var run = Run(one_rinse, with_volume(tray_of(2), "B", 100))
  expect play(edit run, "A 900, rinse 50, B 45") == "{usual_start} A rinse B rinse check"
  expect verdicts(run) == "900, flagged 45"
}

test "a rerun for traces is still made if it takes a recalibration" {
  var run = Run(one_rinse, tray_of(1))
  expect play(edit run, "A 900, rinse 50, check 500, check 400")
    == "{usual_start} A rinse check rinse check {usual_start} A check"
  expect verdicts(run) == "20"
}

test "when the rinse runs out, the rest are measured once and flagged" {
  var run =
    Run(Method { ..usual, samples_between_checks: 1 }, with_volume(tray_of(3), "rinse", 100))
  expect play(edit run, "B 900") == "{usual_start} A check B check C check"
  expect verdicts(run) == "20, flagged 900, flagged 20"
}

const copper_traces_in_b = "A 300/1500, rinse 0/40, rinse 0/40, rinse 0/40, B 700/90"

test "traces of copper call for a rerun for copper alone" {
  var run = Run(metals, metals_tray(2))
  expect play(edit run, "{copper_traces_in_b}, B:Cu 720/60")
    == "{start} A rinse rinse rinse B rinse B:Cu check"
  expect verdicts(run) == "300/1500, 700/60"
}

test "traces of copper flag only the copper, if there's no sample left to rerun" {
  var run = Run(metals, with_volume(metals_tray(2), "B", 1000))
  expect play(edit run, copper_traces_in_b) == "{start} A rinse rinse rinse B rinse check"
  expect verdicts(run) == "300/1500, 700/flagged 90"
}

// A is strong in copper alone.
const lead_traces_in_b = "A 19000/1500, rinse 15021/2, rinse 3000/0, rinse 600/0, B 340/100"

test "lead that only the rinses have shown calls for a rerun of the next sample" {
  var run = Run(metals, metals_tray(2))
  expect play(edit run, "{lead_traces_in_b}, B:Pb 305/90")
    == "{start} A rinse rinse rinse B rinse B:Pb check"
  expect run.journal()[9].traces.has(lead) and not run.journal()[9].traces.has(copper)
  expect verdicts(run) == "19000/1500, 305/100"
}

test "lead that only the rinses have shown flags the next sample, if there's none left to rerun" {
  var run = Run(metals, with_volume(metals_tray(2), "B", 1000))
  expect play(edit run, lead_traces_in_b) == "{start} A rinse rinse rinse B rinse check"
  expect verdicts(run) == "19000/1500, flagged 340/100"
}

// Checks that may carry traces

test "a batch whose closing check may carry traces is rerun after a clean one" {
  var run = Run(one_rinse, tray_of(2))
  expect play(edit run, "B 900, rinse 50")
    == "{usual_start} A B rinse check rinse check A check B check"
  expect verdicts(run) == "20, 20"
}

// A's check may carry traces of both, and the extra check still may of copper.
const two_suspect_checks = "A 25000/1500, rinse 100/40, rinse 0/40"

test "a check that may carry traces gets one extra check at most before the next sample" {
  var run = Run(Method { ..metals_one_rinse, samples_between_checks: 1 }, metals_tray(2))
  expect play(edit run, "{two_suspect_checks}, B 700/90", steps: 13)
    == "{start} A rinse check rinse check rinse B check ..."

  // The needle was clean for B, but the check before it doesn't count for copper.
  expect verdict(run, "B") == "700/pending"
  expect play(edit run, "B:Cu 720/60") == "B:Cu check A check"
  expect verdict(run, "B") == "700/60"
}

test "a rerun that follows a suspect extra check is checked at once, and made again" {
  var run = Run(metals_one_rinse, metals_tray(1))
  expect play(edit run, "{two_suspect_checks}, A 300/90, A:Cu 310/60")
    == "{start} A rinse check rinse check rinse A check A:Cu check"
  expect verdicts(run) == "300/60"
}

test "rinses that clear one analyte and lose the other don't keep the checks going" {
  var run = Run(Method { ..metals_one_rinse, samples_between_checks: 1 }, metals_tray(2))
  expect play(edit run, "A 300/1500, rinse 0/lost, rinse lost/0, rinse 0/lost", steps: 12)
    == "{start} A rinse check rinse check rinse B ..."
}

// Samples whose traces outlast the rinses

test "a sample that outlasts the rinses goes last, and spoils no second batch" {
  var run = Run(Method { ..one_rinse, samples_between_checks: 2, max_tries: 2 }, tray_of(3))
  expect play(edit run, "B 900, rinse 50, B 900, rinse 50")
    == "{usual_start} A B rinse check rinse check A C check B rinse check"
  expect verdicts(run) == "20, flagged 900, 20"
}

test "a diluted sample that outlasts the rinses goes last too" {
  var run = Run(one_rinse, tray_of(3))
  expect play(edit run, "A saturated, A/10 1001, rinse 50")
    == "{usual_start} A rinse A/10 rinse B rinse B C check A/100 rinse check"
  expect verdicts(run) == "20000, 20, 20"
}

test "a sample that outlasts the rinses isn't tried again before the others" {
  var run = Run(one_rinse, tray_of(2))
  expect play(edit run, "A saturated, rinse 50")
    == "{usual_start} A rinse B rinse B check A/10 rinse check"
}

test "a sample that reads far below zero waits for the others if it outlasts the rinses" {
  var run = Run(Method { ..demo, max_rinses: 1 }, demo_tray(2))
  expect play(edit run, "A -40000, rinse 400") == "{start} A rinse B rinse B check A check"
}

test "a sample waits for the others if its own traces outlast the rinses, and only then" {
  var run = Run(Method { ..metals_one_rinse, samples_between_checks: 9 }, metals_tray(3))
  undiluted = "A 300/5000, rinse 0/40, B 60000/90, rinse 0/40"
  expect play(edit run, "{undiluted}, B/10:Pb 6000/9, A/10:Cu 30/500")
    == "{start} A rinse B rinse B/10:Pb rinse B:Cu C check A/10:Cu rinse check"
  expect verdicts(run) == "300/5000, 60000/10, 20/10"
}

test "a sample doesn't wait for traces that only the rinses after it have shown" {
  // Either it wasn't strong in lead, or the first rinse read clean for that.
  before = each(
    "A 19000/5000, rinse 15021/2, rinse 3000/0, rinse 600/0",
    "A 25000/5000, rinse 40/20, rinse 15021/2, rinse 3000/0",
  )

  var run = Run(metals, metals_tray(2))
  expect play(edit run, "{before}, A/10:Cu 1900/500")
    == "{start} A rinse rinse rinse A/10:Cu rinse B check"
}
