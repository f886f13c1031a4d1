// Samples that order only some of the analytes.

import ../director { Run }
import ../fixtures { copper, full, lead, metals, metals_tray_with, ordering }
import ../method { Method }
import ../tray { Contents, Vial }
import ./script { no_deadline, play, start, verdict, verdicts, volume_left, with_volume }

const for_lead = ordering([lead])
const for_copper = ordering([copper])

// At the end of this tray is a sample that orders both metals, so both are followed. It's empty,
// and is never drawn.
fn tray_following_both(samples: [Contents]) -> List<Vial> {
  metals_tray_with(samples) + [Vial { contents: :sample(none), microliters: 0 }]
}

// Draws and outcomes

test "each sample is drawn for what it ordered, and for everything if it has no order" {
  var run = Run(metals, metals_tray_with([for_lead, for_copper, :sample(none)]))
  expect play(edit run, "A:Pb 300/120, B:Cu 4200/80, C 700/90") == "{start} A:Pb B:Cu C check"
  expect verdicts(run) == "300/not_ordered, not_ordered/80, 700/90"
  expect run.journal()[5].readings == [:value(300), :value(120)]
}

test "a sample isn't diluted or drawn again for what it didn't order, whatever that reads" {
  // Copper that may be strong is still rinsed away.
  (of_copper, after) = each(
    ("5000", "rinse check"),
    ("-5", "check"),
    ("-40", "rinse check"),
    ("saturated", "rinse check"),
    ("lost", "rinse check"),
  )

  var run = Run(metals, tray_following_both([for_lead]))
  expect play(edit run, "A:Pb 300/{of_copper}") == "{start} A:Pb {after}"
  expect volume_left(run, "diluent") == 100_000 and volume_left(run, "A") == 99_000
  expect verdict(run, "A") == "300/not_ordered"
}

test "a sample is diluted for what it did order" {
  var run = Run(metals, tray_following_both([for_copper]))
  expect play(edit run, "A:Cu 300/5000, A/10:Cu 30/510") == "{start} A:Cu rinse A/10:Cu rinse check"
  expect verdict(run, "A") == "not_ordered/5100"
}

test "what wasn't ordered is known from the start, and however the run ends" {
  var run = Run(metals, metals_tray_with([for_lead]))
  expect verdicts(run) == "pending/not_ordered"
  run.stop()
  expect verdicts(run) == "not_measured/not_ordered"
  expect run.outcome(0, 2) is none and run.outcome(5, each(lead, copper)) is none
}

// Failed checks

test "a check that fails for copper reruns only the samples that ordered it" {
  var run = Run(metals, metals_tray_with([for_lead, ordering([lead, copper])]))
  expect play(edit run, "A:Pb 300/120, B 700/90, check 15000/691", steps: 8)
    == "{start} A:Pb B check ..."
  expect verdicts(run) == "300/not_ordered, 700/pending"
  expect play(edit run, "B:Cu 720/95") == "{start} B:Cu check"
  expect verdicts(run) == "300/not_ordered, 700/95"
}

const check_each = Method { ..metals, samples_between_checks: 1 }
const one_calibration = Method { ..check_each, max_calibrations: 1 }
const copper_fails = "A:Pb 300/120, check 15000/700"

test "a check that fails for what its batch didn't order still calls for a recalibration" {
  var run = Run(check_each, tray_following_both([for_lead, for_lead]))
  expect play(edit run, copper_fails) == "{start} A:Pb check {start} B:Pb check"
}

test "a run is complete after dropping an analyte that no sample still needs" {
  var run = Run(one_calibration, tray_following_both([for_lead, for_lead]))
  expect play(edit run, "{copper_fails}, B:Pb 4200/80") == "{start} A:Pb check B:Pb check:Pb"
  expect verdict(run, "A") == "300/not_ordered" and verdict(run, "B") == "4200/not_ordered"
}

test "a sample that ordered only a dropped analyte is never drawn" {
  var run = Run(one_calibration, metals_tray_with([for_lead, for_copper]))
  expect play(edit run, copper_fails) == "{start} A:Pb check (out_of_calibrations)"
  expect verdicts(run) == "300/not_ordered, not_ordered/not_measured"
}

// Traces of what a sample didn't order

const copper_traces = "A:Pb 300/1500, rinse 0/40, rinse 0/40, rinse 0/40"

test "traces of what one sample didn't order still count against the next" {
  var run = Run(metals, metals_tray_with([for_lead, for_copper]))
  expect play(edit run, "{copper_traces}, B:Cu 700/90, B:Cu 720/60")
    == "{start} A:Pb rinse rinse rinse B:Cu rinse B:Cu check"
  expect verdicts(run) == "300/not_ordered, not_ordered/60"
}

test "traces of an analyte don't count against a sample that didn't order it" {
  var run = Run(metals, tray_following_both([for_lead, for_lead]))
  expect play(edit run, "{copper_traces}, B:Pb 700/90")
    == "{start} A:Pb rinse rinse rinse B:Pb rinse check"
  expect verdict(run, "B") == "700/not_ordered"
}

test "a reading far below zero is rinsed away, even if the draw wasn't for that analyte" {
  var run = Run(metals, metals_tray_with([for_lead, :sample(none)]))
  expect play(edit run, "A:Pb 300/-40") == "{start} A:Pb rinse B check"
  expect verdicts(run) == "300/not_ordered, 20/10"
}

test "a sample waits for the others if its traces outlast the rinses, ordered or not" {
  var run = Run(Method { ..metals, max_rinses: 1 }, tray_following_both([for_lead, for_lead]))
  expect play(edit run, "A:Pb 60000/1500, rinse 0/40, A/10:Pb 6000/150")
    == "{start} A:Pb rinse B:Pb rinse check A/10:Pb rinse check"
  expect verdict(run, "A") == "60000/not_ordered"
}

// An analyte that no sample ordered

test "a metal that nobody ordered doesn't cost the night, whatever it reads" {
  top = "std50000:Pb 50000/{each("2000", "saturated", "lost")}"
  var run = Run(metals, with_volume(metals_tray_with([for_lead]), "check", 4000))
  expect play(edit run, "{top}, check:Pb 15000/900, A:Pb 300/1500, check:Pb 15000/900")
    == "std0:Pb std5000:Pb std50000:Pb rinse:Pb check:Pb A:Pb check:Pb"
  expect verdicts(run) == "300/not_ordered"
  expect run.journal()[5].readings == [:value(300), :value(1500)]
}

test "a metal is followed if even one sample ordered it" {
  var run = Run(metals, metals_tray_with([for_lead, :sample(none)]))
  expect play(edit run, "A:Pb 300/1500, B 700/90") == "{start} A:Pb rinse B check"
  expect verdicts(run) == "300/not_ordered, 700/90"
}

test "the setup and the reports still have to cover a metal that nobody ordered" {
  vials = metals_tray_with([for_lead])
  expect Run(metals, vials + [full(:check([15_000, 0]))]) fails :bad_concentration(_)
  var run = Run(metals, vials)
  _ = run.next(no_deadline)
  expect run.report([:value(0)]) fails :wrong_reading_count
}

test "a metal that nobody ordered doesn't decide which of two standards goes first" {
  var run = Run(metals, [full(:standard([5000, 300]))] + metals_tray_with([for_lead]))
  _ = play(edit run, steps: 4)
  expect run.journal().map(entry => entry.step.draw.vial) == [2, 0, 3, 4]
}
