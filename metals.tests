// Nights that measure lead and copper together. A pair of numbers is always lead and then copper.

import ./director { Run }
import ./fixtures { copper, full, lead, metals, metals_tray, metals_tray_with, ordering }
import ./method { Method }
import ./release { Result }
import ./step { Reading, Step }
import ./tray { Contents, Vial }

type Surprise = (Str, List<Reading>)

fn reads(name: Str, of_lead: i32, of_copper: i32) -> Surprise {
  (name, [:value(of_lead), :value(of_copper)])
}

const no_deadline = Int.max_value()
const start = "std0 std5000 std50000 rinse check"
const check_each = Method { ..metals, samples_between_checks: 1 }

// Makes up to `steps` steps, and returns them in short. Each of `surprises` has the readings for
// the next step of that name. The others read as they should.
fn play(edit run: Run, surprises: [Surprise] = [], steps: Int = 100) -> Text {
  var names = List<Text>(), used = 0
  while names.size < steps and run.next(no_deadline) is :measure(step) {
    name = name_of(step, run.vials())
    if surprises.get(used) is some((surprised, readings)) and surprised == name {
      run.report(readings)
      used += 1
    } else {
      run.report(usual_readings(step))
    }

    names.push(name)
  }

  expect used == surprises.size
  names.join(" ")
}

// "A" is the first sample, drawn for both. "A/10:Cu" is drawn at ten times, for copper alone.
fn name_of(step: Step, vials: [Vial]) -> Text {
  samples_before = vials[..step.draw.vial].count(vial => vial.contents is :sample(_))
  what = match step.purpose {
    :standard(point) => "std{point.known[lead]}"
    :check(_) => "check"
    :rinse => "rinse"
    :sample => "{["A", "B", "C"][samples_before]}"
  }

  dilution = if step.dilution > 1 { "/{step.dilution}" } else { "" }
  "{what}{dilution}{[":none", ":Pb", ":Cu", ""][step.analytes.bits]}"
}

fn usual_readings(step: Step) -> List<Reading> {
  match step.purpose {
    :standard(point) => point.known.map(level => Reading.value(level))
    :check(known) => known.map(level => Reading.value(level))
    :rinse => [:value(0), :value(0)]
    :sample => [:value(20), :value(10)]
  }
}

// A released result is just its number, as in "300/flagged 90".
fn verdict(run: Run, vial: Size) -> Text {
  [lead, copper]
    .map(analyte => match run.outcome(vial, analyte) else panic("it's a sample") {
      :released(found) => "{found.concentration}"
      :flagged(found) => "flagged {found.concentration}"
      :measure_again(reason) => "{reason.name}"
      :pending => "pending"
      :not_ordered => "not_ordered"
    })
    .join("/")
}

fn is_complete(edit run: Run) -> Bool { run.next(no_deadline) == :finished(:complete) }

test "a report with one reading or with three is refused, and the sample's are still due" {
  var run = Run(metals, metals_tray(1))
  expect play(edit run, steps: 5) == start
  _ = run.next(no_deadline)
  expect run.report(List.filled(each(1, 3), Reading.value(999))) fails :wrong_reading_count
  expect run.next(no_deadline) fails :reading_is_due
  run.report([:value(300), :value(120)])
  expect play(edit run) == "check" and verdict(run, 0) == "300/120"
}

const one_calibration = Method { ..check_each, max_calibrations: 1 }
const bad_copper = reads("check", 15_000, 700)

test "with no calibration left, copper is dropped and the lead goes on" {
  var run = Run(one_calibration, metals_tray(2))
  expect play(edit run, [reads("A", 300, 120), bad_copper, reads("B:Pb", 4200, 1500)])
    == "{start} A check B:Pb check:Pb"
  expect verdict(run, 0) == "300/not_confirmed" and verdict(run, 1) == "4200/not_measured"
  expect run.next(no_deadline) == :finished(:out_of_calibrations)
}

test "it's the same if a standard has run out" {
  var vials = metals_tray(2)
  vials[3].microliters = 1999
  var run = Run(check_each, vials)
  expect play(edit run, [reads("A", 300, 120), bad_copper]) == "{start} A check B:Pb check:Pb"
  expect run.next(no_deadline) == :finished(:out_of_standard)
}

test "a dropped analyte's checks and traces order nothing, and what it had released stands" {
  var run = Run(one_calibration, metals_tray(3))
  lost_copper: Surprise = ("check:Pb", [:value(15_000), :lost])
  expect play(edit run, [
    reads("B", 700, 1500),
    reads("rinse", 0, 0),
    reads("check", 15_000, 1100),
    lost_copper,
  ]) == "{start} A check B rinse check C:Pb check:Pb"
  expect [0, 1, 2].map(vial => verdict(run, vial))
    == ["20/10", "700/not_confirmed", "20/not_measured"]
}

test "the run ends once every analyte is dropped" {
  var run = Run(one_calibration, metals_tray(3))
  expect play(edit run, [reads("A", 300, 120), bad_copper, reads("check:Pb", 10_000, 600)])
    == "{start} A check B:Pb check:Pb"
  expect verdict(run, 1) == "not_confirmed/not_measured"
  expect run.next(no_deadline) == :finished(:out_of_calibrations)
}

test "a run is complete if the dropped analyte had no work left" {
  var run = Run(one_calibration, metals_tray(1))
  expect play(edit run, [reads("A", 60_000, 120), reads("A/10:Pb", 6000, 12), bad_copper])
    == "{start} A rinse check A/10:Pb rinse check"
  expect verdict(run, 0) == "60000/120" and is_complete(edit run)
}

test "a dropped analyte's work may lack the time or the check solution first" {
  var vials = metals_tray(1)
  vials[4].microliters = 2000
  var run = Run(one_calibration, vials)
  expect play(edit run, [reads("A", 300, 120), bad_copper], steps: 7) == "{start} A check"

  // A calibration, its rinse and check, the sample, three rinses and a check take ten steps.
  var late = copy run
  expect late.next(1799) == :finished(:out_of_time)
  expect run.next(1800) == :finished(:out_of_check_solution)
}

test "a last calibration that gives no number for copper is finished for lead" {
  var run = Run(one_calibration, metals_tray(1))
  expect play(edit run, [("std5000", [:value(5000), :saturated]), reads("A:Pb", 300, 120)])
    == "std0 std5000 std50000:Pb rinse:Pb check:Pb A:Pb check:Pb"
  expect verdict(run, 0) == "300/not_measured"
  expect run.next(no_deadline) == :finished(:out_of_calibrations)
}

test "but not if it gives no number for either" {
  var run = Run(one_calibration, metals_tray(1))
  expect play(edit run, [("std5000", [:lost, :lost])]) == "std0 std5000"
  expect run.next(no_deadline) == :finished(:out_of_calibrations)
}

// Rinses that show a bad curve.

// Rinses that are made for one analyte, and don't read clean for the other.

// Rinses that give up during a calibration, when only reruns are left.

// Orders. On these trays, A is vial 6 and B is vial 7.

// Copper, when no sample ordered it.
