import ./fixtures { demo, demo_tray, full, tray_of, usual }
import ./release { Result }
import ./tray { Contents }

// Takes a run to its end, and returns its steps in short, as in "std0 std1000 check s0 check". Each
// of `surprises` is the reading for the next step that has its name. The others read as they
// should.
fn Run.play(edit self, surprises: [(Str, Reading)] = [], minutes: Int = 600) -> Text {
  var names = List<Text>(), used = 0
  while @next((minutes - names.size) * 60) is :measure(step) {
    name = name_of(step)
    if surprises.get(used) is some((surprised, reading)) and surprised == name {
      @report([reading])
      used += 1
    } else {
      @report([usual_reading(step)])
    }

    names.push(name)
  }

  expect used == surprises.size
  names.join(" ")
}

fn name_of(step: Step) -> Text {
  match step.purpose {
    :standard(point) => "std{point.known[0]}"
    :check(_) => "check"
    :rinse => "rinse"
    :sample if step.dilution > 1 => "s{step.draw.vial}/{step.dilution}"
    :sample => "s{step.draw.vial}"
  }
}

fn usual_reading(step: Step) -> Reading {
  match step.purpose {
    :standard(point) => :value(point.known[0])
    :check(known) => :value(known[0])
    :rinse => :value(0)
    :sample if step.dilution > 1 => :value(200)
    :sample => :value(20)
  }
}

fn Run.released(self, vial: Int) -> Int? {
  if @outcome(vial, 0) is some(:released(found)) { found.concentration } else { none }
}

const all_night = 36_000

// The steps before the first sample, with the usual tray.
const start = "std0 std1000 rinse check"

const dirty_rinse: (Str, Reading) = ("rinse", :value(50))

// With this method, one dirty rinse is enough to give up.
const one_rinse = Method { ..usual, max_rinses: 1, samples_between_checks: 10 }

test "the last batch is closed early, so that its results are ready in time" {
  var run = Run(Method { ..usual, samples_between_checks: 10 }, tray_of(9))
  expect run.play([("s2", :value(900)), dirty_rinse, dirty_rinse], minutes: 11)
    == "{start} s0 s1 s2 rinse rinse rinse check"
  expect run.next(all_night) == :finished(:out_of_time)
  expect run.released(2) == 900 and run.outcome(3, 0) == :measure_again(:not_measured)
}

test "a calibration is only begun if a sample could be confirmed after it" {
  var short = Run(usual, tray_of(1)), enough = Run(usual, tray_of(1))
  expect short.play(minutes: 8) == ""
  expect enough.play(minutes: 9) == "{start} s0 check"
}

test "a calibration's check is only made if a sample could be confirmed after it" {
  var run = Run(usual, tray_of(1))
  for _ in 0..3 {
    if run.next(all_night) is :measure(step) { run.report([usual_reading(step)]) }
  }

  // The check, the sample, three rinses and the closing check take six minutes.
  var late = copy run
  expect late.next(359) == :finished(:out_of_time)
  expect run.play(minutes: 6) == "check s0 check"
}

test "with no deadline, even the longest steps and rinsing don't run out of time" {
  most = u32.max_value()
  var run = Run(Method { ..usual, seconds_per_step: most, max_rinses: most }, tray_of(1))
  while run.next(Int.max_value()) is :measure(step) { run.report([usual_reading(step)]) }
  expect run.next(Int.max_value()) == :finished(:complete) and run.released(0) == 20
}

// Returns a run that has just measured a strong sample.
fn run_with_an_open_batch(method: Method = usual, samples: Size = 2) -> Run {
  var run = Run(method, tray_of(samples))
  while run.next(all_night) is :measure(step) {
    run.report([if step.purpose is :sample { :value(900) } else { usual_reading(step) }])
    if step.purpose is :sample { break }
  }

  run
}

test "if time runs short, the check comes before the rinse" {
  var run = run_with_an_open_batch()
  expect run.play(minutes: 1) == "check"
  expect run.outcome(0, 0) is some(:flagged(_))
}

test "a run that lacks only the time for a rerun doesn't call itself complete" {
  var run = run_with_an_open_batch(one_rinse, samples: 1)
  expect run.next(102) is :measure(Step { purpose: :check(_), .. })
  run.report([:value(500)])
  expect run.next(each(42, 119, 120, 179)) == :finished(:out_of_time)
  expect run.outcome(0, 0) is some(:flagged(_))
}

test "once the time is up, nothing more is measured" {
  var run = run_with_an_open_batch()
  expect run.next(each(59, 0, Int.min_value())) == :finished(:out_of_time)
  expect run.outcome(0, 0) == :measure_again(:not_confirmed)
}

test "stopping a run leaves its open batch unconfirmed, and its last reading lost" {
  var run = run_with_an_open_batch()
  _ = run.next(all_night)
  run.stop()
  expect run.next(all_night) == :finished(:stopped)
  expect run.journal().last()?.readings == [Reading.lost]
  expect run.outcome(0, 0) == :measure_again(:not_confirmed)
}

test "stopping a finished run keeps its ending" {
  var run = Run(usual, tray_of(1))
  _ = run.play()
  run.stop()
  expect run.next(all_night) == :finished(:complete) and run.released(0) == 20
}

test "a tray with no samples uses nothing" {
  var run = Run(usual, tray_of(0))
  expect run.next(all_night) == :finished(:complete)
}

test "calls out of turn are refused" {
  var run = Run(usual, tray_of(1))
  expect run.report([:value(1)]) fails :no_step_to_report
  _ = run.next(all_night)
  expect run.next(all_night) fails :reading_is_due
}

test "a report with the wrong count of readings is refused, and they're still due" {
  var run = Run(usual, tray_of(1))
  _ = run.next(all_night)
  expect run.report(List.filled(each(0, 2), Reading.lost)) fails :wrong_reading_count
  expect run.journal().is_empty()
  expect run.next(all_night) fails :reading_is_due
  run.report([:value(0)])
}

test "only a sample has an outcome" {
  run = Run(usual, tray_of(1))
  expect run.outcome(0, 0) == :pending and run.outcome(each(-1, 1, 99), 0) is none
  expect run.outcome(0, each(-1, 1)) is none
}

expect Run(usual, [full(:standard([1000]))]) fails :no_check_vial

// The rest of these nights use the demo's method and tray.

type Surprises = List<(Str, Reading)>

// Rinses that give up during a calibration, when only reruns are left.
