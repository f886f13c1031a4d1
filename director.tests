import ./fixtures { demo, demo_tray, full, tray_of, usual }
import ./release { Result }
import ./tray { Contents }

// Takes a run to its end, and returns its steps in short, as in "std0 std1000 check s0 check". Each
// of `surprises` is the reading for the next step that has its name. The others read as they
// should.
fn Run.play(edit self, surprises: [(Str, Reading)] = [], minutes: Int = 600) -> Text {
  var names = List<Text>(), used = 0
  while @next((minutes - names.size) * 60) is :measure(step) {
    name = name_of(step)
    if surprises.get(used) is some((surprised, reading)) and surprised == name {
      @report([reading])
      used += 1
    } else {
      @report([usual_reading(step)])
    }

    names.push(name)
  }

  expect used == surprises.size
  names.join(" ")
}

fn name_of(step: Step) -> Text {
  match step.purpose {
    :standard(point) => "std{point.known[0]}"
    :check(_) => "check"
    :rinse => "rinse"
    :sample if step.dilution > 1 => "s{step.draw.vial}/{step.dilution}"
    :sample => "s{step.draw.vial}"
  }
}

fn usual_reading(step: Step) -> Reading {
  match step.purpose {
    :standard(point) => :value(point.known[0])
    :check(known) => :value(known[0])
    :rinse => :value(0)
    :sample if step.dilution > 1 => :value(200)
    :sample => :value(20)
  }
}

fn Run.released(self, vial: Int) -> Int? {
  if @outcome(vial, 0) is some(:released(found)) { found.concentration } else { none }
}

const all_night = 36_000

// The steps before the first sample, with the usual tray.
const start = "std0 std1000 rinse check"

const good_check: (Str, Reading) = ("check", :value(500))
const bad_check: (Str, Reading) = ("check", :value(400))
const dirty_rinse: (Str, Reading) = ("rinse", :value(50))

// With this method, one dirty rinse is enough to give up.
const one_rinse = Method { ..usual, max_rinses: 1, samples_between_checks: 10 }

test "a sample that's never read uses up its tries, and the others go on" {
  var run = Run(Method { ..usual, max_tries: 2 }, tray_of(2))
  expect run.play([("s0", :lost), ("s0", :lost)]) == "{start} s0 rinse s0 rinse check s1 check"
  expect run.outcome(0, 0) == :measure_again(:reading_lost) and run.released(1) == 20
}

test "a sample that reads too high is diluted until it's in range" {
  var run = Run(usual, tray_of(1))
  expect run.play([("s0", :saturated), ("s0/10", :value(1001)), ("s0/100", :value(102))])
    == "{start} s0 rinse s0/10 rinse check s0/100 rinse check"
  expect run.released(0) == 10_200
  expect run.vials()[0].microliters == 10_000 - 100 - 10 - 1
  expect run.vials()[5].microliters == 10_000 - 90 - 99
}

test "a dilution that doesn't divide the dose is still exact" {
  var run = Run(Method { ..usual, dilution_step: 3 }, tray_of(1))
  _ = run.play([("s0", :saturated)])
  diluted = run.journal()[6].step
  expect diluted.draw.microliters == 34 and diluted.diluent?.microliters == 68
}

test "dilution stops at the method's limit" {
  var run = Run(Method { ..usual, max_dilution: 25 }, tray_of(1))
  expect run.play([("s0", :saturated), ("s0/10", :saturated), ("s0/25", :value(1001))])
    == "{start} s0 rinse s0/10 rinse check s0/25 rinse check"
  expect run.outcome(0, 0) == :measure_again(:above_range)
}

test "without enough diluent, a high sample has no result and the others go on" {
  var vials = tray_of(2)
  vials[6].microliters = 89
  var run = Run(usual, vials)
  expect run.play([("s0", :value(1001))]) == "{start} s0 rinse s1 check"
  expect run.outcome(0, 0) == :measure_again(:above_range) and run.released(1) == 20
}

test "a sample that traces may have pushed too high is rerun, if it can't be diluted" {
  var vials = tray_of(2)
  vials[6].microliters = 0
  var run = Run(one_rinse, vials)
  expect run.play([("s0", :value(900)), dirty_rinse, ("s1", each(Reading.saturated, :value(1001)))])
    == "{start} s0 rinse s1 rinse s1 check"
  expect run.released(1) == 20
}

test "a dilution that traces may have pushed too high is rerun, if the next can't be made" {
  var vials = tray_of(1)
  vials[5].microliters = 180
  var run = Run(one_rinse, vials)
  expect run.play([("s0", :saturated), dirty_rinse, dirty_rinse, ("s0/10", :saturated)])
    == "{start} s0 rinse check rinse s0/10 rinse check s0/10 rinse check"
  expect run.released(0) == 2000
}

test "a failed check undoes the dilutions that its batch asked for, and no earlier ones" {
  var run = Run(usual, tray_of(2))
  expect run.play([("s1", :saturated), good_check, ("s1/10", :saturated), bad_check])
    == "{start} s0 s1 rinse check s1/10 rinse s1/100 rinse check {start} s1/10 rinse check"
  expect run.released(1) == 2000
}

test "the largest dose and dilution ask for no more than a vial holds" {
  most = u32.max_value()
  method = Method { ..usual, dose_microliters: most, dilution_step: 65_534, max_dilution: 65_535 }
  kinds: List<Contents> = [
    :standard([1000]),
    :diluent,
    :rinse,
    :rinse,
    :check([500]),
    :check([500]),
    :sample(none),
  ]
  var run = Run(method, kinds.map(contents => Vial { contents, microliters: most }))
  expect run.play([("s6", :saturated)]) == "std1000 rinse check s6 rinse check"
  expect run.outcome(6, 0) == :measure_again(:above_range)
}

test "the last batch is closed early, so that its results are ready in time" {
  var run = Run(Method { ..usual, samples_between_checks: 10 }, tray_of(9))
  expect run.play([("s2", :value(900)), dirty_rinse, dirty_rinse], minutes: 11)
    == "{start} s0 s1 s2 rinse rinse rinse check"
  expect run.next(all_night) == :finished(:out_of_time)
  expect run.released(2) == 900 and run.outcome(3, 0) == :measure_again(:not_measured)
}

test "a calibration is only begun if a sample could be confirmed after it" {
  var short = Run(usual, tray_of(1)), enough = Run(usual, tray_of(1))
  expect short.play(minutes: 8) == ""
  expect enough.play(minutes: 9) == "{start} s0 check"
}

test "a calibration's check is only made if a sample could be confirmed after it" {
  var run = Run(usual, tray_of(1))
  for _ in 0..3 {
    if run.next(all_night) is :measure(step) { run.report([usual_reading(step)]) }
  }

  // The check, the sample, three rinses and the closing check take six minutes.
  var late = copy run
  expect late.next(359) == :finished(:out_of_time)
  expect run.play(minutes: 6) == "check s0 check"
}

test "with no deadline, even the longest steps and rinsing don't run out of time" {
  most = u32.max_value()
  var run = Run(Method { ..usual, seconds_per_step: most, max_rinses: most }, tray_of(1))
  while run.next(Int.max_value()) is :measure(step) { run.report([usual_reading(step)]) }
  expect run.next(Int.max_value()) == :finished(:complete) and run.released(0) == 20
}

// Returns a run that has just measured a strong sample.
fn run_with_an_open_batch(method: Method = usual, samples: Size = 2) -> Run {
  var run = Run(method, tray_of(samples))
  while run.next(all_night) is :measure(step) {
    run.report([if step.purpose is :sample { :value(900) } else { usual_reading(step) }])
    if step.purpose is :sample { break }
  }

  run
}

test "if time runs short, the check comes before the rinse" {
  var run = run_with_an_open_batch()
  expect run.play(minutes: 1) == "check"
  expect run.outcome(0, 0) is some(:flagged(_))
}

test "a run that lacks only the time for a rerun doesn't call itself complete" {
  var run = run_with_an_open_batch(one_rinse, samples: 1)
  expect run.next(102) is :measure(Step { purpose: :check(_), .. })
  run.report([:value(500)])
  expect run.next(each(42, 119, 120, 179)) == :finished(:out_of_time)
  expect run.outcome(0, 0) is some(:flagged(_))
}

test "once the time is up, nothing more is measured" {
  var run = run_with_an_open_batch()
  expect run.next(each(59, 0, Int.min_value())) == :finished(:out_of_time)
  expect run.outcome(0, 0) == :measure_again(:not_confirmed)
}

test "stopping a run leaves its open batch unconfirmed, and its last reading lost" {
  var run = run_with_an_open_batch()
  _ = run.next(all_night)
  run.stop()
  expect run.next(all_night) == :finished(:stopped)
  expect run.journal().last()?.readings == [Reading.lost]
  expect run.outcome(0, 0) == :measure_again(:not_confirmed)
}

test "stopping a finished run keeps its ending" {
  var run = Run(usual, tray_of(1))
  _ = run.play()
  run.stop()
  expect run.next(all_night) == :finished(:complete) and run.released(0) == 20
}

test "a tray with no samples uses nothing" {
  var run = Run(usual, tray_of(0))
  expect run.next(all_night) == :finished(:complete)
}

test "calls out of turn are refused" {
  var run = Run(usual, tray_of(1))
  expect run.report([:value(1)]) fails :no_step_to_report
  _ = run.next(all_night)
  expect run.next(all_night) fails :reading_is_due
}

test "a report with the wrong count of readings is refused, and they're still due" {
  var run = Run(usual, tray_of(1))
  _ = run.next(all_night)
  expect run.report(List.filled(each(0, 2), Reading.lost)) fails :wrong_reading_count
  expect run.journal().is_empty()
  expect run.next(all_night) fails :reading_is_due
  run.report([:value(0)])
}

test "only a sample has an outcome" {
  run = Run(usual, tray_of(1))
  expect run.outcome(0, 0) == :pending and run.outcome(each(-1, 1, 99), 0) is none
  expect run.outcome(0, each(-1, 1)) is none
}

expect Run(usual, [full(:standard([1000]))]) fails :no_check_vial

// The rest of these nights use the demo's method and tray.

// Says in short what became of each sample, once the run is complete.
fn Run.verdicts(edit self) -> List<Text> {
  expect @next(all_night) == :finished(:complete)
  var verdicts = List<Text>()
  for vial in 0..@vials().size {
    verdicts.push(match @outcome(vial, 0) else continue {
      :released(found) => "released {found.concentration}"
      :flagged(found) => "flagged {found.concentration}"
      :measure_again(reason) => reason.name
      :pending => "pending"
      :not_ordered => "not_ordered"
    })
  }

  verdicts
}

type Surprises = List<(Str, Reading)>

const demo_start = "std0 std5000 std50000 rinse check"

const contradicted: Surprises = [("s0", :saturated), ("s0/10", :value(3))]

test "a dilution that contradicts the reading before it is taken back a step" {
  var run = Run(demo, demo_tray(1))
  expect run.play(contradicted + [("s0", :saturated), ("s0/10", :value(8300))])
    == "{demo_start} s0 rinse s0/10 rinse s0 rinse s0/10 rinse check"
  expect run.verdicts() == ["released 83000"]
}

test "a sample whose last try was too low a dilution has no result" {
  var run = Run(Method { ..demo, max_tries: 2 }, demo_tray(1))
  expect run.play(contradicted) == "{demo_start} s0 rinse s0/10 rinse check"
  expect run.verdicts() == ["too_low_to_trust"]
}

test "a sample that only traces made high is measured undiluted again" {
  var run = Run(demo, demo_tray(2))
  expect run.play([
    ("s0", :value(45_000)),
    ("rinse", :value(900)),
    ("rinse", :value(900)),
    ("rinse", :value(900)),
    ("s1", :value(60_000)),
    ("s1/10", :value(46)),
    ("s1", :value(300)),
  ]) == "{demo_start} s0 rinse rinse rinse s1 rinse s1/10 rinse s1 check"
  expect run.verdicts() == ["released 45000", "released 300"]
}

test "a diluted result of exactly half the range is trusted, and no less" {
  var half = Run(demo, demo_tray(1)), less = Run(demo, demo_tray(1))
  expect half.play([("s0", :value(50_001)), ("s0/10", :value(2500))])
    == "{demo_start} s0 rinse s0/10 rinse check"
  expect half.verdicts() == ["released 25000"]
  expect less.play([("s0", :value(50_001)), ("s0/10", :value(2499)), ("s0", :value(24_990))])
    == "{demo_start} s0 rinse s0/10 rinse s0 rinse check"
  expect less.verdicts() == ["released 24990"]
  expect less.outcome(0, 0) is some(:released(Result { dilution: 1, .. }))
}

test "a dilution that was cut short is judged by the one before it, and goes back to that" {
  method = Method { ..demo, max_dilution: 25 }
  high: Surprises = [("s0", :saturated), ("s0/10", :saturated)]
  var half = Run(method, demo_tray(1)), less = Run(method, demo_tray(1))
  expect half.play(high + [("s0/25", :value(10_000))])
    == "{demo_start} s0 rinse s0/10 rinse s0/25 rinse check"
  expect half.verdicts() == ["released 250000"]
  expect less.play(high + [("s0/25", :value(9999)), ("s0/10", :value(30_000))])
    == "{demo_start} s0 rinse s0/10 rinse s0/25 rinse s0/10 rinse check"
  expect less.verdicts() == ["released 300000"]
}

test "a failed check undoes a step back" {
  var run = Run(Method { ..demo, samples_between_checks: 1 }, demo_tray(1))
  expect run.play(contradicted + [("check", :value(10_000)), ("s0/10", :value(8300))])
    == "{demo_start} s0 rinse check s0/10 rinse check {demo_start} s0/10 rinse check"
  expect run.verdicts() == ["released 83000"]
}

test "a sample that lacks the volume for a step back is passed over" {
  var vials = demo_tray(1)
  vials[0].microliters = 1999
  var run = Run(demo, vials)
  expect run.play(contradicted) == "{demo_start} s0 rinse s0/10 rinse check"
  expect run.verdicts() == ["too_low_to_trust"]
}

test "a low dilution that may carry traces is rerun, if the step back can't be made" {
  var vials = demo_tray(1)
  vials[0].microliters = 1999
  var run = Run(Method { ..demo, max_rinses: 1, samples_between_checks: 1 }, vials)
  dirty: (Str, Reading) = ("rinse", :value(400))
  expect run.play([("s0", :saturated), dirty, dirty, ("s0/10", :value(3)), ("s0/10", :value(8300))])
    == "{demo_start} s0 rinse check rinse s0/10 rinse check s0/10 rinse check"
  expect run.verdicts() == ["released 83000"]
}

test "a reading is released down to minus `clean_within`, and measured again below that" {
  var noise = Run(demo, demo_tray(1)), lower = Run(demo, demo_tray(1))
  expect noise.play([("s0", :value(-50))]) == "{demo_start} s0 check"
  expect noise.verdicts() == ["released -50"]
  expect lower.play([("s0", :value(-51)), ("s0", :value(20))]) == "{demo_start} s0 rinse s0 check"
  expect lower.verdicts() == ["released 20"]
}

test "a sample that always reads far below zero uses up its tries, and has no result" {
  far_below: (Str, Reading) = ("s0", :value(each(-40_000, i32.min_value())))
  var run = Run(demo, demo_tray(2))
  expect run.play(List.filled(6, far_below) + [("s1", :value(300))])
    == "{demo_start} {"s0 rinse ".repeat(5)}check s0 rinse s1 check"
  expect run.verdicts() == ["too_low_to_trust", "released 300"]
}

// Rinses that give up during a calibration, when only reruns are left.
