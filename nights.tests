// Plays many generated nights, with scant vials and an unreliable instrument, past an auditor that
// knows only NOTES.md and what a caller can see. Each step and ending is also compared with the
// model's.

import random
import ./director { Run }
import ./fixtures { Measurement, usual }
import ./method { Method }
import ./model { Night }
import ./planner { Ending }
import ./step { Point, Reading, Step }
import ./tray { Contents, Vial }

fn draw_method(edit rng: random.Rng) -> Method {
  Method {
    ..usual,
    samples_between_checks: u32(1 + rng.below(5)),
    max_rinses: u32(1 + rng.below(3)),
    dilution_step: u16(2 + rng.below(9)),
    max_dilution: u16(1 + rng.below(120)),
    max_tries: u32(1 + rng.below(6)),
    max_calibrations: u32(1 + rng.below(8)),
  }
}

fn draw_tray(edit rng: random.Rng) -> List<Vial> {
  var supplies: List<Contents> = [
    :standard([1000]),
    :check([500]),
    :check([800]),
    :rinse,
    :rinse,
    :diluent,
    :empty,
  ]

  // That makes up to six standards, and some may be equally strong.
  for _ in 0..rng.below(6) { supplies.push(:standard([i32(250 * rng.below(6))])) }

  var vials = List<Vial>()
  for contents in supplies {
    most = if rng.below(4) == 0 { 600 } else { 6000 }
    vials.push(Vial { contents, microliters: u32(rng.below(most)) })
  }

  for _ in 0..rng.below(12) {
    vials.push(Vial { contents: :sample, microliters: u32(rng.below(700)) })
  }

  rng.shuffle(edit vials)
  vials
}

// Reads as it should, except for `trouble` times in 100.
fn draw_reading(edit rng: random.Rng, step: Step, trouble: Int) -> Reading {
  if rng.below(100) < trouble {
    surprises: List<Reading> = [
      :lost,
      :saturated,
      :value(-6),
      :value(-5),
      :value(6),
      :value(601),
      :value(1000),
      :value(1001),
    ]
    return surprises[rng.below(surprises.size)]
  }

  match step.purpose {
    :standard(point) => :value(point.known[0])
    :check(known) => :value(known[0])
    :rinse => :value(0)
    :sample => :value(i32(rng.below(600)))
  }
}

// An in-range reading that's waiting for its closing check.
type Candidate { vial: Size, concentration: Int, is_clean: Bool }

type Auditor {
  method: Method,
  vials: List<Vial>,
  // The standard vials that the latest calibration has read, in order.
  curve: List<Size> = [],
  calibrations: Int = 0,
  is_checked: Bool = false,
  is_check_clean: Bool = false,
  is_clean: Bool = true,
  // The latest calibration began on a dirty needle, and wasn't just restarting a sound one.
  is_in_doubt: Bool = false,
  has_broken_off: Bool = false,
  rinses: Int = 0,
  since_check: Int = 0,
  tries: Map<Size, Int> = Map(),
  batch: List<Candidate> = [],
  released: Map<Size, Int> = Map(),
}

fn Auditor.watch(edit self, step: Step, reading: Reading) {
  contents = @vials[step.draw.vial].contents
  expect 1 <= step.draw.microliters <= @vials[step.draw.vial].microliters
  @vials[step.draw.vial].microliters -= step.draw.microliters
  if step.diluent is some(draw) {
    expect draw.microliters <= @vials[draw.vial].microliters
    @vials[draw.vial].microliters -= draw.microliters
  }

  found: Int? = if reading is :value(value) { Int(value) } else { none }
  @rinses = if step.purpose is :rinse { @rinses + 1 } else { 0 }
  match step.purpose {
    :standard(point) => {
      expect contents == :standard(point.known) and not @is_checked
      @watch_standard(step.draw.vial, point, was_read: found is not none)
    }
    :check(known) =>
      @watch_check(found is some(value) and 9 * known[0] <= 10 * value <= 11 * known[0])
    :rinse => expect not @is_clean and @rinses <= @method.max_rinses
    :sample => {
      expect contents == :sample
      @watch_sample(step, found)
    }
  }

  is_weak = found is some(value) and value <= 600 and step.dilution == 1
  if not is_weak or contents is :standard(_) { @is_clean = false }
  if contents is :rinse and found is some(value) and -5 <= value <= 5 { @is_clean = true }
}

// The standard vials that the latest calibration still lacks, with their concentrations.
fn Auditor.missing_standards(self) -> List<(Size, Int)> {
  var missing = List<(Size, Int)>()
  for vial, held in @vials {
    if held.contents is :standard(known) and not @curve.has(vial) { missing.push((vial, known[0])) }
  }

  missing
}

fn Auditor.watch_standard(edit self, vial: Size, point: Point, was_read: Bool) {
  missing = @missing_standards()
  expect missing.has((vial, point.known[0]))
    and missing.all(((_, known)) => known >= point.known[0])
  expect point.is_first == @curve.is_empty() and point.is_last == (missing.size == 1)
  if point.is_first { @calibrations += 1 }
  expect @calibrations <= @method.max_calibrations
  if point.is_first and (@is_clean or not @has_broken_off) { @is_in_doubt = not @is_clean }
  @has_broken_off = not was_read
  if was_read { @curve.push(vial) } else { @curve = [] }
}

fn Auditor.watch_check(edit self, has_passed: Bool) {
  expect @missing_standards().is_empty()
  for each in @batch {
    if has_passed and each.is_clean and @is_clean { @released[each.vial] = each.concentration }
  }

  (@is_checked, @is_check_clean) = (has_passed, @is_clean)
  (@batch, @since_check) = ([], 0)
  if not has_passed { @curve = [] }
}

fn Auditor.watch_sample(edit self, step: Step, found: Int?) {
  vial = step.draw.vial
  @tries.increment(vial)
  @since_check += 1
  expect @is_checked and @since_check <= @method.samples_between_checks
  expect @tries.get(vial) is some(tries) and tries <= @method.max_tries
  expect step.dilution <= @method.max_dilution

  // No sample is wasted on a measurement that it doesn't need.
  expect not @released.has(vial) and not @batch.any(each => each.vial == vial and each.is_clean)
  expect not (@is_in_doubt and @batch.any(each => each.vial == vial))
  if found is some(value) and value <= 1000 and not is_too_low(@method, step, value) {
    is_clean = @is_clean and @is_check_clean and not @is_in_doubt
    @batch.push(Candidate { vial, concentration: value * step.dilution, is_clean })
  }
}

fn is_too_low(method: Method, step: Step, found: Int) -> Bool {
  ladder = List.filled_by(8, steps => Int(method.dilution_step).pow(steps))
  before = ladder.last_where(dilution => dilution < step.dilution) else return found < -5
  found * step.dilution < 500 * before
}

fn Auditor.compare(self, run: Run) {
  expect run.vials() == @vials
  for vial in 0..@vials.size {
    released = if run.outcome(vial, 0) is some(:released(found)) {
      found.concentration
    } else {
      none
    }

    expect @released.get(vial) == released
  }
}

// A run that calls itself complete has an excuse for each sample that it didn't release.
fn Auditor.expect_nothing_left_to_do(self, run: Run) {
  for vial, held in @vials {
    outcome = run.outcome(vial, 0) else continue
    is_used_up = (@tries.get(vial) else 0) == @method.max_tries or held.microliters < 100
    if is_used_up or outcome is :released(_) { continue }
    if outcome is :flagged(_) and (not @is_clean or (@is_in_doubt and @is_checked)) { continue }
    expect run.journal()
      .any(entry => entry.step.draw.vial == vial and is_too_high(entry.readings[0]))
  }
}

fn is_too_high(reading: Reading) -> Bool { reading is :saturated | :value(1001) }

// With `is_punctual`, no step takes longer than the method allows. Otherwise some overrun, and now
// and then the deadline is put back.
fn draw_seconds(edit rng: random.Rng, is_punctual: Bool) -> Int {
  if is_punctual or rng.below(4) > 0 { 30 + rng.below(31) } else { rng.below(400) - 100 }
}

fn audited_night(seed: u64, is_punctual: Bool = true) -> (Run, Ending) {
  var rng = random.new(seed)
  method = draw_method(edit rng)
  vials = draw_tray(edit rng)
  trouble = rng.below(50)
  var run = Run(method, vials), auditor = Auditor { method, vials }, history = List<Measurement>()
  var seconds_left = rng.below(if rng.below(3) == 0 { 1500 } else { 9000 })
  loop {
    next = run.next(seconds_left)
    expect next == Night { method, vials: auditor.vials, history }.due(seconds_left)
    match next {
      :measure(step) => {
        reading = draw_reading(edit rng, step, trouble)
        run.report([reading])
        history.push((step, [reading]))
        auditor.watch(step, reading)
        auditor.compare(run)
        seconds_left -= draw_seconds(edit rng, is_punctual)
      }
      :finished(ending) => {
        auditor.compare(run)
        if is_punctual { expect seconds_left >= 0 and auditor.since_check == 0 }
        expect every vial in 0..vials.size { run.outcome(vial, 0) is not some(:pending) }
        if ending is :complete { auditor.expect_nothing_left_to_do(run) }
        return (run, ending)
      }
    }
  }
}

test "any night passes the audit" (seed: u64) { _ = audited_night(seed) }

test "a night whose steps overrun passes the audit" (seed: u64) {
  _ = audited_night(seed, is_punctual: false)
}

// The deadline matters at only one step of a night, so it takes many to meet each case.
test "thousands of such nights pass it" {
  for seed in 0..5000 { _ = audited_night(u64(seed), is_punctual: false) }
}

test "the nights reach every ending and outcome" {
  var seen = Set<Text>()
  for seed in 0..500 {
    (run, ending) = audited_night(u64(seed))
    seen.add(ending.name)
    for vial in 0..run.vials().size {
      match run.outcome(vial, 0) else continue {
        :released(found) => seen.add(if found.dilution > 1 { "diluted" } else { "released" })
        :flagged(_) => seen.add("flagged")
        :measure_again(reason) => seen.add(reason.name)
        :pending => seen.add("pending")
      }
    }
  }

  expect seen.keys().sorted() == [
    "above_range", "complete", "diluted", "flagged", "not_confirmed", "not_measured",
    "out_of_calibrations", "out_of_check_solution", "out_of_standard", "out_of_time",
    "reading_lost", "released", "too_low_to_trust",
  ]
}
