// Plays many generated nights, with scant vials and an unreliable instrument, past an auditor that
// knows only NOTES.md and what a caller can see. Each step and ending is also compared with the
// model's.

import random
import ./analytes { AnalyteSet }
import ./director { Run }
import ./fixtures { Measurement, usual }
import ./method { Analyte, Method }
import ./model { Night }
import ./planner { Ending }
import ./step { Point, Reading, Step }
import ./tray { Contents, Vial }

// Analyte 0 has the usual limits. Each of the others has a smaller unit, and a wider tolerance.
fn scaled(level: Int, analyte: Size) -> i32 { i32(level * (analyte + 1)) }

fn draw_method(edit rng: random.Rng, count: Size) -> Method {
  Method {
    ..usual,
    analytes: List.filled_by(count, analyte => Analyte {
      top_of_range: scaled(1000, analyte),
      check_tolerance_percent: u8(10 + analyte),
      strong_above: scaled(600, analyte),
      clean_within: scaled(5, analyte),
    }),
    samples_between_checks: u32(1 + rng.below(5)),
    max_rinses: u32(1 + rng.below(3)),
    dilution_step: u16(2 + rng.below(9)),
    max_dilution: u16(1 + rng.below(120)),
    max_tries: u32(1 + rng.below(6)),
    max_calibrations: u32(1 + rng.below(8)),
  }
}

fn known_levels(level: Int, count: Size) -> List<i32> {
  List.filled_by(count, analyte => scaled(level, analyte))
}

// What a night's samples order.
type Orders = not_given | everything | assorted

fn draw_order(edit rng: random.Rng, count: Size, orders: Orders) -> AnalyteSet? {
  all_bits = 2.pow(count) - 1
  match orders {
    :not_given => none
    :everything => AnalyteSet { bits: u32(all_bits) }
    :assorted => match rng.below(4) {
      0 => none
      1 => AnalyteSet { bits: u32(2.pow(rng.below(count))) }
      else => AnalyteSet { bits: u32(1 + rng.below(all_bits)) }
    }
  }
}

fn draw_tray(edit rng: random.Rng, count: Size, orders: Orders) -> List<Vial> {
  var supplies: List<Contents> = [
    :standard(known_levels(1000, count)),
    :check(known_levels(500, count)),
    :check(known_levels(800, count)),
    :rinse,
    :rinse,
    :diluent,
    :empty,
  ]

  // That makes up to six standards, and some may be equally strong, in all analytes or in the last.
  for _ in 0..rng.below(6) {
    level = 250 * rng.below(6)
    var known = known_levels(level, count)
    if count > 1 { known[count - 1] = scaled(level.round_up(500), count - 1) }
    supplies.push(:standard(known))
  }

  var vials = List<Vial>()
  for contents in supplies {
    most = if rng.below(4) == 0 { 600 } else { 6000 }
    vials.push(Vial { contents, microliters: u32(rng.below(most)) })
  }

  for _ in 0..rng.below(12) {
    order = draw_order(edit rng, count, orders)
    vials.push(Vial { contents: :sample(order), microliters: u32(rng.below(700)) })
  }

  rng.shuffle(edit vials)
  vials
}

// Reads as it should, except for `trouble` times in 100.
fn draw_reading(edit rng: random.Rng, step: Step, analyte: Size, trouble: Int) -> Reading {
  if rng.below(100) < trouble {
    surprises: List<Reading> = [
      :lost,
      :saturated,
      :value(scaled(-10, analyte) - 1),
      :value(scaled(-10, analyte)),
      :value(scaled(-5, analyte) - 1),
      :value(scaled(-5, analyte)),
      :value(scaled(5, analyte) + 1),
      :value(scaled(600, analyte) + 1),
      :value(scaled(1000, analyte)),
      :value(scaled(1000, analyte) + 1),
    ]
    return surprises[rng.below(surprises.size)]
  }

  match step.purpose {
    :standard(point) => :value(point.known[analyte])
    :check(known) => :value(known[analyte])
    :rinse => :value(0)
    :sample => :value(scaled(rng.below(600), analyte))
  }
}

// An in-range reading that's waiting for its closing check.
type Candidate { vial: Size, concentration: Int, is_clean: Bool }

// Each analyte has an auditor of its own.
type Auditor {
  method: Method,
  analyte: Size,
  vials: List<Vial>,
  // The analytes that some sample ordered. What the others read calls for nothing.
  ordered: List<Size>,
  // The standard vials that the latest calibration has read, in order.
  curve: List<Size> = [],
  calibrations: Int = 0,
  // A standard has been measured since the last check.
  awaits_opening_check: Bool = false,
  is_checked: Bool = false,
  is_check_clean: Bool = false,
  is_clean: Bool = true,
  // The latest calibration began on a dirty needle, and wasn't just restarting a sound one.
  is_in_doubt: Bool = false,
  has_broken_off: Bool = false,
  // Every analyte that a rinse has read far below zero for, since the last standard or check.
  bad_curves: Set<Size> = Set(),
  is_dropped: Bool = false,
  checks_in_a_row: Int = 0,
  // The samples that have read too high in a draw for this analyte.
  high: Set<Size> = Set(),
  rinses: Int = 0,
  since_check: Int = 0,
  tries: Map<Size, Int> = Map(),
  batch: List<Candidate> = [],
  released: Map<Size, Int> = Map(),
}

fn Auditor.new(method: Method, analyte: Size, vials: [Vial]) -> Auditor {
  all: List<Size> = List.filled_by(method.analytes.size, each => each)
  ordered = all.filter(each => {
    vials.any(held => held.contents is :sample(order) and (order is not some(set) or set.has(each)))
  })

  Auditor { method, analyte, vials, ordered, is_dropped: not ordered.has(analyte) }
}

fn Auditor.limits(self) -> Analyte { @method.analytes[@analyte] }

fn Auditor.is_left_out_by(self, vial: Size) -> Bool {
  @vials[vial].contents is :sample(some(order)) and not order.has(@analyte)
}

fn Auditor.watch(edit self, step: Step, readings: [Reading]) {
  is_for_it = step.analytes.has(@analyte)
  expect if @is_dropped { not is_for_it } else { is_for_it or step.purpose is :sample }

  contents = @vials[step.draw.vial].contents
  expect 1 <= step.draw.microliters <= @vials[step.draw.vial].microliters
  @vials[step.draw.vial].microliters -= step.draw.microliters
  if step.diluent is some(draw) {
    expect draw.microliters <= @vials[draw.vial].microliters
    @vials[draw.vial].microliters -= draw.microliters
  }

  reading = readings[@analyte]
  @rinses = if step.purpose is :rinse { @rinses + 1 } else { 0 }
  if step.purpose is :standard(_) | :sample { @checks_in_a_row = 0 }
  match step.purpose {
    :standard(point) => {
      expect contents == :standard(point.known) and not @is_checked
      @watch_standard(step.draw.vial, point, readings)
    }
    :check(known) => @watch_check(List.filled_by(known.size, analyte => {
      not @bad_curves.has(analyte)
        and readings[analyte] is :value(value)
        and 100 * Int(value - known[analyte]).abs() <= known[analyte] * (10 + analyte)
    }))
    :rinse => @watch_rinse(readings)
    :sample => {
      expect contents is :sample(_)
      @watch_sample(step, reading)
    }
  }

  if contents is :standard(_) | :check(_) {
    (@bad_curves, @awaits_opening_check) = (Set(), contents is :standard(_))
  }

  is_weak = reading is :value(value)
    and -@limits().clean_within <= value <= @limits().strong_above
    and step.dilution == 1
  if not is_weak or contents is :standard(_) { @is_clean = false }
  is_blank = reading is :value(value) and Int(value).abs() <= @limits().clean_within
  if contents is :rinse { @is_clean = is_blank }
}

// A failure in any analyte calls for a new calibration, or else drops those that failed.
fn Auditor.watch_for_failure(edit self, has_passed: [Bool]) {
  if @ordered.all(analyte => has_passed[analyte]) { return }
  is_short = @vials.any(held => held.contents is :standard(_) and held.microliters < 100)
  if @calibrations < @method.max_calibrations and not is_short {
    (@curve, @is_checked) = ([], false)
  } else if not has_passed[@analyte] {
    @is_dropped = true
  }
}

// The standard vials that the latest calibration still lacks, with their concentrations.
fn Auditor.missing_standards(self) -> List<(Size, Int)> {
  var missing = List<(Size, Int)>()
  for vial, held in @vials {
    if held.contents is :standard(known) and not @curve.has(vial) {
      missing.push((vial, known[@analyte]))
    }
  }

  missing
}

fn Auditor.watch_standard(edit self, vial: Size, point: Point, readings: [Reading]) {
  missing = @missing_standards()
  level = point.known[@analyte]
  expect missing.has((vial, level))
  expect not @ordered.has(@analyte) or missing.all(((_, known)) => known >= level)
  expect point.is_first == @curve.is_empty() and point.is_last == (missing.size == 1)
  if point.is_first { @calibrations += 1 }
  expect @calibrations <= @method.max_calibrations
  if point.is_first and (@is_clean or not @has_broken_off) { @is_in_doubt = not @is_clean }
  was_read = readings.map(reading => reading is :value(_))
  @has_broken_off = @ordered.any(analyte => not was_read[analyte])
  @curve.push(vial)
  @watch_for_failure(was_read)
}

fn Auditor.watch_check(edit self, has_passed: [Bool]) {
  @checks_in_a_row += 1
  expect @missing_standards().is_empty() and @checks_in_a_row <= 2
  for each in @batch {
    if has_passed[@analyte] and each.is_clean and @is_clean {
      @released[each.vial] = each.concentration
    }
  }

  (@is_checked, @is_check_clean) = (true, @is_clean)
  (@batch, @since_check) = ([], 0)
  @watch_for_failure(has_passed)
}

fn Auditor.watch_rinse(edit self, readings: [Reading]) {
  expect @rinses <= @method.max_rinses
  for analyte, reading in readings {
    if reading is :value(value) and value < scaled(-10, analyte) { @bad_curves.add(analyte) }
  }
}

fn Auditor.watch_sample(edit self, step: Step, reading: Reading) {
  vial = step.draw.vial
  @tries.increment(vial)
  @since_check += 1
  expect @is_checked and @since_check <= @method.samples_between_checks
  expect @tries.get(vial) is some(tries) and tries <= @method.max_tries
  expect step.dilution <= @method.max_dilution
  if not step.analytes.has(@analyte) { return }

  // No sample is wasted on a measurement that it doesn't need, or diluted for another's sake.
  expect not @is_left_out_by(vial)
  expect not @released.has(vial) and not @batch.any(each => each.vial == vial and each.is_clean)
  expect not (@is_in_doubt and @batch.any(each => each.vial == vial))
  expect step.dilution == 1 or @high.has(vial)
  match reading {
    :value(value) if value <= @limits().top_of_range => if not @is_too_low(step, value) {
      is_clean = @is_clean and @is_check_clean and not @is_in_doubt
      @batch.push(Candidate { vial, concentration: Int(value) * step.dilution, is_clean })
    }
    :value(_) | :saturated => @high.add(vial)
    :lost => {}
  }
}

fn Auditor.is_too_low(self, step: Step, found: Int) -> Bool {
  ladder = List.filled_by(8, steps => Int(@method.dilution_step).pow(steps))
  before =
    ladder.last_where(dilution => dilution < step.dilution) else return found < scaled(-5, @analyte)
  found * step.dilution < scaled(500, @analyte) * before
}

fn Auditor.compare(self, run: Run) {
  expect run.vials() == @vials
  for vial in 0..@vials.size {
    outcome = run.outcome(vial, @analyte)
    released = if outcome is some(:released(found)) { found.concentration } else { none }
    expect @released.get(vial) == released
    expect (outcome is some(:not_ordered)) == @is_left_out_by(vial)
  }
}

// The needle is dirty, and no sound calibration is under way to bring more rinses.
fn Auditor.stays_dirty(self) -> Bool {
  has_rinse = @vials.any(held => held.contents is :rinse and held.microliters >= 100)
  not @is_clean and not (@awaits_opening_check and has_rinse and not @is_in_doubt)
}

// A run that calls itself complete has an excuse for each sample that it didn't release.
fn Auditor.expect_nothing_left_to_do(self, run: Run) {
  for vial, held in @vials {
    outcome = run.outcome(vial, @analyte) else continue
    is_used_up = (@tries.get(vial) else 0) == @method.max_tries or held.microliters < 100
    if is_used_up or outcome is :released(_) | :not_ordered { continue }
    is_under_doubt = @is_in_doubt and @is_checked and not @is_dropped
    if outcome is :flagged(_) and (@stays_dirty() or is_under_doubt) { continue }
    expect @high.has(vial)
  }
}

// With `is_punctual`, no step takes longer than the method allows. Otherwise some overrun, and now
// and then the deadline is put back.
fn draw_seconds(edit rng: random.Rng, is_punctual: Bool) -> Int {
  if is_punctual or rng.below(4) > 0 { 30 + rng.below(31) } else { rng.below(400) - 100 }
}

fn audited_night(
  seed: u64,
  is_punctual: Bool = true,
  count: Size = 1,
  orders: Orders = :not_given,
  has_slow_rinses: Bool = false,
) -> (Run, Ending) {
  var rng = random.new(seed)
  method = draw_method(edit rng, count)
  vials = draw_tray(edit rng, count, orders)
  trouble = rng.below(50).ceil_div(count)
  var run = Run(method, vials), history = List<Measurement>()
  var auditors = List.filled_by(count, analyte => Auditor(method, analyte, vials))
  var seconds_left = rng.below(if rng.below(3) == 0 { 1500 } else { 9000 })
  loop {
    next = run.next(seconds_left)
    expect next == Night { method, vials: auditors[0].vials, history }.due(seconds_left)
    match next {
      :measure(step) => {
        is_slow = has_slow_rinses and step.purpose is :rinse
        readings = List.filled_by(count, analyte => {
          if is_slow and rng.below(2 * count) == 0 { return :value(scaled(40, analyte)) }
          draw_reading(edit rng, step, analyte, trouble)
        })

        run.report(readings)
        history.push((step, readings))
        expect step.analytes.bits != 0
        expect step.purpose is not :rinse
          or auditors.any(each => not each.is_clean and not each.is_dropped)
        for edit auditor in auditors {
          auditor.watch(step, readings)
          auditor.compare(run)
        }

        seconds_left -= draw_seconds(edit rng, is_punctual)
      }
      :finished(ending) => {
        for analyte, auditor in auditors {
          auditor.compare(run)
          if is_punctual { expect seconds_left >= 0 and auditor.since_check == 0 }
          expect every vial in 0..vials.size { run.outcome(vial, analyte) is not some(:pending) }

          // One analyte's trouble doesn't end the night for another.
          is_left_over = ending is :out_of_calibrations | :out_of_standard
            and auditor.calibrations > 0
            and not auditor.is_dropped
          if ending is :complete or is_left_over { auditor.expect_nothing_left_to_do(run) }
        }

        return (run, ending)
      }
    }
  }
}

test "any night passes the audit" (seed: u64) { _ = audited_night(seed) }

test "a night whose steps overrun passes the audit" (seed: u64) {
  _ = audited_night(seed, is_punctual: false)
}

// The deadline matters at only one step of a night, so it takes many to meet each case.
test "thousands of such nights pass it" {
  for seed in 0..5000 { _ = audited_night(u64(seed), is_punctual: false) }
}

test "any night with several analytes passes the audit" (seed: u64, is_punctual: Bool) {
  _ = audited_night(seed, is_punctual, count: 2 + Int(seed % 3))
}

test "so do thousands with two or three" {
  set_time_limit(120s)
  for seed in 0..4000 {
    _ = audited_night(u64(seed), is_punctual: false, count: 2 + seed % 2)
  }
}

test "and some with 32" {
  set_time_limit(120s)
  for seed in 0..40 { _ = audited_night(u64(seed), count: 32) }
}

// The others seldom come to a calibration with only reruns left.
test "so do thousands whose rinses often give up" {
  set_time_limit(120s)
  for seed in 0..6000 {
    _ = audited_night(u64(seed), count: 1 + seed % 2, has_slow_rinses: true)
  }
}

test "any night with assorted orders passes the audit" (seed: u64, is_punctual: Bool) {
  _ = audited_night(seed, is_punctual, count: 2 + Int(seed % 3), orders: :assorted)
}

test "so do thousands of those, and some with 32 analytes" {
  set_time_limit(120s)
  for seed in 0..3000 {
    count = if seed < 20 { 32 } else { 2 + seed % 2 }
    _ = audited_night(u64(seed), is_punctual: false, count: count, orders: :assorted)
  }
}

test "ordering every analyte is the same as giving no order" (seed: u64, is_punctual: Bool) {
  count = 1 + Int(seed % 4)
  (plain, plain_ending) = audited_night(seed, is_punctual, count)
  (ordered, ending) = audited_night(seed, is_punctual, count, orders: :everything)
  expect ordered.journal() == plain.journal() and ending == plain_ending
  for vial in 0..plain.vials().size {
    for analyte in 0..count {
      expect ordered.outcome(vial, analyte) == plain.outcome(vial, analyte)
    }
  }
}

// These take one analyte out, so that those after it move down.
fn all_but<T: Copy>(items: [T], analyte: Size) -> List<T> {
  items[..analyte] + items[analyte + 1..]
}

fn set_without(set: AnalyteSet, analyte: Size) -> AnalyteSet {
  AnalyteSet.of(31, each => set.has(if each < analyte { each } else { each + 1 }))
}

fn vial_without(vial: Vial, analyte: Size) -> Vial {
  contents: Contents = match vial.contents {
    :standard(known) => :standard(all_but(known, analyte))
    :check(known) => :check(all_but(known, analyte))
    :sample(order) => :sample(order.map(set => set_without(set, analyte)))
    :empty | :rinse | :diluent => vial.contents
  }

  Vial { ..vial, contents }
}

// Plays one night twice over: with an analyte that no sample ordered, and with no such analyte.
fn compare_without_an_unordered_analyte(seed: u64) {
  var rng = random.new(seed)
  count = 2 + rng.below(3)
  unordered = rng.below(count)
  method = draw_method(edit rng, count)
  var vials = draw_tray(edit rng, count, :assorted)
  others = AnalyteSet.of(count, analyte => analyte != unordered)
  for edit vial in vials {
    :sample(order) = vial.contents else continue
    rest = (order else others).within(others)
    vial.contents = :sample(if rest.is_empty() { others } else { rest })
  }

  var run = Run(method, vials)
  var plain = Run(
    Method { ..method, analytes: all_but(method.analytes, unordered) },
    vials.map(vial => vial_without(vial, unordered)),
  )

  trouble = rng.below(50).ceil_div(count)
  var seconds_left = rng.below(9000)
  while run.next(seconds_left) is :measure(step) {
    expect plain.next(seconds_left) is :measure(same)
      and (same.draw, same.diluent, same.dilution) == (step.draw, step.diluent, step.dilution)
      and same.analytes == set_without(step.analytes, unordered)
    expect not step.analytes.has(unordered)
    readings = List.filled_by(count, analyte => {
      draw_reading(edit rng, step, analyte, if analyte == unordered { 50 } else { trouble })
    })

    run.report(readings)
    plain.report(all_but(readings, unordered))
    seconds_left -= draw_seconds(edit rng, is_punctual: false)
  }

  expect run.next(seconds_left) == plain.next(seconds_left)
  for vial in 0..vials.size {
    outcomes = List.filled_by(count, analyte => run.outcome(vial, analyte))
    expect all_but(outcomes, unordered)
      == List.filled_by(count - 1, analyte => plain.outcome(vial, analyte))
  }
}

test "an analyte that no sample ordered changes no draw, ending or other outcome" {
  set_time_limit(120s)
  for seed in 0..5000 { compare_without_an_unordered_analyte(u64(seed)) }
}

test "the nights reach every ending and outcome" {
  (count, orders) = each((1, Orders.not_given), (2, Orders.not_given), (2, Orders.assorted))
  var seen = Set<Text>()
  for seed in 0..500 {
    (run, ending) = audited_night(u64(seed), count: count, orders: orders)
    seen.add(ending.name)
    for vial in 0..run.vials().size {
      match run.outcome(vial, count - 1) else continue {
        :released(found) => seen.add(if found.dilution > 1 { "diluted" } else { "released" })
        :flagged(_) => seen.add("flagged")
        :measure_again(reason) => seen.add(reason.name)
        :pending => seen.add("pending")
        :not_ordered => seen.add("not_ordered")
      }
    }
  }

  expect seen.has("not_ordered") == (orders is :assorted)
  expect seen.keys().filter(name => name != "not_ordered").sorted() == [
    "above_range", "complete", "diluted", "flagged", "not_confirmed", "not_measured",
    "out_of_calibrations", "out_of_check_solution", "out_of_standard", "out_of_time",
    "reading_lost", "released", "too_low_to_trust",
  ]
}
