// Watches a night, knowing only the rules and what a caller can see. It deliberately shares no code
// with the library, its claims or the model.

import ../director { Run }
import ../method { Analyte, Method }
import ../step { Point, Reading, Step }
import ../tray { Vial }
import ./generator { scaled }

// An in-range reading that's waiting for its closing check.
pub type Candidate { vial: Size, concentration: Int, is_clean: Bool }

// Each analyte has an auditor of its own.
pub data Auditor {
  method: Method,
  analyte: Size,
  vials: List<Vial>,
  // The analytes that some sample ordered. What the others read calls for nothing.
  ordered: List<Size>,
  // The standard vials that the latest calibration has read, in order.
  curve: List<Size> = [],
  calibrations: Int = 0,
  // A standard has been measured since the last check.
  awaits_opening_check: Bool = false,
  is_checked: Bool = false,
  is_check_clean: Bool = false,
  is_clean: Bool = true,
  // The latest calibration began on a dirty needle, and wasn't just restarting a sound one.
  is_in_doubt: Bool = false,
  has_broken_off: Bool = false,
  // Every analyte that a rinse has read far below zero for, since the last standard or check.
  bad_curves: Set<Size> = Set(),
  is_dropped: Bool = false,
  checks_in_a_row: Int = 0,
  // The samples that have read too high in a draw for this analyte.
  high: Set<Size> = Set(),
  rinses: Int = 0,
  since_check: Int = 0,
  tries: Map<Size, Int> = Map(),
  batch: List<Candidate> = [],
  released: Map<Size, Int> = Map(),
}

pub fn Auditor.new(method: Method, analyte: Size, vials: [Vial]) -> Auditor {
  all: List<Size> = List.filled_by(method.analytes.size, each => each)
  ordered = all.filter(each => {
    vials.any(held => held.contents is :sample(order) and (order is not some(set) or set.has(each)))
  })

  Auditor { method, analyte, vials, ordered, is_dropped: not ordered.has(analyte) }
}

fn Auditor.limits(self) -> Analyte { @method.analytes[@analyte] }

fn Auditor.is_left_out_by(self, vial: Size) -> Bool {
  @vials[vial].contents is :sample(some(order)) and not order.has(@analyte)
}

pub fn Auditor.watch(edit self, step: Step, readings: [Reading]) {
  is_for_it = step.analytes.has(@analyte)
  expect if @is_dropped { not is_for_it } else { is_for_it or step.purpose is :sample }

  contents = @vials[step.draw.vial].contents
  expect 1 <= step.draw.microliters <= @vials[step.draw.vial].microliters
  @vials[step.draw.vial].microliters -= step.draw.microliters
  if step.diluent is some(draw) {
    expect draw.microliters <= @vials[draw.vial].microliters
    @vials[draw.vial].microliters -= draw.microliters
  }

  reading = readings[@analyte]
  @rinses = if step.purpose is :rinse { @rinses + 1 } else { 0 }
  if step.purpose is :standard(_) | :sample { @checks_in_a_row = 0 }
  match step.purpose {
    :standard(point) => {
      expect contents == :standard(point.known) and not @is_checked
      @watch_standard(step.draw.vial, point, readings)
    }
    :check(known) => @watch_check(List.filled_by(known.size, analyte => {
      not @bad_curves.has(analyte)
        and readings[analyte] is :value(value)
        and 100 * Int(value - known[analyte]).abs() <= known[analyte] * (10 + analyte)
    }))
    :rinse => @watch_rinse(readings)
    :sample => {
      expect contents is :sample(_)
      @watch_sample(step, reading)
    }
  }

  if contents is :standard(_) | :check(_) {
    (@bad_curves, @awaits_opening_check) = (Set(), contents is :standard(_))
  }

  is_weak = reading is :value(value)
    and -@limits().clean_within <= value <= @limits().strong_above
    and step.dilution == 1
  if not is_weak or contents is :standard(_) { @is_clean = false }
  is_blank = reading is :value(value) and Int(value).abs() <= @limits().clean_within
  if contents is :rinse { @is_clean = is_blank }
}

// A failure in any analyte calls for a new calibration, or else drops those that failed.
fn Auditor.watch_for_failure(edit self, has_passed: [Bool]) {
  if @ordered.all(analyte => has_passed[analyte]) { return }
  is_short = @vials.any(held => held.contents is :standard(_) and held.microliters < 100)
  if @calibrations < @method.max_calibrations and not is_short {
    (@curve, @is_checked) = ([], false)
  } else if not has_passed[@analyte] {
    @is_dropped = true
  }
}

// The standard vials that the latest calibration still lacks, with their concentrations.
fn Auditor.missing_standards(self) -> List<(Size, Int)> {
  var missing = List<(Size, Int)>()
  for vial, held in @vials {
    if held.contents is :standard(known) and not @curve.has(vial) {
      missing.push((vial, known[@analyte]))
    }
  }

  missing
}

fn Auditor.watch_standard(edit self, vial: Size, point: Point, readings: [Reading]) {
  missing = @missing_standards()
  level = point.known[@analyte]
  expect missing.has((vial, level))
  expect not @ordered.has(@analyte) or missing.all(((_, known)) => known >= level)
  expect point.is_first == @curve.is_empty() and point.is_last == (missing.size == 1)
  if point.is_first { @calibrations += 1 }
  expect @calibrations <= @method.max_calibrations
  if point.is_first and (@is_clean or not @has_broken_off) { @is_in_doubt = not @is_clean }
  was_read = readings.map(reading => reading is :value(_))
  @has_broken_off = @ordered.any(analyte => not was_read[analyte])
  @curve.push(vial)
  @watch_for_failure(was_read)
}

fn Auditor.watch_check(edit self, has_passed: [Bool]) {
  @checks_in_a_row += 1
  expect @missing_standards().is_empty() and @checks_in_a_row <= 2
  for each in @batch {
    if has_passed[@analyte] and each.is_clean and @is_clean {
      @released[each.vial] = each.concentration
    }
  }

  (@is_checked, @is_check_clean) = (true, @is_clean)
  (@batch, @since_check) = ([], 0)
  @watch_for_failure(has_passed)
}

fn Auditor.watch_rinse(edit self, readings: [Reading]) {
  expect @rinses <= @method.max_rinses
  for analyte, reading in readings {
    if reading is :value(value) and value < scaled(-10, analyte) { @bad_curves.add(analyte) }
  }
}

fn Auditor.watch_sample(edit self, step: Step, reading: Reading) {
  vial = step.draw.vial
  @tries.increment(vial)
  @since_check += 1
  expect @is_checked and @since_check <= @method.samples_between_checks
  expect @tries.get(vial) is some(tries) and tries <= @method.max_tries
  expect step.dilution <= @method.max_dilution
  if not step.analytes.has(@analyte) { return }

  // No sample is wasted on a measurement that it doesn't need, or diluted for another's sake.
  expect not @is_left_out_by(vial)
  expect not @released.has(vial) and not @batch.any(each => each.vial == vial and each.is_clean)
  expect not (@is_in_doubt and @batch.any(each => each.vial == vial))
  expect step.dilution == 1 or @high.has(vial)
  match reading {
    :value(value) if value <= @limits().top_of_range => if not @is_too_low(step, value) {
      is_clean = @is_clean and @is_check_clean and not @is_in_doubt
      @batch.push(Candidate { vial, concentration: Int(value) * step.dilution, is_clean })
    }
    :value(_) | :saturated => @high.add(vial)
    :lost => {}
  }
}

fn Auditor.is_too_low(self, step: Step, found: Int) -> Bool {
  ladder = List.filled_by(8, steps => Int(@method.dilution_step).pow(steps))
  before =
    ladder.last_where(dilution => dilution < step.dilution) else return found < scaled(-5, @analyte)
  found * step.dilution < scaled(500, @analyte) * before
}

pub fn Auditor.compare(self, run: Run) {
  expect run.vials() == @vials
  for vial in 0..@vials.size {
    outcome = run.outcome(vial, @analyte)
    released = if outcome is some(:released(found)) { found.concentration } else { none }
    expect @released.get(vial) == released
    expect (outcome is some(:not_ordered)) == @is_left_out_by(vial)
  }
}

// The needle is dirty, and no sound calibration is under way to bring more rinses.
fn Auditor.stays_dirty(self) -> Bool {
  has_rinse = @vials.any(held => held.contents is :rinse and held.microliters >= 100)
  not @is_clean and not (@awaits_opening_check and has_rinse and not @is_in_doubt)
}

// A run that calls itself complete has an excuse for each sample that it didn't release.
pub fn Auditor.expect_nothing_left_to_do(self, run: Run) {
  for vial, held in @vials {
    outcome = run.outcome(vial, @analyte) else continue
    is_used_up = (@tries.get(vial) else 0) == @method.max_tries or held.microliters < 100
    if is_used_up or outcome is :released(_) | :not_ordered { continue }
    is_under_doubt = @is_in_doubt and @is_checked and not @is_dropped
    if outcome is :flagged(_) and (@stays_dirty() or is_under_doubt) { continue }
    expect @high.has(vial)
  }
}
