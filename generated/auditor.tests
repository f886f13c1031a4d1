// Watches a night, knowing only the rules, the method and what a caller can see. It deliberately
// shares no code with the library, its claims or the model.

import ../director { Run }
import ../method { Analyte, Method }
import ../planner { Ending }
import ../step { Point, Reading, Step }
import ../tray { Contents, Draw, Vial }

// Keeps what the analytes share, and a ledger for each.
pub type Auditor {
  method: Method,
  pub readonly vials: List<Vial>,
  ledgers: List<Ledger>,
  // The standard vials that the latest calibration has read, in order.
  curve: List<Size> = [],
  calibrations: Int = 0,
  has_broken_off: Bool = false,
  // A standard has been measured since the last check.
  awaits_opening_check: Bool = false,
  is_checked: Bool = false,
  checks_in_a_row: Int = 0,
  rinses: Int = 0,
  pub readonly since_check: Int = 0,
  tries: Map<Size, Int> = Map(),
}

pub fn Auditor.new(method: Method, vials: [Vial]) -> Auditor {
  ledgers = List.filled_by(method.analytes.size, analyte => Ledger(method, analyte, vials))
  Auditor { method, vials, ledgers }
}

pub fn Auditor.watch(edit self, step: Step, readings: [Reading]) {
  expect step.analytes.bits != 0
  for ledger in @ledgers {
    is_for_it = step.analytes.has(ledger.analyte)
    expect if ledger.is_dropped { not is_for_it } else { is_for_it or step.purpose is :sample }
  }

  expect step.draw.microliters >= 1
  @withdraw(step.draw)
  if step.diluent is some(draw) { @withdraw(draw) }

  contents = @vials[step.draw.vial].contents
  @rinses = if step.purpose is :rinse { @rinses + 1 } else { 0 }
  if step.purpose is :standard(_) | :sample { @checks_in_a_row = 0 }
  match step.purpose {
    :standard(point) => {
      expect contents == :standard(point.known) and not @is_checked
      @watch_standard(step.draw.vial, point, readings)
    }
    :check(known) => @watch_check(known, readings)
    :rinse => {
      expect @rinses <= @method.max_rinses
      expect @ledgers.any(ledger => not ledger.is_clean and not ledger.is_dropped)
    }
    :sample => {
      expect contents is :sample(_)
      @watch_sample(step, readings)
    }
  }

  if contents is :standard(_) | :check(_) { @awaits_opening_check = contents is :standard(_) }
  for analyte, edit ledger in @ledgers {
    ledger.watch_curve(contents, readings[analyte])
    ledger.watch_needle(contents, step.dilution, readings[analyte])
  }
}

fn Auditor.withdraw(edit self, draw: Draw) {
  expect draw.microliters <= @vials[draw.vial].microliters
  @vials[draw.vial].microliters -= draw.microliters
}

fn Auditor.has_a_dose(self, held: Vial) -> Bool { held.microliters >= @method.dose_microliters }

fn Auditor.has_any_failed(self, has_passed: [Bool]) -> Bool {
  @ledgers.any(ledger => ledger.is_ordered and not has_passed[ledger.analyte])
}

// A failure in any analyte that was ordered calls for a new calibration, or else drops those that
// failed.
fn Auditor.watch_for_failure(edit self, has_passed: [Bool]) {
  if not @has_any_failed(has_passed) { return }
  is_short = @vials.any(held => held.contents is :standard(_) and not @has_a_dose(held))
  if @calibrations < @method.max_calibrations and not is_short {
    (@curve, @is_checked) = ([], false)
    return
  }

  for analyte, edit ledger in @ledgers {
    if not has_passed[analyte] { ledger.is_dropped = true }
  }
}

// The standard vials that the latest calibration still lacks, with their concentrations.
fn Auditor.missing_standards(self) -> Map<Size, List<i32>> {
  var missing = Map<Size, List<i32>>()
  for vial, held in @vials {
    if held.contents is :standard(known) and not @curve.has(vial) { missing[vial] = known }
  }

  missing
}

fn Auditor.watch_standard(edit self, vial: Size, point: Point, readings: [Reading]) {
  missing = @missing_standards()
  expect missing.has(vial)
  expect point.is_first == @curve.is_empty() and point.is_last == (missing.size == 1)
  if point.is_first { @calibrations += 1 }
  expect @calibrations <= @method.max_calibrations
  is_restart = @has_broken_off
  for analyte, edit ledger in @ledgers {
    expect not ledger.is_ordered
      or missing.all((_, known) => known[analyte] >= point.known[analyte])
    if point.is_first and (ledger.is_clean or not is_restart) {
      ledger.is_in_doubt = not ledger.is_clean
    }
  }

  was_read = readings.map(reading => reading is :value(_))
  @has_broken_off = @has_any_failed(was_read)
  @curve.push(vial)
  @watch_for_failure(was_read)
}

fn Auditor.watch_check(edit self, known: [i32], readings: [Reading]) {
  @checks_in_a_row += 1
  expect @missing_standards().is_empty() and @checks_in_a_row <= 2
  has_passed =
    @ledgers.map(ledger => ledger.passes(known[ledger.analyte], readings[ledger.analyte]))
  for analyte, edit ledger in @ledgers { ledger.close_batch(has_passed[analyte]) }
  (@is_checked, @since_check) = (true, 0)
  @watch_for_failure(has_passed)
}

fn Auditor.watch_sample(edit self, step: Step, readings: [Reading]) {
  @tries.increment(step.draw.vial)
  @since_check += 1
  expect @is_checked and @since_check <= @method.samples_between_checks
  expect @tries.get(step.draw.vial) is some(tries) and tries <= @method.max_tries
  expect step.dilution <= @method.max_dilution
  dilution_step = @method.dilution_step
  for analyte, edit ledger in @ledgers {
    if step.analytes.has(analyte) { ledger.watch_sample(step, readings[analyte], dilution_step) }
  }
}

pub fn Auditor.compare(self, run: Run) {
  expect run.vials() == @vials
  for ledger in @ledgers {
    for vial in 0..@vials.size {
      outcome = run.outcome(vial, ledger.analyte)
      released = if outcome is some(:released(found)) { found.concentration } else { none }
      expect ledger.released.get(vial) == released
      expect (outcome is some(:not_ordered)) == ledger.left_out_by.has(vial)
    }
  }
}

pub fn Auditor.watch_ending(self, run: Run, ending: Ending) {
  @compare(run)
  for analyte, ledger in @ledgers {
    expect every vial in 0..@vials.size { run.outcome(vial, analyte) is not some(:pending) }

    // One analyte's trouble doesn't end the night for another.
    is_left_over = ending is :out_of_calibrations | :out_of_standard
      and @calibrations > 0
      and not ledger.is_dropped
    if ending is :complete or is_left_over { @expect_nothing_left_to_do(run, ledger) }
  }
}

// A run that calls itself complete has an excuse for each sample that it didn't release.
fn Auditor.expect_nothing_left_to_do(self, run: Run, ledger: Ledger) {
  for vial, held in @vials {
    outcome = run.outcome(vial, ledger.analyte) else continue
    is_used_up = (@tries.get(vial) else 0) == @method.max_tries or not @has_a_dose(held)
    if is_used_up or outcome is :released(_) | :not_ordered { continue }
    is_under_doubt = ledger.is_in_doubt and @is_checked and not ledger.is_dropped
    if outcome is :flagged(_) and (@stays_dirty(ledger) or is_under_doubt) { continue }
    expect ledger.high.has(vial)
  }
}

// The needle is dirty, and no sound calibration is under way to bring more rinses.
fn Auditor.stays_dirty(self, ledger: Ledger) -> Bool {
  has_rinse = @vials.any(held => held.contents is :rinse and @has_a_dose(held))
  not ledger.is_clean and not (@awaits_opening_check and has_rinse and not ledger.is_in_doubt)
}

// An in-range reading that's waiting for its closing check.
type Candidate { vial: Size, concentration: Int, is_clean: Bool }

// What's known of one analyte. It's given no other's readings.
type Ledger {
  analyte: Size,
  limits: Analyte,
  // The samples whose orders leave it out.
  left_out_by: Set<Size>,
  // Some sample ordered it. If none did, what it reads calls for nothing.
  is_ordered: Bool,
  is_dropped: Bool,
  is_clean: Bool = true,
  is_check_clean: Bool = false,
  // The latest calibration began on a dirty needle, and wasn't just restarting a sound one.
  is_in_doubt: Bool = false,
  // A rinse has read far below zero, since the last standard or check.
  is_curve_bad: Bool = false,
  // The samples that have read too high in a draw for it.
  high: Set<Size> = Set(),
  batch: List<Candidate> = [],
  released: Map<Size, Int> = Map(),
}

fn Ledger.new(method: Method, analyte: Size, vials: [Vial]) -> Ledger {
  var left_out_by = Set<Size>()
  for vial, held in vials {
    if held.contents is :sample(some(order)) and not order.has(analyte) { left_out_by.add(vial) }
  }

  is_ordered = vials.count(held => held.contents is :sample(_)) > left_out_by.size
  limits = method.analytes[analyte]
  Ledger { analyte, limits, left_out_by, is_ordered, is_dropped: not is_ordered }
}

fn Ledger.watch_curve(edit self, contents: Contents, reading: Reading) {
  if contents is :standard(_) | :check(_) { @is_curve_bad = false }
  if contents is :rinse and reading is :value(value) and value < -2 * Int(@limits.clean_within) {
    @is_curve_bad = true
  }
}

fn Ledger.watch_needle(edit self, contents: Contents, dilution: u16, reading: Reading) {
  is_weak = reading is :value(value)
    and -@limits.clean_within <= value <= @limits.strong_above
    and dilution == 1
  if not is_weak or contents is :standard(_) { @is_clean = false }
  is_blank = reading is :value(value) and Int(value).abs() <= @limits.clean_within
  if contents is :rinse { @is_clean = is_blank }
}

fn Ledger.passes(self, known: Int, reading: Reading) -> Bool {
  not @is_curve_bad
    and reading is :value(value)
    and 100 * (value - known).abs() <= known * @limits.check_tolerance_percent
}

fn Ledger.close_batch(edit self, has_passed: Bool) {
  for each in @batch {
    if has_passed and each.is_clean and @is_clean { @released[each.vial] = each.concentration }
  }

  (@batch, @is_check_clean) = ([], @is_clean)
}

fn Ledger.watch_sample(edit self, step: Step, reading: Reading, dilution_step: Int) {
  // No sample is wasted on a measurement that it doesn't need, or diluted for another's sake.
  vial = step.draw.vial
  expect not @left_out_by.has(vial)
  expect not @released.has(vial) and not @batch.any(each => each.vial == vial and each.is_clean)
  expect not (@is_in_doubt and @batch.any(each => each.vial == vial))
  expect step.dilution == 1 or @high.has(vial)
  match reading {
    :value(value) if value <= @limits.top_of_range => {
      if @is_too_low(value, step.dilution, dilution_step) { return }
      is_clean = @is_clean and @is_check_clean and not @is_in_doubt
      @batch.push(Candidate { vial, concentration: Int(value) * step.dilution, is_clean })
    }
    :value(_) | :saturated => @high.add(vial)
    :lost => {}
  }
}

fn Ledger.is_too_low(self, found: Int, dilution: Int, dilution_step: Int) -> Bool {
  if dilution == 1 { return found < -@limits.clean_within }
  var steps = 1
  while dilution_step.pow(steps) < dilution { steps += 1 }
  2 * found * dilution < @limits.top_of_range * dilution_step.pow(steps - 1)
}
