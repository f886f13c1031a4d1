// A slow, plain model of the rules, which says what a run should do next. It works everything out
// afresh from the measurements so far, and shares no code with the planner.

import ../analytes { AnalyteSet }
import ../fixtures { Measurement }
import ../method { Method }
import ../planner { Next }
import ../step { Point, Purpose, Reading, Step }
import ../tray { Contents, Draw, Vial }

// `vials` has what's left in each.
pub data Night { method: Method, vials: List<Vial>, history: List<Measurement> }

pub fn Night.due(self, seconds_left: Int) -> Next {
  steps_left = seconds_left / @method.seconds_per_step
  work = @work_due(steps_left)
  is_dirty = @remaining().any(analyte => not @is_clean(analyte, @history.size))
  is_rinse_due = is_dirty and @points_done() == 0 and steps_left >= 2
  if work is :measure(_) and is_rinse_due and @rinse() is some(draw) {
    :measure(@step_for_all(:rinse, draw))
  } else {
    work
  }
}

fn Night.work_due(self, steps_left: Int) -> Next {
  batch = @batch_size()
  sample = @next_sample(@remaining())
  is_stalled = sample is none and batch == 0
  if is_stalled and @next_sample(@analytes()) is none { return :finished(:complete) }

  // A sample takes a step, and is followed by its rinses and its check.
  steps_before = if is_stalled { @standards().size + 2 } else { @steps_before_a_sample() }
  is_too_late = steps_left < steps_before + 1 + @method.max_rinses + 1
  if is_too_late and (batch == 0 or steps_left < 1) { return :finished(:out_of_time) }
  check = @check() else return :finished(:out_of_check_solution)
  if is_stalled {
    return :finished(
      if @has_a_calibration_left() { :out_of_standard } else { :out_of_calibrations }
    )
  }

  if @is_calibrating() { return :measure(@next_standard()) }

  opening = @last_check() else return :measure(check)
  is_full = batch == @method.samples_between_checks
  can_do_better = not @has_had_its_extra_check()
    and @remaining().any(analyte => not @is_clean(analyte, opening) and @can_be_clean(analyte))
  if is_too_late or is_full or can_do_better {
    :measure(check)
  } else {
    :measure(sample else check)
  }
}

fn Night.steps_before_a_sample(self) -> Int {
  if @is_calibrating() { return @standards().size - @points_done() + 2 }
  if @last_check() is none { 1 } else { 0 }
}

fn Night.purpose(self, at: Size) -> Purpose { @history[at].0.purpose }

fn Night.number(self, analyte: Size, at: Size) -> Int? {
  if @history[at].1[analyte] is :value(found) { Int(found) } else { none }
}

fn Night.analytes(self) -> List<Size> { List.filled_by(@method.analytes.size, analyte => analyte) }

// The analytes that at least one sample ordered.
fn Night.ordered(self) -> List<Size> {
  @analytes().filter(analyte => @vials.any(held => {
    held.contents is :sample(order) and (order is not some(set) or set.has(analyte))
  }))
}

fn set_of(analytes: [Size]) -> AnalyteSet {
  AnalyteSet { bits: u32(analytes.sum(analyte => 2.pow(analyte))) }
}

fn Night.step_for_all(self, purpose: Purpose, draw: Draw) -> Step {
  Step { purpose, draw, analytes: set_of(@remaining()) }
}

// The positions of the measurements that pass a test.
fn Night.positions(self, is_wanted: fn(Step) -> Bool) -> List<Size> {
  var found = List<Size>()
  for at, (step, _) in @history {
    if is_wanted(step) { found.push(at) }
  }

  found
}

fn Night.first_with(self, microliters: Int, is_wanted: fn(Contents) -> Bool) -> Draw? {
  vial = try @vials.find_where(held => is_wanted(held.contents) and held.microliters >= microliters)
  Draw { vial, microliters: u32(microliters) }
}

// Calibrations

fn Night.standards(self) -> List<(List<i32>, Size)> {
  var found = List<(List<i32>, Size)>()
  for vial, held in @vials {
    if held.contents is :standard(known) { found.push((known, vial)) }
  }

  ordered = @ordered()
  found.sorted_by(((known, _)) => ordered.map(analyte => known[analyte]))
}

fn Night.first_points(self) -> List<Size> {
  @positions(step => step.purpose is :standard(Point { is_first: true, .. }))
}

// Where the analyte first gave no number for a standard or failed a check, since the latest
// calibration was begun. Until one is, each counts as having failed from the start.
fn Night.failed_at(self, analyte: Size) -> Size? {
  first = @first_points().last() else return 0
  for at in first..@history.size {
    if @purpose(at) is :standard(_) and @number(analyte, at) is none { return at }
    if @purpose(at) is :check(_) and not @passed(analyte, at) { return at }
  }

  none
}

fn Night.has_a_calibration_left(self) -> Bool { @first_points().size < @method.max_calibrations }

fn Night.can_begin_a_calibration(self) -> Bool {
  @has_a_calibration_left()
    and @standards().all(((_, vial)) => @vials[vial].microliters >= @method.dose_microliters)
}

fn Night.dropped_at(self, analyte: Size) -> Size? {
  if not @ordered().has(analyte) { return 0 }
  at = try @failed_at(analyte)
  if @can_begin_a_calibration() { none } else { at }
}

fn Night.remaining(self) -> List<Size> {
  @analytes().filter(analyte => @dropped_at(analyte) is none)
}

fn Night.must_begin_a_calibration(self) -> Bool {
  @ordered().any(analyte => @failed_at(analyte) is not none) and @can_begin_a_calibration()
}

// How many standards the calibration that's under way has read.
fn Night.points_done(self) -> Size {
  (step, _) = @history.last() else return 0
  if step.purpose is not :standard(Point { is_last: false, .. }) { return 0 }
  if @must_begin_a_calibration() { return 0 }
  @history.size - (@first_points().last() else panic("a calibration has a first point"))
}

fn Night.is_calibrating(self) -> Bool { @must_begin_a_calibration() or @points_done() > 0 }

fn Night.next_standard(self) -> Step {
  done = @points_done()
  (known, vial) = @standards()[done]
  point = Point { known, is_first: done == 0, is_last: done + 1 == @standards().size }
  @step_for_all(:standard(point), Draw { vial, microliters: @method.dose_microliters })
}

// The last calibration before `at` was begun on a dirty needle. If it was a restart, the broken one
// was in doubt too.
fn Night.is_in_doubt(self, analyte: Size, at: Size) -> Bool {
  first = @first_points().last_where(earlier => earlier < at) else return false
  if @is_clean(analyte, first) { return false }
  before = @positions(step => step.purpose is not :rinse).last_where(earlier => earlier < first)
  is_restart = before is some(broken)
    and @purpose(broken) is :standard(_)
    and @ordered().any(each => @number(each, broken) is none)
  not is_restart or @is_in_doubt(analyte, first)
}

// Checks

fn Night.check(self) -> Step? {
  draw = try @first_with(@method.dose_microliters, contents => contents is :check(_))
  :check(known) = @vials[draw.vial].contents else return none
  @step_for_all(:check(known), draw)
}

fn Night.passed(self, analyte: Size, at: Size) -> Bool {
  :check(levels) = @purpose(at) else return false
  found = @number(analyte, at) else return false
  if @is_bound_to_fail(analyte, at) { return false }
  known = Int(levels[analyte])
  margin = known * @method.analytes[analyte].check_tolerance_percent / 100
  known - margin <= found <= known + margin
}

// A rinse has shown a bad curve since the check or the standard before this check.
fn Night.is_bound_to_fail(self, analyte: Size, check: Size) -> Bool {
  for at in reverse 0..check {
    if @purpose(at) is :standard(_) | :check(_) { break }
    found = @number(analyte, at) else continue
    if @purpose(at) is :rinse and -found > 2 * @method.analytes[analyte].clean_within {
      return true
    }
  }

  false
}

// Apart from rinses, the last two measurements were checks.
fn Night.has_had_its_extra_check(self) -> Bool {
  latest = @positions(step => step.purpose is not :rinse)
  latest.last_items(2).count(at => @purpose(at) is :check(_)) == 2
}

// The latest check under this calibration.
fn Night.last_check(self) -> Size? {
  at = try @positions(step => step.purpose is :standard(_) | :check(_)).last()
  if @purpose(at) is :check(_) { at } else { none }
}

fn Night.check_after(self, at: Size) -> Size? {
  @positions(step => step.purpose is :check(_)).first_where(check => check > at)
}

fn Night.batch_size(self) -> Int {
  opening = @last_check() else return 0
  @positions(step => step.purpose is :sample).count(at => at > opening)
}

// Rinses

fn Night.is_strong(self, analyte: Size, at: Size) -> Bool {
  found = @number(analyte, at) else return true
  found > @method.analytes[analyte].strong_above
    or -found > @method.analytes[analyte].clean_within
    or @purpose(at) is :standard(_)
    or @history[at].0.diluent is not none
}

fn Night.is_clean_rinse(self, analyte: Size, at: Size) -> Bool {
  found = @number(analyte, at) else return false
  @purpose(at) is :rinse and found.abs() <= @method.analytes[analyte].clean_within
}

fn Night.is_clean(self, analyte: Size, at: Size) -> Bool {
  for earlier in reverse 0..at {
    if @is_strong(analyte, earlier) { return false }
    if @purpose(earlier) is :rinse { return @is_clean_rinse(analyte, earlier) }
  }

  true
}

fn Night.rinse(self) -> Draw? {
  latest = @history.last_items(@method.max_rinses)
  if latest.count(((step, _)) => step.purpose is :rinse) == @method.max_rinses { return none }
  @first_with(@method.dose_microliters, contents => contents is :rinse)
}

fn Night.can_be_clean(self, analyte: Size) -> Bool {
  @is_clean(analyte, @history.size) or @rinse() is not none
}

// This measurement's traces of the analyte were still there when the rinses after it had ended.
fn Night.has_outlasted_the_rinses(self, analyte: Size, at: Size) -> Bool {
  if not @is_strong(analyte, at) { return false }
  if @dropped_at(analyte) is some(dropped) and dropped < at { return false }
  for later in at + 1..@history.size {
    if @purpose(later) is not :rinse { return true }
    if @is_clean_rinse(analyte, later) { return false }
  }

  @rinse() is none
}

// Samples

fn Night.next_sample(self, analytes: [Size]) -> Step? {
  var last_resort: Step? = none
  for vial, held in @vials {
    :sample(order) = held.contents else continue
    ordered = analytes.filter(analyte => (order else set_of(@analytes())).has(analyte))
    tries = @positions(step => step.purpose is :sample and step.draw.vial == vial)
    if tries.size == @method.max_tries { continue }
    step = @next_draw(vial, tries, ordered) else continue
    is_sticky = tries.any(at => @analytes().any(analyte => @has_outlasted_the_rinses(analyte, at)))
    if not is_sticky { return step }
    if last_resort is none and @batch_size() == 0 { last_resort = step }
  }

  last_resort
}

// The least dilution that any of these analytes needs and can get, for all those that need it.
fn Night.next_draw(self, vial: Size, tries: [Size], analytes: [Size]) -> Step? {
  var needs = Map<Int, List<Size>>()
  for analyte in analytes {
    helpful = @helpful_dilutions(analyte, tries)
    dilution = helpful.first_where(each => @mix(vial, each, []) is not none) else continue
    needs.get_or_insert(dilution, []).push(analyte)
  }

  least = try needs.keys().min()
  @mix(vial, least, needs[least])
}

// The latest reading that was for the analyte, and that no check has thrown out, decides what would
// help. The best comes first.
fn Night.helpful_dilutions(self, analyte: Size, tries: [Size]) -> List<Int> {
  standing = tries.filter(at => {
    (step, readings) = @history[at]
    step.analytes.has(analyte)
      and readings[analyte] is not :lost
      and not @is_thrown_out(analyte, at)
  })

  at = standing.last() else return [1]
  limits = @method.analytes[analyte]
  number = @number(analyte, at)
  dilution = Int(@history[at].0.dilution)
  may_carry_traces = not @is_clean(analyte, at) or @is_in_doubt(analyte, at)
  is_in_range = number is some(found) and found <= limits.top_of_range
  ladder = @dilutions()
  rung = ladder.find(dilution) else panic("a dilution is one of the method's")
  if rung == 0 and number is some(found) and found < -limits.clean_within { return [1] }
  is_too_low = rung > 0
    and number is some(found)
    and 2 * found * dilution < limits.top_of_range * ladder[rung - 1]
  due = if is_too_low {
    ladder.get(rung - 1)
  } else if is_in_range {
    none
  } else {
    ladder.get(rung + 1)
  }

  if due is some(other) {
    return if may_carry_traces and @would_a_rerun_help(analyte) {
      [other, dilution]
    } else {
      [other]
    }
  }

  is_suspect = may_carry_traces or @lies_beside_a_suspect_check(analyte, at)
  if is_suspect and @would_a_rerun_help(analyte) { [dilution] } else { [] }
}

// A batch is only judged by its checks once it has been closed.
fn Night.lies_beside_a_suspect_check(self, analyte: Size, at: Size) -> Bool {
  closing = @check_after(at) else return false
  opening = @positions(step => step.purpose is :check(_)).last_where(check => check < at)
    else panic("a sample comes after a check")
  not @is_clean(analyte, opening) or not @is_clean(analyte, closing)
}

// Every dilution that the method allows, from 1 up.
fn Night.dilutions(self) -> List<Int> {
  var ladder = List<Int>(), dilution = 1
  while dilution < @method.max_dilution {
    ladder.push(dilution)
    dilution *= @method.dilution_step
  }

  ladder + [Int(@method.max_dilution)]
}

fn Night.would_a_rerun_help(self, analyte: Size) -> Bool {
  if not @can_be_clean(analyte) {
    is_unopened = not @first_points().is_empty() and @last_check() is none
    has_rinse = @first_with(@method.dose_microliters, contents => contents is :rinse) is not none
    return is_unopened and has_rinse and not @is_in_doubt(analyte, @history.size)
  }

  not @is_in_doubt(analyte, @history.size) or @is_calibrating() or @dropped_at(analyte) is not none
}

fn Night.is_thrown_out(self, analyte: Size, at: Size) -> Bool {
  @check_after(at) is some(check) and not @passed(analyte, check)
}

fn Night.mix(self, vial: Size, dilution: Int, wanting: [Size]) -> Step? {
  share = (@method.dose_microliters + dilution - 1) / dilution
  if @vials[vial].microliters < share { return none }
  draw = Draw { vial, microliters: u32(share) }
  step = Step { purpose: :sample, draw, analytes: set_of(wanting) }
  if dilution == 1 { return step }
  diluent = try @first_with(share * dilution - share, contents => contents is :diluent)
  Step { ..step, diluent, dilution: u16(dilution) }
}
