// A slow, plain model of NOTES.md, which says what a run should do next. It works everything out
// afresh from the measurements so far, and shares no code with the planner.

import ./analytes { AnalyteSet }
import ./fixtures { Measurement }
import ./method { Method }
import ./planner { Next }
import ./step { Point, Purpose, Reading, Step }
import ./tray { Contents, Draw, Vial }

// `vials` has what's left in each.
pub data Night { method: Method, vials: List<Vial>, history: List<Measurement> }

pub fn Night.due(self, seconds_left: Int) -> Next {
  steps_left = seconds_left / @method.seconds_per_step
  work = @work_due(steps_left)
  is_rinse_due = not @is_clean(@history.size) and @curve().is_empty() and steps_left >= 2
  if work is :measure(_) and is_rinse_due and @rinse() is some(step) {
    :measure(step)
  } else {
    work
  }
}

fn Night.work_due(self, steps_left: Int) -> Next {
  batch = @batch_size()
  sample = @next_sample()
  if sample is none and batch == 0 { return :finished(:complete) }

  // A sample takes a step, and is followed by its rinses and its check.
  is_too_late = steps_left < @steps_before_a_sample() + 1 + @method.max_rinses + 1
  if is_too_late and (batch == 0 or steps_left < 1) { return :finished(:out_of_time) }
  check = @check() else return :finished(:out_of_check_solution)
  if not @is_calibrated() { return @next_standard() }

  opening = @last_check() else return :measure(check)
  is_full = batch == @method.samples_between_checks
  can_do_better = not @is_clean(opening) and @can_be_clean()
  if is_too_late or is_full or can_do_better {
    :measure(check)
  } else {
    :measure(sample else check)
  }
}

fn Night.steps_before_a_sample(self) -> Int {
  if not @is_calibrated() { return @standards().size - @curve().size + 2 }
  if @last_check() is none { 1 } else { 0 }
}

fn Night.purpose(self, at: Size) -> Purpose { @history[at].0.purpose }

fn Night.number(self, at: Size) -> Int? {
  if @history[at].1[0] is :value(found) { Int(found) } else { none }
}

// The positions of the measurements that pass a test.
fn Night.positions(self, is_wanted: fn(Step) -> Bool) -> List<Size> {
  var found = List<Size>()
  for at, (step, _) in @history {
    if is_wanted(step) { found.push(at) }
  }

  found
}

fn Night.first_with(self, microliters: Int, is_wanted: fn(Contents) -> Bool) -> Draw? {
  vial = try @vials.find_where(held => is_wanted(held.contents) and held.microliters >= microliters)
  Draw { vial, microliters: u32(microliters) }
}

// Calibrations

fn Night.standards(self) -> List<(List<i32>, Size)> {
  var found = List<(List<i32>, Size)>()
  for vial, held in @vials {
    if held.contents is :standard(known) { found.push((known, vial)) }
  }

  found.sorted()
}

// The positions of the standards that an unfinished calibration has read.
fn Night.curve(self) -> List<Size> {
  var read = List<Size>()
  for at in reverse 0..@history.size {
    if @purpose(at) is not :standard(Point { is_last: false, .. }) or @number(at) is none { break }
    read.push(at)
  }

  read
}

fn Night.is_calibrated(self) -> Bool {
  at = @positions(step => step.purpose is :standard(_) | :check(_)).last() else return false
  if @purpose(at) is :standard(point) {
    point.is_last and @number(at) is not none
  } else {
    @passed(at)
  }
}

fn Night.next_standard(self) -> Next {
  done = @curve().size
  begun = @positions(step => step.purpose is :standard(Point { is_first: true, .. })).size
  if done == 0 and begun == @method.max_calibrations { return :finished(:out_of_calibrations) }

  to_come = @standards()[done..]
  if to_come.any(((_, vial)) => @vials[vial].microliters < @method.dose_microliters) {
    return :finished(:out_of_standard)
  }

  (known, vial) = to_come[0]
  point = Point { known, is_first: done == 0, is_last: to_come.size == 1 }
  draw = Draw { vial, microliters: @method.dose_microliters }
  :measure(Step { purpose: :standard(point), draw, analytes: AnalyteSet { bits: 1 } })
}

// The last calibration before `at` was begun on a dirty needle. If it was a restart, the broken one
// was in doubt too.
fn Night.is_in_doubt(self, at: Size) -> Bool {
  firsts = @positions(step => step.purpose is :standard(Point { is_first: true, .. }))
  first = firsts.last_where(earlier => earlier < at) else return false
  before = @positions(step => step.purpose is not :rinse).last_where(earlier => earlier < first)
  is_restart =
    before is some(broken) and @purpose(broken) is :standard(_) and @number(broken) is none
  not @is_clean(first) and (not is_restart or @is_in_doubt(first))
}

// Checks

fn Night.check(self) -> Step? {
  draw = try @first_with(@method.dose_microliters, contents => contents is :check(_))
  :check(known) = @vials[draw.vial].contents else return none
  Step { purpose: :check(known), draw, analytes: AnalyteSet { bits: 1 } }
}

fn Night.passed(self, at: Size) -> Bool {
  :check(known) = @purpose(at) else return false
  found = @number(at) else return false
  margin = Int(known[0]) * @method.analytes[0].check_tolerance_percent / 100
  known[0] - margin <= found <= known[0] + margin
}

// The latest check under this calibration.
fn Night.last_check(self) -> Size? {
  at = try @positions(step => step.purpose is :standard(_) | :check(_)).last()
  if @purpose(at) is :check(_) { at } else { none }
}

fn Night.check_after(self, at: Size) -> Size? {
  @positions(step => step.purpose is :check(_)).first_where(check => check > at)
}

fn Night.batch_size(self) -> Int {
  opening = @last_check() else return 0
  @positions(step => step.purpose is :sample).count(at => at > opening)
}

// Rinses

fn Night.is_strong(self, at: Size) -> Bool {
  found = @number(at) else return true
  found > @method.analytes[0].strong_above
    or @purpose(at) is :standard(_)
    or @history[at].0.diluent is not none
}

fn Night.is_clean(self, at: Size) -> Bool {
  for earlier in reverse 0..at {
    if @is_strong(earlier) { return false }
    is_blank = @number(earlier) is some(found) and found.abs() <= @method.analytes[0].clean_within
    if @purpose(earlier) is :rinse and is_blank { return true }
  }

  true
}

fn Night.rinse(self) -> Step? {
  latest = @history.last_items(@method.max_rinses)
  if latest.count(((step, _)) => step.purpose is :rinse) == @method.max_rinses { return none }
  draw = try @first_with(@method.dose_microliters, contents => contents is :rinse)
  Step { purpose: :rinse, draw, analytes: AnalyteSet { bits: 1 } }
}

fn Night.can_be_clean(self) -> Bool { @is_clean(@history.size) or @rinse() is not none }

// The traces of this measurement were still there when the rinses after it had ended.
fn Night.has_outlasted_the_rinses(self, at: Size) -> Bool {
  if not @is_strong(at) { return false }
  next = @positions(step => step.purpose is not :rinse).first_where(later => later > at)
  if next is some(later) { not @is_clean(later) } else { not @can_be_clean() }
}

// Samples

fn Night.next_sample(self) -> Step? {
  var last_resort: Step? = none
  for vial, held in @vials {
    if held.contents is not :sample { continue }
    tries = @positions(step => step.purpose is :sample and step.draw.vial == vial)
    if tries.size == @method.max_tries { continue }
    step =
      @helpful_dilutions(tries).filter_map(dilution => @mix(vial, dilution)).first() else continue
    if not tries.any(at => @has_outlasted_the_rinses(at)) { return step }
    if last_resort is none and @batch_size() == 0 { last_resort = step }
  }

  last_resort
}

// The latest reading that no check has thrown out decides what would help. The best comes first.
fn Night.helpful_dilutions(self, tries: [Size]) -> List<Int> {
  standing = tries.filter(at => @history[at].1[0] is not :lost and not @is_thrown_out(at))
  at = standing.last() else return [1]
  dilution = Int(@history[at].0.dilution)
  may_carry_traces = not @is_clean(at) or @is_in_doubt(at)
  is_in_range = @number(at) is some(found) and found <= @method.analytes[0].top_of_range
  ladder = @dilutions()
  rung = ladder.find(dilution) else panic("a dilution is one of the method's")
  if rung == 0 and @number(at) is some(found) and found < -@method.analytes[0].clean_within {
    return [1]
  }

  is_too_low = rung > 0
    and @number(at) is some(found)
    and 2 * found * dilution < @method.analytes[0].top_of_range * ladder[rung - 1]
  due = if is_too_low {
    ladder.get(rung - 1)
  } else if is_in_range {
    none
  } else {
    ladder.get(rung + 1)
  }

  if due is some(other) {
    return if may_carry_traces and @would_a_rerun_help() { [other, dilution] } else { [other] }
  }

  is_suspect = may_carry_traces or (@check_after(at) is some(check) and not @is_clean(check))
  if is_suspect and @would_a_rerun_help() { [dilution] } else { [] }
}

// Every dilution that the method allows, from 1 up.
fn Night.dilutions(self) -> List<Int> {
  var ladder = List<Int>(), dilution = 1
  while dilution < @method.max_dilution {
    ladder.push(dilution)
    dilution *= @method.dilution_step
  }

  ladder + [Int(@method.max_dilution)]
}

fn Night.would_a_rerun_help(self) -> Bool {
  @can_be_clean() and not (@is_calibrated() and @is_in_doubt(@history.size))
}

fn Night.is_thrown_out(self, at: Size) -> Bool {
  @check_after(at) is some(check) and not @passed(check)
}

fn Night.mix(self, vial: Size, dilution: Int) -> Step? {
  share = (@method.dose_microliters + dilution - 1) / dilution
  if @vials[vial].microliters < share { return none }
  draw = Draw { vial, microliters: u32(share) }
  if dilution == 1 {
    return Step { purpose: :sample, draw, analytes: AnalyteSet { bits: 1 } }
  }

  diluent = try @first_with(share * dilution - share, contents => contents is :diluent)
  Step {
    purpose: :sample,
    draw,
    diluent,
    dilution: u16(dilution),
    analytes: AnalyteSet { bits: 1 },
  }
}
