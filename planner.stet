// Chooses each step of a run: calibrate, check, measure a batch of samples, and check again, with
// rinses wherever there may be traces.

part proofs/planner/tracking, proofs/planner/choices, proofs/planner/setup, proofs/planner/steps
part proofs/planner/stock, proofs/planner/calibration, proofs/planner/counts

import ./analytes { AnalyteSet, max_analytes }
import ./journal { Entry, Journal, is_passed_check }
import ./method { Method }
import ./release { Result }
import ./rules
import ./samples { Samples }
import ./step { Point, Reading, Step }
import ./tray { Concentration, Draw, Tray, Vial }
import ./worklist { Mixture, Worklist }

pub type Ending =
  // Nothing more can be done for any sample, though some may have no result.
  | complete
  | out_of_time
  // With this and the next, the analytes that failed were dropped, and the others were finished.
  | out_of_calibrations
  | out_of_standard
  | out_of_check_solution
  // The caller stopped the run.
  | stopped

pub type Next = measure(Step) | finished(Ending)

const no_deadline = Int.max_value()

type StandardsDone = Size where it >= 1

// Where the calibration stands.
type Stage =
  // None has been begun yet, or the last one has failed a check.
  | calibration_due
  // A standard gave no number.
  | restart_due
  | partway(StandardsDone)
  | awaiting_opening_check
  | measuring

// The next step, apart from rinses, is a standard.
fn Stage.is_calibrating(self) -> Bool { self is :calibration_due | :restart_due | :partway(_) }

fn Stage.standards_done(self) -> Size {
  if self is :partway(done) { done } else { 0 }
}

// A standard has been measured since the last check.
fn Stage.follows_a_standard(self) -> Bool {
  self is :restart_due | :partway(_) | :awaiting_opening_check
}

// The analytes for which a rerun for traces would only be flagged again.
type Outlook { stays_dirty: AnalyteSet, stays_in_doubt: AnalyteSet }

fn Outlook.can_rerun_cleanly(self, analyte: Size) -> Bool {
  not @stays_dirty.has(analyte) and not @stays_in_doubt.has(analyte)
}

type Standard { vial: Size, known: List<Concentration> }

pub type Planner {
  pub readonly method: Method,
  // From the weakest to the strongest in what was ordered, so that traces of one matter least to
  // the next. They never change, and behind a pointer they keep a Run at the size that C knows.
  standards: Frozen<List<Standard>>,
  samples: Samples,
  // One for each analyte.
  worklists: List<Worklist>,
  // The analytes that some sample ordered.
  ordered: ProofOnly<AnalyteSet>,
  // The analytes that haven't been dropped. One that no sample ordered is dropped from the start.
  followed: AnalyteSet,
  stage: Stage = :calibration_due,
  calibrations: Int = 0,
  // The sample measurements since the last check.
  batch_size: Int = 0,
  rinses_in_a_row: Int = 0,
  // The last check may have carried traces of these, so their results after it would be flagged.
  check_traces: AnalyteSet = AnalyteSet {},
  // It followed another check, with no sample or standard in between.
  was_check_extra: Bool = false,
}

pub fn Planner.new(method: Method, tray: Tray) -> Planner {
  proved require rules.is_sound_method(method) and rules.is_sound_tray(method, tray.vials)
  claim result.method == method and result.is_new(tray.vials)

  (vials, count) = (tray.vials, method.analytes.size)
  ordered = AnalyteSet.of(count, analyte => vials.any(vial => vial.contents.has_ordered(analyte)))
  var standards = List<Standard>()
  for position, vial in vials {
    invariant are_standards_of(standards, vials[..position])

    if vial.contents is :standard(known) { standards.push(Standard { vial: position, known }) }
  }

  // No two standards cross, so the one that has less in all is the weaker in each that counts.
  standards.sort_by(standard => levels_among(ordered, standard.known).sum(level => i128(level)))
  prove every i in 1..standards.size {
    rules.may_come_before(standards[i - 1].known, standards[i].known, vials)
  } by {
    less_in_all_is_weaker(
      levels_among(ordered, standards[i - 1].known),
      levels_among(ordered, standards[i].known),
    )
  }

  worklists = List.filled_by(count, analyte => Worklist(vials, analyte))
  var plan = Planner {
    method,
    standards: Frozen.of(standards),
    samples: Samples(vials.size),
    worklists,
    ordered: proof_only(ordered),
    followed: ordered,
  }

  // No analyte has a curve yet, so none can be followed unless the first calibration can be made.
  if not plan.can_calibrate(tray) { plan.followed = AnalyteSet {} }
  plan
}

// The concentrations of these analytes, with zero for the others.
fn levels_among(analytes: AnalyteSet, known: [Concentration]) -> List<Concentration> {
  List.filled_by(known.size, analyte => if analytes.has(analyte) { known[analyte] } else { 0 })
}

pub fn Planner.choose(self, tray: Tray, log: Journal, seconds_left: Int) -> Next {
  proved require @agrees_with(log, tray.vials)
  claim never panics
  claim if result is :measure(step) { @may_give(step, log, tray, seconds_left) }
  claim if result is :finished(ending) { may_end(ending, log, tray.vials, seconds_left) }

  // This leaves time out of it, or a rerun that lacks only time would look impossible.
  rinse = if log.dirty.is_empty() { none } else { @rinse_step(tray) }
  outlook = Outlook {
    stays_dirty: if rinse is none { @lasting_traces(tray, log) } else { AnalyteSet {} },
    stays_in_doubt: @lasting_doubt(log),
  }

  prove outlook == @outlook(log, tray.vials)
  wanted = @choose_after_rinsing(tray, outlook, seconds_left)
  prove if wanted is :finished(ending) { may_end(ending, log, tray.vials, seconds_left) }

  // Halfway through a calibration there's no curve to read a rinse by.
  if @stage is :partway(_) { return wanted }

  // A rinse never takes the place of the last check.
  if not @has_time_for(2, seconds_left) { return wanted }
  prove rules.needs_a_rinse(log, tray.vials) == not log.dirty.within(@followed).is_empty()
  if log.dirty.within(@followed).is_empty() { return wanted }
  if wanted is :measure(_) and rinse is some(step) { :measure(step) } else { wanted }
}

// The analytes whose reruns are held up by traces, when no rinse can be made now. In a calibration
// that's only for a while, since more rinses follow its restart or its opening check. Those are of
// no use where it's in doubt.
fn Planner.lasting_traces(self, tray: Tray, log: Journal) -> AnalyteSet {
  has_rinses_to_come = @stage.follows_a_standard() and @dose_of_rinse(tray) is not none
  if has_rinses_to_come { log.dirty.within(log.doubt) } else { log.dirty }
}

// Only doubt in the calibration that's in use holds up a rerun. One that has failed, or has yet to
// be finished, may still give way to a sound one.
fn Planner.lasting_doubt(self, log: Journal) -> AnalyteSet {
  if @stage.is_calibrating() { AnalyteSet {} } else { log.doubt.within(@followed) }
}

// Chooses as if the rinses that are still allowed will work. It's asked again after each of them.
fn Planner.choose_after_rinsing(self, tray: Tray, outlook: Outlook, seconds_left: Int) -> Next {
  proved require @is_made_for(tray.vials)

  sample = @sample_step(tray, @followed, outlook)
  if sample is none and @batch_size == 0 { return :finished(@ending(tray, outlook, seconds_left)) }

  has_time_for_sample = @has_time_for_a_sample(@steps_before_a_sample(), seconds_left)
  has_time_to_close = @batch_size > 0 and @has_time_for(1, seconds_left)
  if not has_time_for_sample and not has_time_to_close { return :finished(:out_of_time) }

  // Nothing is worth measuring unless a check can follow it.
  check = @check_step(tray) else return :finished(:out_of_check_solution)
  match @stage {
    :calibration_due | :restart_due | :partway(_) => :measure(@standard_step())
    :awaiting_opening_check => :measure(check)
    :measuring if not has_time_for_sample => :measure(check)
    :measuring if @batch_size >= @method.samples_between_checks => :measure(check)
    :measuring if @wants_a_cleaner_check(outlook.stays_dirty) => :measure(check)
    :measuring => :measure(sample else check)
  }
}

// Nothing more can be done for the analytes that are left. But a dropped one may have work, which
// would take a whole calibration.
fn Planner.ending(self, tray: Tray, outlook: Outlook, seconds_left: Int) -> Ending {
  proved require @is_made_for(tray.vials)

  dropped = AnalyteSet.of(@worklists.size, analyte => not @followed.has(analyte))
  if @sample_step(tray, dropped, outlook) is none { return :complete }
  if not @has_time_for_a_sample(@standards.size + 2, seconds_left) { return :out_of_time }
  if @check_step(tray) is none { return :out_of_check_solution }
  if @calibrations >= @method.max_calibrations { :out_of_calibrations } else { :out_of_standard }
}

// Rinses that clear one analyte can dirty another, so without a limit the checks might never end.
fn Planner.wants_a_cleaner_check(self, stays_dirty: AnalyteSet) -> Bool {
  if @was_check_extra and @batch_size == 0 { return false }
  not @check_traces.within(@followed).without(stays_dirty).is_empty()
}

fn Planner.has_time_for(self, steps: Int, seconds_left: Int) -> Bool {
  seconds_left == no_deadline or i128(steps) * @method.seconds_per_step <= seconds_left
}

// After the steps before it come the sample, all the rinses that it could need, and its check.
fn Planner.has_time_for_a_sample(self, steps_before: Int, seconds_left: Int) -> Bool {
  @has_time_for(steps_before + 1 + Int(@method.max_rinses) + 1, seconds_left)
}

// A calibration is followed by at least a rinse and a check.
fn Planner.steps_before_a_sample(self) -> Int {
  match @stage {
    :calibration_due | :restart_due | :partway(_) => @standards.size - @stage.standards_done() + 2
    :awaiting_opening_check => 1
    :measuring => 0
  }
}

// A sample whose traces outlast the rinses would spoil every batch that it shared. So it waits for
// the others, and then starts a batch of its own.
fn Planner.sample_step(self, tray: Tray, among: AnalyteSet, outlook: Outlook) -> Step? {
  proved require @is_made_for(tray.vials)
  claim never panics
  claim if result is some(step) { @is_draw_among(among, step, tray.vials) }
  claim if @batch_size == 0 and not @samples.has_residue() {
    (result is not none) == @has_work_for_any(among, tray.vials, outlook)
  }

  // One that has just outlasted them is only set aside with the next reading, but waits already.
  except = @samples.outlasting(outlook.stays_dirty)
  ordinary = @first_draw(tray, among, outlook, is_set_aside: false, except)
  if ordinary is not none or @batch_size > 0 { return ordinary }
  @first_draw(tray, among, outlook, is_set_aside: true)
}

// Each analyte of `among` asks for its own next measurement. The first sample that any asks for is
// drawn at the least of their dilutions, and the draw is for all those that asked for just that.
fn Planner.first_draw(
  self,
  tray: Tray,
  among: AnalyteSet,
  outlook: Outlook,
  is_set_aside: Bool,
  except: Size? = none,
) -> Step? {
  proved require @is_made_for(tray.vials)
  claim never panics
  claim if result is some(step) { @is_draw_among(among, step, tray.vials) }
  claim if except is none {
    (result is not none) == any analyte in 0..@worklists.size {
      among.has(analyte)
        and @worklists[analyte].has_work_among(
          @method,
          tray.vials,
          @samples,
          outlook.can_rerun_cleanly(analyte),
          is_set_aside,
        )
    }
  }

  asked = List.filled_by(@worklists.size, analyte => {
    if not among.has(analyte) { return none }
    can_rerun_cleanly = outlook.can_rerun_cleanly(analyte)
    @worklists[analyte].next_mixture(
      @method, tray, @samples, can_rerun_cleanly, is_set_aside, except,
    )
  })

  first = try first_of(asked)
  analytes = AnalyteSet.of(asked.size, analyte => asked[analyte] == first)
  Step {
    purpose: :sample,
    draw: first.draw,
    analytes,
    diluent: first.diluent,
    dilution: first.dilution,
  }
}

fn first_of(asked: [Mixture?]) -> Mixture? {
  claim if result is some(first) {
    any mixture in asked { mixture == first }
  }

  claim if result is none {
    every mixture in asked { mixture is none }
  }

  asked.filter_map(mixture => mixture).min_by(mixture => (mixture.draw.vial, mixture.dilution))
}

fn Planner.rinse_step(self, tray: Tray) -> Step? {
  if @rinses_in_a_row >= @method.max_rinses { return none }
  Step { purpose: :rinse, draw: try @dose_of_rinse(tray), analytes: @followed }
}

fn Planner.dose_of_rinse(self, tray: Tray) -> Draw? {
  tray.find(@method.dose_microliters, contents => contents is :rinse)
}

fn Planner.check_step(self, tray: Tray) -> Step? {
  draw = try tray.find(@method.dose_microliters, contents => contents is :check(_))
  :check(known) = tray.vials[draw.vial].contents else panic("a check vial was found")
  Step { purpose: :check(known), draw, analytes: @followed }
}

fn Planner.standard_step(self) -> Step {
  done = @stage.standards_done()
  standard = @standards.get(done) else panic("a calibration ends with its last standard")
  point = Point { known: standard.known, is_first: done == 0, is_last: done + 1 == @standards.size }
  Step { purpose: :standard(point), draw: @dose_of(standard), analytes: @followed }
}

// Part of a calibration is of no use, so every standard must have enough.
fn Planner.can_calibrate(self, tray: Tray) -> Bool {
  claim result == @has_a_calibration_left(tray.vials)

  @calibrations < @method.max_calibrations
    and @standards.all(standard => tray.can_supply(@dose_of(standard)))
}

fn Planner.dose_of(self, standard: Standard) -> Draw {
  Draw { vial: standard.vial, microliters: @method.dose_microliters }
}

// Takes in the readings for the step that `choose` last gave, and that the tray has supplied.
pub fn Planner.observe(edit self, entry: Entry, tray: Tray) {
  proved require @is_made_for(tray.vials) and @can_take(entry)
  claim never panics
  claim @counts_follow(old self, entry) and @stage_follows(old self, entry, tray.vials)
  claim @samples.follows(old @samples, entry) and @worklists_follow(old self, entry)

  @samples.observe(@method, entry, @followed)
  @update_worklists(entry)
  @rinses_in_a_row = if entry.step.purpose is :rinse { @rinses_in_a_row + 1 } else { 0 }
  match entry.step.purpose {
    :standard(point) => @observe_standard(point)
    :check(_) => @observe_check(entry)
    :sample => @batch_size += 1
    :rinse => {}
  }

  @recalibrate_or_drop(failures_in(@method, entry).within(@followed), tray)
}

fn Planner.update_worklists(edit self, entry: Entry) {
  proved require @has_a_worklist_each() and rules.has_every_reading(@method, entry)
  proved require @is_due_in_each_worklist(entry.step)
  claim never panics
  claim @worklists_follow(old self, entry)
  claim identical(self, Planner { ..old self, worklists: @worklists })

  for analyte, edit worklist in @worklists {
    worklist.observe(@method, analyte, entry, is_opening_suspect: @check_traces.has(analyte))
  }
}

fn Planner.observe_standard(edit self, point: Point) {
  if point.is_first { @calibrations += 1 }
  @stage = if point.is_last {
    :awaiting_opening_check
  } else {
    :partway(@stage.standards_done() + 1)
  }
}

fn Planner.observe_check(edit self, entry: Entry) {
  @was_check_extra = @stage is :measuring and @batch_size == 0
  (@stage, @batch_size, @check_traces) = (:measuring, 0, entry.traces)
}

// The analytes that a standard gave no number for, or that a check failed for.
fn failures_in(method: Method, entry: Entry) -> AnalyteSet {
  proved require rules.is_sound_method(method) and rules.has_every_reading(method, entry)
  claim every analyte in 0..max_analytes {
    result.has(analyte) == (analyte < method.analytes.size and is_failure(method, analyte, entry))
  }

  AnalyteSet.of(entry.readings.size, analyte => match entry.step.purpose {
    :standard(_) => entry.readings[analyte] is not :value(_)
    :check(_) => not is_passed_check(method, analyte, entry)
    :rinse | :sample => false
  })
}

// A failure in an analyte that's followed calls for a recalibration of all. If none can be begun
// now, none ever can, so the run goes on without the analytes that failed.
fn Planner.recalibrate_or_drop(edit self, failed: AnalyteSet, tray: Tray) {
  if failed.is_empty() { return }
  if @can_calibrate(tray) {
    @stage = if @stage.follows_a_standard() { :restart_due } else { :calibration_due }
  } else {
    @followed = @followed.without(failed)
  }
}
