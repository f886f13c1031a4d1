// Why each choice is right. Between steps, the planner's fields mean what the rules' terms do.

part of planner

// All that a Run claims of a step that it gives.
pub spec fn Planner.may_give(
  self,
  step: Step,
  log: Journal,
  tray: Tray,
  seconds_left: Int,
) -> Bool {
  @expects(step)
    and tray.can_supply(step.draw)
    and (if step.diluent is some(draw) { tray.can_supply(draw) })
    and rules.has_a_check_left(log.method, tray.vials)
    and rules.is_as_labeled(step, log.method, tray.vials)
    and rules.is_for_those_followed(step, log, tray.vials)
    and rules.serves_an_order(step, log, tray.vials)
    and rules.fits_the_night(step, log, tray.vials, seconds_left)
    and rules.rinses_when_due(step, log, tray.vials, seconds_left)
    and not rules.is_done_with_the_rest(log, tray.vials)
}

// And of an ending.
pub spec fn may_end(ending: Ending, log: Journal, left: [Vial], seconds_left: Int) -> Bool {
  rules.is_true_ending(ending, log, left, seconds_left)
    and (ending is :complete) == rules.is_complete(log, left)
    and (rules.unchecked_samples(log.entries) == 0
      or ending is :out_of_check_solution
      or (ending is :out_of_time and seconds_left < log.method.seconds_per_step))
}

// All that `choose` needs to know.
pub spec fn Planner.agrees_with(self, log: Journal, left: [Vial]) -> Bool {
  @method == log.method
    and @is_made_for(left)
    and @lists_standards_of(left)
    and rules.has_every_concentration(@method, left)
    and @tracks_stock(left, none)
    and @batch_size == rules.unchecked_samples(log.entries)
    and (@batch_size == 0 or @stage is :measuring)
    and (@batch_size > 0 or not @samples.has_residue())
    and @rinses_in_a_row == rules.rinses_in_a_row(log.entries)
    and @calibrations == rules.calibrations_begun(log.entries)
    and @calibrations <= @method.max_calibrations
    and @agrees_on_calibration(log, left)
    and (if @follows_any() {
      @steps_before_a_sample() == rules.steps_before_a_sample(log, left)
        and (@stage is :partway(_)) == rules.is_halfway_calibrated(log, left)
    })
    and (@follows_any() or @batch_size == 0)
    and @agrees_on_work(log, left, @outlook(log, left))
}

pub proof fn planner_agrees(plan: Planner, log: Journal, loaded: [Vial], left: [Vial]) {
  require plan.tracks(log, loaded), plan.tracks_stock(left, none), has_same_contents(left, loaded)
  claim plan.agrees_with(log, left)

  orders_stay(loaded, left)
  calibration_is_known(plan, log, loaded, left)
  spec outlook = plan.outlook(log, left)
  if plan.batch_size == 0 {
    prove every analyte in 0..plan.worklists.size {
      plan.has_work(analyte, left, outlook) == rules.has_work(log, analyte, left)
    } by {
      work_is_known(plan, log, analyte, loaded, left, outlook)
    }
  }

  all_work_is_known(plan, log, left, outlook)
}

// The calibration

spec fn Planner.agrees_on_calibration(self, log: Journal, left: [Vial]) -> Bool {
  @has_a_calibration_left(left) == rules.can_calibrate(log, left)
    and (@is_between_calibrations() and @follows_any()) == rules.is_calibration_due(log, left)
    and every analyte in 0..@worklists.size {
      @followed.has(analyte) == not rules.is_dropped(log, analyte, left)
    }
}

proof fn only_contents_count(log: Journal, analyte: Size, loaded: [Vial], left: [Vial]) {
  require has_same_contents(left, loaded)
  claim rules.is_calibrated(log, analyte, left, log.entries.size)
    == rules.is_calibrated(log, analyte, loaded, log.entries.size)

  orders_stay(loaded, left)
}

proof fn curve_is_known(plan: Planner, log: Journal, analyte: Size, loaded: [Vial], left: [Vial]) {
  require has_same_contents(left, loaded),
    plan.tracks_stage(log),
    plan.tracks_curve(log, analyte, loaded)

  spec is_calibrated = rules.is_calibrated(log, analyte, left, log.entries.size)
  spec lacks_a_curve = rules.lacks_a_curve(log, analyte, left)
  claim lacks_a_curve == rules.lacks_a_curve(log, analyte, loaded)
  claim if plan.ordered.has(analyte) and not plan.followed.has(analyte) {
    lacks_a_curve and not is_calibrated
  }

  claim if plan.followed.has(analyte) and not plan.is_between_calibrations() {
    not lacks_a_curve and is_calibrated == (not plan.stage.is_calibrating())
  }

  only_contents_count(log, analyte, loaded, left)
}

proof fn calibration_is_known(plan: Planner, log: Journal, loaded: [Vial], left: [Vial]) {
  require plan.method == log.method, has_same_contents(left, loaded)
  require plan.lists_standards_of(left), plan.tracks_stock(left, none)
  require plan.is_made_for(left), plan.knows_what_was_ordered(left)
  require plan.calibrations == rules.calibrations_begun(log.entries)
  require plan.tracks_stage(log), plan.tracks_failure(log, loaded)
  require every analyte in 0..plan.worklists.size { plan.tracks_curve(log, analyte, loaded) }
  claim plan.agrees_on_calibration(log, left)
  claim every analyte in 0..plan.worklists.size {
    not plan.ordered.has(analyte)
      or plan.lasting_doubt(log).has(analyte) == rules.stays_in_doubt(log, analyte, left)
  }

  prove every analyte in 0..plan.worklists.size {
    rules.lacks_a_curve(log, analyte, left) == rules.lacks_a_curve(log, analyte, loaded)
      and plan.followed.has(analyte) == not rules.is_dropped(log, analyte, left)
      and (rules.lacks_a_curve(log, analyte, left) == not plan.followed.has(analyte)
        or not plan.ordered.has(analyte)
        or plan.is_between_calibrations())
  } by {
    curve_is_known(plan, log, analyte, loaded, left)
  }
}

// The work that's left

// The analytes whose traces no rinse can clear in time for a rerun.
spec fn Planner.stays_dirty(self, log: Journal, left: [Vial]) -> AnalyteSet {
  if rules.can_rinse(log, left) { return AnalyteSet {} }
  has_rinses_to_come = @stage.follows_a_standard() and rules.has_a_rinse_left(@method, left)
  if has_rinses_to_come { log.dirty.within(log.doubt) } else { log.dirty }
}

spec fn Planner.outlook(self, log: Journal, left: [Vial]) -> Outlook {
  opaque

  Outlook { stays_dirty: @stays_dirty(log, left), stays_in_doubt: @lasting_doubt(log) }
}

spec fn Planner.has_work(self, analyte: Size, left: [Vial], outlook: Outlook) -> Bool {
  list = @worklists.get(analyte) else return false
  list.has_work(@method, left, @samples, outlook.can_rerun_cleanly(analyte))
}

spec fn Planner.has_work_for_any(self, among: AnalyteSet, left: [Vial], outlook: Outlook) -> Bool {
  any analyte in 0..@worklists.size { among.has(analyte) and @has_work(analyte, left, outlook) }
}

spec fn Planner.agrees_on_work(self, log: Journal, left: [Vial], outlook: Outlook) -> Bool {
  is_done = @batch_size == 0 and not @has_work_for_any(@followed, left, outlook)
  rules.is_done_with_the_rest(log, left) == is_done
    and rules.is_complete(log, left)
      == (is_done and every analyte in 0..@worklists.size {
        @followed.has(analyte) or not @has_work(analyte, left, outlook)
      })
}

proof fn all_work_is_known(plan: Planner, log: Journal, left: [Vial], outlook: Outlook) {
  require plan.method == log.method, plan.has_a_worklist_each()
  require plan.batch_size == rules.unchecked_samples(log.entries)
  require every analyte in 0..plan.worklists.size {
    plan.followed.has(analyte) == not rules.is_dropped(log, analyte, left)
      and (plan.batch_size > 0
        or plan.has_work(analyte, left, outlook) == rules.has_work(log, analyte, left))
  }

  claim plan.agrees_on_work(log, left, outlook)
}

// This is a lemma of its own since, among all that the planner tracks, it takes a long search.
proof fn work_is_known(
  plan: Planner,
  log: Journal,
  analyte: Size,
  loaded: [Vial],
  left: [Vial],
  outlook: Outlook,
) {
  require plan.method == log.method,
    analyte < log.method.analytes.size,
    analyte < plan.worklists.size
  require has_same_contents(left, loaded), rules.unchecked_samples(log.entries) == 0

  spec list = plan.worklists[analyte]

  require plan.samples.vial_count() == loaded.size, plan.samples.tracks_tries(log)
  require list.knows_who_ordered(loaded, analyte), list.tracks_needs(log, analyte)
  require not rules.is_ordered_by_any(left, analyte)
    or outlook.can_rerun_cleanly(analyte) == rules.can_rerun_cleanly(log, analyte, left)

  claim plan.has_work(analyte, left, outlook) == rules.has_work(log, analyte, left)

  worklist.work_is_known(list, plan.samples, log, analyte, left)
}
