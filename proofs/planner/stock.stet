// The standards that are left. An analyte is dropped only if no calibration can be begun, and one
// that's due can be finished.

part of planner

spec fn Planner.has_doses_from(self, first: Int, left: [Vial]) -> Bool {
  every index, standard in @standards {
    if index >= first {
      left.get(standard.vial) is some(held) and held.microliters >= @method.dose_microliters
    }
  }
}

spec fn Planner.has_a_calibration_left(self, left: [Vial]) -> Bool {
  @calibrations < @method.max_calibrations and @has_doses_from(0, left)
}

// A step that's `due` has been drawn already.
pub spec fn Planner.tracks_stock(self, left: [Vial], due: Step?) -> Bool {
  drawn = if due is some(step) and step.purpose is :standard(_) { 1 } else { 0 }
  (@follows_all_ordered() or not @has_a_calibration_left(left))
    and if @stage.is_calibrating() and @follows_any() {
      @has_doses_from(@stage.standards_done() + drawn, left)
        and (@stage is :partway(_) or @calibrations < @method.max_calibrations)
    }
}

pub proof fn stock_is_drawn(plan: Planner, step: Step, before: [Vial], after: [Vial]) {
  require plan.lists_standards_of(before), plan.tracks_stock(before, none), plan.expects(step)
  require rules.is_as_labeled(step, plan.method, before), rules.is_drawn(step, before, after)
  claim plan.tracks_stock(after, step)
}

proof fn stock_advances(was: Planner, now: Planner, entry: Entry, left: [Vial]) {
  require was.has_a_worklist_each(), was.tracks_stock(left, entry.step), was.expects(entry.step)
  require now.counts_follow(was, entry), now.stage_follows(was, entry, left)
  claim now.tracks_stock(left, none)
}
