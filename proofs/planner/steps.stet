// The steps that the planner gives, and what it makes of their readings.

part of planner

spec fn Planner.is_between_calibrations(self) -> Bool { @stage is :calibration_due | :restart_due }

spec fn Planner.follows_any(self) -> Bool {
  any analyte in 0..@worklists.size { @followed.has(analyte) }
}

spec fn Planner.follows_all_ordered(self) -> Bool {
  every analyte in 0..@worklists.size { @followed.has(analyte) == @ordered.has(analyte) }
}

// Giving a step

// The step fits the stage, and passes none of the method's limits.
pub spec fn Planner.expects(self, step: Step) -> Bool {
  if not @is_for_some_of(@followed, step) { return false }
  if step.purpose is not :sample and step.dilution != 1 { return false }
  match step.purpose {
    :standard(point) => @stage.is_calibrating()
      and @is_point(step, @stage.standards_done())
      and (not point.is_first
        or (@calibrations < @method.max_calibrations and @follows_all_ordered()))
    :rinse => @stage is not :partway(_) and @rinses_in_a_row < @method.max_rinses
    :check(known) => known.size == @method.analytes.size
      and (@stage is :awaiting_opening_check
        or (@stage is :measuring and (@batch_size > 0 or not @was_check_extra)))
    :sample => @stage is :measuring
      and @batch_size < @method.samples_between_checks
      and @samples.has_a_try_left(step.draw.vial, @method)
      and @is_due_in_each_worklist(step)
  }
}

// The step is a calibration's point at this index.
spec fn Planner.is_point(self, step: Step, index: Int) -> Bool {
  standard = @standards.get(index) else return false
  step.draw.vial == standard.vial
    and step.purpose is :standard(point)
    and point.known == standard.known
    and point.is_first == (index == 0)
    and point.is_last == (index == @standards.size - 1)
}

// The step is a sample that's due for some of these analytes, and the tray has what it takes.
spec fn Planner.is_draw_among(self, among: AnalyteSet, step: Step, vials: [Vial]) -> Bool {
  mixture = Mixture { draw: step.draw, diluent: step.diluent, dilution: step.dilution }
  step.purpose is :sample
    and mixture.can_be_made(@method.dose_microliters, vials)
    and @is_for_some_of(among, step)
    and @samples.has_a_try_left(step.draw.vial, @method)
    and @is_due_in_each_worklist(step)
}

spec fn Planner.is_due_in_each_worklist(self, step: Step) -> Bool {
  every analyte, list in @worklists { list.allows(analyte, step) }
}

spec fn Planner.is_for_some_of(self, among: AnalyteSet, step: Step) -> Bool {
  (any analyte in 0..@worklists.size { step.analytes.has(analyte) })
    and every analyte in 0..max_analytes {
      if step.analytes.has(analyte) { analyte < @worklists.size and among.has(analyte) }
    }
}

// Taking its readings

// Nothing that the entry adds to or looks up is out of range.
pub spec fn Planner.can_take(self, entry: Entry) -> Bool {
  rules.has_every_reading(@method, entry)
    and @calibrations <= @method.max_calibrations
    and @batch_size <= @method.samples_between_checks
    and @rinses_in_a_row <= @method.max_rinses
    and @is_due_in_each_worklist(entry.step)
    and (entry.step.purpose is not :sample
      or @samples.has_a_try_left(entry.step.draw.vial, @method))
}

pub spec fn Planner.counts_follow(self, was: Planner, entry: Entry) -> Bool {
  purpose = entry.step.purpose
  is_check = purpose is :check(_)
  @method == was.method
    and @standards == was.standards
    and @ordered == was.ordered
    and @worklists.size == was.worklists.size
    and @calibrations == was.calibrations + (if rules.begins_a_calibration(entry) { 1 } else { 0 })
    and @rinses_in_a_row == (if purpose is :rinse { was.rinses_in_a_row + 1 } else { 0 })
    and @check_traces == (if is_check { entry.traces } else { was.check_traces })
    and @was_check_extra
      == (if is_check {
        was.stage is :measuring and was.batch_size == 0
      } else {
        was.was_check_extra
      })
    and match purpose {
      :sample => @batch_size == was.batch_size + 1
      :rinse | :standard(_) => @batch_size == was.batch_size
      :check(_) => @batch_size == 0
    }
}

// The entry is a standard that gave no number for this analyte, or a check that it failed.
spec fn is_failure(method: Method, analyte: Int, entry: Entry) -> Bool {
  match entry.step.purpose {
    :standard(_) => rules.reading_of(entry, analyte) is not :value(_)
    :check(_) => not rules.is_passing_check(method, analyte, entry)
    :rinse | :sample => false
  }
}

pub spec fn Planner.stage_follows(self, was: Planner, entry: Entry, left: [Vial]) -> Bool {
  recalibrates = @has_a_calibration_left(left) and any analyte in 0..@worklists.size {
    was.followed.has(analyte) and is_failure(@method, analyte, entry)
  }

  is_stage_right = match entry.step.purpose {
    :standard(_) if recalibrates => @stage is :restart_due
    :standard(point) if point.is_last => @stage is :awaiting_opening_check
    :standard(_) => @stage is :partway(done) and done == was.stage.standards_done() + 1
    :check(_) if recalibrates => @stage is :calibration_due
    :check(_) => @stage is :measuring
    :rinse | :sample => @stage == was.stage
  }

  is_stage_right and every analyte in 0..max_analytes {
    @followed.has(analyte)
      == (was.followed.has(analyte) and (recalibrates or not is_failure(@method, analyte, entry)))
  }
}

pub spec fn Planner.worklists_follow(self, was: Planner, entry: Entry) -> Bool {
  @worklists.size == was.worklists.size and every analyte, list in @worklists {
    list.follows(was.worklists[analyte], was.method, analyte, entry, was.check_traces.has(analyte))
  }
}

// The planner `now` has taken in the journal's latest entry, whose step it had expected.
spec fn Planner.has_observed(
  self,
  was: Planner,
  before: Journal,
  after: Journal,
  left: [Vial],
) -> Bool {
  entry = after.entries.last() else return false
  after.follows(before)
    and was.method == after.method
    and was.has_a_worklist_each()
    and was.expects(entry.step)
    and @counts_follow(was, entry)
    and @stage_follows(was, entry, left)
}
