// What the stage says about the journal, and about each analyte's curve.

part of planner

// The stage

// The journal ends with a calibration's first `count` points.
spec fn Planner.has_read_points(self, entries: [Entry], count: Int) -> Bool {
  first = entries.size - count
  first >= 0 and every at in first..entries.size { @is_point(entries[at].step, at - first) }
}

spec fn Planner.tracks_stage(self, log: Journal) -> Bool {
  @stage.standards_done() < @standards.size
    and (@is_between_calibrations() or @stage.standards_done() == rules.points_read(log.entries))
    and @has_read_points(log.entries, @stage.standards_done())
    and @stage.follows_a_standard() == rules.follows_a_standard(log.entries)
}

proof fn stage_advances(was: Planner, now: Planner, before: Journal, after: Journal, left: [Vial]) {
  require now.has_observed(was, before, after, left), was.tracks_stage(before)
  claim now.tracks_stage(after)
}

// The curves

spec fn Planner.tracks_curve(self, log: Journal, analyte: Size, loaded: [Vial]) -> Bool {
  is_in_use = @followed.has(analyte) and not @stage.is_calibrating()
  rules.is_always_calibrated(log, analyte, loaded)
    and if is_in_use {
      rules.is_calibrated(log, analyte, loaded, log.entries.size)
    } else if @followed.has(analyte) {
      rules.ends_with_numbers(log.entries, analyte, @stage.standards_done())
    } else {
      not @ordered.has(analyte) or rules.lacks_a_curve(log, analyte, loaded)
    }
}

// One more entry changes nothing about the calibrations before it.
proof fn calibrations_stay(before: Journal, after: Journal, analyte: Size, loaded: [Vial]) {
  require after.follows(before)
  claim every first in 0..before.entries.size {
    if first + rules.standard_count(loaded) <= before.entries.size {
      rules.is_whole_calibration(after.entries, analyte, loaded, first)
        == rules.is_whole_calibration(before.entries, analyte, loaded, first)
    }
  }

  claim every at in 0..=before.entries.size {
    rules.is_calibrated(after, analyte, loaded, at)
      == rules.is_calibrated(before, analyte, loaded, at)
  }
}

// Whether the analyte is calibrated after one more step that the planner expected.
proof fn calibration_advances(
  plan: Planner,
  before: Journal,
  after: Journal,
  analyte: Size,
  loaded: [Vial],
) {
  require after.follows(before), plan.lists_standards_of(loaded), plan.tracks_stage(before)

  spec entry = after.entries[before.entries.size]
  spec was_calibrated = rules.is_calibrated(before, analyte, loaded, before.entries.size)

  require entry.step.purpose is not :standard(_)
    or plan.is_point(entry.step, plan.stage.standards_done())

  claim rules.is_calibrated(after, analyte, loaded, after.entries.size)
    == match entry.step.purpose {
      :standard(point) =>
        point.is_last and rules.ends_with_numbers(after.entries, analyte, plan.standards.size)
      :check(_) => was_calibrated and rules.is_passing_check(after.method, analyte, entry)
      :rinse | :sample => was_calibrated
    }

  if entry.step.purpose is :standard(point)
      and point.is_last
      and rules.ends_with_numbers(after.entries, analyte, plan.standards.size) {
    points_are_whole(plan, after.entries, analyte, loaded)
  }
}

proof fn points_are_whole(plan: Planner, entries: [Entry], analyte: Size, loaded: [Vial]) {
  require plan.lists_standards_of(loaded), plan.standards.size > 0
  require plan.has_read_points(entries, plan.standards.size)
  require rules.ends_with_numbers(entries, analyte, plan.standards.size)

  spec first = entries.size - plan.standards.size
  claim rules.is_whole_calibration(entries, analyte, loaded, first)
}

// A failure leaves an analyte with no curve, and only a new calibration can give it one.
proof fn curve_is_lost(
  plan: Planner,
  before: Journal,
  after: Journal,
  analyte: Size,
  loaded: [Vial],
) {
  require after.follows(before), plan.lists_standards_of(loaded), plan.tracks_stage(before)

  spec entry = after.entries[before.entries.size]

  require entry.step.purpose is not :standard(_)
    or plan.is_point(entry.step, plan.stage.standards_done())

  claim if is_failure(after.method, analyte, entry)
      or (rules.lacks_a_curve(before, analyte, loaded) and not rules.begins_a_calibration(entry)) {
    rules.lacks_a_curve(after, analyte, loaded)
  }

  // Only a calibration's last point gives a curve, and only if every point gave a number.
  calibration_advances(plan, before, after, analyte, loaded)
}

proof fn curve_advances(
  was: Planner,
  now: Planner,
  before: Journal,
  after: Journal,
  analyte: Size,
  loaded: [Vial],
  left: [Vial],
) {
  require now.has_observed(was, before, after, left), analyte < was.worklists.size
  require was.lists_standards_of(loaded),
    was.tracks_stage(before),
    was.tracks_curve(before, analyte, loaded)
  claim now.tracks_curve(after, analyte, loaded)

  calibrations_stay(before, after, analyte, loaded)
  calibration_advances(was, before, after, analyte, loaded)

  // An analyte is only dropped for a failure, and no calibration is begun after that.
  curve_is_lost(was, before, after, analyte, loaded)
}

// Failures

// A calibration is only due when some analyte needs it.
spec fn Planner.tracks_failure(self, log: Journal, loaded: [Vial]) -> Bool {
  if @is_between_calibrations() and @follows_any() {
    any analyte in 0..@worklists.size {
      @followed.has(analyte) and rules.lacks_a_curve(log, analyte, loaded)
    }
  }
}

proof fn failure_advances(
  was: Planner,
  now: Planner,
  before: Journal,
  after: Journal,
  loaded: [Vial],
  left: [Vial],
) {
  require now.has_observed(was, before, after, left)
  require was.lists_standards_of(loaded),
    was.tracks_stage(before),
    was.tracks_failure(before, loaded)
  claim now.tracks_failure(after, loaded)

  spec entry = after.entries[before.entries.size]
  prove every analyte in 0..was.worklists.size {
    if is_failure(after.method, analyte, entry)
        or (rules.lacks_a_curve(before, analyte, loaded)
          and not rules.begins_a_calibration(entry)) {
      rules.lacks_a_curve(after, analyte, loaded)
    }
  } by {
    curve_is_lost(was, before, after, analyte, loaded)
  }
}

// Doubt

// Each calibration that isn't in doubt was begun with no traces of a sample or a check. If the
// latest one is unfinished, the same would go for a restart of it.
pub spec fn is_sound_unless_in_doubt(log: Journal, analyte: Size) -> Bool {
  end = log.entries.size
  (every at, entry in log.entries {
    if rules.begins_a_calibration(entry) and not entry.doubt.has(analyte) {
      rules.follows_only_standards(log, analyte, at)
    }
  })
    and if not log.doubt.has(analyte)
        and (rules.points_read(log.entries) > 0 or rules.follows_a_break(log.entries, end)) {
          rules.follows_only_standards(log, analyte, end)
        }
}

proof fn doubt_is_tracked(before: Journal, after: Journal, analyte: Size) {
  require after.follows(before), analyte < after.method.analytes.size
  require is_sound_unless_in_doubt(before, analyte)
  require if after.entries[before.entries.size].step.purpose is :standard(point) {
    point.is_first or rules.points_read(before.entries) > 0
  }

  claim is_sound_unless_in_doubt(after, analyte)

  journal.doubt_advances(after.method, analyte, before.entries, after.entries)
  journal.traces_advance(after.method, analyte, before.entries, after.entries)
  prove every at in 0..=before.entries.size {
    rules.follows_only_standards(after, analyte, at)
      == rules.follows_only_standards(before, analyte, at)
  }
}
