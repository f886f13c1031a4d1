// What the planner's fields say about the tray and the journal. A Run keeps these true, and its
// claims about the order of the steps follow from them.

part of planner

// `standards` has each of the tray's standards once, weakest first.
pub spec fn Planner.lists_standards_of(self, loaded: [Vial]) -> Bool {
  are_standards_of(@standards, loaded) and every i in 1..@standards.size {
    rules.may_come_before(@standards[i - 1].known, @standards[i].known, loaded)
  }
}

spec fn are_standards_of(standards: [Standard], loaded: [Vial]) -> Bool {
  standards.size == loaded.count(vial => vial.contents is :standard(_))
    and (every i in 0..standards.size {
      every j in 0..i { standards[i].vial != standards[j].vial }
    })
    and (every each in standards {
      each.vial < loaded.size and loaded[each.vial].contents == :standard(each.known)
    })
    and every vial in 0..loaded.size {
      if loaded[vial].contents is :standard(_) {
        any each in standards { each.vial == vial }
      }
    }
}

// Of two standards that don't cross, the one that has no more in all has no more of any analyte.
proof fn less_in_all_is_weaker(one: [Concentration], other: [Concentration]) {
  require rules.is_no_stronger(other, one) or rules.is_no_stronger(one, other)
  require one.sum(level => i128(level)) <= other.sum(level => i128(level))
  claim rules.is_no_stronger(one, other)

  if rules.is_no_stronger(one, other) { return }
  last = one.size - 1
  less_in_all_is_weaker(one[..last], other[..last])
}

spec fn Planner.knows_what_was_ordered(self, vials: [Vial]) -> Bool {
  every analyte in 0..@worklists.size {
    @ordered.has(analyte) == rules.is_ordered_by_any(vials, analyte)
  }
}

spec fn Planner.has_a_worklist_each(self) -> Bool {
  rules.is_sound_method(@method) and @worklists.size == @method.analytes.size
}

// Nothing that the planner looks up on this tray is missing.
pub spec fn Planner.is_made_for(self, vials: [Vial]) -> Bool {
  @has_a_worklist_each()
    and @stage.standards_done() < @standards.size
    and (every analyte in @worklists.size..max_analytes { not @followed.has(analyte) })
    and (every analyte in 0..max_analytes { not @followed.has(analyte) or @ordered.has(analyte) })
    and @samples.covers(vials.size)
    and every list in @worklists { list.is_made_for(vials) }
}

pub spec fn Planner.is_new(self, vials: [Vial]) -> Bool {
  @is_made_for(vials)
    and @lists_standards_of(vials)
    and @knows_what_was_ordered(vials)
    and @tracks_stock(vials, none)
    and @stage is :calibration_due
    and @calibrations == 0
    and @batch_size == 0
    and @rinses_in_a_row == 0
    and @samples.is_new()
    and every analyte, list in @worklists {
      list.is_new() and list.knows_who_ordered(vials, analyte)
    }
}

spec fn Planner.is_between_calibrations(self) -> Bool { @stage is :calibration_due | :restart_due }

spec fn Planner.follows_any(self) -> Bool {
  any analyte in 0..@worklists.size { @followed.has(analyte) }
}

spec fn Planner.follows_all_ordered(self) -> Bool {
  every analyte in 0..@worklists.size { @followed.has(analyte) == @ordered.has(analyte) }
}

// The steps that the planner gives, and what it makes of their readings.

// The step is a sample that's due for some of these analytes, and the tray has what it takes.
spec fn Planner.is_draw_among(self, among: AnalyteSet, step: Step, vials: [Vial]) -> Bool {
  mixture = Mixture { draw: step.draw, diluent: step.diluent, dilution: step.dilution }
  step.purpose is :sample
    and mixture.can_be_made(@method.dose_microliters, vials)
    and @is_for_some_of(among, step)
    and @samples.has_a_try_left(step.draw.vial, @method)
    and @is_due_in_each_worklist(step)
}

spec fn Planner.is_due_in_each_worklist(self, step: Step) -> Bool {
  every analyte, list in @worklists { list.allows(analyte, step) }
}

spec fn Planner.is_for_some_of(self, among: AnalyteSet, step: Step) -> Bool {
  (any analyte in 0..@worklists.size { step.analytes.has(analyte) })
    and every analyte in 0..max_analytes {
      if step.analytes.has(analyte) { analyte < @worklists.size and among.has(analyte) }
    }
}

// The step fits the stage, and passes none of the method's limits.
pub spec fn Planner.expects(self, step: Step) -> Bool {
  if not @is_for_some_of(@followed, step) { return false }
  if step.purpose is not :sample and step.dilution != 1 { return false }
  match step.purpose {
    :standard(point) => @stage.is_calibrating()
      and @is_point(step, @stage.standards_done())
      and (not point.is_first
        or (@calibrations < @method.max_calibrations and @follows_all_ordered()))
    :rinse => @stage is not :partway(_) and @rinses_in_a_row < @method.max_rinses
    :check(known) => known.size == @method.analytes.size
      and (@stage is :awaiting_opening_check
        or (@stage is :measuring and (@batch_size > 0 or not @was_check_extra)))
    :sample => @stage is :measuring
      and @batch_size < @method.samples_between_checks
      and @samples.has_a_try_left(step.draw.vial, @method)
      and @is_due_in_each_worklist(step)
  }
}

// The step is a calibration's point at this index.
spec fn Planner.is_point(self, step: Step, index: Int) -> Bool {
  standard = @standards.get(index) else return false
  step.draw.vial == standard.vial
    and step.purpose is :standard(point)
    and point.known == standard.known
    and point.is_first == (index == 0)
    and point.is_last == (index == @standards.size - 1)
}

// Nothing that the entry adds to or looks up is out of range.
pub spec fn Planner.can_take(self, entry: Entry) -> Bool {
  rules.has_every_reading(@method, entry)
    and @calibrations <= @method.max_calibrations
    and @batch_size <= @method.samples_between_checks
    and @rinses_in_a_row <= @method.max_rinses
    and @is_due_in_each_worklist(entry.step)
    and (entry.step.purpose is not :sample
      or @samples.has_a_try_left(entry.step.draw.vial, @method))
}

pub spec fn Planner.counts_follow(self, was: Planner, entry: Entry) -> Bool {
  purpose = entry.step.purpose
  is_check = purpose is :check(_)
  @method == was.method
    and @standards == was.standards
    and @ordered == was.ordered
    and @worklists.size == was.worklists.size
    and @calibrations == was.calibrations + (if rules.begins_a_calibration(entry) { 1 } else { 0 })
    and @rinses_in_a_row == (if purpose is :rinse { was.rinses_in_a_row + 1 } else { 0 })
    and @check_traces == (if is_check { entry.traces } else { was.check_traces })
    and @was_check_extra
      == (if is_check {
        was.stage is :measuring and was.batch_size == 0
      } else {
        was.was_check_extra
      })
    and match purpose {
      :sample => @batch_size == was.batch_size + 1
      :rinse | :standard(_) => @batch_size == was.batch_size
      :check(_) => @batch_size == 0
    }
}

// The entry is a standard that gave no number for this analyte, or a check that it failed.
spec fn is_failure(method: Method, analyte: Int, entry: Entry) -> Bool {
  match entry.step.purpose {
    :standard(_) => rules.reading_of(entry, analyte) is not :value(_)
    :check(_) => not rules.is_passing_check(method, analyte, entry)
    :rinse | :sample => false
  }
}

pub spec fn Planner.stage_follows(self, was: Planner, entry: Entry, left: [Vial]) -> Bool {
  recalibrates = @has_a_calibration_left(left) and any analyte in 0..@worklists.size {
    was.followed.has(analyte) and is_failure(@method, analyte, entry)
  }

  is_stage_right = match entry.step.purpose {
    :standard(_) if recalibrates => @stage is :restart_due
    :standard(point) if point.is_last => @stage is :awaiting_opening_check
    :standard(_) => @stage is :partway(done) and done == was.stage.standards_done() + 1
    :check(_) if recalibrates => @stage is :calibration_due
    :check(_) => @stage is :measuring
    :rinse | :sample => @stage == was.stage
  }

  is_stage_right and every analyte in 0..max_analytes {
    @followed.has(analyte)
      == (was.followed.has(analyte) and (recalibrates or not is_failure(@method, analyte, entry)))
  }
}

pub spec fn Planner.worklists_follow(self, was: Planner, entry: Entry) -> Bool {
  @worklists.size == was.worklists.size and every analyte, list in @worklists {
    list.follows(was.worklists[analyte], was.method, analyte, entry, was.check_traces.has(analyte))
  }
}

// The standards. An analyte is dropped only if no calibration can be begun, and one that's due can
// be finished.

spec fn Planner.has_doses_from(self, first: Int, left: [Vial]) -> Bool {
  every index, standard in @standards {
    if index >= first {
      left.get(standard.vial) is some(held) and held.microliters >= @method.dose_microliters
    }
  }
}

spec fn Planner.has_a_calibration_left(self, left: [Vial]) -> Bool {
  @calibrations < @method.max_calibrations and @has_doses_from(0, left)
}

// A step that's `due` has been drawn already.
pub spec fn Planner.tracks_stock(self, left: [Vial], due: Step?) -> Bool {
  drawn = if due is some(step) and step.purpose is :standard(_) { 1 } else { 0 }
  (@follows_all_ordered() or not @has_a_calibration_left(left))
    and if @stage.is_calibrating() and @follows_any() {
      @has_doses_from(@stage.standards_done() + drawn, left)
        and (@stage is :partway(_) or @calibrations < @method.max_calibrations)
    }
}

pub proof fn stock_is_drawn(plan: Planner, step: Step, before: [Vial], after: [Vial]) {
  require plan.lists_standards_of(before), plan.tracks_stock(before, none), plan.expects(step)
  require rules.is_as_labeled(step, plan.method, before), rules.is_drawn(step, before, after)
  claim plan.tracks_stock(after, step)
}

proof fn stock_advances(was: Planner, now: Planner, entry: Entry, left: [Vial]) {
  require was.has_a_worklist_each(), was.tracks_stock(left, entry.step), was.expects(entry.step)
  require now.counts_follow(was, entry), now.stage_follows(was, entry, left)
  claim now.tracks_stock(left, none)
}

// The calibration.

// The journal ends with a calibration's first `count` points.
spec fn Planner.has_read_points(self, entries: [Entry], count: Int) -> Bool {
  first = entries.size - count
  first >= 0 and every at in first..entries.size { @is_point(entries[at].step, at - first) }
}

spec fn Planner.tracks_stage(self, log: Journal) -> Bool {
  @stage.standards_done() < @standards.size
    and (@is_between_calibrations() or @stage.standards_done() == rules.points_read(log.entries))
    and @has_read_points(log.entries, @stage.standards_done())
    and @stage.follows_a_standard() == rules.follows_a_standard(log.entries)
}

spec fn Planner.tracks_curve(self, log: Journal, analyte: Size, loaded: [Vial]) -> Bool {
  is_in_use = @followed.has(analyte) and not @stage.is_calibrating()
  rules.is_always_calibrated(log, analyte, loaded)
    and if is_in_use {
      rules.is_calibrated(log, analyte, loaded, log.entries.size)
    } else if @followed.has(analyte) {
      rules.ends_with_numbers(log.entries, analyte, @stage.standards_done())
    } else {
      not @ordered.has(analyte) or rules.lacks_a_curve(log, analyte, loaded)
    }
}

// A calibration is only due when some analyte needs it.
spec fn Planner.tracks_failure(self, log: Journal, loaded: [Vial]) -> Bool {
  if @is_between_calibrations() and @follows_any() {
    any analyte in 0..@worklists.size {
      @followed.has(analyte) and rules.lacks_a_curve(log, analyte, loaded)
    }
  }
}

// The planner `now` has taken in the journal's latest entry, whose step it had expected.
spec fn Planner.has_observed(
  self,
  was: Planner,
  before: Journal,
  after: Journal,
  left: [Vial],
) -> Bool {
  entry = after.entries.last() else return false
  after.follows(before)
    and was.method == after.method
    and was.has_a_worklist_each()
    and was.expects(entry.step)
    and @counts_follow(was, entry)
    and @stage_follows(was, entry, left)
}

proof fn stage_advances(was: Planner, now: Planner, before: Journal, after: Journal, left: [Vial]) {
  require now.has_observed(was, before, after, left), was.tracks_stage(before)
  claim now.tracks_stage(after)
}

// One more entry changes nothing about the calibrations before it.
proof fn calibrations_stay(before: Journal, after: Journal, analyte: Size, loaded: [Vial]) {
  require after.follows(before)
  claim every first in 0..before.entries.size {
    if first + rules.standard_count(loaded) <= before.entries.size {
      rules.is_whole_calibration(after.entries, analyte, loaded, first)
        == rules.is_whole_calibration(before.entries, analyte, loaded, first)
    }
  }

  claim every at in 0..=before.entries.size {
    rules.is_calibrated(after, analyte, loaded, at)
      == rules.is_calibrated(before, analyte, loaded, at)
  }
}

// Whether the analyte is calibrated after one more step that the planner expected.
proof fn calibration_advances(
  plan: Planner,
  before: Journal,
  after: Journal,
  analyte: Size,
  loaded: [Vial],
) {
  require after.follows(before), plan.lists_standards_of(loaded), plan.tracks_stage(before)

  spec entry = after.entries[before.entries.size]
  spec was_calibrated = rules.is_calibrated(before, analyte, loaded, before.entries.size)

  require entry.step.purpose is not :standard(_)
    or plan.is_point(entry.step, plan.stage.standards_done())

  claim rules.is_calibrated(after, analyte, loaded, after.entries.size)
    == match entry.step.purpose {
      :standard(point) =>
        point.is_last and rules.ends_with_numbers(after.entries, analyte, plan.standards.size)
      :check(_) => was_calibrated and rules.is_passing_check(after.method, analyte, entry)
      :rinse | :sample => was_calibrated
    }

  if entry.step.purpose is :standard(point)
      and point.is_last
      and rules.ends_with_numbers(after.entries, analyte, plan.standards.size) {
    points_are_whole(plan, after.entries, analyte, loaded)
  }
}

proof fn points_are_whole(plan: Planner, entries: [Entry], analyte: Size, loaded: [Vial]) {
  require plan.lists_standards_of(loaded), plan.standards.size > 0
  require plan.has_read_points(entries, plan.standards.size)
  require rules.ends_with_numbers(entries, analyte, plan.standards.size)

  spec first = entries.size - plan.standards.size
  claim rules.is_whole_calibration(entries, analyte, loaded, first)
}

// A failure leaves an analyte with no curve, and only a new calibration can give it one.
proof fn curve_is_lost(
  plan: Planner,
  before: Journal,
  after: Journal,
  analyte: Size,
  loaded: [Vial],
) {
  require after.follows(before), plan.lists_standards_of(loaded), plan.tracks_stage(before)

  spec entry = after.entries[before.entries.size]

  require entry.step.purpose is not :standard(_)
    or plan.is_point(entry.step, plan.stage.standards_done())

  claim if is_failure(after.method, analyte, entry)
      or (rules.lacks_a_curve(before, analyte, loaded) and not rules.begins_a_calibration(entry)) {
    rules.lacks_a_curve(after, analyte, loaded)
  }

  // Only a calibration's last point gives a curve, and only if every point gave a number.
  calibration_advances(plan, before, after, analyte, loaded)
}

proof fn curve_advances(
  was: Planner,
  now: Planner,
  before: Journal,
  after: Journal,
  analyte: Size,
  loaded: [Vial],
  left: [Vial],
) {
  require now.has_observed(was, before, after, left), analyte < was.worklists.size
  require was.lists_standards_of(loaded),
    was.tracks_stage(before),
    was.tracks_curve(before, analyte, loaded)
  claim now.tracks_curve(after, analyte, loaded)

  calibrations_stay(before, after, analyte, loaded)
  calibration_advances(was, before, after, analyte, loaded)

  // An analyte is only dropped for a failure, and no calibration is begun after that.
  curve_is_lost(was, before, after, analyte, loaded)
}

proof fn failure_advances(
  was: Planner,
  now: Planner,
  before: Journal,
  after: Journal,
  loaded: [Vial],
  left: [Vial],
) {
  require now.has_observed(was, before, after, left)
  require was.lists_standards_of(loaded),
    was.tracks_stage(before),
    was.tracks_failure(before, loaded)
  claim now.tracks_failure(after, loaded)

  spec entry = after.entries[before.entries.size]
  prove every analyte in 0..was.worklists.size {
    if is_failure(after.method, analyte, entry)
        or (rules.lacks_a_curve(before, analyte, loaded)
          and not rules.begins_a_calibration(entry)) {
      rules.lacks_a_curve(after, analyte, loaded)
    }
  } by {
    curve_is_lost(was, before, after, analyte, loaded)
  }
}

// Each calibration that isn't in doubt was begun with no traces of a sample or a check. If the
// latest one is unfinished, the same would go for a restart of it.
pub spec fn is_sound_unless_in_doubt(log: Journal, analyte: Size) -> Bool {
  end = log.entries.size
  (every at, entry in log.entries {
    if rules.begins_a_calibration(entry) and not entry.doubt.has(analyte) {
      rules.follows_only_standards(log, analyte, at)
    }
  })
    and if not log.doubt.has(analyte)
        and (rules.points_read(log.entries) > 0 or rules.follows_a_break(log.entries, end)) {
          rules.follows_only_standards(log, analyte, end)
        }
}

proof fn doubt_is_tracked(before: Journal, after: Journal, analyte: Size) {
  require after.follows(before), analyte < after.method.analytes.size
  require is_sound_unless_in_doubt(before, analyte)
  require if after.entries[before.entries.size].step.purpose is :standard(point) {
    point.is_first or rules.points_read(before.entries) > 0
  }

  claim is_sound_unless_in_doubt(after, analyte)

  journal.doubt_advances(after.method, analyte, before.entries, after.entries)
  journal.traces_advance(after.method, analyte, before.entries, after.entries)
  prove every at in 0..=before.entries.size {
    rules.follows_only_standards(after, analyte, at)
      == rules.follows_only_standards(before, analyte, at)
  }
}

// The counts.

spec fn Planner.tracks_counts(self, log: Journal, loaded: [Vial]) -> Bool {
  checks = if @stage is :awaiting_opening_check or @batch_size > 0 {
    0
  } else if @was_check_extra {
    2
  } else {
    1
  }

  @batch_size == rules.unchecked_samples(log.entries)
    and (@batch_size == 0 or (@stage is :measuring and @follows_any()))
    and @calibrations == rules.calibrations_begun(log.entries)
    and @rinses_in_a_row == rules.rinses_in_a_row(log.entries)
    and (@stage.is_calibrating() or checks == rules.checks_in_a_row(log.entries))
    and draws_only_samples(log.entries, loaded)
    and (@batch_size > 0 or not @samples.has_residue())
}

// The step is a sample on the tray, with a try left and at a dilution that the method allows.
spec fn is_allowed_try(step: Step, log: Journal, loaded: [Vial]) -> Bool {
  step.draw.vial < loaded.size
    and loaded[step.draw.vial].contents is :sample(_)
    and rules.tries_of(log.entries, step.draw.vial) < log.method.max_tries
    and 1 <= step.dilution <= log.method.max_dilution
}

proof fn counts_advance(
  was: Planner,
  now: Planner,
  before: Journal,
  after: Journal,
  loaded: [Vial],
  left: [Vial],
) {
  require now.has_observed(was, before, after, left), was.tracks_counts(before, loaded)

  spec entry = after.entries[before.entries.size]

  require entry.step.purpose is not :sample or is_allowed_try(entry.step, before, loaded)
  require now.samples.follows(was.samples, entry), rules.is_within_limits(before)

  claim now.tracks_counts(after, loaded) and rules.is_within_limits(after)

  prove after.entries == before.entries + [entry]
}

// The worklists. Each knows what its analyte needs, since it follows the journal.

spec fn Planner.tracks_batch(self, log: Journal, analyte: Size) -> Bool {
  if @followed.has(analyte) and @stage is :measuring {
    log.has_open_batch(analyte, @check_traces.has(analyte))
  } else {
    log.has_no_unchecked_draw(analyte)
  }
}

// A passing check opens a batch, and rinses and samples leave it open.
proof fn batch_advances(
  was: Planner,
  now: Planner,
  before: Journal,
  after: Journal,
  analyte: Size,
  left: [Vial],
) {
  require now.has_observed(was, before, after, left), analyte < was.worklists.size
  require was.tracks_batch(before, analyte)
  claim now.tracks_batch(after, analyte)
}

// All that the planner knows of one analyte is true of the journal.
spec fn Planner.tracks_analyte(self, log: Journal, analyte: Size, loaded: [Vial]) -> Bool {
  list = @worklists.get(analyte) else return false
  @tracks_curve(log, analyte, loaded)
    and @tracks_batch(log, analyte)
    and is_sound_unless_in_doubt(log, analyte)
    and list.is_within_limit(log.method)
    and list.tracks_orders(log, analyte, loaded)
    and list.tracks_needs(log, analyte)
    and list.tracks_dilutions(log, analyte)
}

proof fn analyte_advances(
  was: Planner,
  now: Planner,
  before: Journal,
  after: Journal,
  analyte: Size,
  loaded: [Vial],
  left: [Vial],
) {
  require now.has_observed(was, before, after, left), analyte < was.worklists.size
  require now.worklists_follow(was, after.entries[before.entries.size])
  require was.lists_standards_of(loaded),
    was.tracks_stage(before),
    was.tracks_analyte(before, analyte, loaded)
  claim now.tracks_analyte(after, analyte, loaded)

  (old_list, list) = (was.worklists[analyte], now.worklists[analyte])
  is_opening_suspect = was.check_traces.has(analyte)
  curve_advances(was, now, before, after, analyte, loaded, left)
  batch_advances(was, now, before, after, analyte, left)
  doubt_is_tracked(before, after, analyte)
  worklist.limit_is_kept(old_list, list, before, after, analyte, is_opening_suspect)
  worklist.orders_advance(old_list, list, before, after, analyte, loaded, is_opening_suspect)
  worklist.dilutions_advance(old_list, list, before, after, analyte, is_opening_suspect)
  journal.batch_settles(before, after, analyte, is_opening_suspect)
  worklist.needs_advance(old_list, list, before, after, analyte, is_opening_suspect)
}

// All of the above. A Run keeps this true.
pub spec fn Planner.tracks(self, log: Journal, loaded: [Vial]) -> Bool {
  opaque

  @method == log.method
    and @is_made_for(loaded)
    and rules.has_every_concentration(@method, loaded)
    and @lists_standards_of(loaded)
    and @knows_what_was_ordered(loaded)
    and @tracks_stage(log)
    and @tracks_failure(log, loaded)
    and @tracks_counts(log, loaded)
    and @samples.tracks_tries(log)
    and @has_paid_for(log.entries)
    and rules.is_within_limits(log)
    and every analyte in 0..@worklists.size { @tracks_analyte(log, analyte, loaded) }
}

pub proof fn tracking_starts(plan: Planner, log: Journal, loaded: [Vial]) {
  require plan.method == log.method, plan.is_new(loaded), log.entries.is_empty()
  require rules.has_every_concentration(plan.method, loaded)
  claim plan.tracks(log, loaded)
}

pub spec fn has_same_contents(left: [Vial], loaded: [Vial]) -> Bool {
  left.size == loaded.size
    and every vial in 0..left.size { left[vial].contents == loaded[vial].contents }
}

// A step that the planner expected is one that it can take the readings of.
pub proof fn entry_is_taken(
  plan: Planner,
  log: Journal,
  entry: Entry,
  loaded: [Vial],
  left: [Vial],
) {
  require plan.tracks(log, loaded), has_same_contents(left, loaded)
  require plan.expects(entry.step), entry.readings.size == log.method.analytes.size
  claim plan.is_made_for(left) and plan.can_take(entry)
  claim entry.step.purpose is not :sample or is_allowed_try(entry.step, log, loaded)

  prove every list in plan.worklists { list.is_within_limit(log.method) }
}

// It's also for nothing that its sample didn't order.
pub proof fn step_is_as_ordered(plan: Planner, log: Journal, loaded: [Vial], step: Step) {
  require plan.tracks(log, loaded), plan.expects(step)
  claim every analyte in 0..max_analytes { rules.is_as_ordered(step, analyte, loaded) }
}

pub proof fn tracking_advances(
  was: Planner,
  now: Planner,
  before: Journal,
  after: Journal,
  loaded: [Vial],
  left: [Vial],
) {
  require after.follows(before), was.tracks(before, loaded), has_same_contents(left, loaded)

  spec entry = after.entries[before.entries.size]

  require was.expects(entry.step), was.tracks_stock(left, entry.step)
  require now.counts_follow(was, entry), now.stage_follows(was, entry, left)
  require now.samples.follows(was.samples, entry), now.worklists_follow(was, entry)

  claim now.tracks(after, loaded) and now.tracks_stock(left, none)

  entry_is_taken(was, before, entry, loaded, left)
  stock_advances(was, now, entry, left)
  stage_advances(was, now, before, after, left)
  failure_advances(was, now, before, after, loaded, left)
  counts_advance(was, now, before, after, loaded, left)
  samples.tries_advance(was.samples, now.samples, before, after)
  payments_advance(was, now, before, after, loaded, left)
  prove every analyte in 0..now.worklists.size { now.tracks_analyte(after, analyte, loaded) } by {
    analyte_advances(was, now, before, after, analyte, loaded, left)
  }
}

// What a Run claims of its journal.
pub proof fn journal_is_sound(plan: Planner, log: Journal, loaded: [Vial]) {
  require plan.tracks(log, loaded)
  claim plan.method == log.method
  claim rules.is_within_limits(log) and log.entries.size < rules.step_limit(log.method, loaded)
  claim every analyte in 0..log.method.analytes.size {
    rules.is_always_calibrated(log, analyte, loaded)
      and rules.is_diluted_for_itself(log, analyte)
      and rules.is_always_as_ordered(log, analyte, loaded)
      and is_sound_unless_in_doubt(log, analyte)
  }

  steps_are_limited(plan, log, loaded)
}

// And of a result.
pub proof fn result_is_sound(
  plan: Planner,
  log: Journal,
  analyte: Size,
  loaded: [Vial],
  vial: Int,
  found: Result,
) {
  require plan.tracks(log, loaded), analyte < log.method.analytes.size
  require rules.is_supported(log, analyte, vial, found)
  claim rules.is_calibrated(log, analyte, loaded, found.confirmed_by.opening_check)
  claim if not rules.is_in_doubt(log.method, analyte, log.entries, found.measured_at) {
    every first in 0..found.measured_at {
      if rules.is_calibrated_from(log, analyte, loaded, first, found.measured_at) {
        rules.follows_only_standards(log, analyte, first)
      }
    }
  }

  claim if found.dilution > 1 {
    rules.has_read_too_high(log, analyte, vial, found.measured_at)
      and 2 * found.concentration >= rules.limits_of(log.method, analyte).top_of_range
  }

  journal_is_sound(plan, log, loaded)
  prove rules.is_calibrated(log, analyte, loaded, found.measured_at)
  prove every first in 0..found.measured_at {
    if rules.is_calibrated_from(log, analyte, loaded, first, found.measured_at) {
      rules.is_calibrated_from(log, analyte, loaded, first, found.confirmed_by.opening_check)
        and rules.begins_a_calibration(log.entries[first])
        and rules.is_in_doubt(log.method, analyte, log.entries, first)
          == rules.is_in_doubt(log.method, analyte, log.entries, found.measured_at)
    }
  }
}

// Why each choice is right. Between steps, the planner's fields mean what the rules' terms do.

spec fn Planner.has_work(self, analyte: Size, left: [Vial], outlook: Outlook) -> Bool {
  list = @worklists.get(analyte) else return false
  list.has_work(@method, left, @samples, outlook.can_rerun_cleanly(analyte))
}

spec fn Planner.agrees_on_calibration(self, log: Journal, left: [Vial]) -> Bool {
  @has_a_calibration_left(left) == rules.can_calibrate(log, left)
    and (@is_between_calibrations() and @follows_any()) == rules.is_calibration_due(log, left)
    and every analyte in 0..@worklists.size {
      @followed.has(analyte) == not rules.is_dropped(log, analyte, left)
        and (not @ordered.has(analyte)
          or @lasting_doubt(log).has(analyte) == rules.stays_in_doubt(log, analyte, left))
    }
}

proof fn only_contents_count(log: Journal, analyte: Size, loaded: [Vial], left: [Vial]) {
  require has_same_contents(left, loaded)
  claim rules.is_calibrated(log, analyte, left, log.entries.size)
    == rules.is_calibrated(log, analyte, loaded, log.entries.size)

  orders_stay(loaded, left)
}

proof fn orders_stay(loaded: [Vial], left: [Vial]) {
  require has_same_contents(left, loaded)
  claim every analyte: Int {
    rules.is_ordered_by_any(left, analyte) == rules.is_ordered_by_any(loaded, analyte)
  }
}

proof fn curve_is_known(plan: Planner, log: Journal, analyte: Size, loaded: [Vial], left: [Vial]) {
  require has_same_contents(left, loaded),
    plan.tracks_stage(log),
    plan.tracks_curve(log, analyte, loaded)

  spec is_calibrated = rules.is_calibrated(log, analyte, left, log.entries.size)
  spec lacks_a_curve = rules.lacks_a_curve(log, analyte, left)
  claim lacks_a_curve == rules.lacks_a_curve(log, analyte, loaded)
  claim if plan.ordered.has(analyte) and not plan.followed.has(analyte) {
    lacks_a_curve and not is_calibrated
  }

  claim if plan.followed.has(analyte) and not plan.is_between_calibrations() {
    not lacks_a_curve and is_calibrated == (not plan.stage.is_calibrating())
  }

  only_contents_count(log, analyte, loaded, left)
}

proof fn calibration_is_known(plan: Planner, log: Journal, loaded: [Vial], left: [Vial]) {
  require plan.method == log.method, has_same_contents(left, loaded)
  require plan.lists_standards_of(left), plan.tracks_stock(left, none)
  require plan.is_made_for(left), plan.knows_what_was_ordered(left)
  require plan.calibrations == rules.calibrations_begun(log.entries)
  require plan.tracks_stage(log), plan.tracks_failure(log, loaded)
  require every analyte in 0..plan.worklists.size { plan.tracks_curve(log, analyte, loaded) }
  claim plan.agrees_on_calibration(log, left)

  prove every analyte in 0..plan.worklists.size {
    rules.lacks_a_curve(log, analyte, left) == rules.lacks_a_curve(log, analyte, loaded)
      and plan.followed.has(analyte) == not rules.is_dropped(log, analyte, left)
      and (rules.lacks_a_curve(log, analyte, left) == not plan.followed.has(analyte)
        or not plan.ordered.has(analyte)
        or plan.is_between_calibrations())
  } by {
    curve_is_known(plan, log, analyte, loaded, left)
  }
}

// The analytes whose traces no rinse can clear in time for a rerun.
spec fn Planner.stays_dirty(self, log: Journal, left: [Vial]) -> AnalyteSet {
  if rules.can_rinse(log, left) { return AnalyteSet {} }
  has_rinses_to_come = @stage.follows_a_standard() and rules.has_a_rinse_left(@method, left)
  if has_rinses_to_come { log.dirty.within(log.doubt) } else { log.dirty }
}

spec fn Planner.outlook(self, log: Journal, left: [Vial]) -> Outlook {
  opaque

  Outlook { stays_dirty: @stays_dirty(log, left), stays_in_doubt: @lasting_doubt(log) }
}

pub spec fn Planner.agrees_with(self, log: Journal, left: [Vial]) -> Bool {
  outlook = @outlook(log, left)
  @method == log.method
    and @is_made_for(left)
    and @lists_standards_of(left)
    and rules.has_every_concentration(@method, left)
    and @tracks_stock(left, none)
    and @batch_size == rules.unchecked_samples(log.entries)
    and (@batch_size == 0 or @stage is :measuring)
    and (@batch_size > 0 or not @samples.has_residue())
    and @rinses_in_a_row == rules.rinses_in_a_row(log.entries)
    and @calibrations == rules.calibrations_begun(log.entries)
    and @calibrations <= @method.max_calibrations
    and @has_a_calibration_left(left) == rules.can_calibrate(log, left)
    and (@is_between_calibrations() and @follows_any()) == rules.is_calibration_due(log, left)
    and (if @follows_any() {
      @steps_before_a_sample() == rules.steps_before_a_sample(log, left)
        and (@stage is :partway(_)) == rules.is_halfway_calibrated(log, left)
    })
    and (@follows_any() or @batch_size == 0)
    and every analyte in 0..@worklists.size {
      @followed.has(analyte) == not rules.is_dropped(log, analyte, left)
        and if @batch_size == 0 {
          @has_work(analyte, left, outlook) == rules.has_work(log, analyte, left)
        }
    }
}

pub proof fn planner_agrees(plan: Planner, log: Journal, loaded: [Vial], left: [Vial]) {
  require plan.tracks(log, loaded), plan.tracks_stock(left, none), has_same_contents(left, loaded)
  claim plan.agrees_with(log, left)

  orders_stay(loaded, left)
  prove plan.lists_standards_of(left) and plan.is_made_for(left)

  calibration_is_known(plan, log, loaded, left)
  if plan.batch_size > 0 { return }
  spec outlook = plan.outlook(log, left)
  prove every analyte in 0..plan.worklists.size {
    plan.has_work(analyte, left, outlook) == rules.has_work(log, analyte, left)
  } by {
    work_is_known(plan, log, analyte, loaded, left, outlook)
  }
}

// This is a lemma of its own since, among all that the planner tracks, it takes a long search.
proof fn work_is_known(
  plan: Planner,
  log: Journal,
  analyte: Size,
  loaded: [Vial],
  left: [Vial],
  outlook: Outlook,
) {
  require plan.method == log.method,
    analyte < log.method.analytes.size,
    analyte < plan.worklists.size
  require has_same_contents(left, loaded), rules.unchecked_samples(log.entries) == 0

  spec list = plan.worklists[analyte]

  require plan.samples.covers(loaded.size), plan.samples.tracks_tries(log)
  require list.knows_who_ordered(loaded, analyte), list.tracks_needs(log, analyte)
  require not rules.is_ordered_by_any(left, analyte)
    or outlook.can_rerun_cleanly(analyte) == rules.can_rerun_cleanly(log, analyte, left)

  claim plan.has_work(analyte, left, outlook) == rules.has_work(log, analyte, left)

  worklist.work_is_known(list, plan.samples, log, analyte, left)
}

// All that a Run claims of a step that it gives.
pub spec fn Planner.may_give(
  self,
  step: Step,
  log: Journal,
  tray: Tray,
  seconds_left: Int,
) -> Bool {
  @expects(step)
    and tray.can_supply(step.draw)
    and (if step.diluent is some(draw) { tray.can_supply(draw) })
    and rules.has_a_check_left(log.method, tray.vials)
    and rules.is_as_labeled(step, log.method, tray.vials)
    and rules.is_for_those_followed(step, log, tray.vials)
    and rules.serves_an_order(step, log, tray.vials)
    and rules.fits_the_night(step, log, tray.vials, seconds_left)
    and rules.rinses_when_due(step, log, tray.vials, seconds_left)
    and not rules.is_done_with_the_rest(log, tray.vials)
}

// And of an ending.
pub spec fn may_end(ending: Ending, log: Journal, left: [Vial], seconds_left: Int) -> Bool {
  rules.is_true_ending(ending, log, left, seconds_left)
    and (ending is :complete) == rules.is_complete(log, left)
    and (rules.unchecked_samples(log.entries) == 0
      or ending is :out_of_check_solution
      or (ending is :out_of_time and seconds_left < log.method.seconds_per_step))
}

// Why a run ends. Each calibration and each try pays in advance for the checks after it.

spec fn steps_but_rinses(entries: [Entry]) -> Int {
  entries.count(entry => entry.step.purpose is not :rinse)
}

spec fn tries_in_all(entries: [Entry]) -> Int {
  entries.count(entry => entry.step.purpose is :sample)
}

// The standards and checks that have been paid for, and may be still to come.
spec fn Planner.steps_paid_for(self) -> Int {
  match @stage {
    :calibration_due | :restart_due => 0
    :partway(done) => @standards.size - done + 2
    :awaiting_opening_check => 2
    :measuring if @batch_size > 0 => 2
    :measuring => if @was_check_extra { 0 } else { 1 }
  }
}

spec fn Planner.has_paid_for(self, entries: [Entry]) -> Bool {
  steps_but_rinses(entries) + @steps_paid_for()
      <= @calibrations * (@standards.size + 2) + 3 * tries_in_all(entries)
    and entries.size <= steps_but_rinses(entries) * (Int(@method.max_rinses) + 1) + @rinses_in_a_row
}

// A step that the planner expected was paid for already, or pays for itself.
proof fn payments_advance(
  was: Planner,
  now: Planner,
  before: Journal,
  after: Journal,
  loaded: [Vial],
  left: [Vial],
) {
  require now.has_observed(was, before, after, left), was.tracks_stage(before)
  require was.tracks_counts(before, loaded), was.rinses_in_a_row <= was.method.max_rinses
  require was.has_paid_for(before.entries)
  claim now.has_paid_for(after.entries)

  spec entry = after.entries[before.entries.size]
  spec payment = match entry.step.purpose {
    :standard(point) if point.is_first => was.standards.size + 2
    :sample => 3
    :standard(_) | :check(_) | :rinse => 0
  }

  spec cost = if entry.step.purpose is :rinse { 0 } else { 1 }
  prove now.steps_paid_for() + cost <= was.steps_paid_for() + payment
}

proof fn steps_are_limited(plan: Planner, log: Journal, loaded: [Vial]) {
  require plan.method == log.method,
    plan.lists_standards_of(loaded),
    plan.tracks_counts(log, loaded)
  require plan.tracks_stage(log)
  require plan.has_paid_for(log.entries), rules.is_within_limits(log)
  claim log.entries.size < rules.step_limit(log.method, loaded)

  tries_are_limited(log, loaded, loaded.size)
  prove tries_in_all(log.entries) == tries_below(log.entries, loaded.size)
  spec for_calibrations = log.method.max_calibrations * (rules.standard_count(loaded) + 2)
  spec for_samples = 3 * rules.sample_count(loaded) * log.method.max_tries
  prove steps_but_rinses(log.entries) <= for_calibrations + for_samples
}

spec fn tries_below(entries: [Entry], end: Int) -> Int {
  entries.count(entry => entry.step.purpose is :sample and entry.step.draw.vial < end)
}

proof fn tries_are_limited(log: Journal, loaded: [Vial], end: Int) {
  require 0 <= end <= loaded.size,
    rules.is_within_limits(log),
    draws_only_samples(log.entries, loaded)
  claim tries_below(log.entries, end) <= rules.sample_count(loaded[..end]) * log.method.max_tries

  if end == 0 { return }
  tries_are_limited(log, loaded, end - 1)
  prove tries_below(log.entries, end)
    == tries_below(log.entries, end - 1) + rules.tries_of(log.entries, end - 1)
}

spec fn draws_only_samples(entries: [Entry], loaded: [Vial]) -> Bool {
  every entry in entries {
    if entry.step.purpose is :sample {
      loaded.get(entry.step.draw.vial) is some(vial) and vial.contents is :sample(_)
    }
  }
}
