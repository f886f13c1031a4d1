// What the planner's fields say about the tray and the journal. A Run keeps these true, and its
// claims about the order of the steps follow from them.

part of planner

// `standards` has each of the tray's standards once, weakest first.
pub spec fn Planner.lists_standards_of(self, loaded: [Vial]) -> Bool {
  are_standards_of(@standards, loaded) and every i in 1..@standards.size {
    rules.is_no_stronger(@standards[i - 1].known, @standards[i].known)
  }
}

spec fn are_standards_of(standards: [Standard], loaded: [Vial]) -> Bool {
  standards.size == loaded.count(vial => vial.contents is :standard(_))
    and (every i in 0..standards.size {
      every j in 0..i { standards[i].vial != standards[j].vial }
    })
    and (every each in standards {
      each.vial < loaded.size and loaded[each.vial].contents == :standard(each.known)
    })
    and every vial in 0..loaded.size {
      if loaded[vial].contents is :standard(_) {
        any each in standards { each.vial == vial }
      }
    }
}

// The step fits the stage, and passes none of the method's limits.
pub spec fn Planner.expects(self, step: Step, is_dirty: Bool) -> Bool {
  if step.purpose is not :sample and step.dilution != 1 { return false }
  match step.purpose {
    :standard(point) => @stage is :calibrating
      and @is_point(step, @standards_done)
      and (not point.is_first or @calibrations < @method.max_calibrations)
    :rinse => @standards_done == 0 and @rinses_in_a_row < @method.max_rinses
    :check(_) => @stage is :awaiting_first_check
      or (@stage is :measuring and (@batch_size > 0 or (@check_traces.has(0) and not is_dirty)))
    :sample => @stage is :measuring
      and @batch_size < @method.samples_between_checks
      and (is_dirty or not @check_traces.has(0))
      and @worklists[0].expects(@method, step)
  }
}

// The step is a calibration's point at this index.
spec fn Planner.is_point(self, step: Step, index: Int) -> Bool {
  standard = @standards.get(index) else return false
  step.draw.vial == standard.vial
    and step.purpose is :standard(point)
    and point.known == standard.known
    and point.is_first == (index == 0)
    and point.is_last == (index == @standards.size - 1)
}

// The journal ends with a calibration's first `count` points, each of which gave a number.
spec fn Planner.has_read_points(self, entries: [Entry], count: Int) -> Bool {
  first = entries.size - count
  first >= 0 and every at in first..entries.size {
    @is_point(entries[at].step, at - first) and entries[at].readings[0] is :value(_)
  }
}

pub spec fn Planner.tracks_calibration(self, log: Journal, loaded: [Vial]) -> Bool {
  (@stage is not :calibrating) == rules.is_calibrated(log, 0, loaded, log.entries.size)
    and (@stage is :calibrating or @standards_done == 0)
    and @doubt.has(0) == (log.doubt.has(0) and @stage is not :calibrating)
    and @standards_done < @standards.size
    and @standards_done == rules.points_read(log.entries)
    and @has_read_points(log.entries, @standards_done)
    and (@stage is :calibrating
      or (@stage is :awaiting_first_check) == rules.follows_a_standard(log.entries))
}

pub spec fn Planner.tracks_counts(self, log: Journal, loaded: [Vial]) -> Bool {
  @batch_size == rules.unchecked_samples(log.entries)
    and (@batch_size == 0 or @stage is :measuring)
    and @calibrations == rules.calibrations_begun(log.entries)
    and @rinses_in_a_row == rules.rinses_in_a_row(log.entries)
    and @worklists[0].tracks_tries(log, loaded)
    and draws_only_samples(log.entries, loaded)
    and if @last_sample is some(vial) {
      @batch_size > 0 and vial < loaded.size and loaded[vial].contents is :sample
    }
}

// One more entry changes nothing about the calibrations before it.
pub proof fn calibrations_stay(before: Journal, after: Journal, loaded: [Vial]) {
  require after.follows(before)
  claim every first in 0..before.entries.size {
    if first + rules.standard_count(loaded) <= before.entries.size {
      rules.is_whole_calibration(after.entries, 0, loaded, first)
        == rules.is_whole_calibration(before.entries, 0, loaded, first)
    }
  }

  claim every at in 0..=before.entries.size {
    rules.is_calibrated(after, 0, loaded, at) == rules.is_calibrated(before, 0, loaded, at)
  }
}

// Whether the instrument is calibrated after one more step that the planner expected.
pub proof fn calibration_advances(plan: Planner, before: Journal, after: Journal, loaded: [Vial]) {
  require after.follows(before),
    plan.lists_standards_of(loaded),
    plan.tracks_calibration(before, loaded)
  require plan.expects(after.entries[before.entries.size].step, before.dirty.has(0))

  spec entry = after.entries[before.entries.size]
  claim rules.is_calibrated(after, 0, loaded, after.entries.size) == match entry.step.purpose {
    :standard(point) => point.is_last and entry.readings[0] is :value(_)
    :check(_) => rules.is_passing_check(after.method, 0, entry)
    :rinse | :sample => plan.stage is not :calibrating
  }

  calibrations_stay(before, after, loaded)
  if entry.step.purpose is :standard(point) and point.is_last and entry.readings[0] is :value(_) {
    points_are_whole(plan, after.entries, loaded)
  }
}

proof fn points_are_whole(plan: Planner, entries: [Entry], loaded: [Vial]) {
  require plan.lists_standards_of(loaded), plan.standards.size > 0
  require plan.has_read_points(entries, plan.standards.size)

  spec first = entries.size - plan.standards.size
  claim rules.is_whole_calibration(entries, 0, loaded, first)
}

// Each calibration that isn't in doubt was begun with no traces of a sample or a check. If the
// latest one is unfinished, the same would go for a restart of it.
pub spec fn Planner.tracks_doubt(self, log: Journal) -> Bool {
  end = log.entries.size
  (every at, entry in log.entries {
    if rules.begins_a_calibration(entry) and not entry.doubt.has(0) {
      rules.follows_only_standards(log, 0, at)
    }
  })
    and if not log.doubt.has(0)
        and (@standards_done > 0 or rules.follows_a_break(log.entries, end)) {
          rules.follows_only_standards(log, 0, end)
        }
}

pub proof fn doubt_is_tracked(was: Planner, now: Planner, before: Journal, after: Journal) {
  require after.follows(before), was.tracks_doubt(before)
  require was.expects(after.entries[before.entries.size].step, before.dirty.has(0))
  require now.standards_done == rules.points_read(after.entries)
  claim now.tracks_doubt(after)

  journal.doubt_advances(after.method, 0, before.entries, after.entries)
  prove every at in 0..=before.entries.size {
    rules.follows_traces(after.method, 0, after.entries, at)
      == rules.follows_traces(before.method, 0, before.entries, at)
  }

  prove every at in 0..=before.entries.size {
    rules.follows_only_standards(after, 0, at) == rules.follows_only_standards(before, 0, at)
  }
}

// Why the ending is true. The worklist knows what each sample needs, since it follows the journal.

pub spec fn Planner.tracks_needs(self, log: Journal) -> Bool {
  @worklists[0].tracks_needs(log)
    and (@stage is not :measuring or log.has_open_batch(0, @check_traces.has(0)))
}

// A passing check opens a batch, and rinses and samples leave it open.
pub proof fn batch_stays_open(plan: Planner, before: Journal, after: Journal) {
  require after.follows(before), plan.tracks_needs(before)

  spec entry = after.entries[before.entries.size]

  require plan.expects(entry.step, entry.traces.has(0))

  claim if rules.is_passing_check(after.method, 0, entry) {
    after.has_open_batch(0, entry.traces.has(0))
  }

  claim if plan.stage is :measuring and entry.step.purpose is not :check(_) {
    after.has_open_batch(0, plan.check_traces.has(0))
  }
}

spec fn Planner.worklist_follows(self, before: Planner, entry: Entry) -> Bool {
  if entry.step.purpose is not :sample or before.worklists[0].expects(@method, entry.step) {
    @worklists[0].follows(before.worklists[0], @method, entry)
  }
}

pub proof fn worklist_advances(
  was: Planner,
  now: Planner,
  before: Journal,
  after: Journal,
  loaded: [Vial],
) {
  require after.follows(before),
    was.method == after.method,
    now.method == after.method,
    rules.is_sound_method(now.method)

  spec entry = after.entries[before.entries.size]

  require was.expects(entry.step, before.dirty.has(0)), now.worklist_follows(was, entry)
  require was.tracks_counts(before, loaded), was.tracks_needs(before)

  claim now.worklists[0].tracks_tries(after, loaded) and now.worklists[0].tracks_needs(after)

  worklist.tries_advance(was.worklists[0], now.worklists[0], before, after, loaded)
  journal.batch_settles(before, after, 0, was.check_traces.has(0))
  worklist.needs_advance(was.worklists[0], now.worklists[0], before, after)
}

pub spec fn Planner.has_work(self, vials: [Vial], can_be_clean: Bool) -> Bool {
  @batch_size != 0 or @worklists[0].has_work(@method, vials, can_be_clean and not @doubt.has(0))
}

pub proof fn work_is_known(plan: Planner, log: Journal, loaded: [Vial], left: [Vial]) {
  require plan.method == log.method, plan.tracks_counts(log, loaded), plan.tracks_needs(log)
  require plan.tracks_calibration(log, loaded)
  require left.size == loaded.size,
    every vial in 0..left.size { left[vial].contents == loaded[vial].contents }
  claim plan.has_work(left, rules.can_be_clean(log, 0, left)) == not rules.is_complete(log, left)

  prove rules.standard_count(left) == rules.standard_count(loaded)
  prove every first in 0..log.entries.size {
    rules.is_whole_calibration(log.entries, 0, left, first)
      == rules.is_whole_calibration(log.entries, 0, loaded, first)
  }

  if plan.batch_size == 0 { worklist.work_is_known(plan.worklists[0], log, left) }
}

pub proof fn complete_means_no_work(plan: Planner, log: Journal, tray: Tray, seconds_left: Int) {
  require plan.method == log.method, plan.rinses_in_a_row == rules.rinses_in_a_row(log.entries)
  require plan.last_sample is none or plan.batch_size > 0

  spec can_be_clean = rules.can_be_clean(log, 0, tray.vials)
  claim if plan.choose(tray, log.dirty, seconds_left) returns next {
    (next is :finished(:complete)) == not plan.has_work(tray.vials, can_be_clean)
  }

  spec can_rerun_cleanly = can_be_clean and not plan.doubt.has(0)

  // Between batches, the planner looks at the ordinary samples and then at those set aside.
  worklist.work_is_found(
    plan.worklists[0],
    plan.method,
    tray,
    can_rerun_cleanly,
    is_set_aside: false,
  )

  // Neither search misses one that's due.
  worklist.work_is_found(
    plan.worklists[0],
    plan.method,
    tray,
    can_rerun_cleanly,
    is_set_aside: true,
  )
}

// Why a run ends. Each calibration and each try pays in advance for the checks after it.

spec fn steps_but_rinses(entries: [Entry]) -> Int {
  entries.count(entry => entry.step.purpose is not :rinse)
}

spec fn tries_in_all(entries: [Entry]) -> Int {
  entries.count(entry => entry.step.purpose is :sample)
}

// The standards and checks that have been paid for, and may be still to come.
spec fn Planner.steps_paid_for(self) -> Int {
  match @stage {
    :calibrating if @standards_done == 0 => 0
    :calibrating => @standards.size - @standards_done + 2
    :awaiting_first_check => 2
    :measuring if @batch_size > 0 => 2
    :measuring => if @check_traces.has(0) { 1 } else { 0 }
  }
}

pub spec fn Planner.has_paid_for(self, entries: [Entry]) -> Bool {
  steps_but_rinses(entries) + @steps_paid_for()
      <= @calibrations * (@standards.size + 2) + 3 * tries_in_all(entries)
    and entries.size <= steps_but_rinses(entries) * (Int(@method.max_rinses) + 1) + @rinses_in_a_row
}

// A step that the planner expected was paid for already, or pays for itself.
spec fn Planner.pays_for(self, before: Planner, entry: Entry) -> Bool {
  step = entry.step
  is_possible =
    before.batch_size >= 0 and (before.stage is :calibrating or before.standards_done == 0)
  if not is_possible or not before.expects(step, entry.traces.has(0)) { return true }

  payment = match step.purpose {
    :standard(point) if point.is_first => @standards.size + 2
    :sample => 3
    :standard(_) | :check(_) | :rinse => 0
  }

  cost = if step.purpose is :rinse { 0 } else { 1 }
  @steps_paid_for() + cost <= before.steps_paid_for() + payment
}

pub proof fn payments_advance(
  was: Planner,
  now: Planner,
  before: Journal,
  after: Journal,
  loaded: [Vial],
) {
  require after.follows(before), now.method == was.method, now.standards == was.standards
  require was.tracks_counts(before, loaded),
    now.tracks_counts(after, loaded),
    was.rinses_in_a_row <= was.method.max_rinses
  require was.has_paid_for(before.entries), now.pays_for(was, after.entries[before.entries.size])
  require was.tracks_calibration(before, loaded),
    was.expects(after.entries[before.entries.size].step, before.dirty.has(0))
  claim now.has_paid_for(after.entries)

  prove after.entries == before.entries + [after.entries[before.entries.size]]
}

pub proof fn steps_are_limited(plan: Planner, log: Journal, loaded: [Vial]) {
  require plan.method == log.method,
    plan.lists_standards_of(loaded),
    plan.tracks_counts(log, loaded)
  require plan.tracks_calibration(log, loaded)
  require plan.has_paid_for(log.entries), rules.is_within_limits(log)
  claim log.entries.size < rules.step_limit(log.method, loaded)

  tries_are_limited(log, loaded, loaded.size)
  prove tries_in_all(log.entries) == tries_below(log.entries, loaded.size)
  spec for_calibrations = log.method.max_calibrations * (rules.standard_count(loaded) + 2)
  spec for_samples = 3 * rules.sample_count(loaded) * log.method.max_tries
  prove steps_but_rinses(log.entries) <= for_calibrations + for_samples
}

spec fn tries_below(entries: [Entry], end: Int) -> Int {
  entries.count(entry => entry.step.purpose is :sample and entry.step.draw.vial < end)
}

proof fn tries_are_limited(log: Journal, loaded: [Vial], end: Int) {
  require 0 <= end <= loaded.size,
    rules.is_within_limits(log),
    draws_only_samples(log.entries, loaded)
  claim tries_below(log.entries, end) <= rules.sample_count(loaded[..end]) * log.method.max_tries

  if end == 0 { return }
  tries_are_limited(log, loaded, end - 1)
  prove tries_below(log.entries, end)
    == tries_below(log.entries, end - 1) + rules.tries_of(log.entries, end - 1)
}

spec fn draws_only_samples(entries: [Entry], loaded: [Vial]) -> Bool {
  every entry in entries {
    if entry.step.purpose is :sample {
      loaded.get(entry.step.draw.vial) is some(vial) and vial.contents is :sample
    }
  }
}
