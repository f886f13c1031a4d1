// The planner's counts are those of the journal, and keep the method's limits. So a run ends.

part of planner

spec fn Planner.tracks_counts(self, log: Journal, loaded: [Vial]) -> Bool {
  checks = if @stage is :awaiting_opening_check or @batch_size > 0 {
    0
  } else if @was_check_extra {
    2
  } else {
    1
  }

  @batch_size == rules.unchecked_samples(log.entries)
    and (@batch_size == 0 or (@stage is :measuring and @follows_any()))
    and @calibrations == rules.calibrations_begun(log.entries)
    and @rinses_in_a_row == rules.rinses_in_a_row(log.entries)
    and (@stage.is_calibrating() or checks == rules.checks_in_a_row(log.entries))
    and draws_only_samples(log.entries, loaded)
    and (@batch_size > 0 or not @samples.has_residue())
}

spec fn draws_only_samples(entries: [Entry], loaded: [Vial]) -> Bool {
  every entry in entries {
    if entry.step.purpose is :sample {
      loaded.get(entry.step.draw.vial) is some(vial) and vial.contents is :sample(_)
    }
  }
}

// The step is a sample on the tray, with a try left and at a dilution that the method allows.
spec fn is_allowed_try(step: Step, log: Journal, loaded: [Vial]) -> Bool {
  step.draw.vial < loaded.size
    and loaded[step.draw.vial].contents is :sample(_)
    and rules.tries_of(log.entries, step.draw.vial) < log.method.max_tries
    and 1 <= step.dilution <= log.method.max_dilution
}

proof fn counts_advance(
  was: Planner,
  now: Planner,
  before: Journal,
  after: Journal,
  loaded: [Vial],
  left: [Vial],
) {
  require now.has_observed(was, before, after, left), was.tracks_counts(before, loaded)

  spec entry = after.entries[before.entries.size]

  require entry.step.purpose is not :sample or is_allowed_try(entry.step, before, loaded)
  require now.samples.follows(was.samples, entry), rules.is_within_limits(before)

  claim now.tracks_counts(after, loaded) and rules.is_within_limits(after)

  prove after.entries == before.entries + [entry]
}

// Why a run ends. Each calibration and each try pays in advance for the checks after it.

spec fn steps_but_rinses(entries: [Entry]) -> Int {
  entries.count(entry => entry.step.purpose is not :rinse)
}

spec fn tries_in_all(entries: [Entry]) -> Int {
  entries.count(entry => entry.step.purpose is :sample)
}

// The standards and checks that have been paid for, and may be still to come.
spec fn Planner.steps_paid_for(self) -> Int {
  match @stage {
    :calibration_due | :restart_due => 0
    :partway(done) => @standards.size - done + 2
    :awaiting_opening_check => 2
    :measuring if @batch_size > 0 => 2
    :measuring => if @was_check_extra { 0 } else { 1 }
  }
}

spec fn Planner.has_paid_for(self, entries: [Entry]) -> Bool {
  steps_but_rinses(entries) + @steps_paid_for()
      <= @calibrations * (@standards.size + 2) + 3 * tries_in_all(entries)
    and entries.size <= steps_but_rinses(entries) * (Int(@method.max_rinses) + 1) + @rinses_in_a_row
}

// A step that the planner expected was paid for already, or pays for itself.
proof fn payments_advance(
  was: Planner,
  now: Planner,
  before: Journal,
  after: Journal,
  loaded: [Vial],
  left: [Vial],
) {
  require now.has_observed(was, before, after, left), was.tracks_stage(before)
  require was.tracks_counts(before, loaded), was.rinses_in_a_row <= was.method.max_rinses
  require was.has_paid_for(before.entries)
  claim now.has_paid_for(after.entries)

  spec entry = after.entries[before.entries.size]
  spec payment = match entry.step.purpose {
    :standard(point) if point.is_first => was.standards.size + 2
    :sample => 3
    :standard(_) | :check(_) | :rinse => 0
  }

  spec cost = if entry.step.purpose is :rinse { 0 } else { 1 }
  prove now.steps_paid_for() + cost <= was.steps_paid_for() + payment
}

proof fn steps_are_limited(plan: Planner, log: Journal, loaded: [Vial]) {
  require plan.method == log.method,
    plan.lists_standards_of(loaded),
    plan.tracks_counts(log, loaded)
  require plan.tracks_stage(log)
  require plan.has_paid_for(log.entries), rules.is_within_limits(log)
  claim log.entries.size < rules.step_limit(log.method, loaded)

  tries_are_limited(log, loaded, loaded.size)
  prove tries_in_all(log.entries) == tries_below(log.entries, loaded.size)
  spec for_calibrations = log.method.max_calibrations * (rules.standard_count(loaded) + 2)
  spec for_samples = 3 * rules.sample_count(loaded) * log.method.max_tries
  prove steps_but_rinses(log.entries) <= for_calibrations + for_samples
}

spec fn tries_below(entries: [Entry], end: Int) -> Int {
  entries.count(entry => entry.step.purpose is :sample and entry.step.draw.vial < end)
}

proof fn tries_are_limited(log: Journal, loaded: [Vial], end: Int) {
  require 0 <= end <= loaded.size,
    rules.is_within_limits(log),
    draws_only_samples(log.entries, loaded)
  claim tries_below(log.entries, end) <= rules.sample_count(loaded[..end]) * log.method.max_tries

  if end == 0 { return }
  tries_are_limited(log, loaded, end - 1)
  prove tries_below(log.entries, end)
    == tries_below(log.entries, end - 1) + rules.tries_of(log.entries, end - 1)
}
