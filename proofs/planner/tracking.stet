// All that the planner's fields say about the tray and the journal. A Run keeps this true, and its
// claims follow from it. Start here, since the other files each have just one subject's terms.

part of planner

pub spec fn Planner.tracks(self, log: Journal, loaded: [Vial]) -> Bool {
  opaque

  @method == log.method
    and @is_made_for(loaded)
    and rules.has_every_concentration(@method, loaded)
    and @lists_standards_of(loaded)
    and @knows_what_was_ordered(loaded)
    and @tracks_stage(log)
    and @tracks_failure(log, loaded)
    and @tracks_counts(log, loaded)
    and @samples.tracks_tries(log)
    and @has_paid_for(log.entries)
    and rules.is_within_limits(log)
    and every analyte in 0..@worklists.size { @tracks_analyte(log, analyte, loaded) }
}

pub proof fn tracking_starts(plan: Planner, log: Journal, loaded: [Vial]) {
  require plan.method == log.method, plan.is_new(loaded), log.entries.is_empty()
  require rules.has_every_concentration(plan.method, loaded)
  claim plan.tracks(log, loaded)
}

pub proof fn tracking_advances(
  was: Planner,
  now: Planner,
  before: Journal,
  after: Journal,
  loaded: [Vial],
  left: [Vial],
) {
  require after.follows(before), was.tracks(before, loaded), has_same_contents(left, loaded)

  spec entry = after.entries[before.entries.size]

  require was.expects(entry.step), was.tracks_stock(left, entry.step)
  require now.counts_follow(was, entry), now.stage_follows(was, entry, left)
  require now.samples.follows(was.samples, entry), now.worklists_follow(was, entry)

  claim now.tracks(after, loaded) and now.tracks_stock(left, none)

  entry_is_taken(was, before, entry, loaded, left)
  stock_advances(was, now, entry, left)
  stage_advances(was, now, before, after, left)
  failure_advances(was, now, before, after, loaded, left)
  counts_advance(was, now, before, after, loaded, left)
  samples.tries_advance(was.samples, now.samples, before, after)
  payments_advance(was, now, before, after, loaded, left)
  prove every analyte in 0..now.worklists.size { now.tracks_analyte(after, analyte, loaded) } by {
    analyte_advances(was, now, before, after, analyte, loaded, left)
  }
}

// Each worklist knows what its analyte needs, since it follows the journal.

// All that the planner knows of one analyte is true of the journal.
spec fn Planner.tracks_analyte(self, log: Journal, analyte: Size, loaded: [Vial]) -> Bool {
  list = @worklists.get(analyte) else return false
  @tracks_curve(log, analyte, loaded)
    and @tracks_batch(log, analyte)
    and is_sound_unless_in_doubt(log, analyte)
    and list.is_within_limit(log.method)
    and list.tracks_orders(log, analyte, loaded)
    and list.tracks_needs(log, analyte)
    and list.tracks_dilutions(log, analyte)
}

proof fn analyte_advances(
  was: Planner,
  now: Planner,
  before: Journal,
  after: Journal,
  analyte: Size,
  loaded: [Vial],
  left: [Vial],
) {
  require now.has_observed(was, before, after, left), analyte < was.worklists.size
  require now.worklists_follow(was, after.entries[before.entries.size])
  require was.lists_standards_of(loaded),
    was.tracks_stage(before),
    was.tracks_analyte(before, analyte, loaded)
  claim now.tracks_analyte(after, analyte, loaded)

  (old_list, list) = (was.worklists[analyte], now.worklists[analyte])
  is_opening_suspect = was.check_traces.has(analyte)
  curve_advances(was, now, before, after, analyte, loaded, left)
  batch_advances(was, now, before, after, analyte, left)
  doubt_is_tracked(before, after, analyte)
  worklist.limit_is_kept(old_list, list, before, after, analyte, is_opening_suspect)
  worklist.orders_advance(old_list, list, before, after, analyte, loaded, is_opening_suspect)
  worklist.dilutions_advance(old_list, list, before, after, analyte, is_opening_suspect)
  journal.batch_settles(before, after, analyte, is_opening_suspect)
  worklist.needs_advance(old_list, list, before, after, analyte, is_opening_suspect)
}

spec fn Planner.tracks_batch(self, log: Journal, analyte: Size) -> Bool {
  if @followed.has(analyte) and @stage is :measuring {
    log.has_open_batch(analyte, @check_traces.has(analyte))
  } else {
    log.has_no_unchecked_draw(analyte)
  }
}

// A passing check opens a batch, and rinses and samples leave it open.
proof fn batch_advances(
  was: Planner,
  now: Planner,
  before: Journal,
  after: Journal,
  analyte: Size,
  left: [Vial],
) {
  require now.has_observed(was, before, after, left), analyte < was.worklists.size
  require was.tracks_batch(before, analyte)
  claim now.tracks_batch(after, analyte)
}

// What follows from it

// A step that the planner expected is one that it can take the readings of.
pub proof fn entry_is_taken(
  plan: Planner,
  log: Journal,
  entry: Entry,
  loaded: [Vial],
  left: [Vial],
) {
  require plan.tracks(log, loaded), has_same_contents(left, loaded)
  require plan.expects(entry.step), entry.readings.size == log.method.analytes.size
  claim plan.is_made_for(left) and plan.can_take(entry)
  claim entry.step.purpose is not :sample or is_allowed_try(entry.step, log, loaded)
}

// It's also for nothing that its sample didn't order.
pub proof fn step_is_as_ordered(plan: Planner, log: Journal, loaded: [Vial], step: Step) {
  require plan.tracks(log, loaded), plan.expects(step)
  claim every analyte in 0..max_analytes { rules.is_as_ordered(step, analyte, loaded) }
}

// What a Run claims of its journal.
pub proof fn journal_is_sound(plan: Planner, log: Journal, loaded: [Vial]) {
  require plan.tracks(log, loaded)
  claim plan.method == log.method
  claim rules.is_within_limits(log) and log.entries.size < rules.step_limit(log.method, loaded)
  claim every analyte in 0..log.method.analytes.size {
    rules.is_always_calibrated(log, analyte, loaded)
      and rules.is_diluted_for_itself(log, analyte)
      and rules.is_always_as_ordered(log, analyte, loaded)
      and is_sound_unless_in_doubt(log, analyte)
  }

  steps_are_limited(plan, log, loaded)
}

// And of a result.
pub proof fn result_is_sound(
  plan: Planner,
  log: Journal,
  analyte: Size,
  loaded: [Vial],
  vial: Int,
  found: Result,
) {
  require plan.tracks(log, loaded), analyte < log.method.analytes.size
  require rules.is_supported(log, analyte, vial, found)
  claim rules.is_calibrated(log, analyte, loaded, found.confirmed_by.opening_check)
  claim if not rules.is_in_doubt(log.method, analyte, log.entries, found.measured_at) {
    every first in 0..found.measured_at {
      if rules.is_calibrated_from(log, analyte, loaded, first, found.measured_at) {
        rules.follows_only_standards(log, analyte, first)
      }
    }
  }

  claim if found.dilution > 1 {
    rules.has_read_too_high(log, analyte, vial, found.measured_at)
      and 2 * found.concentration >= rules.limits_of(log.method, analyte).top_of_range
  }

  journal_is_sound(plan, log, loaded)
  prove rules.is_calibrated(log, analyte, loaded, found.measured_at)
  prove every first in 0..found.measured_at {
    if rules.is_calibrated_from(log, analyte, loaded, first, found.measured_at) {
      rules.is_calibrated_from(log, analyte, loaded, first, found.confirmed_by.opening_check)
        and rules.begins_a_calibration(log.entries[first])
        and rules.is_in_doubt(log.method, analyte, log.entries, first)
          == rules.is_in_doubt(log.method, analyte, log.entries, found.measured_at)
    }
  }
}
