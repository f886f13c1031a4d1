// What the worklist says about the journal.

part of worklist

// It has each of the tray's samples, with the number of times that it has been measured.
pub spec fn Worklist.tracks_tries(self, log: Journal, loaded: [Vial]) -> Bool {
  (every vial: Size {
    @samples.has(vial) == (vial < loaded.size and loaded[vial].contents is :sample)
  })
    and every vial, sample in @samples {
      sample.tries == rules.tries_of(log.entries, vial)
        and sample.progress.is_within_limit(log.method)
        and sample.confirmed.is_within_limit(log.method)
    }
}

spec fn Progress.is_within_limit(self, method: Method) -> Bool {
  @dilution <= method.max_dilution and if @fallback is some(same) { same <= method.max_dilution }
}

// The step measures a sample that has a try left, at a dilution that's due.
pub spec fn Worklist.expects(self, method: Method, step: Step) -> Bool {
  @samples.get(step.draw.vial) is some(sample)
    and sample.tries < method.max_tries
    and sample.progress.need is not :nothing
    and (sample.progress.dilution == step.dilution
      or sample.progress.fallback is some(same) and same == step.dilution)
}

// This is what the entry makes of the worklist `before`, apart from setting a sample aside.
pub spec fn Worklist.follows(self, before: Worklist, method: Method, entry: Entry) -> Bool {
  every vial: Size {
    @samples.has(vial) == before.samples.has(vial)
      and if before.samples.get(vial) is some(was) and @samples.get(vial) is some(sample) {
        sample.follows(was, method, vial, entry)
      }
  }
}

spec fn Sample.follows(self, was: Sample, method: Method, vial: Size, entry: Entry) -> Bool {
  is_try = entry.step.purpose is :sample and entry.step.draw.vial == vial
  if @tries != was.tries + if is_try { 1 } else { 0 } { return false }
  if is_try and entry.readings[0] is not :lost {
    return @confirmed == was.confirmed and @progress.comes_from(method, entry, entry.is_suspect(0))
  }

  if entry.step.purpose is not :check(_) {
    return @progress == was.progress and @confirmed == was.confirmed
  }

  if @progress != @confirmed { return false }
  if not rules.is_passing_check(method, 0, entry) { return @confirmed == was.confirmed }
  is_spoiled =
    entry.traces.has(0) and was.progress.need is :nothing and was.confirmed.need is not :nothing
  @confirmed
    == if is_spoiled { Progress { ..was.progress, need: :clean_rerun } } else { was.progress }
}

// This is what a sample needs after this reading of it.
spec fn Progress.comes_from(self, method: Method, entry: Entry, is_suspect: Bool) -> Bool {
  if rules.calls_for_another_try(method, 0, entry) {
    return @need is :measurement
      and @dilution == rules.dilution_after(method, 0, entry)
      and (@fallback is not none) == entry.is_suspect(0)
      and if @fallback is some(same) { same == entry.step.dilution }
  }

  @dilution == entry.step.dilution
    and @fallback is none
    and @need == if is_suspect { :clean_rerun } else { :nothing }
}

pub proof fn tries_advance(
  was: Worklist,
  now: Worklist,
  before: Journal,
  after: Journal,
  loaded: [Vial],
) {
  require after.follows(before), now.follows(was, after.method, after.entries[before.entries.size])
  require was.tracks_tries(before, loaded),
    after.entries[before.entries.size].step.dilution <= after.method.max_dilution
  claim now.tracks_tries(after, loaded)
}

pub spec fn Worklist.tracks_needs(self, log: Journal) -> Bool {
  every vial, sample in @samples {
    sample.tracks_confirmed(log, vial) and sample.tracks_progress(log, vial)
  }
}

// `confirmed` comes from the sample's latest confirmed reading.
spec fn Sample.tracks_confirmed(self, log: Journal, vial: Size) -> Bool {
  (@confirmed == Progress {}
      and every at in 0..log.entries.size { not rules.is_confirmed_try(log, 0, vial, at) })
    or any at in 0..log.entries.size {
      rules.is_latest_confirmed(log, 0, vial, at)
        and @confirmed.comes_from(log.method, log.entries[at], not rules.is_trusted(log, 0, at))
    }
}

// `progress` comes from its latest reading since the last check.
spec fn Sample.tracks_progress(self, log: Journal, vial: Size) -> Bool {
  (@progress == @confirmed
      and every at in 0..log.entries.size { not is_unchecked_try(log, vial, at) })
    or (@confirmed.need is not :nothing and any at in 0..log.entries.size {
      is_latest_unchecked(log, vial, at)
        and @progress.comes_from(log.method, log.entries[at], log.entries[at].is_suspect(0))
    })
}

spec fn is_unchecked_try(log: Journal, vial: Size, at: Int) -> Bool {
  rules.is_try_of(log, 0, vial, at)
    and log.entries[at].readings[0] is not :lost
    and log.is_unchecked(at)
}

spec fn is_latest_unchecked(log: Journal, vial: Size, at: Int) -> Bool {
  is_unchecked_try(log, vial, at)
    and every later in at + 1..log.entries.size { not is_unchecked_try(log, vial, later) }
}

pub proof fn needs_advance(was: Worklist, now: Worklist, before: Journal, after: Journal) {
  require after.follows(before), after.settles_batch_of(before, 0), was.tracks_needs(before)

  spec entry = after.entries[before.entries.size]

  require now.follows(was, after.method, entry)
  require entry.step.purpose is not :sample or was.expects(after.method, entry.step)

  claim now.tracks_needs(after)

  prove every vial, sample in now.samples {
    sample.tracks_confirmed(after, vial) and sample.tracks_progress(after, vial)
  } by {
    confirmed_advances(was.samples[vial], sample, vial, before, after)
    progress_advances(was.samples[vial], sample, vial, before, after)
  }
}

proof fn confirmed_advances(was: Sample, now: Sample, vial: Size, before: Journal, after: Journal) {
  require after.follows(before), after.settles_batch_of(before, 0)

  spec entry = after.entries[before.entries.size]

  require was.tracks_confirmed(before, vial),
    was.tracks_progress(before, vial),
    now.follows(was, after.method, vial, entry)

  claim now.tracks_confirmed(after, vial)

  prove every at in 0..after.entries.size {
    rules.is_confirmed_try(after, 0, vial, at)
      == (rules.is_confirmed_try(before, 0, vial, at)
        or (rules.is_passing_check(after.method, 0, entry) and is_unchecked_try(before, vial, at)))
  }
}

proof fn progress_advances(was: Sample, now: Sample, vial: Size, before: Journal, after: Journal) {
  require after.follows(before)

  spec entry = after.entries[before.entries.size]

  require was.tracks_progress(before, vial), now.follows(was, after.method, vial, entry)
  require not rules.is_try_of(after, 0, vial, before.entries.size)
    or was.progress.need is not :nothing

  claim now.tracks_progress(after, vial)
}

// Some sample needs a measurement, and has the tries and the volume for it.
pub spec fn Worklist.has_work(
  self,
  method: Method,
  vials: [Vial],
  can_rerun_cleanly: Bool,
) -> Bool {
  @has_work_among(method, vials, can_rerun_cleanly, is_set_aside: false)
    or @has_work_among(method, vials, can_rerun_cleanly, is_set_aside: true)
}

spec fn Worklist.has_work_among(
  self,
  method: Method,
  vials: [Vial],
  can_rerun_cleanly: Bool,
  is_set_aside: Bool,
) -> Bool {
  any vial, sample in @samples {
    sample.is_set_aside == is_set_aside and sample.is_due(method, vials, vial, can_rerun_cleanly)
  }
}

spec fn Sample.is_due(
  self,
  method: Method,
  vials: [Vial],
  vial: Size,
  can_rerun_cleanly: Bool,
) -> Bool {
  @tries < method.max_tries
    and (@progress.need is :measurement or (@progress.need is :clean_rerun and can_rerun_cleanly))
    and (rules.can_mix(vials, vial, method.dose_microliters, @progress.dilution)
      or (can_rerun_cleanly
        and @progress.fallback is some(same)
        and rules.can_mix(vials, vial, method.dose_microliters, same)))
}

// Between batches, the worklist has work exactly when the run isn't complete.
pub proof fn work_is_known(list: Worklist, log: Journal, left: [Vial]) {
  require list.tracks_tries(log, left),
    list.tracks_needs(log),
    rules.unchecked_samples(log.entries) == 0

  spec can_rerun_cleanly = rules.can_rerun_cleanly(log, 0, left)
  claim list.has_work(log.method, left, can_rerun_cleanly) == not rules.is_complete(log, left)

  journal.all_are_checked(log.entries)
  prove every vial, sample in list.samples {
    sample.is_due(log.method, left, vial, can_rerun_cleanly)
      == rules.can_do_more_for(log, 0, left, vial)
  }
}

pub proof fn work_is_found(
  list: Worklist,
  method: Method,
  tray: Tray,
  can_rerun_cleanly: Bool,
  is_set_aside: Bool,
) {
  claim if list.next_mixture(method, tray, can_rerun_cleanly, is_set_aside) returns step {
    (step is not none) == list.has_work_among(method, tray.vials, can_rerun_cleanly, is_set_aside)
  }
}
