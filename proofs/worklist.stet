// What the worklist says about the journal.

part of worklist

pub spec fn Worklist.knows_who_ordered(self, vials: [Vial], analyte: Size) -> Bool {
  @items.size == vials.size
    and every vial, item in @items { item.is_ordered == rules.is_ordered_by(vials, vial, analyte) }
}

pub spec fn Worklist.is_made_for(self, vials: [Vial]) -> Bool {
  @items.size == vials.size
    and every vial, item in @items { not item.is_ordered or vials[vial].contents is :sample(_) }
}

pub spec fn Worklist.is_new(self) -> Bool {
  every item in @items { item == Item { is_ordered: item.is_ordered } }
}

// No dilution that's due, or that may be again, is greater than the method allows.
pub spec fn Worklist.is_within_limit(self, method: Method) -> Bool {
  every item in @items {
    item.progress.is_within_limit(method.max_dilution)
      and item.confirmed.is_within_limit(method.max_dilution)
  }
}

spec fn Progress.is_within_limit(self, most: Int) -> Bool {
  @dilution <= most and if @fallback is some(same) { same <= most }
}

// The tray has what the mixture takes, and that makes a dose at exactly its dilution.
pub spec fn Mixture.can_be_made(self, dose: Int, vials: [Vial]) -> Bool {
  held = vials.get(@draw.vial) else return false
  if held.contents is not :sample(_) or held.microliters < @draw.microliters { return false }

  total = Int(@draw.microliters) * @dilution
  if not dose <= total < dose + @dilution { return false }

  diluent = @diluent else return @dilution == 1
  total == Int(@draw.microliters) + diluent.microliters
    and vials.get(diluent.vial) is some(other)
    and other.contents is :diluent
    and other.microliters >= diluent.microliters
}

// The sample ordered this analyte, and this dilution is due.
pub spec fn Worklist.expects(self, vial: Size, dilution: u16) -> Bool {
  @items.get(vial) is some(item)
    and item.is_ordered
    and item.progress.need is not :nothing
    and (item.progress.dilution == dilution
      or item.progress.fallback is some(same) and same == dilution)
}

// If the step is a sample that's drawn for this analyte, it's one that was due.
pub spec fn Worklist.allows(self, analyte: Size, step: Step) -> Bool {
  if step.purpose is :sample and step.analytes.has(analyte) {
    @expects(step.draw.vial, step.dilution)
  }
}

// This is what the entry makes of the worklist `before`.
pub spec fn Worklist.follows(
  self,
  before: Worklist,
  method: Method,
  analyte: Size,
  entry: Entry,
  is_opening_suspect: Bool,
) -> Bool {
  @items.size == before.items.size and every vial, item in @items {
    item.follows(before.items[vial], method, analyte, vial, entry, is_opening_suspect)
  }
}

spec fn Item.follows(
  self,
  was: Item,
  method: Method,
  analyte: Size,
  vial: Size,
  entry: Entry,
  is_opening_suspect: Bool,
) -> Bool {
  if @is_ordered != was.is_ordered { return false }

  is_try = entry.step.purpose is :sample and entry.step.draw.vial == vial
  if is_try and entry.step.analytes.has(analyte) and rules.reading_of(entry, analyte) is not :lost {
    return @confirmed == was.confirmed
      and @progress.comes_from(method, analyte, entry, entry.is_suspect(analyte))
  }

  if entry.step.purpose is not :check(_) {
    return @progress == was.progress and @confirmed == was.confirmed
  }

  if @progress != @confirmed { return false }
  if not rules.is_passing_check(method, analyte, entry) { return @confirmed == was.confirmed }
  is_spoiled = (is_opening_suspect or entry.traces.has(analyte))
    and was.progress.need is :nothing
    and was.confirmed.need is not :nothing
  @confirmed
    == if is_spoiled { Progress { ..was.progress, need: :clean_rerun } } else { was.progress }
}

// This is what a sample needs after this reading of it.
spec fn Progress.comes_from(
  self,
  method: Method,
  analyte: Size,
  entry: Entry,
  is_suspect: Bool,
) -> Bool {
  if rules.calls_for_another_try(method, analyte, entry) {
    return @need is :measurement
      and @dilution == rules.dilution_after(method, analyte, entry)
      and (@fallback is not none) == entry.is_suspect(analyte)
      and if @fallback is some(same) { same == entry.step.dilution }
  }

  @dilution == entry.step.dilution
    and @fallback is none
    and @need == if is_suspect { :clean_rerun } else { :nothing }
}

pub proof fn limit_is_kept(
  was: Worklist,
  now: Worklist,
  before: Journal,
  after: Journal,
  analyte: Size,
  is_opening_suspect: Bool,
) {
  require after.follows(before), was.is_within_limit(after.method)

  spec entry = after.entries[before.entries.size]

  require now.follows(was, after.method, analyte, entry, is_opening_suspect)
  require was.allows(analyte, entry.step)

  claim now.is_within_limit(after.method)
}

// It knows what each sample ordered, and has never had one drawn for anything else.
pub spec fn Worklist.tracks_orders(self, log: Journal, analyte: Size, loaded: [Vial]) -> Bool {
  @knows_who_ordered(loaded, analyte) and rules.is_always_as_ordered(log, analyte, loaded)
}

pub proof fn orders_advance(
  was: Worklist,
  now: Worklist,
  before: Journal,
  after: Journal,
  analyte: Size,
  loaded: [Vial],
  is_opening_suspect: Bool,
) {
  require after.follows(before), was.tracks_orders(before, analyte, loaded)

  spec entry = after.entries[before.entries.size]

  require now.follows(was, after.method, analyte, entry, is_opening_suspect)
  require was.allows(analyte, entry.step)

  claim now.tracks_orders(after, analyte, loaded)
}

// A dilution is only ever due once this analyte has read too high.
pub spec fn Worklist.tracks_dilutions(self, log: Journal, analyte: Size) -> Bool {
  rules.is_diluted_for_itself(log, analyte) and every vial, item in @items {
    (item.progress.is_within_limit(1) and item.confirmed.is_within_limit(1))
      or rules.has_read_too_high(log, analyte, vial, log.entries.size)
  }
}

pub proof fn dilutions_advance(
  was: Worklist,
  now: Worklist,
  before: Journal,
  after: Journal,
  analyte: Size,
  is_opening_suspect: Bool,
) {
  require after.follows(before), was.tracks_dilutions(before, analyte)

  spec entry = after.entries[before.entries.size]

  require now.follows(was, after.method, analyte, entry, is_opening_suspect)
  require was.allows(analyte, entry.step)

  claim now.tracks_dilutions(after, analyte)
}

pub spec fn Worklist.tracks_needs(self, log: Journal, analyte: Size) -> Bool {
  every vial, item in @items {
    item.tracks_confirmed(log, analyte, vial) and item.tracks_progress(log, analyte, vial)
  }
}

// `confirmed` comes from the sample's latest confirmed reading.
spec fn Item.tracks_confirmed(self, log: Journal, analyte: Size, vial: Size) -> Bool {
  (@confirmed == Progress {}
      and every at in 0..log.entries.size { not rules.is_confirmed_try(log, analyte, vial, at) })
    or any at in 0..log.entries.size {
      rules.is_latest_confirmed(log, analyte, vial, at)
        and @confirmed.comes_from(
          log.method,
          analyte,
          log.entries[at],
          not rules.is_trusted(log, analyte, at),
        )
    }
}

// `progress` comes from its latest reading since the last check.
spec fn Item.tracks_progress(self, log: Journal, analyte: Size, vial: Size) -> Bool {
  (@progress == @confirmed
      and every at in 0..log.entries.size { not is_unchecked_try(log, analyte, vial, at) })
    or (@confirmed.need is not :nothing and any at in 0..log.entries.size {
      is_latest_unchecked(log, analyte, vial, at)
        and @progress.comes_from(
          log.method,
          analyte,
          log.entries[at],
          log.entries[at].is_suspect(analyte),
        )
    })
}

spec fn is_unchecked_try(log: Journal, analyte: Size, vial: Size, at: Int) -> Bool {
  rules.is_try_of(log, analyte, vial, at)
    and rules.reading_of(log.entries[at], analyte) is not :lost
    and log.is_unchecked(at)
}

spec fn is_latest_unchecked(log: Journal, analyte: Size, vial: Size, at: Int) -> Bool {
  is_unchecked_try(log, analyte, vial, at)
    and every later in at + 1..log.entries.size { not is_unchecked_try(log, analyte, vial, later) }
}

pub proof fn needs_advance(
  was: Worklist,
  now: Worklist,
  before: Journal,
  after: Journal,
  analyte: Size,
  is_opening_suspect: Bool,
) {
  require after.follows(before), after.settles_batch_of(before, analyte, is_opening_suspect)
  require was.tracks_needs(before, analyte)

  spec entry = after.entries[before.entries.size]

  require now.follows(was, after.method, analyte, entry, is_opening_suspect)
  require was.allows(analyte, entry.step)

  claim now.tracks_needs(after, analyte)

  prove every vial, item in now.items {
    item.tracks_confirmed(after, analyte, vial) and item.tracks_progress(after, analyte, vial)
  } by {
    confirmed_advances(was.items[vial], item, vial, before, after, analyte, is_opening_suspect)
    progress_advances(was.items[vial], item, vial, before, after, analyte, is_opening_suspect)
  }
}

proof fn confirmed_advances(
  was: Item,
  now: Item,
  vial: Size,
  before: Journal,
  after: Journal,
  analyte: Size,
  is_opening_suspect: Bool,
) {
  require after.follows(before), after.settles_batch_of(before, analyte, is_opening_suspect)

  spec entry = after.entries[before.entries.size]

  require was.tracks_confirmed(before, analyte, vial), was.tracks_progress(before, analyte, vial)
  require now.follows(was, after.method, analyte, vial, entry, is_opening_suspect)

  claim now.tracks_confirmed(after, analyte, vial)

  prove every at in 0..after.entries.size {
    rules.is_confirmed_try(after, analyte, vial, at)
      == (rules.is_confirmed_try(before, analyte, vial, at)
        or (rules.is_passing_check(after.method, analyte, entry)
          and is_unchecked_try(before, analyte, vial, at)))
  }
}

proof fn progress_advances(
  was: Item,
  now: Item,
  vial: Size,
  before: Journal,
  after: Journal,
  analyte: Size,
  is_opening_suspect: Bool,
) {
  require after.follows(before), was.tracks_progress(before, analyte, vial)

  spec entry = after.entries[before.entries.size]

  require now.follows(was, after.method, analyte, vial, entry, is_opening_suspect)
  require not rules.is_try_of(after, analyte, vial, before.entries.size)
    or was.progress.need is not :nothing

  claim now.tracks_progress(after, analyte, vial)
}

// Some sample needs a measurement, and has the tries and the volume for it.
pub spec fn Worklist.has_work(
  self,
  method: Method,
  vials: [Vial],
  samples: Samples,
  can_rerun_cleanly: Bool,
) -> Bool {
  @has_work_among(method, vials, samples, can_rerun_cleanly, is_set_aside: false)
    or @has_work_among(method, vials, samples, can_rerun_cleanly, is_set_aside: true)
}

pub spec fn Worklist.has_work_among(
  self,
  method: Method,
  vials: [Vial],
  samples: Samples,
  can_rerun_cleanly: Bool,
  is_set_aside: Bool,
) -> Bool {
  any vial, item in @items {
    samples.has_a_try_left(vial, method)
      and samples.is_set_aside(vial) == is_set_aside
      and item.is_due(method, vials, vial, can_rerun_cleanly)
  }
}

spec fn Item.is_due(
  self,
  method: Method,
  vials: [Vial],
  vial: Size,
  can_rerun_cleanly: Bool,
) -> Bool {
  @is_ordered
    and (@progress.need is :measurement or (@progress.need is :clean_rerun and can_rerun_cleanly))
    and (rules.can_mix(vials, vial, method.dose_microliters, @progress.dilution)
      or (can_rerun_cleanly
        and @progress.fallback is some(same)
        and rules.can_mix(vials, vial, method.dose_microliters, same)))
}

// Between batches, the worklist has work exactly when its analyte does.
pub proof fn work_is_known(
  list: Worklist,
  samples: Samples,
  log: Journal,
  analyte: Size,
  left: [Vial],
) {
  require samples.vial_count() == left.size,
    samples.tracks_tries(log),
    list.tracks_needs(log, analyte)
  require list.knows_who_ordered(left, analyte)
  require rules.unchecked_samples(log.entries) == 0, analyte < log.method.analytes.size

  spec can_rerun_cleanly = rules.can_rerun_cleanly(log, analyte, left)
  claim list.has_work(log.method, left, samples, can_rerun_cleanly)
    == rules.has_work(log, analyte, left)

  journal.all_are_checked(log.entries)
  prove every vial, item in list.items {
    (samples.has_a_try_left(vial, log.method)
        and item.is_due(log.method, left, vial, can_rerun_cleanly))
      == (rules.is_ordered_by(left, vial, analyte)
        and rules.can_do_more_for(log, analyte, left, vial))
  }
}
