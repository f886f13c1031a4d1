// What the samples' tries say about the journal.

part of samples

pub spec fn Samples.is_new(self) -> Bool {
  @residue is none and every sample in @by_vial { sample.tries == 0 }
}

// Only rinses have come since the latest sample.
pub spec fn Samples.has_residue(self) -> Bool { @residue is not none }

pub spec fn Samples.has_a_try_left(self, vial: Size, method: Method) -> Bool {
  @by_vial.get(vial) is some(sample) and sample.tries < method.max_tries
}

pub spec fn Samples.is_set_aside(self, vial: Size) -> Bool {
  @by_vial.get(vial) is some(sample) and sample.is_set_aside
}

// This is what the entry makes of `was`, apart from setting a sample aside.
pub spec fn Samples.follows(self, was: Samples, entry: Entry) -> Bool {
  purpose = entry.step.purpose
  @by_vial.size == was.by_vial.size
    and @has_residue() == (purpose is :sample or (purpose is :rinse and was.has_residue()))
    and every vial, sample in @by_vial {
      is_try = purpose is :sample and entry.step.draw.vial == vial
      sample.tries == was.by_vial[vial].tries + if is_try { 1 } else { 0 }
    }
}

// Every draw counts, whichever analytes it was for.
pub spec fn Samples.tracks_tries(self, log: Journal) -> Bool {
  every vial, sample in @by_vial { sample.tries == rules.tries_of(log.entries, vial) }
}

pub proof fn tries_advance(was: Samples, now: Samples, before: Journal, after: Journal) {
  require after.follows(before), was.tracks_tries(before)

  spec entry = after.entries[before.entries.size]

  require now.follows(was, entry)

  claim now.tracks_tries(after)
}
