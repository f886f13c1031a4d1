// What the worklist says about the journal.

part of worklist

// It has each of the tray's samples, with the number of times that it has been measured.
pub spec fn Worklist.tracks_tries(self, log: Journal, loaded: [Vial]) -> Bool {
  (every vial: Size {
    @samples.has(vial) == (vial < loaded.size and loaded[vial].contents is :sample)
  })
    and every vial, sample in @samples {
      sample.tries == rules.tries_of(log.entries, vial)
        and sample.progress.dilution <= log.method.max_dilution
        and sample.confirmed.dilution <= log.method.max_dilution
    }
}

// The step measures a sample that has a try left, at the dilution that's due.
pub spec fn Worklist.expects(self, method: Method, step: Step) -> Bool {
  @samples.get(step.draw.vial) is some(sample)
    and sample.tries < method.max_tries
    and sample.progress.dilution == step.dilution
}

// This is what the entry makes of the worklist `before`, apart from setting a sample aside.
pub spec fn Worklist.follows(self, before: Worklist, method: Method, entry: Entry) -> Bool {
  every vial: Size {
    @samples.has(vial) == before.samples.has(vial)
      and if before.samples.get(vial) is some(was) and @samples.get(vial) is some(sample) {
        sample.follows(was, method, vial, entry)
      }
  }
}

spec fn Sample.follows(self, was: Sample, method: Method, vial: Size, entry: Entry) -> Bool {
  @tries == was.tries + (if entry.step.measures_sample(vial) { 1 } else { 0 })
    and if max(was.progress.dilution, was.confirmed.dilution) <= method.max_dilution {
      max(@progress.dilution, @confirmed.dilution) <= method.max_dilution
    }
}

pub proof fn tries_advance(
  was: Worklist,
  now: Worklist,
  before: Journal,
  after: Journal,
  loaded: [Vial],
) {
  require after.follows(before), now.follows(was, after.method, after.entries[before.entries.size])
  require was.tracks_tries(before, loaded)
  claim now.tracks_tries(after, loaded)
}
