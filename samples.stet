// What belongs to a sample itself, whichever analytes it's drawn for: its tries, and whether it has
// to wait for the others.

part proofs/samples

import ./analytes { AnalyteSet }
import ./journal { Entry, Journal, leaves_traces }
import ./method { Method }
import ./rules

type Sample {
  tries: Int = 0,
  // Its traces of some analyte have outlasted the rinses.
  is_set_aside: Bool = false,
}

// The analytes that a sample left traces of, which no rinse is yet known to have cleared.
type Residue { vial: Size, analytes: AnalyteSet }

pub type Samples {
  // One for every vial, so that a sample is found by its position on the tray.
  by_vial: List<Sample>,
  // That of the latest sample, until the rinses after it are over.
  residue: Residue? = none,
}
  claim if @residue is some(left) { left.vial < @by_vial.size }

pub fn Samples.new(vial_count: Size) -> Samples {
  claim result.is_new() and result.vial_count() == vial_count

  Samples { by_vial: List.filled(vial_count, Sample {}) }
}

pub fn Samples.vial_count(self) -> Size { @by_vial.size }

// The sample has a try left, and is among those that were set aside, or else among the others.
pub fn Samples.is_in_line(self, vial: Size, method: Method, is_set_aside: Bool) -> Bool {
  proved require vial < @vial_count()

  sample = @by_vial[vial]
  sample.is_set_aside == is_set_aside and sample.tries < method.max_tries
}

// The latest sample, if it left some of the traces that can't be rinsed away now.
pub fn Samples.outlasting(self, stays_dirty: AnalyteSet) -> Size? {
  residue = try @residue
  if residue.analytes.within(stays_dirty).is_empty() { none } else { residue.vial }
}

pub fn Samples.observe(edit self, method: Method, entry: Entry, followed: AnalyteSet) {
  proved require rules.is_sound_method(method) and rules.has_every_reading(method, entry)
  proved require entry.step.purpose is not :sample or @has_a_try_left(entry.step.draw.vial, method)
  claim never panics
  claim @follows(old self, entry)

  @follow_residue(entry)
  if entry.step.purpose is not :sample { return }

  vial = entry.step.draw.vial
  @by_vial[vial].tries += 1
  traces = AnalyteSet.of(method.analytes.size, analyte => leaves_traces(method, analyte, entry))
  @residue = Residue { vial, analytes: traces.within(followed) }
}

// A sample is set aside if its traces are still there at the first step that isn't a rinse.
fn Samples.follow_residue(edit self, entry: Entry) {
  Residue { vial, analytes } = @residue else return
  uncleared = analytes.within(entry.traces)
  if entry.step.purpose is :rinse {
    @residue = Residue { vial, analytes: uncleared }
  } else {
    if not uncleared.is_empty() { @by_vial[vial].is_set_aside = true }
    @residue = none
  }
}
