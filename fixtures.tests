// A method, a tray and journals for the other tests to start from.

import ./analytes { AnalyteSet }
import ./journal { Journal }
import ./method { Analyte, Method }
import ./step { Point, Purpose, Reading, Step }
import ./tray { Contents, Draw, Vial }

pub const usual_limits = Analyte {
  top_of_range: 1000,
  check_tolerance_percent: 10,
  strong_above: 600,
  clean_within: 5,
}

pub const usual = Method {
  analytes: [usual_limits],
  dose_microliters: 100,
  seconds_per_step: 60,
  samples_between_checks: 2,
  max_rinses: 3,
  dilution_step: 10,
  max_dilution: 100,
  max_tries: 4,
  max_calibrations: 3,
}

pub fn full(contents: Contents) -> Vial { Vial { contents, microliters: 10_000 } }

// On each of these trays the samples come first, so they are vials 0, 1, 2 and so on.
pub fn tray_of(samples: Size) -> List<Vial> {
  List.filled(samples, full(:sample(none))) + [
    full(:standard([1000])),
    full(:standard([0])),
    full(:check([500])),
    full(:rinse),
    full(:diluent),
  ]
}

// These are in ng/L.
pub const lead_limits = Analyte {
  top_of_range: 50_000,
  check_tolerance_percent: 10,
  strong_above: 20_000,
  clean_within: 50,
}

// These are in µg/L.
pub const copper_limits = Analyte {
  top_of_range: 2000,
  check_tolerance_percent: 15,
  strong_above: 1000,
  clean_within: 5,
}

// The method of the C demo, for lead alone.
pub const demo = Method {
  analytes: [lead_limits],
  dose_microliters: 1000,
  seconds_per_step: 180,
  samples_between_checks: 5,
  max_rinses: 3,
  dilution_step: 10,
  max_dilution: 100,
  max_tries: 6,
  max_calibrations: 4,
}

// This tray and the next have plenty of everything.
pub fn demo_tray(samples: Size) -> List<Vial> {
  supplies: List<Contents> = [
    :standard([0]),
    :standard([5000]),
    :standard([50_000]),
    :check([15_000]),
    :rinse,
    :diluent,
  ]
  plenty_of(List.filled(samples, Contents.sample(none)) + supplies)
}

pub const lead = 0
pub const copper = 1
pub const metals = Method { ..demo, analytes: [lead_limits, copper_limits] }

pub fn metals_tray(samples: Size) -> List<Vial> {
  metals_tray_with(List.filled(samples, Contents.sample(none)))
}

pub fn metals_tray_with(samples: [Contents]) -> List<Vial> {
  supplies: List<Contents> = [
    :standard([0, 0]),
    :standard([5000, 200]),
    :standard([50_000, 2000]),
    :check([15_000, 600]),
    :rinse,
    :diluent,
  ]
  plenty_of(samples + supplies)
}

// A sample that's to be tested for just these analytes.
pub fn ordering(analytes: [Int]) -> Contents {
  :sample(AnalyteSet.of(32, analyte => analytes.has(analyte)))
}

fn plenty_of(kinds: [Contents]) -> List<Vial> {
  kinds.map(contents => Vial { contents, microliters: 100_000 })
}

pub type Measurement = (Step, List<Reading>)

fn step_for(purpose: Purpose, vial: Size) -> Step {
  Step { purpose, draw: Draw { vial, microliters: 100 }, analytes: AnalyteSet { bits: 1 } }
}

pub const passed: Measurement = (step_for(:check([500]), 90), [:value(500)])
pub const failed: Measurement = (step_for(:check([500]), 90), [:value(300)])

pub const calibrated: Measurement =
  (step_for(:standard(Point { known: [1000], is_first: true, is_last: true }), 91), [:value(1000)])

pub fn rinse(reading: Reading) -> Measurement { (step_for(:rinse, 92), [reading]) }

pub fn sample(vial: Size, reading: Reading) -> Measurement { (step_for(:sample, vial), [reading]) }

// A measurement of lead and copper, which is for both.
pub fn of_metals(purpose: Purpose, of_lead: Reading, of_copper: Reading) -> Measurement {
  (Step { ..step_for(purpose, 0), analytes: AnalyteSet { bits: 3 } }, [of_lead, of_copper])
}

pub fn journal_of(measurements: [Measurement], method: Method = usual) -> Journal {
  var log = Journal(method)
  for (step, readings) in measurements { log.record(step, readings) }
  log
}
