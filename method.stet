// The lab's settings for a run, and the tests that they and the tray must pass before it starts.

import ./analytes { max_analytes }
import ./rules
import ./tray { Concentration, Contents, Vial }

// The settings for one of the things that a run measures, such as lead. Its concentrations are in a
// unit of its own.
pub data Analyte {
  // The highest reading that can be trusted. At least 1, and no more than the highest standard.
  top_of_range: Concentration,
  // How far a check may read from its known concentration and still pass. Under 100.
  check_tolerance_percent: u8,
  // A reading above this may leave traces. From 0 to `top_of_range`.
  strong_above: Concentration,
  // A rinse that reads this close to zero shows that the traces are gone. A sample that reads
  // further below zero is too low to trust, and may leave traces. A rinse that reads more than
  // twice as far below zero fails the next check. From 0 to `strong_above`.
  clean_within: Concentration,
}

pub data Method {
  // From 1 to `max_analytes`. Each is known by its position here.
  analytes: List<Analyte>,
  // What one measurement uses. At least 1.
  dose_microliters: u32,
  // The longest that any one step takes. At least 1.
  seconds_per_step: u32,
  // The most sample measurements between two checks. At least 1.
  samples_between_checks: u32,
  // The most rinses in a row. At least 1. No sample is started without time for this many.
  max_rinses: u32,
  // Each time a sample reads too high, it's diluted this many times more. At least 2.
  dilution_step: u16,
  // No sample is diluted more than this. At least 1, which turns dilution off.
  max_dilution: u16,
  // The most times that one sample is measured, counting its dilutions. At least 1.
  max_tries: u32,
  // The most calibrations in the run, counting the first. At least 1.
  max_calibrations: u32,
}

// Each of these names a field of Method or of Analyte.
pub type Setting =
  | dose_microliters
  | seconds_per_step
  | top_of_range
  | check_tolerance_percent
  | samples_between_checks
  | strong_above
  | clean_within
  | max_rinses
  | dilution_step
  | max_dilution
  | max_tries
  | max_calibrations

// `analyte` is none for a setting that they all share.
pub data BadSetting { setting: Setting, analyte: Size? = none }

pub data BadConcentration { vial: Size, analyte: Size }

pub data UnknownAnalyte { vial: Size, analyte: Size }

// Why a run can't start.
pub type SetupError =
  | bad_setting(BadSetting)
  // No standard is as high as this analyte's `top_of_range`.
  | range_not_covered(Size)
  | no_check_vial
  | no_rinse_vial
  // The vial is a standard below zero, or a check that isn't from 1 to `top_of_range`.
  | bad_concentration(BadConcentration)
  // There are no analytes, or more than `max_analytes`.
  | wrong_analyte_count
  // This vial is a standard or a check that doesn't give one concentration for each analyte.
  | wrong_concentration_count(Size)
  // Each of these two standard vials is the stronger in some analyte, so neither can go first.
  | crossed_standards(Size, Size)
  // This vial is a sample whose order has no analytes in it.
  | empty_order(Size)
  // The vial is a sample whose order names an analyte that the method doesn't have.
  | unknown_analyte(UnknownAnalyte)

pub fn Method.setup_error(self, vials: [Vial]) -> SetupError? {
  claim (result is none) == (rules.is_sound_method(self) and rules.is_sound_tray(self, vials))

  if not 1 <= @analytes.size <= max_analytes { return :wrong_analyte_count }
  if @bad_setting() is some(bad) { return :bad_setting(bad) }
  if vials.find_where(vial => @has_wrong_count(vial.contents)) is some(vial) {
    return :wrong_concentration_count(vial)
  }

  if @bad_concentration(vials) is some(bad) { return :bad_concentration(bad) }
  if @uncovered_analyte(vials) is some(analyte) { return :range_not_covered(analyte) }
  if @crossed_standards(vials) is some((first, second)) { return :crossed_standards(first, second) }
  if not vials.any(vial => vial.contents is :check(_)) { return :no_check_vial }
  if not vials.any(vial => vial.contents is :rinse) { return :no_rinse_vial }
  @bad_order(vials)
}

fn Method.bad_setting(self) -> BadSetting? {
  for analyte, limits in @analytes {
    setting = @bad_setting_with(limits) else continue
    is_its_own = setting is :top_of_range | :check_tolerance_percent | :strong_above | :clean_within
    return BadSetting { setting, analyte: if is_its_own { analyte } else { none } }
  }

  none
}

fn Method.bad_setting_with(self, limits: Analyte) -> Setting? {
  if @dose_microliters == 0 { return :dose_microliters }
  if @seconds_per_step == 0 { return :seconds_per_step }
  if limits.top_of_range < 1 { return :top_of_range }

  // At 100%, a dead detector that reads zero would pass its checks.
  if limits.check_tolerance_percent >= 100 { return :check_tolerance_percent }
  if @samples_between_checks == 0 { return :samples_between_checks }
  if not 0 <= limits.strong_above <= limits.top_of_range { return :strong_above }
  if not 0 <= limits.clean_within <= limits.strong_above { return :clean_within }
  if @max_rinses == 0 { return :max_rinses }
  if @dilution_step < 2 { return :dilution_step }
  if @max_dilution == 0 { return :max_dilution }
  if @max_tries == 0 { return :max_tries }
  if @max_calibrations == 0 { return :max_calibrations }
  none
}

fn Method.has_wrong_count(self, contents: Contents) -> Bool {
  contents is :standard(known) | :check(known) and known.size != @analytes.size
}

fn Method.bad_concentration(self, vials: [Vial]) -> BadConcentration? {
  proved require rules.has_every_concentration(self, vials)
  claim (result is none) == rules.has_possible_concentrations(self, vials)

  for vial, held in vials {
    for analyte, limits in @analytes {
      is_bad = match held.contents {
        :standard(known) => known[analyte] < 0
        :check(known) => not 1 <= known[analyte] <= limits.top_of_range
        :empty | :sample(_) | :rinse | :diluent => false
      }

      if is_bad { return BadConcentration { vial, analyte } }
    }
  }

  none
}

fn Method.uncovered_analyte(self, vials: [Vial]) -> Size? {
  proved require rules.has_every_concentration(self, vials)
  claim (result is none) == rules.covers_every_range(self, vials)

  for analyte, limits in @analytes {
    top = limits.top_of_range
    if not vials.any(vial => vial.contents is :standard(known) and known[analyte] >= top) {
      return analyte
    }
  }

  none
}

fn Method.crossed_standards(self, vials: [Vial]) -> (Size, Size)? {
  proved require rules.has_every_concentration(self, vials)
  claim (result is none) == rules.has_no_crossed_standards(vials)

  for second, vial in vials {
    :standard(known) = vial.contents else continue
    first = vials[..second].find_where(earlier => {
      earlier.contents is :standard(other) and exceeds(known, other) and exceeds(other, known)
    })

    if first is some(found) { return (found, second) }
  }

  none
}

fn Method.bad_order(self, vials: [Vial]) -> SetupError? {
  claim (result is none) == rules.has_possible_orders(self, vials)

  for vial, held in vials {
    :sample(some(order)) = held.contents else continue
    if order.is_empty() { return :empty_order(vial) }
    for analyte in @analytes.size..max_analytes {
      if order.has(analyte) { return :unknown_analyte(UnknownAnalyte { vial, analyte }) }
    }
  }

  none
}

// One standard is stronger than the other in some analyte.
fn exceeds(one: [Concentration], other: [Concentration]) -> Bool {
  proved require one.size == other.size
  claim result == not rules.is_no_stronger(one, other)

  any analyte in 0..one.size { one[analyte] > other[analyte] }
}

// The dilution that's one step before this one. The last step may have been cut short, so this
// counts up from an undiluted sample, which has none before it and stays at 1.
pub fn Method.dilution_before(self, dilution: u16) -> u16 {
  proved require @dilution_step >= 2
  claim result == rules.dilution_before(self, dilution)

  var before: u16 = 1
  while Int(before) * @dilution_step < dilution {
    invariant rules.dilution_before(self, dilution)
      == before * rules.dilution_before(self, Int(dilution).ceil_div(before))
    decreases Int(dilution) - before

    proof divides_in_two_steps(dilution, before, @dilution_step)
    before *= @dilution_step
  }

  before
}

proof fn divides_in_two_steps(whole: Int, first: Int, second: Int) {
  require whole >= 0, first >= 1, second >= 1
  claim whole.ceil_div(first).ceil_div(second) == whole.ceil_div(first * second)
  claim (whole.ceil_div(first) <= second) == (whole <= first * second)
}
