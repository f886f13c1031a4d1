// The lab's settings for a run, and the tests that they and the tray must pass before it starts.

import ./rules
import ./tray { Concentration, Vial }

pub data Method {
  // What one measurement uses. At least 1.
  dose_microliters: u32,
  // The longest that any one step takes. At least 1.
  seconds_per_step: u32,
  // The highest reading that can be trusted. At least 1, and no more than the highest standard.
  top_of_range: Concentration,
  // How far a check may read from its known concentration and still pass. Under 100.
  check_tolerance_percent: u8,
  // The most sample measurements between two checks. At least 1.
  samples_between_checks: u32,
  // A reading above this may leave traces. From 0 to `top_of_range`.
  strong_above: Concentration,
  // A rinse that reads this close to zero shows that the traces are gone, and a sample that reads
  // further below zero is too low to trust. From 0 to `strong_above`.
  clean_within: Concentration,
  // The most rinses in a row. At least 1. No sample is started without time for this many.
  max_rinses: u32,
  // Each time a sample reads too high, it's diluted this many times more. At least 2.
  dilution_step: u16,
  // No sample is diluted more than this. At least 1, which turns dilution off.
  max_dilution: u16,
  // The most times that one sample is measured, counting its dilutions. At least 1.
  max_tries: u32,
  // The most calibrations in the run, counting the first. At least 1.
  max_calibrations: u32,
}

// Each of these names a field of Method.
pub type Setting =
  | dose_microliters
  | seconds_per_step
  | top_of_range
  | check_tolerance_percent
  | samples_between_checks
  | strong_above
  | clean_within
  | max_rinses
  | dilution_step
  | max_dilution
  | max_tries
  | max_calibrations

// Why a run can't start.
pub type SetupError =
  | bad_setting(Setting)
  // No standard is as high as `top_of_range`.
  | range_not_covered
  | no_check_vial
  | no_rinse_vial
  // This vial is a standard below zero, or a check that isn't from 1 to `top_of_range`.
  | bad_concentration(Size)

pub fn Method.bad_setting(self) -> Setting? {
  if @dose_microliters == 0 { return :dose_microliters }
  if @seconds_per_step == 0 { return :seconds_per_step }
  if @top_of_range < 1 { return :top_of_range }

  // At 100%, a dead detector that reads zero would pass its checks.
  if @check_tolerance_percent >= 100 { return :check_tolerance_percent }
  if @samples_between_checks == 0 { return :samples_between_checks }
  if not 0 <= @strong_above <= @top_of_range { return :strong_above }
  if not 0 <= @clean_within <= @strong_above { return :clean_within }
  if @max_rinses == 0 { return :max_rinses }
  if @dilution_step < 2 { return :dilution_step }
  if @max_dilution == 0 { return :max_dilution }
  if @max_tries == 0 { return :max_tries }
  if @max_calibrations == 0 { return :max_calibrations }
  none
}

pub fn Method.setup_error(self, vials: [Vial]) -> SetupError? {
  if @bad_setting() is some(setting) { return :bad_setting(setting) }
  if vials.find_where(vial => @has_bad_concentration(vial)) is some(position) {
    return :bad_concentration(position)
  }

  if not vials.any(vial => vial.contents is :standard(known) and known >= @top_of_range) {
    return :range_not_covered
  }

  if not vials.any(vial => vial.contents is :check(_)) { return :no_check_vial }
  if not vials.any(vial => vial.contents is :rinse) { return :no_rinse_vial }
  none
}

fn Method.has_bad_concentration(self, vial: Vial) -> Bool {
  match vial.contents {
    :standard(known) => known < 0
    :check(known) => not 1 <= known <= @top_of_range
    :empty | :sample | :rinse | :diluent => false
  }
}

// The dilution that's one step before this one. The last step may have been cut short, so this
// counts up from an undiluted sample, which has none before it and stays at 1.
pub fn Method.dilution_before(self, dilution: u16) -> u16 {
  proved require @dilution_step >= 2
  claim result == rules.dilution_before(self, dilution)

  var before: u16 = 1
  while Int(before) * @dilution_step < dilution {
    invariant rules.dilution_before(self, dilution)
      == before * rules.dilution_before(self, Int(dilution).ceil_div(before))
    decreases Int(dilution) - before

    proof divides_in_two_steps(dilution, before, @dilution_step)
    before *= @dilution_step
  }

  before
}

proof fn divides_in_two_steps(whole: Int, first: Int, second: Int) {
  require whole >= 0, first >= 1, second >= 1
  claim whole.ceil_div(first).ceil_div(second) == whole.ceil_div(first * second)
  claim (whole.ceil_div(first) <= second) == (whole <= first * second)
}
