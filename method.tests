import ./fixtures { copper, copper_limits, full, lead, lead_limits, metals, metals_tray }
import ./fixtures { metals_tray_with, ordering, tray_of, usual, usual_limits }

expect usual.setup_error(tray_of(3)) is none
expect usual.setup_error(tray_of(0)) is none
expect metals.setup_error(metals_tray(2)) is none

test "a setting that makes no sense is named" {
  (method, setting) = each(
    (Method { ..usual, dose_microliters: 0 }, Setting.dose_microliters),
    (Method { ..usual, seconds_per_step: 0 }, Setting.seconds_per_step),
    (Method { ..usual, samples_between_checks: 0 }, Setting.samples_between_checks),
    (Method { ..usual, max_rinses: 0 }, Setting.max_rinses),
    (Method { ..usual, dilution_step: 1 }, Setting.dilution_step),
    (Method { ..usual, max_dilution: 0 }, Setting.max_dilution),
    (Method { ..usual, max_tries: 0 }, Setting.max_tries),
    (Method { ..usual, max_calibrations: 0 }, Setting.max_calibrations),
  )

  expect method.setup_error(tray_of(1)) == :bad_setting(BadSetting { setting })
}

test "an analyte's setting that makes no sense is named, along with the analyte" {
  (limits, setting) = each(
    (Analyte { ..usual_limits, top_of_range: 0 }, Setting.top_of_range),
    (Analyte { ..usual_limits, check_tolerance_percent: 100 }, Setting.check_tolerance_percent),
    (Analyte { ..usual_limits, strong_above: 1001 }, Setting.strong_above),
    (Analyte { ..usual_limits, clean_within: 601 }, Setting.clean_within),
    (Analyte { ..usual_limits, clean_within: -1 }, Setting.clean_within),
  )

  expect Method { ..usual, analytes: [limits] }.setup_error(tray_of(1))
    == :bad_setting(BadSetting { setting, analyte: 0 })
  expect Method { ..metals, analytes: [lead_limits, limits] }.setup_error(metals_tray(1))
    == :bad_setting(BadSetting { setting, analyte: 1 })
}

fn setup_error_with(analytes: Size) -> SetupError? {
  known = List.filled(analytes, i32(2000))
  Method { ..metals, analytes: List.filled(analytes, copper_limits) }.setup_error([
    full(:standard(known)),
    full(:check(known)),
    full(:rinse),
  ])
}

test "a run follows 1 to 32 analytes" {
  expect setup_error_with(each(1, 32)) is none
  expect setup_error_with(each(0, 33)) == :wrong_analyte_count
}

test "a tray needs a check, a rinse, and a standard that reaches the top of the range" {
  expect usual.setup_error([]) == :range_not_covered(0)
  expect usual.setup_error([full(:standard([999])), full(:check([500]))]) == :range_not_covered(0)
  expect usual.setup_error([full(:standard([1000]))]) == :no_check_vial
  expect usual.setup_error([full(:standard([1000])), full(:check([500]))]) == :no_rinse_vial
}

test "an analyte whose range isn't covered is named" {
  var vials = metals_tray(0)
  vials[2].contents = :standard([50_000, 1999])
  expect metals.setup_error(vials) == :range_not_covered(copper)
}

test "a known solution with an impossible concentration is named" {
  vial = each(full(:standard([-1])), full(:check([0])), full(:check([1001])))
  expect usual.setup_error(tray_of(1) + [vial])
    == :bad_concentration(BadConcentration { vial: tray_of(1).size, analyte: 0 })
}

test "the analyte that a concentration is impossible for is named" {
  (vial, analyte) = each(
    (full(:check([50_001, 600])), lead),
    (full(:check([15_000, 2001])), copper),
    (full(:standard([0, -1])), copper),
  )

  expect metals.setup_error([vial] + metals_tray(1))
    == :bad_concentration(BadConcentration { vial: 0, analyte })
}

test "a known solution gives one concentration for each analyte" {
  vial = each(full(:check([15_000])), full(:check([1, 1, 1])), full(:standard([])))
  expect metals.setup_error(metals_tray(0) + [vial]) == :wrong_concentration_count(6)
}

test "no standard is stronger than another in one analyte and weaker in a second" {
  var vials = metals_tray(0)
  (vials[1].contents, vials[2].contents) = (:standard([5000, 2000]), :standard([50_000, 200]))
  expect metals.setup_error(vials) == :crossed_standards(1, 2)

  // They may be equally strong in either.
  vials[2].contents = :standard([50_000, 2000])
  expect metals.setup_error(vials) is none
}

fn setup_error_ordering(analytes: [Int]) -> SetupError? {
  metals.setup_error(metals_tray_with([ordering([lead]), ordering(analytes)]))
}

test "an order may have any of the run's analytes" {
  expect setup_error_ordering([copper]) is none and setup_error_ordering([lead, copper]) is none
}

test "an empty order is refused, and its vial is named" {
  expect setup_error_ordering([]) == :empty_order(1)
}

test "an order for an analyte that the run doesn't follow is refused, and both are named" {
  analyte = each(2, 31)
  expect setup_error_ordering([lead, analyte])
    == :unknown_analyte(UnknownAnalyte { vial: 1, analyte })
  expect setup_error_ordering([analyte]) == :unknown_analyte(UnknownAnalyte { vial: 1, analyte })
}

test "the dilution before another is the step that it was reached from" {
  expect [1, 2, 10, 11, 25, 100, 101].map(dilution => usual.dilution_before(u16(dilution)))
    == [1, 1, 1, 10, 10, 10, 100]
  expect Method { ..usual, dilution_step: 2 }.dilution_before(65_535) == 32_768
  expect Method { ..usual, dilution_step: 65_534 }.dilution_before(65_535) == 65_534
}
