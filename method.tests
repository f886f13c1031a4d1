import ./fixtures { full, tray_of, usual }

expect usual.setup_error(tray_of(3)) is none
expect usual.setup_error(tray_of(0)) is none

test "a setting that makes no sense is named" {
  (method, setting) = each(
    (Method { ..usual, dose_microliters: 0 }, Setting.dose_microliters),
    (Method { ..usual, seconds_per_step: 0 }, Setting.seconds_per_step),
    (Method { ..usual, top_of_range: 0 }, Setting.top_of_range),
    (Method { ..usual, check_tolerance_percent: 100 }, Setting.check_tolerance_percent),
    (Method { ..usual, samples_between_checks: 0 }, Setting.samples_between_checks),
    (Method { ..usual, strong_above: 1001 }, Setting.strong_above),
    (Method { ..usual, clean_within: 601 }, Setting.clean_within),
    (Method { ..usual, clean_within: -1 }, Setting.clean_within),
    (Method { ..usual, max_rinses: 0 }, Setting.max_rinses),
    (Method { ..usual, dilution_step: 1 }, Setting.dilution_step),
    (Method { ..usual, max_dilution: 0 }, Setting.max_dilution),
    (Method { ..usual, max_tries: 0 }, Setting.max_tries),
    (Method { ..usual, max_calibrations: 0 }, Setting.max_calibrations),
  )

  expect method.setup_error(tray_of(1)) == :bad_setting(setting)
}

test "a tray needs a check, a rinse, and a standard that reaches the top of the range" {
  expect usual.setup_error([]) == :range_not_covered
  expect usual.setup_error([full(:standard(999)), full(:check(500))]) == :range_not_covered
  expect usual.setup_error([full(:standard(1000))]) == :no_check_vial
  expect usual.setup_error([full(:standard(1000)), full(:check(500))]) == :no_rinse_vial
}

test "a known solution with an impossible concentration is named" {
  vial = each(full(:standard(-1)), full(:check(0)), full(:check(1001)))
  expect usual.setup_error(tray_of(1) + [vial]) == :bad_concentration(tray_of(1).size)
}

test "the dilution before another is the step that it was reached from" {
  expect [1, 2, 10, 11, 25, 100, 101].map(dilution => usual.dilution_before(u16(dilution)))
    == [1, 1, 1, 10, 10, 10, 100]
  expect Method { ..usual, dilution_step: 2 }.dilution_before(65_535) == 32_768
  expect Method { ..usual, dilution_step: 65_534 }.dilution_before(65_535) == 65_534
}
