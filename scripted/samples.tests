// What a sample is drawn for next, when its reading is lost, too high or too low to trust.

import ../director { Run }
import ../fixtures { demo, demo_tray, lead, metals, metals_tray, tray_of, usual }
import ../method { Method }
import ../release { Result }
import ../tray { Contents, Draw, Vial }
import ./script { play, start, usual_start, verdicts, volume_left, with_volume }

test "one draw gives a result for each analyte" {
  var run = Run(metals, metals_tray(2))
  expect play(edit run, "A 300/120, B 4200/80") == "{start} A B check"
  expect verdicts(run) == "300/120, 4200/80"
}

// Lost readings

test "a sample that's never read uses up its tries, and the others go on" {
  var run = Run(Method { ..usual, max_tries: 2 }, tray_of(2))
  expect play(edit run, "A lost, A lost") == "{usual_start} A rinse A rinse check B check"
  expect verdicts(run) == "reading_lost, 20"
}

test "a lost reading is made again for that analyte alone" {
  var run = Run(metals, metals_tray(2))
  expect play(edit run, "A 300/lost, A:Cu 999/120") == "{start} A rinse A:Cu B check"
  expect verdicts(run) == "300/120, 20/10"
}

// Readings that are too high

test "a sample that reads too high is diluted until it's in range" {
  var run = Run(usual, tray_of(1))
  expect play(edit run, "A saturated, A/10 1001, A/100 102")
    == "{usual_start} A rinse A/10 rinse check A/100 rinse check"
  expect verdicts(run) == "10200"
  expect volume_left(run, "A") == 10_000 - 100 - 10 - 1
  expect volume_left(run, "diluent") == 10_000 - 90 - 99
}

test "a dilution that doesn't divide the dose is still exact" {
  var run = Run(Method { ..usual, dilution_step: 3 }, tray_of(1))
  _ = play(edit run, "A saturated")
  diluted = run.journal()[6].step
  expect diluted.draw.microliters == 34 and diluted.diluent?.microliters == 68
}

test "dilution stops at the method's limit" {
  var run = Run(Method { ..usual, max_dilution: 25 }, tray_of(1))
  expect play(edit run, "A saturated, A/10 saturated, A/25 1001")
    == "{usual_start} A rinse A/10 rinse check A/25 rinse check"
  expect verdicts(run) == "above_range"
}

test "without enough diluent, a high sample has no result and the others go on" {
  var run = Run(usual, with_volume(tray_of(2), "diluent", 89))
  expect play(edit run, "A 1001") == "{usual_start} A rinse B check"
  expect verdicts(run) == "above_range, 20"
}

// The first diluent vial is just short of the 900 µL that a dilution takes. The spare is vial 7.
fn tray_with_spare_diluent(microliters: u32) -> List<Vial> {
  with_volume(demo_tray(1), "diluent", 899) + [Vial { contents: :diluent, microliters }]
}

test "diluent comes from the first vial that has enough, and may empty it" {
  var run = Run(demo, tray_with_spare_diluent(900))
  expect play(edit run, "A 60000, A/10 6000") == "{start} A rinse A/10 rinse check"
  diluted = run.journal()[7].step
  expect diluted.draw.microliters == 100 and diluted.diluent == Draw { vial: 7, microliters: 900 }
  expect verdicts(run) == "60000"
}

test "a draw of diluent is never split between two vials" {
  var run = Run(demo, tray_with_spare_diluent(899))
  expect play(edit run, "A 60000") == "{start} A rinse check"
  expect verdicts(run) == "above_range"
}

test "with dilution turned off, the top of the range is released and nothing above it" {
  var run = Run(Method { ..demo, max_dilution: 1 }, demo_tray(2))
  expect play(edit run, "A 50001, B 50000") == "{start} A rinse B rinse check"
  expect verdicts(run) == "above_range, 50000" and volume_left(run, "diluent") == 100_000
}

test "the largest dose and dilution ask for no more than a vial holds" {
  most = u32.max_value()
  method = Method { ..usual, dose_microliters: most, dilution_step: 65_534, max_dilution: 65_535 }
  kinds: List<Contents> = [
    :standard([1000]),
    :diluent,
    :rinse,
    :rinse,
    :check([500]),
    :check([500]),
    :sample(none),
  ]
  var run = Run(method, kinds.map(contents => Vial { contents, microliters: most }))
  expect play(edit run, "A saturated") == "std1000 rinse check A rinse check"
  expect verdicts(run) == "above_range"
}

test "a failed check undoes the dilutions that its batch asked for, and no earlier ones" {
  var run = Run(usual, tray_of(2))
  expect play(edit run, "B saturated, check 500, B/10 saturated, check 400")
    == "{usual_start} A B rinse check B/10 rinse B/100 rinse check {usual_start} B/10 rinse check"
  expect verdicts(run) == "20, 2000"
}

const one_rinse = Method { ..usual, max_rinses: 1, samples_between_checks: 10 }

test "a sample that traces may have pushed too high is rerun, if it can't be diluted" {
  var run = Run(one_rinse, with_volume(tray_of(2), "diluent", 0))
  expect play(edit run, "A 900, rinse 50, B {each("saturated", "1001")}")
    == "{usual_start} A rinse B rinse B check"
  expect verdicts(run) == "900, 20"
}

test "a dilution that traces may have pushed too high is rerun, if the next can't be made" {
  var run = Run(one_rinse, with_volume(tray_of(1), "diluent", 180))
  expect play(edit run, "A saturated, rinse 50, rinse 50, A/10 saturated")
    == "{usual_start} A rinse check rinse A/10 rinse check A/10 rinse check"
  expect verdicts(run) == "2000"
}

// Analytes that need different dilutions

test "diluting for copper doesn't blur the lead, whatever that then reads" {
  var run = Run(metals, metals_tray(1))
  expect play(edit run, "A 300/5000, A/10:Cu {each("41", "saturated")}/510")
    == "{start} A rinse A/10:Cu rinse check"
  expect verdicts(run) == "300/5100"
  expect run.outcome(0, lead) is some(:released(Result { dilution: 1, .. }))
}

const parting_ways = "A saturated/5000, A/10 saturated/3, A:Cu saturated/1900"

test "analytes that need different dilutions get them in turn, the least first" {
  var run = Run(metals, metals_tray(1))
  expect play(edit run, "{parting_ways}, A/100:Pb 36000/19")
    == "{start} A rinse A/10 rinse A:Cu rinse A/100:Pb rinse check"
  expect verdicts(run) == "3600000/1900"
}

test "the analytes share a sample's tries" {
  var run = Run(Method { ..metals, max_tries: 3 }, metals_tray(1))
  expect play(edit run, parting_ways) == "{start} A rinse A/10 rinse A:Cu rinse check"
  expect verdicts(run) == "above_range/1900"
}

test "a dilution that can't be made doesn't hold up a greater one that can" {
  var run = Run(metals, with_volume(metals_tray(1), "A", 1999))
  expect play(edit run, "A saturated/lost, A/10:Pb 8300/12")
    == "{start} A rinse A/10:Pb rinse check"
  expect verdicts(run) == "83000/reading_lost"
}

// Readings that are too low to trust

const contradicted = "A saturated, A/10 3"

test "a dilution that contradicts the reading before it is taken back a step" {
  var run = Run(demo, demo_tray(1))
  expect play(edit run, "{contradicted}, A saturated, A/10 8300")
    == "{start} A rinse A/10 rinse A rinse A/10 rinse check"
  expect verdicts(run) == "83000"
}

test "a sample whose last try was too low a dilution has no result" {
  var run = Run(Method { ..demo, max_tries: 2 }, demo_tray(1))
  expect play(edit run, contradicted) == "{start} A rinse A/10 rinse check"
  expect verdicts(run) == "too_low_to_trust"
}

test "a sample that only traces made high is measured undiluted again" {
  var run = Run(demo, demo_tray(2))
  expect play(edit run, "A 45000, rinse 900, rinse 900, rinse 900, B 60000, B/10 46, B 300")
    == "{start} A rinse rinse rinse B rinse B/10 rinse B check"
  expect verdicts(run) == "45000, 300"
}

test "a diluted result of exactly half the range is trusted, and no less" {
  var half = Run(demo, demo_tray(1)), less = Run(demo, demo_tray(1))
  expect play(edit half, "A 50001, A/10 2500") == "{start} A rinse A/10 rinse check"
  expect verdicts(half) == "25000"
  expect play(edit less, "A 50001, A/10 2499, A 24990")
    == "{start} A rinse A/10 rinse A rinse check"
  expect verdicts(less) == "24990"
  expect less.outcome(0, lead) is some(:released(Result { dilution: 1, .. }))
}

test "a dilution that was cut short is judged by the one before it, and goes back to that" {
  method = Method { ..demo, max_dilution: 25 }
  high = "A saturated, A/10 saturated"
  var half = Run(method, demo_tray(1)), less = Run(method, demo_tray(1))
  expect play(edit half, "{high}, A/25 10000") == "{start} A rinse A/10 rinse A/25 rinse check"
  expect verdicts(half) == "250000"
  expect play(edit less, "{high}, A/25 9999, A/10 30000")
    == "{start} A rinse A/10 rinse A/25 rinse A/10 rinse check"
  expect verdicts(less) == "300000"
}

test "a failed check undoes a step back" {
  var run = Run(Method { ..demo, samples_between_checks: 1 }, demo_tray(1))
  expect play(edit run, "{contradicted}, check 10000, A/10 8300")
    == "{start} A rinse check A/10 rinse check {start} A/10 rinse check"
  expect verdicts(run) == "83000"
}

test "a sample that lacks the volume for a step back is passed over" {
  var run = Run(demo, with_volume(demo_tray(1), "A", 1999))
  expect play(edit run, contradicted) == "{start} A rinse A/10 rinse check"
  expect verdicts(run) == "too_low_to_trust"
}

test "a low dilution that may carry traces is rerun, if the step back can't be made" {
  method = Method { ..demo, max_rinses: 1, samples_between_checks: 1 }
  var run = Run(method, with_volume(demo_tray(1), "A", 1999))
  expect play(edit run, "A saturated, rinse 400, rinse 400, A/10 3, A/10 8300")
    == "{start} A rinse check rinse A/10 rinse check A/10 rinse check"
  expect verdicts(run) == "83000"
}

test "a reading is released down to minus `clean_within`, and measured again below that" {
  var noise = Run(demo, demo_tray(1)), lower = Run(demo, demo_tray(1))
  expect play(edit noise, "A -50") == "{start} A check"
  expect verdicts(noise) == "-50"
  expect play(edit lower, "A -51, A 20") == "{start} A rinse A check"
  expect verdicts(lower) == "20"
}

test "a sample that always reads far below zero uses up its tries, and has no result" {
  far_below = "A {each(-40_000, i32.min_value())}, "
  var run = Run(demo, demo_tray(2))
  expect play(edit run, "{far_below.repeat(6)}B 300")
    == "{start} {"A rinse ".repeat(5)}check A rinse B check"
  expect verdicts(run) == "too_low_to_trust, 300"
}
