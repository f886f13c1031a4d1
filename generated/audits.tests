// Plays many generated nights past the auditor. Each step and ending is also compared with the
// model's.

import random
import ../director { Run }
import ../fixtures { Measurement }
import ../planner { Ending }
import ./auditor { Auditor }
import ./generator { Orders, draw_method, draw_readings, draw_seconds, draw_tray }
import ./model { Night }

pub fn audited_night(
  seed: u64,
  is_punctual: Bool = true,
  count: Size = 1,
  orders: Orders = :not_given,
  has_slow_rinses: Bool = false,
) -> (Run, Ending) {
  var rng = random.new(seed)
  method = draw_method(edit rng, count)
  vials = draw_tray(edit rng, count, orders)
  trouble = rng.below(50).ceil_div(count)
  var run = Run(method, vials), auditor = Auditor(method, vials), history = List<Measurement>()
  var seconds_left = rng.below(if rng.below(3) == 0 { 1500 } else { 9000 })
  loop {
    next = run.next(seconds_left)
    expect next == Night { method, vials: auditor.vials, history }.due(seconds_left)
    match next {
      :measure(step) => {
        readings = draw_readings(edit rng, step, count, trouble, has_slow_rinses)
        run.report(readings)
        history.push((step, readings))
        auditor.watch(step, readings)
        auditor.compare(run)
        seconds_left -= draw_seconds(edit rng, is_punctual)
      }
      :finished(ending) => {
        auditor.watch_ending(run, ending)
        if is_punctual { expect seconds_left >= 0 and auditor.since_check == 0 }
        return (run, ending)
      }
    }
  }
}

test "any night passes the audit" (seed: u64) { _ = audited_night(seed) }

test "a night whose steps overrun passes the audit" (seed: u64) {
  _ = audited_night(seed, is_punctual: false)
}

// The deadline matters at only one step of a night, so it takes many to meet each case.
test "thousands of nights whose steps overrun pass the audit" {
  for seed in 0..5000 { _ = audited_night(u64(seed), is_punctual: false) }
}

test "any night with several analytes passes the audit" (seed: u64, is_punctual: Bool) {
  _ = audited_night(seed, is_punctual, count: 2 + Int(seed % 3))
}

test "thousands of nights with two or three analytes pass the audit" {
  set_time_limit(120s)
  for seed in 0..4000 {
    _ = audited_night(u64(seed), is_punctual: false, count: 2 + seed % 2)
  }
}

test "some nights with 32 analytes pass the audit" {
  set_time_limit(120s)
  for seed in 0..40 { _ = audited_night(u64(seed), count: 32) }
}

// The others seldom come to a calibration with only reruns left.
test "thousands of nights whose rinses often give up pass the audit" {
  set_time_limit(120s)
  for seed in 0..6000 {
    _ = audited_night(u64(seed), count: 1 + seed % 2, has_slow_rinses: true)
  }
}

test "any night with assorted orders passes the audit" (seed: u64, is_punctual: Bool) {
  _ = audited_night(seed, is_punctual, count: 2 + Int(seed % 3), orders: :assorted)
}

test "thousands of nights with assorted orders pass the audit, some with 32 analytes" {
  set_time_limit(120s)
  for seed in 0..3000 {
    count = if seed < 20 { 32 } else { 2 + seed % 2 }
    _ = audited_night(u64(seed), is_punctual: false, count: count, orders: :assorted)
  }
}

test "the nights reach every ending and outcome" {
  (count, orders) = each((1, Orders.not_given), (2, Orders.not_given), (2, Orders.assorted))
  var seen = Set<Text>()
  for seed in 0..500 {
    (run, ending) = audited_night(u64(seed), count: count, orders: orders)
    seen.add(ending.name)
    for vial in 0..run.vials().size {
      match run.outcome(vial, count - 1) else continue {
        :released(found) => seen.add(if found.dilution > 1 { "diluted" } else { "released" })
        :flagged(_) => seen.add("flagged")
        :measure_again(reason) => seen.add(reason.name)
        :pending => seen.add("pending")
        :not_ordered => seen.add("not_ordered")
      }
    }
  }

  expect seen.has("not_ordered") == (orders is :assorted)
  expect seen.keys().filter(name => name != "not_ordered").sorted() == [
    "above_range", "complete", "diluted", "flagged", "not_confirmed", "not_measured",
    "out_of_calibrations", "out_of_check_solution", "out_of_standard", "out_of_time",
    "reading_lost", "released", "too_low_to_trust",
  ]
}
