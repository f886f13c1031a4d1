// The method's limits, and the time that a step needs.

part of rules

// Counts

pub spec fn tries_of(entries: [Entry], vial: Int) -> Int {
  entries.count(entry => entry.step.purpose is :sample and entry.step.draw.vial == vial)
}

// The sample measurements since the last check.
pub spec fn unchecked_samples(entries: [Entry]) -> Int {
  claim 0 <= result <= entries.size

  last = entries.last() else return 0
  if last.step.purpose is :check(_) { return 0 }
  unchecked_samples(entries[..entries.size - 1]) + if last.step.purpose is :sample { 1 } else { 0 }
}

// The checks since the last sample or standard.
pub spec fn checks_in_a_row(entries: [Entry]) -> Int {
  last = entries.last() else return 0
  if last.step.purpose is :sample | :standard(_) { return 0 }
  checks_in_a_row(entries[..entries.size - 1]) + if last.step.purpose is :check(_) { 1 } else { 0 }
}

pub spec fn rinses_in_a_row(entries: [Entry]) -> Int {
  claim 0 <= result <= entries.size

  last = entries.last() else return 0
  if last.step.purpose is :rinse { rinses_in_a_row(entries[..entries.size - 1]) + 1 } else { 0 }
}

// The journal keeps each of the method's limits, and has one extra check at most before a sample. A
// run claims this after every reading.
pub spec fn is_within_limits(log: Journal) -> Bool {
  calibrations_begun(log.entries) <= log.method.max_calibrations
    and unchecked_samples(log.entries) <= log.method.samples_between_checks
    and rinses_in_a_row(log.entries) <= log.method.max_rinses
    and checks_in_a_row(log.entries) <= 2
    and (every entry in log.entries {
      tries_of(log.entries, entry.step.draw.vial) <= log.method.max_tries
    })
    and every entry in log.entries { entry.step.dilution <= log.method.max_dilution }
}

// **Done by morning.** A run takes fewer steps than this, whatever it reads and however much time
// and solution it has. Each calibration and each try of a sample may be followed by a check, and by
// one more if that one may carry traces. Any of those steps may be followed by rinses.
pub spec fn step_limit(method: Method, loaded: [Vial]) -> Int {
  for_calibrations = method.max_calibrations * (standard_count(loaded) + 2)
  for_samples = 3 * sample_count(loaded) * method.max_tries
  (for_calibrations + for_samples + 1) * (Int(method.max_rinses) + 1)
}

// Time

// The largest number of seconds means that there's no deadline.
spec fn has_time_for(method: Method, steps: Int, seconds_left: Int) -> Bool {
  seconds_left == Int.max_value() or steps * method.seconds_per_step <= seconds_left
}

// After those steps, there's time for one more sample, all the rinses that it could need, and its
// check.
spec fn has_time_for_a_sample(method: Method, steps_before: Int, seconds_left: Int) -> Bool {
  has_time_for(method, steps_before + 1 + method.max_rinses + 1, seconds_left)
}

// The rest of any calibration that's needed, with a rinse and a check of its own.
pub spec fn steps_before_a_sample(log: Journal, left: [Vial]) -> Int {
  if is_calibration_due(log, left) { return standard_count(left) + 2 }
  if points_read(log.entries) > 0 { return standard_count(left) - points_read(log.entries) + 2 }
  if follows_a_standard(log.entries) { 1 } else { 0 }
}

// **Done by morning.** The step ends in time, and a sample or a rinse leaves time for a check. Only
// a rinse, or the check that closes a batch, is made without the time to confirm another sample.
pub spec fn fits_the_night(step: Step, log: Journal, left: [Vial], seconds_left: Int) -> Bool {
  one_step = Int(log.method.seconds_per_step)
  match step.purpose {
    :rinse => 2 * one_step <= seconds_left
    :check(_) if unchecked_samples(log.entries) > 0 => one_step <= seconds_left
    :check(_) | :standard(_) | :sample => {
      // The first of these is the rule. The second is its floor, and is said apart so that no slip
      // in counting the steps before a sample can take the time for its rinses and its check.
      has_time_for_a_sample(log.method, steps_before_a_sample(log, left), seconds_left)
        and has_time_for(log.method, Int(log.method.max_rinses) + 2, seconds_left)
    }
  }
}
