// The work that's left, and the endings that it allows.

part of rules

// Work

// What wasn't ordered isn't work.
pub spec fn has_work(log: Journal, analyte: Int, left: [Vial]) -> Bool {
  any vial in 0..left.size {
    is_ordered_by(left, vial, analyte) and can_do_more_for(log, analyte, left, vial)
  }
}

// The sample has the tries and the volume for a measurement that would help it. It has no confirmed
// reading yet, or its latest one calls for another, or may carry traces that could be rinsed away.
pub spec fn can_do_more_for(log: Journal, analyte: Int, left: [Vial], vial: Int) -> Bool {
  if tries_of(log.entries, vial) >= log.method.max_tries { return false }
  if every at in 0..log.entries.size { not is_confirmed_try(log, analyte, vial, at) } {
    return can_mix(left, vial, log.method.dose_microliters, 1)
  }

  any at in 0..log.entries.size {
    is_latest_confirmed(log, analyte, vial, at) and can_improve_on(log, analyte, left, vial, at)
  }
}

pub spec fn can_improve_on(log: Journal, analyte: Int, left: [Vial], vial: Int, at: Int) -> Bool {
  entry = log.entries.get(at) else return false
  dose = log.method.dose_microliters
  can_rerun =
    can_rerun_cleanly(log, analyte, left) and can_mix(left, vial, dose, entry.step.dilution)
  if calls_for_another_try(log.method, analyte, entry) {
    can_mix(left, vial, dose, dilution_after(log.method, analyte, entry))
      or (can_rerun and is_suspect(log, analyte, at))
  } else {
    can_rerun and not is_trusted(log, analyte, at)
  }
}

// Endings

// No sample is waiting for its check, and nothing more can be done for any analyte that a sample
// ordered, however much time there is.
pub spec fn is_complete(log: Journal, left: [Vial]) -> Bool {
  unchecked_samples(log.entries) == 0
    and every analyte in 0..log.method.analytes.size { not has_work(log, analyte, left) }
}

// The same, but leaving out the analytes that have been dropped.
pub spec fn is_done_with_the_rest(log: Journal, left: [Vial]) -> Bool {
  unchecked_samples(log.entries) == 0 and every analyte in 0..log.method.analytes.size {
    is_dropped(log, analyte, left) or not has_work(log, analyte, left)
  }
}

// **The true ending.** The run is complete, or what's said to have run out really has. A lack of
// calibrations or of a standard only holds up the analytes that failed.
pub spec fn is_true_ending(ending: Ending, log: Journal, left: [Vial], seconds_left: Int) -> Bool {
  is_stalled = is_done_with_the_rest(log, left) and not is_complete(log, left)
  steps_before = if is_stalled {
    standard_count(left) + 2
  } else {
    steps_before_a_sample(log, left)
  }

  match ending {
    :complete => is_complete(log, left)
    :out_of_time => not has_time_for_a_sample(log.method, steps_before, seconds_left)
    :out_of_calibrations =>
      is_stalled and calibrations_begun(log.entries) == log.method.max_calibrations
    :out_of_standard => is_stalled and is_short_of_a_standard(log.method, left)
    :out_of_check_solution => not has_a_check_left(log.method, left)
    :stopped => false
  }
}

// Two kinds of work that a complete run mustn't leave, deliberately said without `has_work`

// The sample's latest confirmed reading may carry traces, whatever it read, and the same
// measurement could be made again on a clean needle.
pub spec fn is_owed_a_rerun(log: Journal, analyte: Int, left: [Vial], vial: Int) -> Bool {
  tries_of(log.entries, vial) < log.method.max_tries
    and can_rerun_cleanly(log, analyte, left)
    and any at in 0..log.entries.size {
      is_latest_confirmed(log, analyte, vial, at)
        and is_suspect(log, analyte, at)
        and can_mix(left, vial, log.method.dose_microliters, log.entries[at].step.dilution)
    }
}

// A calibration has been begun, and hasn't had its opening check. It isn't in doubt, and there's
// the rinse, a try and enough of this sample to make this measurement again under it.
pub spec fn could_redo_after_calibrating(
  log: Journal,
  analyte: Int,
  left: [Vial],
  vial: Int,
  found: Result,
) -> Bool {
  follows_a_standard(log.entries)
    and not is_in_doubt(log.method, analyte, log.entries, log.entries.size - 1)
    and has_a_rinse_left(log.method, left)
    and tries_of(log.entries, vial) < log.method.max_tries
    and can_mix(left, vial, log.method.dose_microliters, found.dilution)
}
