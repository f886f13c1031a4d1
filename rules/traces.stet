// Traces on the needle and in a calibration, and the rinses that clear them.

part of rules

// The needle

// The entry is a standard, or needed diluting, or read strong. Or it gave no number or one far
// below zero, and so may have been strong.
pub spec fn may_be_strong(method: Method, analyte: Int, entry: Entry) -> Bool {
  :value(found) = reading_of(entry, analyte) else return true
  found > limits_of(method, analyte).strong_above
    or found < -limits_of(method, analyte).clean_within
    or entry.step.purpose is :standard(_)
    or entry.step.dilution > 1
}

pub spec fn is_clean_rinse(method: Method, analyte: Int, entry: Entry) -> Bool {
  entry.step.purpose is :rinse
    and reading_of(entry, analyte) is :value(found)
    and -limits_of(method, analyte).clean_within <= found <= limits_of(method, analyte).clean_within
}

pub spec fn dirties_the_needle(method: Method, analyte: Int, entry: Entry) -> Bool {
  may_be_strong(method, analyte, entry)
    or (entry.step.purpose is :rinse and not is_clean_rinse(method, analyte, entry))
}

// Something dirtied the needle before the position `at`, with no clean rinse in between.
pub spec fn follows_traces(method: Method, analyte: Int, entries: [Entry], at: Int) -> Bool {
  at <= entries.size and any dirty in 0..at {
    dirties_the_needle(method, analyte, entries[dirty])
      and every i in dirty + 1..at { not is_clean_rinse(method, analyte, entries[i]) }
  }
}

// The needle carried no known traces of this analyte into the position `at`.
spec fn is_clean(log: Journal, analyte: Int, at: Int) -> Bool {
  not follows_traces(log.method, analyte, log.entries, at)
}

// Doubt

// The entry `at` belongs to a calibration in doubt. Doubt starts with a calibration that's begun on
// a dirty needle, unless it's a restart, and lasts until one is begun on a clean needle.
pub spec fn is_in_doubt(method: Method, analyte: Int, entries: [Entry], at: Int) -> Bool {
  at < entries.size and any first in 0..=at {
    begins_a_calibration(entries[first])
      and not follows_a_break(entries, first)
      and every i in first..=at {
        if begins_a_calibration(entries[i]) { follows_traces(method, analyte, entries, i) }
      }
  }
}

// The entry `at` may carry traces, or counts as if it did since its calibration is in doubt.
spec fn is_suspect(log: Journal, analyte: Int, at: Int) -> Bool {
  not is_clean(log, analyte, at) or is_in_doubt(log.method, analyte, log.entries, at)
}

// The analyte's calibration is in doubt, and no failure has called for another, which may be sound.
pub spec fn stays_in_doubt(log: Journal, analyte: Int, left: [Vial]) -> Bool {
  end = log.entries.size
  is_calibrated(log, analyte, left, end)
    and is_in_doubt(log.method, analyte, log.entries, end - 1)
    and not is_calibration_due(log, left)
}

// Rinsing

// The needle may carry traces of some analyte that hasn't been dropped.
pub spec fn needs_a_rinse(log: Journal, left: [Vial]) -> Bool {
  any analyte in 0..log.method.analytes.size {
    is_followed(log, analyte, left) and not is_clean(log, analyte, log.entries.size)
  }
}

// The method allows another rinse, and there's solution for it.
pub spec fn can_rinse(log: Journal, vials: [Vial]) -> Bool {
  rinses_in_a_row(log.entries) < log.method.max_rinses and has_a_rinse_left(log.method, vials)
}

// The step is a rinse exactly when there may be traces and another rinse is allowed. But no rinse
// interrupts a calibration, or takes the place of a check that there's only just the time for.
pub spec fn rinses_when_due(step: Step, log: Journal, vials: [Vial], seconds_left: Int) -> Bool {
  (step.purpose is :rinse)
    == (needs_a_rinse(log, vials)
      and can_rinse(log, vials)
      and not is_halfway_calibrated(log, vials)
      and has_time_for(log.method, 2, seconds_left))
}

// Between a calibration's first standard and its opening check, rinses that give up aren't the
// last. But none that come later can help if it's in doubt.
pub spec fn can_be_clean(log: Journal, analyte: Int, vials: [Vial]) -> Bool {
  is_clean(log, analyte, log.entries.size)
    or can_rinse(log, vials)
    or (follows_a_standard(log.entries)
      and has_a_rinse_left(log.method, vials)
      and not is_in_doubt(log.method, analyte, log.entries, log.entries.size - 1))
}

// A rerun could be free of traces.
pub spec fn can_rerun_cleanly(log: Journal, analyte: Int, left: [Vial]) -> Bool {
  can_be_clean(log, analyte, left) and not stays_in_doubt(log, analyte, left)
}

// The harms that those terms are meant to rule out, deliberately said another way

// The last rinse before the position `at`, if there's been one, read clean.
pub spec fn was_last_rinse_clean(log: Journal, analyte: Int, at: Int) -> Bool {
  at <= log.entries.size and every last in 0..at {
    if log.entries[last].step.purpose is :rinse
        and every i in last + 1..at { log.entries[i].step.purpose is not :rinse } {
      is_clean_rinse(log.method, analyte, log.entries[last])
    }
  }
}

// The entry's reading says nothing of how much its vial holds.
spec fn is_of_unknown_strength(method: Method, analyte: Int, entry: Entry) -> Bool {
  :value(found) = reading_of(entry, analyte) else return true
  found > limits_of(method, analyte).top_of_range or is_too_low(method, analyte, entry)
}

// Each such vial before the position `at` has had a clean rinse since.
pub spec fn has_rinsed_off_unknowns(log: Journal, analyte: Int, at: Int) -> Bool {
  at <= log.entries.size and every unknown in 0..at {
    if is_of_unknown_strength(log.method, analyte, log.entries[unknown]) {
      any rinse in unknown + 1..at { is_clean_rinse(log.method, analyte, log.entries[rinse]) }
    }
  }
}

// Before the position `at`, the needle has been in nothing but standards and rinses since it was
// last clean.
pub spec fn follows_only_standards(log: Journal, analyte: Int, at: Int) -> Bool {
  at <= log.entries.size and any since in 0..=at {
    is_clean(log, analyte, since)
      and every i in since..at { log.entries[i].step.purpose is :standard(_) | :rinse }
  }
}
