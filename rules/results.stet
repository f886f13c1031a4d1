// What a sample's readings allow it to be reported as.

part of rules

// Tries

// The entry `at` is a draw of this sample for this analyte, whatever it read.
pub spec fn is_try_of(log: Journal, analyte: Int, vial: Int, at: Int) -> Bool {
  log.entries.get(at) is some(entry)
    and entry.step.purpose is :sample
    and entry.step.draw.vial == vial
    and entry.step.analytes.has(analyte)
}

// The entry `at` gave a reading for this sample, though perhaps too high or too low a one, between
// two passing checks.
pub spec fn is_confirmed_try(log: Journal, analyte: Int, vial: Int, at: Int) -> Bool {
  is_try_of(log, analyte, vial, at)
    and reading_of(log.entries[at], analyte) is not :lost
    and is_confirmed(log, analyte, at)
}

pub spec fn is_latest_confirmed(log: Journal, analyte: Int, vial: Int, at: Int) -> Bool {
  is_confirmed_try(log, analyte, vial, at)
    and every later in at + 1..log.entries.size { not is_confirmed_try(log, analyte, vial, later) }
}

// Dilutions

// The dilution one step before this one, which is the greatest power of `dilution_step` below it.
pub spec fn dilution_before(method: Method, dilution: Int) -> Int {
  claim 1 <= result and (result < dilution or result == 1)
  decreases max(dilution, 0)

  step = Int(method.dilution_step)
  if step < 2 or dilution <= step { return 1 }
  step * dilution_before(method, dilution.ceil_div(step))
}

// The entry is further below zero than a clean blank, or it's a dilution whose result is under half
// of what the one before it could have read.
pub spec fn is_too_low(method: Method, analyte: Int, entry: Entry) -> Bool {
  :value(found) = reading_of(entry, analyte) else return false
  dilution = Int(entry.step.dilution)
  if dilution <= 1 { return found < -limits_of(method, analyte).clean_within }
  2 * found * dilution < limits_of(method, analyte).top_of_range * dilution_before(method, dilution)
}

// The entry read too low to trust, or else too high where the method allows a greater dilution.
pub spec fn calls_for_another_try(method: Method, analyte: Int, entry: Entry) -> Bool {
  if is_too_low(method, analyte, entry) { return true }
  entry.step.dilution < method.max_dilution
    and (reading_of(entry, analyte) is not :value(found)
      or found > limits_of(method, analyte).top_of_range)
}

pub spec fn dilution_after(method: Method, analyte: Int, entry: Entry) -> Int {
  if is_too_low(method, analyte, entry) { return dilution_before(method, entry.step.dilution) }
  min(Int(entry.step.dilution) * method.dilution_step, Int(method.max_dilution))
}

// Before the position `at`, this sample read above the range in a draw for this analyte.
pub spec fn has_read_too_high(log: Journal, analyte: Int, vial: Int, at: Int) -> Bool {
  any high in 0..at {
    is_try_of(log, analyte, vial, high) and match reading_of(log.entries[high], analyte) {
      :value(found) => found > limits_of(log.method, analyte).top_of_range
      :saturated => true
      :lost => false
    }
  }
}

// **The right number.** No draw that's for this analyte was diluted for another's sake.
pub spec fn is_diluted_for_itself(log: Journal, analyte: Int) -> Bool {
  every at, entry in log.entries {
    if is_try_of(log, analyte, entry.step.draw.vial, at) and entry.step.dilution > 1 {
      has_read_too_high(log, analyte, entry.step.draw.vial, at)
    }
  }
}

// Released results

// **The right number.** The entry `at` is a reading of this sample that was drawn for this
// analyte, no higher than the top of the range and not too low to trust.
pub spec fn is_reading_of(log: Journal, analyte: Int, vial: Int, at: Int) -> Bool {
  entry = log.entries.get(at) else return false
  entry.step.purpose is :sample
    and entry.step.draw.vial == vial
    and entry.step.analytes.has(analyte)
    and reading_of(entry, analyte) is :value(found)
    and found <= limits_of(log.method, analyte).top_of_range
    and not is_too_low(log.method, analyte, entry)
}

// **The right number,** from a measurement that lies between the checks that the result names.
pub spec fn is_supported(log: Journal, analyte: Int, vial: Int, found: Result) -> Bool {
  at = found.measured_at
  is_reading_of(log, analyte, vial, at)
    and reading_of(log.entries[at], analyte) is :value(reading)
    and found.dilution == log.entries[at].step.dilution
    and found.concentration == Int(reading) * found.dilution
    and lies_between(
      log, analyte, found.confirmed_by.opening_check, at, found.confirmed_by.closing_check,
    )
}

// **No hidden traces.** Nothing strong can have reached the result or its calibration, or lifted a
// check into passing.
pub spec fn is_free_of_traces(log: Journal, analyte: Int, found: Result) -> Bool {
  is_clean(log, analyte, found.confirmed_by.opening_check)
    and not is_suspect(log, analyte, found.measured_at)
    and is_clean(log, analyte, found.confirmed_by.closing_check)
}

// The entry `at` lies between two passing checks, and none of the three may carry traces.
pub spec fn is_trusted(log: Journal, analyte: Int, at: Int) -> Bool {
  not is_suspect(log, analyte, at) and any opening in 0..at {
    is_clean(log, analyte, opening) and any closing in at..log.entries.size {
      is_clean(log, analyte, closing) and lies_between(log, analyte, opening, at, closing)
    }
  }
}

// The entry `at` has all that it takes to be released as this sample's result.
pub spec fn is_releasable(log: Journal, analyte: Int, vial: Int, at: Int) -> Bool {
  is_reading_of(log, analyte, vial, at) and is_trusted(log, analyte, at)
}

pub spec fn has_clean_result(log: Journal, analyte: Int, vial: Int) -> Bool {
  any at in 0..log.entries.size { is_releasable(log, analyte, vial, at) }
}

// The other outcomes

// The sample's latest confirmed reading is within the range.
pub spec fn has_result(log: Journal, analyte: Int, vial: Int) -> Bool {
  any at in 0..log.entries.size {
    is_latest_confirmed(log, analyte, vial, at) and is_reading_of(log, analyte, vial, at)
  }
}

// The reason is what went wrong with the sample's last try.
pub spec fn is_true_reason(log: Journal, analyte: Int, vial: Int, reason: Reason) -> Bool {
  if reason is :not_measured {
    return every at in 0..log.entries.size { not is_try_of(log, analyte, vial, at) }
  }

  any at in 0..log.entries.size {
    is_try_of(log, analyte, vial, at)
      and (every later in at + 1..log.entries.size { not is_try_of(log, analyte, vial, later) })
      and (reason is :reading_lost) == (reading_of(log.entries[at], analyte) is :lost)
      and (reason is :above_range | :too_low_to_trust) == is_confirmed_try(log, analyte, vial, at)
      and (reason is :too_low_to_trust)
        == (is_confirmed_try(log, analyte, vial, at)
          and is_too_low(log.method, analyte, log.entries[at]))
      and not (reason is :above_range and is_reading_of(log, analyte, vial, at))
  }
}
