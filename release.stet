// Judges each sample from the journal.

import ./journal { Bracket, Journal, is_too_low }
import ./rules

pub data Result {
  // The sample's concentration, which is its reading times its dilution.
  concentration: Int,
  dilution: u16,
  // The position of its measurement in the journal.
  measured_at: Size,
  confirmed_by: Bracket,
}

// Why a sample has no result. This describes the last try, if there was one.
pub type Reason =
  | not_measured
  | reading_lost
  // The check after it failed, or was never made.
  | not_confirmed
  // It read too high, perhaps from traces. It may still be measurable, since the run could have
  // lacked the time, the diluent or the tries to go on.
  | above_range
  // Its reading was too low to be believed, so nothing is known of it. This isn't clean water: the
  // sample may be the strongest on the tray.
  | too_low_to_trust

pub type Outcome =
  // There's nothing to release yet, and the run is still going.
  | pending
  | released(Result)
  // It lies between passing checks, but it or one of those may carry traces of an earlier vial, or
  // its calibration is in doubt, and no clean rerun could be had.
  | flagged(Result)
  | measure_again(Reason)

pub fn outcome(log: Journal, vial: Size, is_run_over: Bool) -> Outcome {
  if first_clean_result(log, vial) is some(found) { return :released(found) }

  // Until the end, a rerun may still replace a result that would be flagged.
  if not is_run_over { return :pending }
  if latest_result(log, vial) is some(found) { return :flagged(found) }
  :measure_again(reason_for_no_result(log, vial))
}

// Taking the first, and not the last, means that later entries can't change a released result.
fn first_clean_result(log: Journal, vial: Size) -> Result? {
  claim if result is some(found) {
    rules.is_supported(log, vial, found) and rules.is_free_of_traces(log, found)
  }

  claim (result is not none) == rules.has_clean_result(log, vial)
  claim if result is some(found) {
    every earlier in 0..found.measured_at { not rules.is_releasable(log, vial, earlier) }
  }

  for at in 0..log.entries.size {
    found = result_at(log, vial, at) else continue
    Bracket { opening_check, closing_check } = found.confirmed_by
    if log.entries[at].is_suspect() { continue }
    if not [opening_check, closing_check].any(each => log.entries[each].may_carry_traces) {
      return found
    }
  }

  none
}

// The latest confirmed reading decides, so a sample that has since read too high or too low has no
// result.
fn latest_result(log: Journal, vial: Size) -> Result? {
  claim if result is some(found) {
    rules.is_supported(log, vial, found) and rules.is_latest_confirmed(log, vial, found.measured_at)
  }

  claim (result is not none) == rules.has_result(log, vial)

  for at, entry in reverse log.entries {
    if not entry.step.measures_sample(vial) or entry.reading is :lost { continue }
    if log.bracket(at) is not none { return result_at(log, vial, at) }
  }

  none
}

// Returns what this entry says of the sample, if it's in range and confirmed.
fn result_at(log: Journal, vial: Size, at: Size) -> Result? {
  require at < log.entries.size

  entry = log.entries[at]
  if not entry.step.measures_sample(vial) { return none }
  found = try entry.reading.at_most(log.method.analytes[0].top_of_range)
  if is_too_low(log.method, entry) { return none }
  confirmed_by = try log.bracket(at)
  dilution = entry.step.dilution
  Result { concentration: Int(found) * dilution, dilution, measured_at: at, confirmed_by }
}

fn reason_for_no_result(log: Journal, vial: Size) -> Reason {
  claim if not rules.has_result(log, vial) { rules.is_true_reason(log, vial, result) }

  last_try =
    log.entries.find_last_where(entry => entry.step.measures_sample(vial)) else return :not_measured
  if log.entries[last_try].reading is :lost { return :reading_lost }
  if log.bracket(last_try) is none { return :not_confirmed }
  if is_too_low(log.method, log.entries[last_try]) { :too_low_to_trust } else { :above_range }
}

// **No taking back.** One more entry in the journal changes no released result.
pub proof fn results_stay(before: Journal, after: Journal) {
  require after.follows(before)
  claim every vial: Size {
    if first_clean_result(before, vial) is some(found) { first_clean_result(after, vial) == found }
  } by {
    result_stays(before, after, vial)
  }
}

proof fn result_stays(before: Journal, after: Journal, vial: Size) {
  require after.follows(before)
  claim if first_clean_result(before, vial) is some(found) {
    first_clean_result(after, vial) == found
  }

  // The result is still releasable, so the longer journal's first one comes no later.
  found = first_clean_result(before, vial) else return
  prove rules.is_releasable(after, vial, found.measured_at)

  // And that one was already releasable, so it comes no earlier.
  later = first_clean_result(after, vial) else return
  prove rules.is_supported(before, vial, later)
  prove rules.is_free_of_traces(before, later)
}
