// Judges each analyte of each sample from the journal.

import ./journal { Bracket, Journal, is_too_low }
import ./rules

pub data Result {
  // The sample's concentration, which is its reading times its dilution.
  concentration: Int,
  dilution: u16,
  // The position of its measurement in the journal.
  measured_at: Size,
  confirmed_by: Bracket,
}

// Why a sample has no result for an analyte. This describes the last draw that was for that
// analyte, if there was one.
pub type Reason =
  | not_measured
  | reading_lost
  // The check after it failed, or was never made.
  | not_confirmed
  // It read too high, perhaps from traces. It may still be measurable, since the run could have
  // lacked the time, the diluent or the tries to go on.
  | above_range
  // Its reading was too low to be believed, so nothing is known of it. This isn't clean water: the
  // sample may be the strongest on the tray.
  | too_low_to_trust

pub type Outcome =
  // There's nothing to release yet, and the run is still going.
  | pending
  | released(Result)
  // It lies between passing checks, but it or one of those may carry traces of an earlier vial, or
  // its calibration is in doubt, and no clean rerun could be had.
  | flagged(Result)
  | measure_again(Reason)
  // The sample's order leaves this analyte out, so there's nothing to report or to measure again.
  | not_ordered

pub fn outcome(log: Journal, analyte: Size, vial: Size, is_run_over: Bool) -> Outcome {
  proved require analyte < log.method.analytes.size

  if first_clean_result(log, analyte, vial) is some(found) { return :released(found) }

  // Until the end, a rerun may still replace a result that would be flagged.
  if not is_run_over { return :pending }
  if latest_result(log, analyte, vial) is some(found) { return :flagged(found) }
  :measure_again(reason_for_no_result(log, analyte, vial))
}

// Taking the first, and not the last, means that later entries can't change a released result.
fn first_clean_result(log: Journal, analyte: Size, vial: Size) -> Result? {
  proved require analyte < log.method.analytes.size
  claim if result is some(found) {
    rules.is_supported(log, analyte, vial, found) and rules.is_free_of_traces(log, analyte, found)
  }

  claim (result is not none) == rules.has_clean_result(log, analyte, vial)
  claim if result is some(found) {
    every earlier in 0..found.measured_at { not rules.is_releasable(log, analyte, vial, earlier) }
  }

  for at in 0..log.entries.size {
    if not log.is_try_of(analyte, vial, at) { continue }
    found = result_at(log, analyte, at) else continue
    Bracket { opening_check, closing_check } = found.confirmed_by
    if log.entries[at].is_suspect(analyte) { continue }
    if not [opening_check, closing_check].any(each => log.entries[each].traces.has(analyte)) {
      return found
    }
  }

  none
}

// The latest confirmed reading decides, so a sample that has since read too high or too low has no
// result.
fn latest_result(log: Journal, analyte: Size, vial: Size) -> Result? {
  proved require analyte < log.method.analytes.size
  claim if result is some(found) {
    rules.is_supported(log, analyte, vial, found)
      and rules.is_latest_confirmed(log, analyte, vial, found.measured_at)
  }

  claim (result is not none) == rules.has_result(log, analyte, vial)

  for at in reverse 0..log.entries.size {
    if not log.is_try_of(analyte, vial, at) { continue }
    if log.entries[at].readings[analyte] is :lost { continue }
    if log.bracket(analyte, at) is not none { return result_at(log, analyte, at) }
  }

  none
}

// Returns what this try says of its sample, if it's in range and confirmed.
fn result_at(log: Journal, analyte: Size, at: Size) -> Result? {
  proved require analyte < log.method.analytes.size
  require at < log.entries.size and log.entries[at].step.purpose is :sample

  entry = log.entries[at]
  found = try entry.readings[analyte].at_most(log.method.analytes[analyte].top_of_range)
  if is_too_low(log.method, analyte, entry) { return none }
  confirmed_by = try log.bracket(analyte, at)
  dilution = entry.step.dilution
  Result { concentration: Int(found) * dilution, dilution, measured_at: at, confirmed_by }
}

fn reason_for_no_result(log: Journal, analyte: Size, vial: Size) -> Reason {
  proved require analyte < log.method.analytes.size
  claim if not rules.has_result(log, analyte, vial) {
    rules.is_true_reason(log, analyte, vial, result)
  }

  last_try = find_last_try(log, analyte, vial) else return :not_measured
  if log.entries[last_try].readings[analyte] is :lost { return :reading_lost }
  if log.bracket(analyte, last_try) is none { return :not_confirmed }
  if is_too_low(log.method, analyte, log.entries[last_try]) {
    :too_low_to_trust
  } else {
    :above_range
  }
}

fn find_last_try(log: Journal, analyte: Size, vial: Size) -> Size? {
  for at in reverse 0..log.entries.size {
    if log.is_try_of(analyte, vial, at) { return at }
  }

  none
}

// **No taking back.** One more entry in the journal changes no released result.
pub proof fn results_stay(before: Journal, after: Journal) {
  require after.follows(before)
  claim every analyte in 0..after.method.analytes.size {
    every vial: Size {
      if first_clean_result(before, analyte, vial) is some(found) {
        first_clean_result(after, analyte, vial) == found
      }
    }
  } by {
    result_stays(before, after, analyte, vial)
  }
}

proof fn result_stays(before: Journal, after: Journal, analyte: Size, vial: Size) {
  require after.follows(before), analyte < after.method.analytes.size
  claim if first_clean_result(before, analyte, vial) is some(found) {
    first_clean_result(after, analyte, vial) == found
  }

  // The result is still releasable, so the longer journal's first one comes no later.
  found = first_clean_result(before, analyte, vial) else return
  prove rules.is_releasable(after, analyte, vial, found.measured_at)

  // And that one was already releasable, so it comes no earlier.
  later = first_clean_result(after, analyte, vial) else return
  prove rules.is_supported(before, analyte, vial, later)
  prove rules.is_free_of_traces(before, analyte, later)
}
