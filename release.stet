// Judges each sample from the journal.

import ./journal { Bracket, Journal }
import ./rules

pub data Result {
  // The sample's concentration.
  concentration: Int,
  // The position of its measurement in the journal.
  measured_at: Size,
  confirmed_by: Bracket,
}

// Why a sample has no result. This describes the last try, if there was one.
pub type Reason =
  | not_measured
  | reading_lost
  // The check after it failed, or was never made.
  | not_confirmed
  | above_range

pub type Outcome =
  // There's nothing to release yet, and the run is still going.
  | pending
  | released(Result)
  | measure_again(Reason)

pub fn outcome(log: Journal, vial: Size, is_run_over: Bool) -> Outcome {
  if first_result(log, vial) is some(found) { return :released(found) }
  if not is_run_over { return :pending }
  :measure_again(reason_for_no_result(log, vial))
}

// Taking the first, and not the last, means that later entries can't change a released result.
fn first_result(log: Journal, vial: Size) -> Result? {
  claim if result is some(found) { rules.is_supported(log, vial, found) }
  claim (result is not none) == rules.has_result(log, vial)

  for at in 0..log.entries.size {
    if result_at(log, vial, at) is some(found) { return found }
  }

  none
}

// Returns what this entry says of the sample, if it's in range and confirmed.
fn result_at(log: Journal, vial: Size, at: Size) -> Result? {
  require at < log.entries.size

  entry = log.entries[at]
  if not entry.step.measures_sample(vial) { return none }
  found = try entry.reading.at_most(log.method.top_of_range)
  Result { concentration: found, measured_at: at, confirmed_by: try log.bracket(at) }
}

fn reason_for_no_result(log: Journal, vial: Size) -> Reason {
  last_try =
    log.entries.find_last_where(entry => entry.step.measures_sample(vial)) else return :not_measured
  if log.entries[last_try].reading is :lost { return :reading_lost }
  if log.bracket(last_try) is none { :not_confirmed } else { :above_range }
}
