// The rules of NOTES.md, in the terms that the claims use. These deliberately call none of the code
// that they judge, so that one slip can't change both.

import ./journal { Entry, Journal }
import ./method { Method }

// The entry is a check whose recovery is within the tolerance of 100%.
pub spec fn is_passing_check(method: Method, entry: Entry) -> Bool {
  :check(known) = entry.step.purpose else return false
  :value(found) = entry.reading else return false
  tolerance = Int(method.check_tolerance_percent)
  known * (100 - tolerance) <= Int(found) * 100 <= known * (100 + tolerance)
}

// **Between checks.** The measurement `at` lies between two passing checks. No standard was
// measured between them, so the calibration is the same, and no other check, so none failed.
pub spec fn lies_between(log: Journal, opening: Int, at: Int, closing: Int) -> Bool {
  0 <= opening < at < closing < log.entries.size
    and is_passing_check(log.method, log.entries[opening])
    and is_passing_check(log.method, log.entries[closing])
    and every i in opening + 1..closing {
      log.entries[i].step.purpose is not :standard(_) | :check(_)
    }
}

pub spec fn is_confirmed(log: Journal, at: Int) -> Bool {
  any opening in 0..log.entries.size {
    any closing in 0..log.entries.size { lies_between(log, opening, at, closing) }
  }
}
