// Claims about a whole night, which takes many calls. The library that C links doesn't include
// this.

import ./director { Run }
import ./method { Method }
import ./rules
import ./step { Reading }
import ./tray { Vial }

// What the instrument does with one step.
pub data Turn { readings: List<Reading>, seconds: u32 }

// **Done by morning.** This is a caller's loop, with an instrument that gives any readings at all.
// If no step takes longer than the method says, the run ends by itself within `rules.step_limit`
// steps, before the deadline, and with a check after its last sample.
pub fn is_done_by_morning(
  method: Method,
  vials: [Vial],
  seconds: Int,
  turns: [Turn],
) -> ProofOnly<Bool> {
  proved require rules.is_sound_method(method) and rules.is_sound_tray(method, vials)
  proved require seconds >= 0 and turns.size >= rules.step_limit(method, vials)
  proved require every turn in turns {
    turn.seconds <= method.seconds_per_step and turn.readings.size == method.analytes.size
  }

  claim never panics
  claim terminates
  claim succeeds and result

  var run = Run(method, vials), seconds_left = seconds
  for taken, turn in turns {
    invariant run.is_ready(method, vials) and run.journal().size == taken and seconds_left >= 0
    invariant rules.unchecked_samples(run.journal()) == 0 or seconds_left >= method.seconds_per_step

    if run.next(seconds_left) is :finished(_) {
      return proof_only(seconds_left >= 0 and rules.unchecked_samples(run.journal()) == 0)
    }

    run.report(turn.readings)
    seconds_left -= turn.seconds
  }

  proof_only(false)
}
