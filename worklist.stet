// What's still to be done for each sample.

import ./journal { Entry }
import ./method { Method }
import ./step { Step }
import ./tray { Draw, Tray, Vial }

type Need =
  | measurement
  // It has a reading that would be flagged, so only a clean needle can improve on it.
  | clean_rerun
  | nothing

type Sample {
  tries: Int = 0,
  need: Need = :measurement,
  // What it needed at the last passing check. A failed check puts it back to this.
  confirmed_need: Need = :measurement,
}

// The samples are keyed by vial, in the tray's order.
pub type Worklist { method: Method, samples: Map<Size, Sample> }

pub fn Worklist.new(method: Method, vials: [Vial]) -> Worklist {
  var samples = Map<Size, Sample>()
  for position, vial in vials {
    if vial.contents is :sample { samples[position] = Sample {} }
  }

  Worklist { method, samples }
}

// Returns a step for the first sample that needs one, and has the tries and the volume for it.
pub fn Worklist.next_step(self, tray: Tray, can_be_clean: Bool) -> Step? {
  for vial, sample in @samples {
    if sample.need is :nothing or sample.tries >= @method.max_tries { continue }
    if sample.need is :clean_rerun and not can_be_clean { continue }
    draw = Draw { vial, microliters: @method.dose_microliters }
    if tray.can_supply(draw) { return Step { purpose: :sample, draw } }
  }

  none
}

pub fn Worklist.observe(edit self, entry: Entry) {
  edit sample = @samples.get(entry.step.draw.vial) else panic("sample steps come from the worklist")
  sample.tries += 1
  if entry.reading is :lost { return }
  sample.need = if entry.may_carry_traces { :clean_rerun } else { :nothing }
}

pub fn Worklist.confirm_batch(edit self, is_check_suspect: Bool) {
  for _, edit sample in @samples {
    is_newly_done = sample.need is :nothing and sample.confirmed_need is not :nothing
    if is_newly_done and is_check_suspect { sample.need = :clean_rerun }
    sample.confirmed_need = sample.need
  }
}

pub fn Worklist.reject_batch(edit self) {
  for _, edit sample in @samples { sample.need = sample.confirmed_need }
}
