// What's still to be done for each sample, for one analyte.

part proofs/worklist

import ./journal { Entry, Journal, is_passed_check, is_too_low }
import ./method { Method }
import ./rules
import ./samples { Samples }
import ./step { Step }
import ./tray { Draw, Tray, Vial }

type Need =
  | measurement
  // It has a reading that would be flagged, so only a clean needle and a sound calibration can
  // improve on it.
  | clean_rerun
  | nothing

type Dilution = u16 where it >= 1

type Progress {
  need: Need = :measurement,
  dilution: Dilution = 1,
  // It read too high or too low at this dilution, but may have carried traces. So if the one that's
  // due can't be made, a clean rerun is still worth a try.
  fallback: Dilution? = none,
}

type Item {
  // The vial is a sample that ordered this analyte. No other is ever drawn for it.
  is_ordered: Bool,
  progress: Progress = Progress {},
  // Where it stood at the last passing check. A failed check puts it back to this, since a reading
  // that can't be trusted is no reason to change the dilution.
  confirmed: Progress = Progress {},
}

// What to draw for one measurement of a sample.
pub data Mixture { draw: Draw, diluent: Draw? = none, dilution: u16 = 1 }

// There's an item for each vial, so that a sample is found by its position on the tray.
pub type Worklist { items: List<Item> }

pub fn Worklist.new(vials: [Vial], analyte: Size) -> Worklist {
  claim result.knows_who_ordered(vials, analyte) and result.is_new()

  Worklist { items: vials.map(vial => Item { is_ordered: vial.contents.has_ordered(analyte) }) }
}

// Returns the mixture for the first sample that needs one, and has the tries and the volume for it.
// It looks either at the samples that were set aside, or at the others.
pub fn Worklist.next_mixture(
  self,
  method: Method,
  tray: Tray,
  samples: Samples,
  can_rerun_cleanly: Bool,
  is_set_aside: Bool,
  except: Size? = none,
) -> Mixture? {
  proved require @is_made_for(tray.vials) and samples.vial_count() == @items.size
  claim never panics
  claim if result is some(mixture) {
    @expects(mixture.draw.vial, mixture.dilution)
      and samples.has_a_try_left(mixture.draw.vial, method)
      and mixture.can_be_made(method.dose_microliters, tray.vials)
  }

  claim if except is none {
    (result is not none)
      == @has_work_among(method, tray.vials, samples, can_rerun_cleanly, is_set_aside)
  }

  dose = method.dose_microliters

  // A long night skips most items at every step, so the commonest reasons come first.
  for vial, item in @items {
    Progress { need, dilution, fallback } = item.progress
    if need is :nothing or not samples.is_in_line(vial, method, is_set_aside) { continue }
    if not item.is_ordered or except == vial { continue }
    if need is :clean_rerun and not can_rerun_cleanly { continue }
    if mix(tray, vial, dose, dilution) is some(mixture) { return mixture }
    if not can_rerun_cleanly { continue }
    same = fallback else continue
    if mix(tray, vial, dose, same) is some(mixture) { return mixture }
  }

  none
}

// The sample's share is rounded up, and the diluent follows from it, so the dilution is exact.
fn mix(tray: Tray, vial: Size, dose: u32, dilution: Dilution) -> Mixture? {
  draw = Draw { vial, microliters: dose.ceil_div(dilution) }
  if not tray.can_supply(draw) { return none }
  if tray.vials[vial].contents is not :sample(_) { panic("the worklist holds only samples") }
  if dilution == 1 { return Mixture { draw } }

  microliters = Int(draw.microliters) * (dilution - 1)
  if microliters > tray.most_diluent { return none }
  diluent = try tray.find(u32(microliters), contents => contents is :diluent)
  Mixture { draw, diluent, dilution }
}

// `is_opening_suspect` says that the check before this entry may have carried traces.
pub fn Worklist.observe(
  edit self,
  method: Method,
  analyte: Size,
  entry: Entry,
  is_opening_suspect: Bool,
) {
  proved require rules.is_sound_method(method) and rules.has_every_reading(method, entry)
  proved require analyte < method.analytes.size and @allows(analyte, entry.step)
  claim never panics
  claim @follows(old self, method, analyte, entry, is_opening_suspect)

  match entry.step.purpose {
    :sample => @observe_sample(method, analyte, entry)
    :check(_) if is_passed_check(method, analyte, entry) =>
      @confirm_batch(is_check_suspect: is_opening_suspect or entry.traces.has(analyte))
    :check(_) => @reject_batch()
    :standard(_) | :rinse => {}
  }
}

fn Worklist.observe_sample(edit self, method: Method, analyte: Size, entry: Entry) {
  proved require rules.is_sound_method(method) and rules.has_every_reading(method, entry)
  proved require analyte < method.analytes.size

  reading = entry.readings[analyte]
  if not entry.step.analytes.has(analyte) or reading is :lost { return }

  edit item = @items.get(entry.step.draw.vial) else panic("sample steps come from the worklist")
  dilution = Dilution.of(entry.step.dilution) else panic("sample steps come from the worklist")
  is_too_high = reading.at_most(method.analytes[analyte].top_of_range) is none
  called_for = if is_too_low(method, analyte, entry) {
    Dilution.of(method.dilution_before(dilution))
  } else if is_too_high {
    next_dilution(method, dilution)
  } else {
    none
  }

  if called_for is some(next) {
    fallback = if entry.is_suspect(analyte) { dilution } else { none }
    item.progress = Progress { need: :measurement, dilution: next, fallback }
  } else {
    need: Need = if entry.is_suspect(analyte) { :clean_rerun } else { :nothing }
    item.progress = Progress { need, dilution }
  }
}

// The last step is cut short where it would pass the method's limit.
fn next_dilution(method: Method, dilution: Dilution) -> Dilution? {
  if dilution >= method.max_dilution { return none }
  Dilution.of(min(Int(dilution) * method.dilution_step, method.max_dilution))
}

fn Worklist.confirm_batch(edit self, is_check_suspect: Bool) {
  for edit item in @items {
    is_newly_done = item.progress.need is :nothing and item.confirmed.need is not :nothing
    if is_newly_done and is_check_suspect { item.progress.need = :clean_rerun }
    item.confirmed = item.progress
  }
}

fn Worklist.reject_batch(edit self) {
  for edit item in @items { item.progress = item.confirmed }
}
