// What a step takes from the vials, and what they have left.

part of rules

// What the tray holds

pub spec fn standard_count(loaded: [Vial]) -> Int {
  loaded.count(vial => vial.contents is :standard(_))
}

pub spec fn sample_count(loaded: [Vial]) -> Int {
  loaded.count(vial => vial.contents is :sample(_))
}

pub spec fn is_short_of_a_standard(method: Method, left: [Vial]) -> Bool {
  any vial in left {
    vial.contents is :standard(_) and vial.microliters < method.dose_microliters
  }
}

pub spec fn has_a_check_left(method: Method, vials: [Vial]) -> Bool {
  any vial in vials {
    vial.contents is :check(_) and vial.microliters >= method.dose_microliters
  }
}

pub spec fn has_a_rinse_left(method: Method, vials: [Vial]) -> Bool {
  any vial in vials {
    vial.contents is :rinse and vial.microliters >= method.dose_microliters
  }
}

// The vials hold enough sample and diluent for one measurement at this dilution.
pub spec fn can_mix(vials: [Vial], vial: Int, dose: Int, dilution: Int) -> Bool {
  if dilution < 1 { return false }
  share = dose.ceil_div(dilution)
  vials.get(vial) is some(held)
    and held.microliters >= share
    and (dilution == 1 or any other in vials {
      other.contents is :diluent and other.microliters >= share * (dilution - 1)
    })
}

// What a step takes

// **The right number** depends on the step being what it says. It's drawn from a vial of that kind,
// and of the concentration that it names. Its volumes make a dose, with as little of that vial as
// will do, at exactly its dilution. Only a sample is diluted.
pub spec fn is_as_labeled(step: Step, method: Method, vials: [Vial]) -> Bool {
  vial = vials.get(step.draw.vial) else return false
  if not is_right_for(vial.contents, step.purpose) { return false }

  mixture = Int(step.draw.microliters) * step.dilution
  if not method.dose_microliters <= mixture < method.dose_microliters + Int(step.dilution) {
    return false
  }

  diluent = step.diluent else return step.dilution == 1
  step.purpose is :sample
    and mixture == Int(step.draw.microliters) + diluent.microliters
    and vials.get(diluent.vial) is some(other)
    and other.contents is :diluent
}

spec fn is_right_for(contents: Contents, purpose: Purpose) -> Bool {
  match purpose {
    :standard(point) => contents == :standard(point.known)
    :check(known) => contents == :check(known)
    :rinse => contents is :rinse
    :sample => contents is :sample(_)
  }
}

pub spec fn microliters_asked(step: Step, vial: Int) -> Int {
  as_diluent = if step.diluent is some(draw) and draw.vial == vial {
    Int(draw.microliters)
  } else {
    0
  }

  as_diluent + if step.draw.vial == vial { Int(step.draw.microliters) } else { 0 }
}

// **No dry vials.** The step names only vials that are on the tray, and asks none for more than it
// had. Each is left with exactly the rest.
pub spec fn is_drawn(step: Step, before: [Vial], after: [Vial]) -> Bool {
  after.size == before.size
    and step.draw.vial < before.size
    and (step.diluent is not some(draw) or draw.vial < before.size)
    and every vial in 0..before.size {
      microliters_asked(step, vial) <= before[vial].microliters
        and after[vial].microliters == before[vial].microliters - microliters_asked(step, vial)
        and after[vial].contents == before[vial].contents
    }
}

// **No dry vials,** over the whole run. Each vial holds what it was loaded with, less what has been
// asked of it by the steps in the journal and by any step whose reading is due.
pub spec fn accounts_for(loaded: [Vial], entries: [Entry], due: Step?, left: [Vial]) -> Bool {
  left.size == loaded.size and every vial in 0..loaded.size {
    left[vial].contents == loaded[vial].contents
      and left[vial].microliters
        == loaded[vial].microliters
          - entries.sum(entry => microliters_asked(entry.step, vial))
          - if due is some(step) { microliters_asked(step, vial) } else { 0 }
  }
}
