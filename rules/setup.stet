// The methods and trays that a run can start with.

part of rules

// Each setting is within the limits that Method and Analyte give for it.
pub spec fn is_sound_method(method: Method) -> Bool {
  1 <= method.analytes.size <= max_analytes
    and method.dose_microliters >= 1
    and method.seconds_per_step >= 1
    and method.samples_between_checks >= 1
    and method.max_rinses >= 1
    and method.dilution_step >= 2
    and method.max_dilution >= 1
    and method.max_tries >= 1
    and method.max_calibrations >= 1
    and every limits in method.analytes {
      limits.top_of_range >= 1
        and limits.check_tolerance_percent < 100
        and 0 <= limits.clean_within <= limits.strong_above <= limits.top_of_range
    }
}

// The standards can be put in order and cover each range, the checks lie within those, there's a
// check and a rinse, and each order can be met.
pub spec fn is_sound_tray(method: Method, vials: [Vial]) -> Bool {
  has_every_concentration(method, vials)
    and has_possible_concentrations(method, vials)
    and covers_every_range(method, vials)
    and has_no_crossed_standards(vials)
    and has_possible_orders(method, vials)
    and (any vial in vials { vial.contents is :check(_) })
    and any vial in vials { vial.contents is :rinse }
}

pub spec fn has_every_concentration(method: Method, vials: [Vial]) -> Bool {
  every vial in vials {
    if vial.contents is :standard(known) | :check(known) { known.size == method.analytes.size }
  }
}

pub spec fn has_possible_concentrations(method: Method, vials: [Vial]) -> Bool {
  every vial in vials {
    every analyte, limits in method.analytes {
      (if vial.contents is :standard(known) { known.get(analyte) is some(level) and level >= 0 })
        and if vial.contents is :check(known) {
          known.get(analyte) is some(level) and 1 <= level <= limits.top_of_range
        }
    }
  }
}

pub spec fn covers_every_range(method: Method, vials: [Vial]) -> Bool {
  every analyte, limits in method.analytes {
    any vial in vials {
      vial.contents is :standard(known)
        and known.get(analyte) is some(level)
        and level >= limits.top_of_range
    }
  }
}

pub spec fn has_no_crossed_standards(vials: [Vial]) -> Bool {
  every second in 0..vials.size {
    every first in 0..second {
      if vials[first].contents is :standard(one) and vials[second].contents is :standard(other) {
        is_no_stronger(one, other) or is_no_stronger(other, one)
      }
    }
  }
}

pub spec fn is_no_stronger(one: [Concentration], other: [Concentration]) -> Bool {
  one.size == other.size and every analyte in 0..one.size { one[analyte] <= other[analyte] }
}

// Each order names some analyte, and only those that the method has.
pub spec fn has_possible_orders(method: Method, vials: [Vial]) -> Bool {
  every vial in vials {
    if vial.contents is :sample(some(order)) {
      (any analyte in 0..max_analytes { order.has(analyte) })
        and every analyte in method.analytes.size..max_analytes { not order.has(analyte) }
    }
  }
}
