// Which analytes a step may be for.

part of rules

// Orders

// The vial is a sample that either was given no order, or has this analyte in its order.
pub spec fn is_ordered_by(vials: [Vial], vial: Int, analyte: Int) -> Bool {
  held = vials.get(vial) else return false
  held.contents is :sample(none) or (held.contents is :sample(some(order)) and order.has(analyte))
}

// Some sample on the tray ordered this analyte.
pub spec fn is_ordered_by_any(vials: [Vial], analyte: Int) -> Bool {
  any vial in 0..vials.size { is_ordered_by(vials, vial, analyte) }
}

// **Only what was ordered.** If the step is a sample that's drawn for this analyte, it ordered it.
pub spec fn is_as_ordered(step: Step, analyte: Int, vials: [Vial]) -> Bool {
  if step.purpose is :sample and step.analytes.has(analyte) {
    is_ordered_by(vials, step.draw.vial, analyte)
  }
}

pub spec fn is_always_as_ordered(log: Journal, analyte: Int, loaded: [Vial]) -> Bool {
  every entry in log.entries { is_as_ordered(entry.step, analyte, loaded) }
}

// The step is for nothing that no sample ordered. If it's a rinse or begins a calibration, an
// analyte that some sample ordered needs that.
pub spec fn serves_an_order(step: Step, log: Journal, left: [Vial]) -> Bool {
  (every analyte in 0..max_analytes {
    not step.analytes.has(analyte) or is_ordered_by_any(left, analyte)
  })
    and any analyte in 0..log.method.analytes.size {
      is_ordered_by_any(left, analyte) and match step.purpose {
        :rinse => not is_clean(log, analyte, log.entries.size)
        :standard(point) => not point.is_first or lacks_a_curve(log, analyte, left)
        :check(_) | :sample => true
      }
    }
}

// Dropped analytes

// An analyte that has failed is dropped if no calibration can be begun. One that no sample ordered
// always is.
pub spec fn is_dropped(log: Journal, analyte: Int, left: [Vial]) -> Bool {
  not is_ordered_by_any(left, analyte)
    or (lacks_a_curve(log, analyte, left) and not can_calibrate(log, left))
}

pub spec fn is_followed(log: Journal, analyte: Int, left: [Vial]) -> Bool {
  0 <= analyte < log.method.analytes.size and not is_dropped(log, analyte, left)
}

// The step is for some analyte, and for none that's been dropped. Unless it's a sample, it's for
// all the others.
pub spec fn is_for_those_followed(step: Step, log: Journal, left: [Vial]) -> Bool {
  (any analyte in 0..max_analytes { step.analytes.has(analyte) })
    and every analyte in 0..max_analytes {
      if step.analytes.has(analyte) {
        is_followed(log, analyte, left)
      } else {
        step.purpose is :sample or not is_followed(log, analyte, left)
      }
    }
}
