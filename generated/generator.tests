// Draws the methods, trays, readings and timings of the generated nights. The vials are scant, and
// the instrument is unreliable.

import random
import ../analytes { AnalyteSet }
import ../fixtures { usual }
import ../method { Analyte, Method }
import ../step { Reading, Step }
import ../tray { Contents, Vial }

// Analyte 0 has the usual limits. Each of the others has a smaller unit, and a wider tolerance.
fn scaled(level: Int, analyte: Size) -> i32 { i32(level * (analyte + 1)) }

pub fn draw_method(edit rng: random.Rng, count: Size) -> Method {
  Method {
    ..usual,
    analytes: List.filled_by(count, analyte => Analyte {
      top_of_range: scaled(1000, analyte),
      check_tolerance_percent: u8(10 + analyte),
      strong_above: scaled(600, analyte),
      clean_within: scaled(5, analyte),
    }),
    samples_between_checks: u32(1 + rng.below(5)),
    max_rinses: u32(1 + rng.below(3)),
    dilution_step: u16(2 + rng.below(9)),
    max_dilution: u16(1 + rng.below(120)),
    max_tries: u32(1 + rng.below(6)),
    max_calibrations: u32(1 + rng.below(8)),
  }
}

fn known_levels(level: Int, count: Size) -> List<i32> {
  List.filled_by(count, analyte => scaled(level, analyte))
}

// What a night's samples order.
pub type Orders = not_given | everything | assorted

fn draw_order(edit rng: random.Rng, count: Size, orders: Orders) -> AnalyteSet? {
  all_bits = 2.pow(count) - 1
  match orders {
    :not_given => none
    :everything => AnalyteSet { bits: u32(all_bits) }
    :assorted => match rng.below(4) {
      0 => none
      1 => AnalyteSet { bits: u32(2.pow(rng.below(count))) }
      else => AnalyteSet { bits: u32(1 + rng.below(all_bits)) }
    }
  }
}

pub fn draw_tray(edit rng: random.Rng, count: Size, orders: Orders) -> List<Vial> {
  var supplies: List<Contents> = [
    :standard(known_levels(1000, count)),
    :check(known_levels(500, count)),
    :check(known_levels(800, count)),
    :rinse,
    :rinse,
    :diluent,
    :empty,
  ]

  // That makes up to six standards, and some may be equally strong, in all analytes or in the last.
  for _ in 0..rng.below(6) {
    level = 250 * rng.below(6)
    var known = known_levels(level, count)
    if count > 1 { known[count - 1] = scaled(level.round_up(500), count - 1) }
    supplies.push(:standard(known))
  }

  var vials = List<Vial>()
  for contents in supplies {
    most = if rng.below(4) == 0 { 600 } else { 6000 }
    vials.push(Vial { contents, microliters: u32(rng.below(most)) })
  }

  for _ in 0..rng.below(12) {
    order = draw_order(edit rng, count, orders)
    vials.push(Vial { contents: :sample(order), microliters: u32(rng.below(700)) })
  }

  rng.shuffle(edit vials)
  vials
}

// Reads as it should, except for `trouble` times in 100.
pub fn draw_reading(edit rng: random.Rng, step: Step, analyte: Size, trouble: Int) -> Reading {
  if rng.below(100) < trouble {
    surprises: List<Reading> = [
      :lost,
      :saturated,
      :value(scaled(-10, analyte) - 1),
      :value(scaled(-10, analyte)),
      :value(scaled(-5, analyte) - 1),
      :value(scaled(-5, analyte)),
      :value(scaled(5, analyte) + 1),
      :value(scaled(600, analyte) + 1),
      :value(scaled(1000, analyte)),
      :value(scaled(1000, analyte) + 1),
    ]
    return surprises[rng.below(surprises.size)]
  }

  match step.purpose {
    :standard(point) => :value(point.known[analyte])
    :check(known) => :value(known[analyte])
    :rinse => :value(0)
    :sample => :value(scaled(rng.below(600), analyte))
  }
}

// With `has_slow_rinses`, a rinse often still shows traces.
pub fn draw_readings(
  edit rng: random.Rng,
  step: Step,
  count: Size,
  trouble: Int,
  has_slow_rinses: Bool,
) -> List<Reading> {
  is_slow = has_slow_rinses and step.purpose is :rinse
  List.filled_by(count, analyte => {
    if is_slow and rng.below(2 * count) == 0 { return :value(scaled(40, analyte)) }
    draw_reading(edit rng, step, analyte, trouble)
  })
}

// With `is_punctual`, no step takes longer than the method allows. Otherwise some overrun, and now
// and then the deadline is put back.
pub fn draw_seconds(edit rng: random.Rng, is_punctual: Bool) -> Int {
  if is_punctual or rng.below(4) > 0 { 30 + rng.below(31) } else { rng.below(400) - 100 }
}
