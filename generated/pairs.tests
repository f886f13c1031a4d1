// Plays pairs of generated nights that differ only in their orders, and have to come out the same.

import random
import ../analytes { AnalyteSet }
import ../director { Run }
import ../method { Method }
import ../tray { Contents, Vial }
import ./audits { audited_night }
import ./generator { draw_method, draw_reading, draw_seconds, draw_tray }

test "ordering every analyte is the same as giving no order" (seed: u64, is_punctual: Bool) {
  count = 1 + Int(seed % 4)
  (plain, plain_ending) = audited_night(seed, is_punctual, count)
  (ordered, ending) = audited_night(seed, is_punctual, count, orders: :everything)
  expect ordered.journal() == plain.journal() and ending == plain_ending
  for vial in 0..plain.vials().size {
    for analyte in 0..count {
      expect ordered.outcome(vial, analyte) == plain.outcome(vial, analyte)
    }
  }
}

// These take one analyte out, so that those after it move down.
fn all_but<T: Copy>(items: [T], analyte: Size) -> List<T> {
  items[..analyte] + items[analyte + 1..]
}

fn set_without(set: AnalyteSet, analyte: Size) -> AnalyteSet {
  AnalyteSet.of(31, each => set.has(if each < analyte { each } else { each + 1 }))
}

fn vial_without(vial: Vial, analyte: Size) -> Vial {
  contents: Contents = match vial.contents {
    :standard(known) => :standard(all_but(known, analyte))
    :check(known) => :check(all_but(known, analyte))
    :sample(order) => :sample(order.map(set => set_without(set, analyte)))
    :empty | :rinse | :diluent => vial.contents
  }

  Vial { ..vial, contents }
}

// Plays one night twice over: with an analyte that no sample ordered, and with no such analyte.
fn compare_without_an_unordered_analyte(seed: u64) {
  var rng = random.new(seed)
  count = 2 + rng.below(3)
  unordered = rng.below(count)
  method = draw_method(edit rng, count)
  var vials = draw_tray(edit rng, count, :assorted)
  others = AnalyteSet.of(count, analyte => analyte != unordered)
  for edit vial in vials {
    :sample(order) = vial.contents else continue
    rest = (order else others).within(others)
    vial.contents = :sample(if rest.is_empty() { others } else { rest })
  }

  var run = Run(method, vials)
  var plain = Run(
    Method { ..method, analytes: all_but(method.analytes, unordered) },
    vials.map(vial => vial_without(vial, unordered)),
  )

  trouble = rng.below(50).ceil_div(count)
  var seconds_left = rng.below(9000)
  while run.next(seconds_left) is :measure(step) {
    expect plain.next(seconds_left) is :measure(same)
      and (same.draw, same.diluent, same.dilution) == (step.draw, step.diluent, step.dilution)
      and same.analytes == set_without(step.analytes, unordered)
    expect not step.analytes.has(unordered)
    readings = List.filled_by(count, analyte => {
      draw_reading(edit rng, step, analyte, if analyte == unordered { 50 } else { trouble })
    })

    run.report(readings)
    plain.report(all_but(readings, unordered))
    seconds_left -= draw_seconds(edit rng, is_punctual: false)
  }

  expect run.next(seconds_left) == plain.next(seconds_left)
  for vial in 0..vials.size {
    outcomes = List.filled_by(count, analyte => run.outcome(vial, analyte))
    expect all_but(outcomes, unordered)
      == List.filled_by(count - 1, analyte => plain.outcome(vial, analyte))
  }
}

test "an analyte that no sample ordered changes no draw, ending or other outcome" {
  set_time_limit(120s)
  for seed in 0..5000 { compare_without_an_unordered_analyte(u64(seed)) }
}
