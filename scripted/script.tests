// The words that the scripted nights are written in. Each file beside this one has one subject.
//
// A step is named after its vial: "std5000", "check", "rinse", or a letter for a sample, where "A"
// is the first on the tray. "A/10" is diluted ten times, and "A:Pb" or "A:Cu" is for just one of
// two metals. A pair such as "300/120" is always lead and then copper.

import ../director { Run }
import ../step { Reading, Step }
import ../tray { Vial }

pub const no_deadline = Int.max_value()
const all_night = 36_000

// The steps before the first sample, on `tray_of`, and on `demo_tray` or `metals_tray`.
pub const usual_start = "std0 std1000 rinse check"
pub const start = "std0 std5000 std50000 rinse check"

// Takes a run to its end and returns its steps, as in "{start} A B check". Any ending but complete
// comes after them, as in "{start} (out_of_time)". It pauses after `steps` steps, and adds "...".
//
// `script` is a list such as "A 300/lost, rinse 0/40". Each item has the readings for the next step
// of that name, and all must be used. The other steps give their usual readings.
//
// A step takes a minute. Without `minutes`, the night is played with time to spare, and again with
// no deadline.
pub fn play(edit run: Run, script: Str = "", steps: Int = 100, minutes: Int? = none) -> Text {
  var items = script.split(',').map(item => item.trim()).filter(item => not item.is_empty())
  var names = List<Text>()
  var seconds_left = if minutes is some(given) { given * 60 } else { each(all_night, no_deadline) }
  while names.size < steps and run.next(seconds_left) is :measure(step) {
    name = name_of(step, run.vials())
    if items.first()?.strip_prefix("{name} ") is some(readings) {
      run.report(readings.split('/').map(word => reading_of(word)))
      items.remove(0)
    } else {
      run.report(usual_readings(step, run.vials()))
    }

    names.push(name)
    if seconds_left != no_deadline { seconds_left -= 60 }
  }

  expect items == []
  if names.size == steps {
    names.push("...")
  } else if run.next(no_deadline) is :finished(ending) and ending is not :complete {
    names.push("({ending.name})")
  }

  names.join(" ")
}

fn reading_of(word: Str) -> Reading {
  match word {
    "lost" => :lost
    "saturated" => :saturated
    else => :value(i32(word.to_int() else panic("a reading is a number, lost or saturated")))
  }
}

// Known solutions read true. A sample reads 20/10, or 200/100 once it has needed diluting.
pub fn usual_readings(step: Step, vials: [Vial]) -> List<Reading> {
  levels: List<i32> = match step.purpose {
    :standard(point) => point.known
    :check(known) => known
    :rinse => [0, 0]
    :sample => if step.dilution > 1 { [200, 100] } else { [20, 10] }
  }

  levels[..analyte_count(vials)].map(level => Reading.value(level))
}

// What has become of a sample. A released result is just its number, as in "300/flagged 90".
pub fn verdict(run: Run, sample: Str) -> Text {
  vial = position_of(sample, run.vials())
  outcomes = List.filled_by(analyte_count(run.vials()), analyte => run.outcome(vial, analyte))
  outcomes
    .map(outcome => match outcome else panic("it's a sample") {
      :released(found) => "{found.concentration}"
      :flagged(found) => "flagged {found.concentration}"
      :measure_again(reason) => "{reason.name}"
      :pending => "pending"
      :not_ordered => "not_ordered"
    })
    .join("/")
}

// The same for every sample, as in "300, not_measured".
pub fn verdicts(run: Run) -> Text {
  List.filled_by(sample_count(run.vials()), index => verdict(run, letter(index))).join(", ")
}

// The same tray, but with only this much in the vial of that name.
pub fn with_volume(take vials: List<Vial>, name: Str, microliters: u32) -> List<Vial> {
  vial = position_of(name, vials)
  vials[vial].microliters = microliters
  vials
}

pub fn volume_left(run: Run, name: Str) -> u32 {
  run.vials()[position_of(name, run.vials())].microliters
}

fn name_of(step: Step, vials: [Vial]) -> Text {
  what = match step.purpose {
    :standard(point) => "std{point.known[0]}"
    :check(_) => "check"
    :rinse => "rinse"
    :sample => letter(sample_count(vials[..step.draw.vial]))
  }

  dilution = if step.dilution > 1 { "/{step.dilution}" } else { "" }
  is_for_all = step.analytes.bits == 2.pow(analyte_count(vials)) - 1
  "{what}{dilution}{if is_for_all { "" } else { [":none", ":Pb", ":Cu"][step.analytes.bits] }}"
}

fn position_of(name: Str, vials: [Vial]) -> Size {
  names: List<Text> = List.filled_by(vials.size, vial => match vials[vial].contents {
    :standard(known) => "std{known[0]}"
    :check(_) => "check"
    :rinse => "rinse"
    :diluent => "diluent"
    :empty => "empty"
    :sample(_) => letter(sample_count(vials[..vial]))
  })

  names.find_where(each => each == name) else panic("the tray has a vial of that name")
}

fn letter(index: Size) -> Text { "{Char(u8('A' + index))}" }

fn sample_count(vials: [Vial]) -> Size { vials.count(vial => vial.contents is :sample(_)) }

fn analyte_count(vials: [Vial]) -> Size {
  for vial in vials {
    if vial.contents is :check(known) { return known.size }
  }

  panic("every tray has a check")
}
