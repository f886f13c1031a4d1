// The rules of NOTES.md, in the terms that the claims use. These deliberately call none of the code
// that they judge, so that one slip can't change both.

import ./analytes { max_analytes }
import ./journal { Entry, Journal }
import ./method { Analyte, Method }
import ./planner { Ending }
import ./release { Reason, Result }
import ./step { Purpose, Reading, Step }
import ./tray { Concentration, Contents, Vial }

// The terms share this limit with the code, so its value is claimed too.
claim max_analytes == 32

// Each setting is within the limits that Method and Analyte give for it.
pub spec fn is_sound_method(method: Method) -> Bool {
  1 <= method.analytes.size <= max_analytes
    and method.dose_microliters >= 1
    and method.seconds_per_step >= 1
    and method.samples_between_checks >= 1
    and method.max_rinses >= 1
    and method.dilution_step >= 2
    and method.max_dilution >= 1
    and method.max_tries >= 1
    and method.max_calibrations >= 1
    and every limits in method.analytes {
      limits.top_of_range >= 1
        and limits.check_tolerance_percent < 100
        and 0 <= limits.clean_within <= limits.strong_above <= limits.top_of_range
    }
}

// The standards can be put in order and cover each range, the checks lie within those, there's a
// check and a rinse, and each order can be met.
pub spec fn is_sound_tray(method: Method, vials: [Vial]) -> Bool {
  has_every_concentration(method, vials)
    and has_possible_concentrations(method, vials)
    and covers_every_range(method, vials)
    and has_no_crossed_standards(vials)
    and has_possible_orders(method, vials)
    and (any vial in vials { vial.contents is :check(_) })
    and any vial in vials { vial.contents is :rinse }
}

pub spec fn has_every_concentration(method: Method, vials: [Vial]) -> Bool {
  every vial in vials {
    if vial.contents is :standard(known) | :check(known) { known.size == method.analytes.size }
  }
}

pub spec fn has_possible_concentrations(method: Method, vials: [Vial]) -> Bool {
  every vial in vials {
    every analyte, limits in method.analytes {
      (if vial.contents is :standard(known) { known.get(analyte) is some(level) and level >= 0 })
        and if vial.contents is :check(known) {
          known.get(analyte) is some(level) and 1 <= level <= limits.top_of_range
        }
    }
  }
}

pub spec fn covers_every_range(method: Method, vials: [Vial]) -> Bool {
  every analyte, limits in method.analytes {
    any vial in vials {
      vial.contents is :standard(known)
        and known.get(analyte) is some(level)
        and level >= limits.top_of_range
    }
  }
}

pub spec fn has_no_crossed_standards(vials: [Vial]) -> Bool {
  every second in 0..vials.size {
    every first in 0..second {
      if vials[first].contents is :standard(one) and vials[second].contents is :standard(other) {
        is_no_stronger(one, other) or is_no_stronger(other, one)
      }
    }
  }
}

pub spec fn is_no_stronger(one: [Concentration], other: [Concentration]) -> Bool {
  one.size == other.size and every analyte in 0..one.size { one[analyte] <= other[analyte] }
}

// Each order names some analyte, and only those that the method has.
pub spec fn has_possible_orders(method: Method, vials: [Vial]) -> Bool {
  every vial in vials {
    if vial.contents is :sample(some(order)) {
      (any analyte in 0..max_analytes { order.has(analyte) })
        and every analyte in method.analytes.size..max_analytes { not order.has(analyte) }
    }
  }
}

// The entry has a reading of each analyte, and if it's a check, something to compare each with.
pub spec fn has_every_reading(method: Method, entry: Entry) -> Bool {
  entry.readings.size == method.analytes.size
    and if entry.step.purpose is :check(known) { known.size == method.analytes.size }
}

// **No vouching.** These two are how the rules for an analyte see its settings and its readings,
// and so they see no other's. The claims only ask about analytes that the method has.
pub spec fn limits_of(method: Method, analyte: Int) -> Analyte {
  method.analytes.get(analyte)
    else Analyte { top_of_range: 0, check_tolerance_percent: 0, strong_above: 0, clean_within: 0 }
}

pub spec fn reading_of(entry: Entry, analyte: Int) -> Reading {
  entry.readings.get(analyte) else :lost
}

// The entry is a rinse that read more than twice the clean level below zero.
pub spec fn shows_a_bad_curve(method: Method, analyte: Int, entry: Entry) -> Bool {
  entry.step.purpose is :rinse
    and reading_of(entry, analyte) is :value(found)
    and found < -2 * limits_of(method, analyte).clean_within
}

// Such a rinse came before the position `at`, with no standard in between.
pub spec fn is_curve_bad(method: Method, analyte: Int, entries: [Entry], at: Int) -> Bool {
  at <= entries.size and any rinse in 0..at {
    shows_a_bad_curve(method, analyte, entries[rinse])
      and every i in rinse + 1..at { entries[i].step.purpose is not :standard(_) }
  }
}

// The entry is a check whose recovery is within the tolerance of 100%, and whose curve isn't bad. A
// Journal claims that each entry's `bad_curve` is just what `is_curve_bad` says.
pub spec fn is_passing_check(method: Method, analyte: Int, entry: Entry) -> Bool {
  if entry.bad_curve.has(analyte) { return false }
  :check(levels) = entry.step.purpose else return false
  known = levels.get(analyte) else return false
  :value(found) = reading_of(entry, analyte) else return false
  tolerance = Int(limits_of(method, analyte).check_tolerance_percent)
  known * (100 - tolerance) <= Int(found) * 100 <= known * (100 + tolerance)
}

// **Between checks.** The measurement `at` lies between two passing checks. No standard was
// measured between them, so the calibration is the same, and no other check, so none failed.
pub spec fn lies_between(log: Journal, analyte: Int, opening: Int, at: Int, closing: Int) -> Bool {
  0 <= opening < at < closing < log.entries.size
    and is_passing_check(log.method, analyte, log.entries[opening])
    and is_passing_check(log.method, analyte, log.entries[closing])
    and every i in opening + 1..closing {
      log.entries[i].step.purpose is not :standard(_) | :check(_)
    }
}

pub spec fn is_confirmed(log: Journal, analyte: Int, at: Int) -> Bool {
  any opening in 0..log.entries.size {
    any closing in 0..log.entries.size { lies_between(log, analyte, opening, at, closing) }
  }
}

pub spec fn standard_count(loaded: [Vial]) -> Int {
  loaded.count(vial => vial.contents is :standard(_))
}

// One standard has no more than the other of any analyte that a sample ordered.
pub spec fn may_come_before(one: [Concentration], other: [Concentration], loaded: [Vial]) -> Bool {
  one.size == other.size and every analyte in 0..one.size {
    if is_ordered_by_any(loaded, analyte) { one[analyte] <= other[analyte] }
  }
}

// From `first` on, every standard vial on the tray was measured once, weakest first, with nothing
// in between. Each gave a number, and the instrument was told which was the first and the last.
pub spec fn is_whole_calibration(
  entries: [Entry],
  analyte: Int,
  loaded: [Vial],
  first: Int,
) -> Bool {
  end = first + standard_count(loaded)
  0 <= first < end <= entries.size
    and (every at in first..end {
      entries[at].step.purpose is :standard(point)
        and point.is_first == (at == first)
        and point.is_last == (at == end - 1)
        and reading_of(entries[at], analyte) is :value(_)
        and (at == first
          or entries[at - 1].step.purpose is :standard(weaker)
            and may_come_before(weaker.known, point.known, loaded))
    })
    and every vial in 0..loaded.size {
      if loaded[vial].contents is :standard(_) {
        any at in first..end { entries[at].step.draw.vial == vial }
      }
    }
}

// A whole calibration came before the position `at`. Since then, no other has been begun and no
// check has failed.
pub spec fn is_calibrated(log: Journal, analyte: Int, loaded: [Vial], at: Int) -> Bool {
  at <= log.entries.size
    and any first in 0..at { is_calibrated_from(log, analyte, loaded, first, at) }
}

pub spec fn is_calibrated_from(
  log: Journal,
  analyte: Int,
  loaded: [Vial],
  first: Int,
  at: Int,
) -> Bool {
  end = first + standard_count(loaded)
  is_whole_calibration(log.entries, analyte, loaded, first)
    and end <= at <= log.entries.size
    and every i in end..at {
      log.entries[i].step.purpose is :rinse | :sample
        or is_passing_check(log.method, analyte, log.entries[i])
    }
}

// Every check and every sample was read under a whole calibration of each analyte that it was for.
pub spec fn is_always_calibrated(log: Journal, analyte: Int, loaded: [Vial]) -> Bool {
  every at, entry in log.entries {
    if entry.step.purpose is :check(_) | :sample and entry.step.analytes.has(analyte) {
      is_calibrated(log, analyte, loaded, at)
    }
  }
}

// The entry is a standard, or needed diluting, or read strong. Or it gave no number or one far
// below zero, and so may have been strong.
pub spec fn may_be_strong(method: Method, analyte: Int, entry: Entry) -> Bool {
  :value(found) = reading_of(entry, analyte) else return true
  found > limits_of(method, analyte).strong_above
    or found < -limits_of(method, analyte).clean_within
    or entry.step.purpose is :standard(_)
    or entry.step.dilution > 1
}

pub spec fn is_clean_rinse(method: Method, analyte: Int, entry: Entry) -> Bool {
  entry.step.purpose is :rinse
    and reading_of(entry, analyte) is :value(found)
    and -limits_of(method, analyte).clean_within <= found <= limits_of(method, analyte).clean_within
}

// The last rinse before the position `at`, if there's been one, read clean.
pub spec fn was_last_rinse_clean(log: Journal, analyte: Int, at: Int) -> Bool {
  at <= log.entries.size and every last in 0..at {
    if log.entries[last].step.purpose is :rinse
        and every i in last + 1..at { log.entries[i].step.purpose is not :rinse } {
      is_clean_rinse(log.method, analyte, log.entries[last])
    }
  }
}

pub spec fn dirties_the_needle(method: Method, analyte: Int, entry: Entry) -> Bool {
  may_be_strong(method, analyte, entry)
    or (entry.step.purpose is :rinse and not is_clean_rinse(method, analyte, entry))
}

// Something dirtied the needle before the position `at`, with no clean rinse in between.
pub spec fn follows_traces(method: Method, analyte: Int, entries: [Entry], at: Int) -> Bool {
  at <= entries.size and any dirty in 0..at {
    dirties_the_needle(method, analyte, entries[dirty])
      and every i in dirty + 1..at { not is_clean_rinse(method, analyte, entries[i]) }
  }
}

pub spec fn begins_a_calibration(entry: Entry) -> Bool {
  entry.step.purpose is :standard(point) and point.is_first
}

// A standard gave no number for some analyte, and only rinses came between it and the position
// `at`.
pub spec fn follows_a_break(entries: [Entry], at: Int) -> Bool {
  at <= entries.size and any broken in 0..at {
    entries[broken].step.purpose is :standard(_)
      and (any reading in entries[broken].readings { reading is not :value(_) })
      and every i in broken + 1..at { entries[i].step.purpose is :rinse }
  }
}

// The entry `at` belongs to a calibration in doubt. Doubt starts with a calibration that's begun on
// a dirty needle, unless it's a restart, and lasts until one is begun on a clean needle.
pub spec fn is_in_doubt(method: Method, analyte: Int, entries: [Entry], at: Int) -> Bool {
  at < entries.size and any first in 0..=at {
    begins_a_calibration(entries[first])
      and not follows_a_break(entries, first)
      and every i in first..=at {
        if begins_a_calibration(entries[i]) { follows_traces(method, analyte, entries, i) }
      }
  }
}

// Before the position `at`, the needle has been in nothing but standards and rinses since it was
// last clean.
pub spec fn follows_only_standards(log: Journal, analyte: Int, at: Int) -> Bool {
  at <= log.entries.size and any since in 0..=at {
    is_clean(log, analyte, since)
      and every i in since..at { log.entries[i].step.purpose is :standard(_) | :rinse }
  }
}

// The dilution one step before this one, which is the greatest power of `dilution_step` below it.
pub spec fn dilution_before(method: Method, dilution: Int) -> Int {
  claim 1 <= result and (result < dilution or result == 1)
  decreases max(dilution, 0)

  step = Int(method.dilution_step)
  if step < 2 or dilution <= step { return 1 }
  step * dilution_before(method, dilution.ceil_div(step))
}

// The entry is further below zero than a clean blank, or it's a dilution whose result is under half
// of what the one before it could have read.
pub spec fn is_too_low(method: Method, analyte: Int, entry: Entry) -> Bool {
  :value(found) = reading_of(entry, analyte) else return false
  dilution = Int(entry.step.dilution)
  if dilution <= 1 { return found < -limits_of(method, analyte).clean_within }
  2 * found * dilution < limits_of(method, analyte).top_of_range * dilution_before(method, dilution)
}

// The entry's reading says nothing of how much its vial holds.
spec fn is_of_unknown_strength(method: Method, analyte: Int, entry: Entry) -> Bool {
  :value(found) = reading_of(entry, analyte) else return true
  found > limits_of(method, analyte).top_of_range or is_too_low(method, analyte, entry)
}

// Each such vial before the position `at` has had a clean rinse since.
pub spec fn has_rinsed_off_unknowns(log: Journal, analyte: Int, at: Int) -> Bool {
  at <= log.entries.size and every unknown in 0..at {
    if is_of_unknown_strength(log.method, analyte, log.entries[unknown]) {
      any rinse in unknown + 1..at { is_clean_rinse(log.method, analyte, log.entries[rinse]) }
    }
  }
}

// **The right number.** The entry `at` is a reading of this sample that was drawn for this
// analyte, no higher than the top of the range and not too low to trust.
pub spec fn is_reading_of(log: Journal, analyte: Int, vial: Int, at: Int) -> Bool {
  entry = log.entries.get(at) else return false
  entry.step.purpose is :sample
    and entry.step.draw.vial == vial
    and entry.step.analytes.has(analyte)
    and reading_of(entry, analyte) is :value(found)
    and found <= limits_of(log.method, analyte).top_of_range
    and not is_too_low(log.method, analyte, entry)
}

// **The right number,** from a measurement that lies between the checks that the result names.
pub spec fn is_supported(log: Journal, analyte: Int, vial: Int, found: Result) -> Bool {
  at = found.measured_at
  is_reading_of(log, analyte, vial, at)
    and reading_of(log.entries[at], analyte) is :value(reading)
    and found.dilution == log.entries[at].step.dilution
    and found.concentration == Int(reading) * found.dilution
    and lies_between(
      log, analyte, found.confirmed_by.opening_check, at, found.confirmed_by.closing_check,
    )
}

// **No hidden traces.** Nothing strong can have reached the result or its calibration, or lifted a
// check into passing.
pub spec fn is_free_of_traces(log: Journal, analyte: Int, found: Result) -> Bool {
  is_clean(log, analyte, found.confirmed_by.opening_check)
    and not is_suspect(log, analyte, found.measured_at)
    and is_clean(log, analyte, found.confirmed_by.closing_check)
}

// The needle carried no known traces of this analyte into the position `at`.
spec fn is_clean(log: Journal, analyte: Int, at: Int) -> Bool {
  not follows_traces(log.method, analyte, log.entries, at)
}

// The entry `at` may carry traces, or counts as if it did since its calibration is in doubt.
spec fn is_suspect(log: Journal, analyte: Int, at: Int) -> Bool {
  not is_clean(log, analyte, at) or is_in_doubt(log.method, analyte, log.entries, at)
}

// The entry `at` has all that it takes to be released as this sample's result.
pub spec fn is_releasable(log: Journal, analyte: Int, vial: Int, at: Int) -> Bool {
  is_reading_of(log, analyte, vial, at) and is_trusted(log, analyte, at)
}

// The entry `at` lies between two passing checks, and none of the three may carry traces.
pub spec fn is_trusted(log: Journal, analyte: Int, at: Int) -> Bool {
  not is_suspect(log, analyte, at) and any opening in 0..at {
    is_clean(log, analyte, opening) and any closing in at..log.entries.size {
      is_clean(log, analyte, closing) and lies_between(log, analyte, opening, at, closing)
    }
  }
}

pub spec fn has_clean_result(log: Journal, analyte: Int, vial: Int) -> Bool {
  any at in 0..log.entries.size { is_releasable(log, analyte, vial, at) }
}

// The entry `at` is a draw of this sample for this analyte, whatever it read.
pub spec fn is_try_of(log: Journal, analyte: Int, vial: Int, at: Int) -> Bool {
  log.entries.get(at) is some(entry)
    and entry.step.purpose is :sample
    and entry.step.draw.vial == vial
    and entry.step.analytes.has(analyte)
}

// Before the position `at`, this sample read above the range in a draw for this analyte.
pub spec fn has_read_too_high(log: Journal, analyte: Int, vial: Int, at: Int) -> Bool {
  any high in 0..at {
    is_try_of(log, analyte, vial, high) and match reading_of(log.entries[high], analyte) {
      :value(found) => found > limits_of(log.method, analyte).top_of_range
      :saturated => true
      :lost => false
    }
  }
}

// **The right number.** No draw that's for this analyte was diluted for another's sake.
pub spec fn is_diluted_for_itself(log: Journal, analyte: Int) -> Bool {
  every at, entry in log.entries {
    if is_try_of(log, analyte, entry.step.draw.vial, at) and entry.step.dilution > 1 {
      has_read_too_high(log, analyte, entry.step.draw.vial, at)
    }
  }
}

// The vial is a sample that either was given no order, or has this analyte in its order.
pub spec fn is_ordered_by(vials: [Vial], vial: Int, analyte: Int) -> Bool {
  held = vials.get(vial) else return false
  held.contents is :sample(none) or (held.contents is :sample(some(order)) and order.has(analyte))
}

// Some sample on the tray ordered this analyte.
pub spec fn is_ordered_by_any(vials: [Vial], analyte: Int) -> Bool {
  any vial in 0..vials.size { is_ordered_by(vials, vial, analyte) }
}

// The step is for nothing that no sample ordered. If it's a rinse or begins a calibration, an
// analyte that some sample ordered needs that.
pub spec fn serves_an_order(step: Step, log: Journal, left: [Vial]) -> Bool {
  (every analyte in 0..max_analytes {
    not step.analytes.has(analyte) or is_ordered_by_any(left, analyte)
  })
    and any analyte in 0..log.method.analytes.size {
      is_ordered_by_any(left, analyte) and match step.purpose {
        :rinse => not is_clean(log, analyte, log.entries.size)
        :standard(point) => not point.is_first or lacks_a_curve(log, analyte, left)
        :check(_) | :sample => true
      }
    }
}

// **Only what was ordered.** If the step is a sample that's drawn for this analyte, it ordered it.
pub spec fn is_as_ordered(step: Step, analyte: Int, vials: [Vial]) -> Bool {
  if step.purpose is :sample and step.analytes.has(analyte) {
    is_ordered_by(vials, step.draw.vial, analyte)
  }
}

pub spec fn is_always_as_ordered(log: Journal, analyte: Int, loaded: [Vial]) -> Bool {
  every entry in log.entries { is_as_ordered(entry.step, analyte, loaded) }
}

// The entry `at` gave a reading for this sample, though perhaps too high or too low a one, between
// two passing checks.
pub spec fn is_confirmed_try(log: Journal, analyte: Int, vial: Int, at: Int) -> Bool {
  is_try_of(log, analyte, vial, at)
    and reading_of(log.entries[at], analyte) is not :lost
    and is_confirmed(log, analyte, at)
}

pub spec fn is_latest_confirmed(log: Journal, analyte: Int, vial: Int, at: Int) -> Bool {
  is_confirmed_try(log, analyte, vial, at)
    and every later in at + 1..log.entries.size { not is_confirmed_try(log, analyte, vial, later) }
}

// The sample's latest confirmed reading is within the range.
pub spec fn has_result(log: Journal, analyte: Int, vial: Int) -> Bool {
  any at in 0..log.entries.size {
    is_latest_confirmed(log, analyte, vial, at) and is_reading_of(log, analyte, vial, at)
  }
}

// The reason is what went wrong with the sample's last try.
pub spec fn is_true_reason(log: Journal, analyte: Int, vial: Int, reason: Reason) -> Bool {
  if reason is :not_measured {
    return every at in 0..log.entries.size { not is_try_of(log, analyte, vial, at) }
  }

  any at in 0..log.entries.size {
    is_try_of(log, analyte, vial, at)
      and (every later in at + 1..log.entries.size { not is_try_of(log, analyte, vial, later) })
      and (reason is :reading_lost) == (reading_of(log.entries[at], analyte) is :lost)
      and (reason is :above_range | :too_low_to_trust) == is_confirmed_try(log, analyte, vial, at)
      and (reason is :too_low_to_trust)
        == (is_confirmed_try(log, analyte, vial, at)
          and is_too_low(log.method, analyte, log.entries[at]))
      and not (reason is :above_range and is_reading_of(log, analyte, vial, at))
  }
}

pub spec fn microliters_asked(step: Step, vial: Int) -> Int {
  as_diluent = if step.diluent is some(draw) and draw.vial == vial {
    Int(draw.microliters)
  } else {
    0
  }

  as_diluent + if step.draw.vial == vial { Int(step.draw.microliters) } else { 0 }
}

// **The right number** depends on the step being what it says. It's drawn from a vial of that kind,
// and of the concentration that it names. Its volumes make a dose, with as little of that vial as
// will do, at exactly its dilution. Only a sample is diluted.
pub spec fn is_as_labeled(step: Step, method: Method, vials: [Vial]) -> Bool {
  vial = vials.get(step.draw.vial) else return false
  if not is_right_for(vial.contents, step.purpose) { return false }

  mixture = Int(step.draw.microliters) * step.dilution
  if not method.dose_microliters <= mixture < method.dose_microliters + Int(step.dilution) {
    return false
  }

  diluent = step.diluent else return step.dilution == 1
  step.purpose is :sample
    and mixture == Int(step.draw.microliters) + diluent.microliters
    and vials.get(diluent.vial) is some(other)
    and other.contents is :diluent
}

spec fn is_right_for(contents: Contents, purpose: Purpose) -> Bool {
  match purpose {
    :standard(point) => contents == :standard(point.known)
    :check(known) => contents == :check(known)
    :rinse => contents is :rinse
    :sample => contents is :sample(_)
  }
}

// **No dry vials.** The step names only vials that are on the tray, and asks none for more than it
// had. Each is left with exactly the rest.
pub spec fn is_drawn(step: Step, before: [Vial], after: [Vial]) -> Bool {
  after.size == before.size
    and step.draw.vial < before.size
    and (step.diluent is not some(draw) or draw.vial < before.size)
    and every vial in 0..before.size {
      microliters_asked(step, vial) <= before[vial].microliters
        and after[vial].microliters == before[vial].microliters - microliters_asked(step, vial)
        and after[vial].contents == before[vial].contents
    }
}

// **No dry vials,** over the whole run. Each vial holds what it was loaded with, less what has been
// asked of it by the steps in the journal and by any step whose reading is due.
pub spec fn accounts_for(loaded: [Vial], entries: [Entry], due: Step?, left: [Vial]) -> Bool {
  left.size == loaded.size and every vial in 0..loaded.size {
    left[vial].contents == loaded[vial].contents
      and left[vial].microliters
        == loaded[vial].microliters
          - entries.sum(entry => microliters_asked(entry.step, vial))
          - if due is some(step) { microliters_asked(step, vial) } else { 0 }
  }
}

// The sample measurements since the last check.
pub spec fn unchecked_samples(entries: [Entry]) -> Int {
  claim 0 <= result <= entries.size

  last = entries.last() else return 0
  if last.step.purpose is :check(_) { return 0 }
  unchecked_samples(entries[..entries.size - 1]) + if last.step.purpose is :sample { 1 } else { 0 }
}

// The checks since the last sample or standard.
pub spec fn checks_in_a_row(entries: [Entry]) -> Int {
  last = entries.last() else return 0
  if last.step.purpose is :sample | :standard(_) { return 0 }
  checks_in_a_row(entries[..entries.size - 1]) + if last.step.purpose is :check(_) { 1 } else { 0 }
}

// If the journal ends partway through a calibration, how many standards that has read.
pub spec fn points_read(entries: [Entry]) -> Int {
  claim 0 <= result <= entries.size

  last = entries.last() else return 0
  :standard(point) = last.step.purpose else return 0
  if point.is_last { return 0 }
  if point.is_first { 1 } else { points_read(entries[..entries.size - 1]) + 1 }
}

// Each of the last `count` entries gave a number for this analyte.
pub spec fn ends_with_numbers(entries: [Entry], analyte: Int, count: Int) -> Bool {
  0 <= count <= entries.size and every at in entries.size - count..entries.size {
    reading_of(entries[at], analyte) is :value(_)
  }
}

// The analyte isn't calibrated, and won't be by finishing a calibration that's under way.
pub spec fn lacks_a_curve(log: Journal, analyte: Int, vials: [Vial]) -> Bool {
  points = points_read(log.entries)
  not is_calibrated(log, analyte, vials, log.entries.size)
    and not (points > 0 and ends_with_numbers(log.entries, analyte, points))
}

pub spec fn is_short_of_a_standard(method: Method, left: [Vial]) -> Bool {
  any vial in left {
    vial.contents is :standard(_) and vial.microliters < method.dose_microliters
  }
}

pub spec fn can_calibrate(log: Journal, left: [Vial]) -> Bool {
  calibrations_begun(log.entries) < log.method.max_calibrations
    and not is_short_of_a_standard(log.method, left)
}

// A failure in any analyte that a sample ordered calls for a calibration, if one can be begun.
pub spec fn is_calibration_due(log: Journal, left: [Vial]) -> Bool {
  can_calibrate(log, left) and any analyte in 0..log.method.analytes.size {
    is_ordered_by_any(left, analyte) and lacks_a_curve(log, analyte, left)
  }
}

// If none can, the analytes that failed are dropped. One that no sample ordered always is.
pub spec fn is_dropped(log: Journal, analyte: Int, left: [Vial]) -> Bool {
  not is_ordered_by_any(left, analyte)
    or (lacks_a_curve(log, analyte, left) and not can_calibrate(log, left))
}

pub spec fn is_followed(log: Journal, analyte: Int, left: [Vial]) -> Bool {
  0 <= analyte < log.method.analytes.size and not is_dropped(log, analyte, left)
}

// The step is for some analyte, and for none that's been dropped. Unless it's a sample, it's for
// all the others.
pub spec fn is_for_those_followed(step: Step, log: Journal, left: [Vial]) -> Bool {
  (any analyte in 0..max_analytes { step.analytes.has(analyte) })
    and every analyte in 0..max_analytes {
      if step.analytes.has(analyte) {
        is_followed(log, analyte, left)
      } else {
        step.purpose is :sample or not is_followed(log, analyte, left)
      }
    }
}

pub spec fn is_halfway_calibrated(log: Journal, left: [Vial]) -> Bool {
  points_read(log.entries) > 0 and not is_calibration_due(log, left)
}

// Nothing but rinses has been measured since the last standard.
pub spec fn follows_a_standard(entries: [Entry]) -> Bool {
  last = entries.last() else return false
  if last.step.purpose is :rinse { return follows_a_standard(entries[..entries.size - 1]) }
  last.step.purpose is :standard(_)
}

// The rest of any calibration that's needed, with a rinse and a check of its own.
pub spec fn steps_before_a_sample(log: Journal, left: [Vial]) -> Int {
  if is_calibration_due(log, left) { return standard_count(left) + 2 }
  if points_read(log.entries) > 0 { return standard_count(left) - points_read(log.entries) + 2 }
  if follows_a_standard(log.entries) { 1 } else { 0 }
}

// After those steps, there's time for one more sample, all the rinses that it could need, and its
// check.
spec fn has_time_for_a_sample(method: Method, steps_before: Int, seconds_left: Int) -> Bool {
  has_time_for(method, steps_before + 1 + method.max_rinses + 1, seconds_left)
}

// The largest number of seconds means that there's no deadline.
spec fn has_time_for(method: Method, steps: Int, seconds_left: Int) -> Bool {
  seconds_left == Int.max_value() or steps * method.seconds_per_step <= seconds_left
}

pub spec fn has_a_check_left(method: Method, vials: [Vial]) -> Bool {
  any vial in vials {
    vial.contents is :check(_) and vial.microliters >= method.dose_microliters
  }
}

// **Done by morning.** The step ends in time, and a sample or a rinse leaves time for a check. Only
// a rinse, or the check that closes a batch, is made without the time to confirm another sample.
pub spec fn fits_the_night(step: Step, log: Journal, left: [Vial], seconds_left: Int) -> Bool {
  one_step = Int(log.method.seconds_per_step)
  match step.purpose {
    :rinse => 2 * one_step <= seconds_left
    :check(_) if unchecked_samples(log.entries) > 0 => one_step <= seconds_left
    :check(_) | :standard(_) | :sample => {
      // The first of these is the rule. The second is its floor, and is said apart so that no slip
      // in counting the steps before a sample can take the time for its rinses and its check.
      has_time_for_a_sample(log.method, steps_before_a_sample(log, left), seconds_left)
        and has_time_for(log.method, Int(log.method.max_rinses) + 2, seconds_left)
    }
  }
}

pub spec fn calibrations_begun(entries: [Entry]) -> Int {
  entries.count(entry => entry.step.purpose is :standard(point) and point.is_first)
}

pub spec fn tries_of(entries: [Entry], vial: Int) -> Int {
  entries.count(entry => entry.step.purpose is :sample and entry.step.draw.vial == vial)
}

pub spec fn rinses_in_a_row(entries: [Entry]) -> Int {
  claim 0 <= result <= entries.size

  last = entries.last() else return 0
  if last.step.purpose is :rinse { rinses_in_a_row(entries[..entries.size - 1]) + 1 } else { 0 }
}

// The journal keeps each of the method's limits, and has one extra check at most before a sample. A
// run claims this after every reading.
pub spec fn is_within_limits(log: Journal) -> Bool {
  calibrations_begun(log.entries) <= log.method.max_calibrations
    and unchecked_samples(log.entries) <= log.method.samples_between_checks
    and rinses_in_a_row(log.entries) <= log.method.max_rinses
    and checks_in_a_row(log.entries) <= 2
    and (every entry in log.entries {
      tries_of(log.entries, entry.step.draw.vial) <= log.method.max_tries
    })
    and every entry in log.entries { entry.step.dilution <= log.method.max_dilution }
}

// **Done by morning.** A run takes fewer steps than this, whatever it reads and however much time
// and solution it has. Each calibration and each try of a sample may be followed by a check, and by
// one more if that one may carry traces. Any of those steps may be followed by rinses.
pub spec fn step_limit(method: Method, loaded: [Vial]) -> Int {
  for_calibrations = method.max_calibrations * (standard_count(loaded) + 2)
  for_samples = 3 * sample_count(loaded) * method.max_tries
  (for_calibrations + for_samples + 1) * (Int(method.max_rinses) + 1)
}

pub spec fn sample_count(loaded: [Vial]) -> Int {
  loaded.count(vial => vial.contents is :sample(_))
}

// The method allows another rinse, and there's solution for it.
pub spec fn can_rinse(log: Journal, vials: [Vial]) -> Bool {
  rinses_in_a_row(log.entries) < log.method.max_rinses and has_a_rinse_left(log.method, vials)
}

pub spec fn has_a_rinse_left(method: Method, vials: [Vial]) -> Bool {
  any vial in vials {
    vial.contents is :rinse and vial.microliters >= method.dose_microliters
  }
}

// Between a calibration's first standard and its opening check, rinses that give up aren't the
// last. But none that come later can help if it's in doubt.
pub spec fn can_be_clean(log: Journal, analyte: Int, vials: [Vial]) -> Bool {
  is_clean(log, analyte, log.entries.size)
    or can_rinse(log, vials)
    or (follows_a_standard(log.entries)
      and has_a_rinse_left(log.method, vials)
      and not is_in_doubt(log.method, analyte, log.entries, log.entries.size - 1))
}

// The analyte's calibration is in doubt, and no failure has called for another, which may be sound.
pub spec fn stays_in_doubt(log: Journal, analyte: Int, left: [Vial]) -> Bool {
  end = log.entries.size
  is_calibrated(log, analyte, left, end)
    and is_in_doubt(log.method, analyte, log.entries, end - 1)
    and not is_calibration_due(log, left)
}

// A rerun could be free of traces.
pub spec fn can_rerun_cleanly(log: Journal, analyte: Int, left: [Vial]) -> Bool {
  can_be_clean(log, analyte, left) and not stays_in_doubt(log, analyte, left)
}

// The needle may carry traces of some analyte that hasn't been dropped.
pub spec fn needs_a_rinse(log: Journal, left: [Vial]) -> Bool {
  any analyte in 0..log.method.analytes.size {
    is_followed(log, analyte, left) and not is_clean(log, analyte, log.entries.size)
  }
}

// The step is a rinse exactly when there may be traces and another rinse is allowed. But no rinse
// interrupts a calibration, or takes the place of a check that there's only just the time for.
pub spec fn rinses_when_due(step: Step, log: Journal, vials: [Vial], seconds_left: Int) -> Bool {
  (step.purpose is :rinse)
    == (needs_a_rinse(log, vials)
      and can_rinse(log, vials)
      and not is_halfway_calibrated(log, vials)
      and has_time_for(log.method, 2, seconds_left))
}

// The vials hold enough sample and diluent for one measurement at this dilution.
pub spec fn can_mix(vials: [Vial], vial: Int, dose: Int, dilution: Int) -> Bool {
  if dilution < 1 { return false }
  share = dose.ceil_div(dilution)
  vials.get(vial) is some(held)
    and held.microliters >= share
    and (dilution == 1 or any other in vials {
      other.contents is :diluent and other.microliters >= share * (dilution - 1)
    })
}

// The entry read too low to trust, or else too high where the method allows a greater dilution.
pub spec fn calls_for_another_try(method: Method, analyte: Int, entry: Entry) -> Bool {
  if is_too_low(method, analyte, entry) { return true }
  entry.step.dilution < method.max_dilution
    and (reading_of(entry, analyte) is not :value(found)
      or found > limits_of(method, analyte).top_of_range)
}

pub spec fn dilution_after(method: Method, analyte: Int, entry: Entry) -> Int {
  if is_too_low(method, analyte, entry) { return dilution_before(method, entry.step.dilution) }
  min(Int(entry.step.dilution) * method.dilution_step, Int(method.max_dilution))
}

// The sample has the tries and the volume for a measurement that would help it. It has no confirmed
// reading yet, or its latest one calls for another, or may carry traces that could be rinsed away.
pub spec fn can_do_more_for(log: Journal, analyte: Int, left: [Vial], vial: Int) -> Bool {
  if tries_of(log.entries, vial) >= log.method.max_tries { return false }
  if every at in 0..log.entries.size { not is_confirmed_try(log, analyte, vial, at) } {
    return can_mix(left, vial, log.method.dose_microliters, 1)
  }

  any at in 0..log.entries.size {
    is_latest_confirmed(log, analyte, vial, at) and can_improve_on(log, analyte, left, vial, at)
  }
}

pub spec fn can_improve_on(log: Journal, analyte: Int, left: [Vial], vial: Int, at: Int) -> Bool {
  entry = log.entries.get(at) else return false
  dose = log.method.dose_microliters
  can_rerun =
    can_rerun_cleanly(log, analyte, left) and can_mix(left, vial, dose, entry.step.dilution)
  if calls_for_another_try(log.method, analyte, entry) {
    can_mix(left, vial, dose, dilution_after(log.method, analyte, entry))
      or (can_rerun and is_suspect(log, analyte, at))
  } else {
    can_rerun and not is_trusted(log, analyte, at)
  }
}

// **No hidden traces.** The sample's latest confirmed reading may carry traces, whatever it read,
// and the same measurement could be made again on a clean needle.
pub spec fn is_owed_a_rerun(log: Journal, analyte: Int, left: [Vial], vial: Int) -> Bool {
  tries_of(log.entries, vial) < log.method.max_tries
    and can_rerun_cleanly(log, analyte, left)
    and any at in 0..log.entries.size {
      is_latest_confirmed(log, analyte, vial, at)
        and is_suspect(log, analyte, at)
        and can_mix(left, vial, log.method.dose_microliters, log.entries[at].step.dilution)
    }
}

// A calibration has been begun, and hasn't had its opening check. It isn't in doubt, and there's
// the rinse, a try and enough of this sample to make this measurement again under it.
pub spec fn could_redo_after_calibrating(
  log: Journal,
  analyte: Int,
  left: [Vial],
  vial: Int,
  found: Result,
) -> Bool {
  follows_a_standard(log.entries)
    and not is_in_doubt(log.method, analyte, log.entries, log.entries.size - 1)
    and has_a_rinse_left(log.method, left)
    and tries_of(log.entries, vial) < log.method.max_tries
    and can_mix(left, vial, log.method.dose_microliters, found.dilution)
}

// What wasn't ordered isn't work.
pub spec fn has_work(log: Journal, analyte: Int, left: [Vial]) -> Bool {
  any vial in 0..left.size {
    is_ordered_by(left, vial, analyte) and can_do_more_for(log, analyte, left, vial)
  }
}

// No sample is waiting for its check, and nothing more can be done for any analyte that a sample
// ordered, however much time there is.
pub spec fn is_complete(log: Journal, left: [Vial]) -> Bool {
  unchecked_samples(log.entries) == 0
    and every analyte in 0..log.method.analytes.size { not has_work(log, analyte, left) }
}

// The same, but leaving out the analytes that have been dropped.
pub spec fn is_done_with_the_rest(log: Journal, left: [Vial]) -> Bool {
  unchecked_samples(log.entries) == 0 and every analyte in 0..log.method.analytes.size {
    is_dropped(log, analyte, left) or not has_work(log, analyte, left)
  }
}

// **The true ending.** The run is complete, or what's said to have run out really has. A lack of
// calibrations or of a standard only holds up the analytes that failed.
pub spec fn is_true_ending(ending: Ending, log: Journal, left: [Vial], seconds_left: Int) -> Bool {
  is_stalled = is_done_with_the_rest(log, left) and not is_complete(log, left)
  steps_before = if is_stalled {
    standard_count(left) + 2
  } else {
    steps_before_a_sample(log, left)
  }

  match ending {
    :complete => is_complete(log, left)
    :out_of_time => not has_time_for_a_sample(log.method, steps_before, seconds_left)
    :out_of_calibrations =>
      is_stalled and calibrations_begun(log.entries) == log.method.max_calibrations
    :out_of_standard => is_stalled and is_short_of_a_standard(log.method, left)
    :out_of_check_solution => not has_a_check_left(log.method, left)
    :stopped => false
  }
}
