// The record of every measurement in a run. Results are judged from this record alone, so no
// mistake in choosing the vials can release one that the record doesn't support.

part proofs/journal

import ./analytes { AnalyteSet }
import ./method { Analyte, Method }
import ./rules
import ./step { Reading, Step }
import ./tray { Concentration }

pub data Entry {
  step: Step,
  // One for each analyte, whether or not the step was for it.
  readings: List<Reading>,
  // The analytes that an earlier vial may have left traces of, with no clean rinse since.
  traces: AnalyteSet,
  // Those whose calibration is in doubt, as it was begun on a needle that may have carried traces.
  // A sample that's read under it counts as carrying them too, whatever the rinses have read since.
  doubt: AnalyteSet,
  // Those that a rinse has read more than twice `clean_within` below zero for, between the last
  // standard and this measurement. A check fails for them, whatever it reads.
  bad_curve: AnalyteSet,
}

// The reading can't be released, for traces on the needle or in the calibration.
pub fn Entry.is_suspect(self, analyte: Size) -> Bool { @traces.has(analyte) or @doubt.has(analyte) }

// The positions in the journal of the passing checks before and after a measurement.
pub data Bracket { opening_check: Size, closing_check: Size }

pub type Journal {
  pub readonly method: Method,
  pub readonly entries: List<Entry> = [],
  // Each entry's vial. Every outcome looks through the whole journal, and this is far less to read.
  vials: List<Size> = [],
  // The analytes that the next measurement may carry traces of.
  pub readonly dirty: AnalyteSet = AnalyteSet {},
  // Those whose latest calibration is in doubt.
  pub readonly doubt: AnalyteSet = AnalyteSet {},
  // Those whose curve a rinse has shown to be bad, since the last standard.
  pub readonly bad_curve: AnalyteSet = AnalyteSet {},
}
  claim rules.is_sound_method(@method)
  claim @vials.size == @entries.size
    and every at, entry in @entries { @vials[at] == entry.step.draw.vial }
  claim every entry in @entries { rules.has_every_reading(@method, entry) }
  claim every analyte in 0..@method.analytes.size {
    tracks_traces(@method, analyte, @entries, @dirty)
      and tracks_doubt(@method, analyte, @entries, @doubt)
      and tracks_bad_curves(@method, analyte, @entries, @bad_curve)
  }

spec fn tracks_traces(method: Method, analyte: Int, entries: [Entry], dirty: AnalyteSet) -> Bool {
  dirty.has(analyte) == rules.follows_traces(method, analyte, entries, entries.size)
    and every at, entry in entries {
      entry.traces.has(analyte) == rules.follows_traces(method, analyte, entries, at)
    }
}

spec fn tracks_doubt(method: Method, analyte: Int, entries: [Entry], doubt: AnalyteSet) -> Bool {
  doubt.has(analyte) == rules.is_in_doubt(method, analyte, entries, entries.size - 1)
    and every at, entry in entries {
      entry.doubt.has(analyte) == rules.is_in_doubt(method, analyte, entries, at)
    }
}

spec fn tracks_bad_curves(method: Method, analyte: Int, entries: [Entry], bad: AnalyteSet) -> Bool {
  bad.has(analyte) == rules.is_curve_bad(method, analyte, entries, entries.size)
    and every at, entry in entries {
      entry.bad_curve.has(analyte) == rules.is_curve_bad(method, analyte, entries, at)
    }
}

// This journal is `before` with one more entry.
pub spec fn Journal.follows(self, before: Journal) -> Bool {
  @method == before.method
    and @entries.size == before.entries.size + 1
    and @entries[..before.entries.size] == before.entries
}

pub fn Journal.new(method: Method) -> Journal {
  proved require rules.is_sound_method(method)

  Journal { method }
}

pub fn Journal.record(edit self, step: Step, readings: [Reading]) {
  proved require readings.size == @method.analytes.size
  proved require if step.purpose is :check(known) { known.size == @method.analytes.size }
  claim @method == old @method
  claim @entries
    == old @entries
      + [Entry { step, readings, traces: old @dirty, doubt: @doubt, bad_curve: old @bad_curve }]

  count = @method.analytes.size
  var entry = Entry { step, readings, traces: @dirty, doubt: @doubt, bad_curve: @bad_curve }
  if step.purpose is :standard(point) and point.is_first {
    // The rinses before a restart can't be read, so they put nothing in doubt that wasn't already.
    is_restart = has_broken_off(@entries)
    entry.doubt = AnalyteSet.of(count, analyte => {
      @dirty.has(analyte) and (@doubt.has(analyte) or not is_restart)
    })
  }

  @doubt = entry.doubt
  @dirty = AnalyteSet.of(count, analyte => is_dirty_after(@method, analyte, entry))
  @bad_curve = AnalyteSet.of(count, analyte => is_curve_bad_after(@method, analyte, entry))
  @vials.push(step.draw.vial)
  @entries.push(entry)
  prove every analyte in 0..count {
    tracks_traces(@method, analyte, @entries, @dirty)
      and tracks_doubt(@method, analyte, @entries, @doubt)
      and tracks_bad_curves(@method, analyte, @entries, @bad_curve)
  } by {
    traces_advance(@method, analyte, old @entries, @entries)
    doubt_advances(@method, analyte, old @entries, @entries)
    bad_curves_advance(@method, analyte, old @entries, @entries)
  }
}

// The entry at this position is a draw of this sample, for this analyte.
pub fn Journal.is_try_of(self, analyte: Size, vial: Size, at: Size) -> Bool {
  require at < @entries.size
  claim result == rules.is_try_of(self, analyte, vial, at)

  if @vials[at] != vial { return false }
  step = @entries[at].step
  step.purpose is :sample and step.analytes.has(analyte)
}

// Apart from rinses, the last entry is a standard that gave no number for some analyte.
fn has_broken_off(entries: [Entry]) -> Bool {
  last = entries.last_where(entry => entry.step.purpose is not :rinse) else return false
  last.step.purpose is :standard(_) and last.readings.any(reading => reading is not :value(_))
}

fn is_dirty_after(method: Method, analyte: Size, entry: Entry) -> Bool {
  proved require rules.has_every_reading(method, entry) and analyte < method.analytes.size

  if leaves_traces(method, analyte, entry) { return true }
  if entry.step.purpose is not :rinse { return entry.traces.has(analyte) }

  // Even on a needle that was clean, since a rinse that's made for one analyte can find another.
  not reads_clean(method.analytes[analyte], entry.readings[analyte])
}

// Every standard counts, whatever it reads. So each calibration is followed by a rinse, and the
// needle is never taken to be clean on the word of an earlier calibration. So does a diluted
// sample, since the needle has been in the strong original, and a reading far below zero, which may
// come from the strongest vial on the tray.
pub fn leaves_traces(method: Method, analyte: Size, entry: Entry) -> Bool {
  proved require rules.has_every_reading(method, entry) and analyte < method.analytes.size

  if entry.step.purpose is :standard(_) or entry.step.dilution > 1 { return true }
  limits = method.analytes[analyte]
  found = entry.readings[analyte].at_most(limits.strong_above) else return true
  found < -Int(limits.clean_within)
}

// A blank that reads far below zero shows a baseline that's too low, which could be hiding traces.
fn reads_clean(limits: Analyte, reading: Reading) -> Bool {
  reading is :value(found) and Int(found).abs() <= limits.clean_within
}

// Traces only raise a reading, so a blank this far below zero is put down to the curve. Such a
// curve may still read the check well, but it reads weak samples low, and dirty rinses as clean.
fn is_curve_bad_after(method: Method, analyte: Size, entry: Entry) -> Bool {
  proved require rules.has_every_reading(method, entry) and analyte < method.analytes.size

  if entry.step.purpose is :standard(_) { return false }
  if entry.bad_curve.has(analyte) { return true }
  entry.step.purpose is :rinse
    and entry.readings[analyte] is :value(found)
    and found < -2 * Int(method.analytes[analyte].clean_within)
}

// Noise can take a sample only as far below zero as a clean blank. And one is only diluted once it
// has read above the range, so a result far below that contradicts the reading before it.
pub fn is_too_low(method: Method, analyte: Size, entry: Entry) -> Bool {
  proved require rules.is_sound_method(method) and rules.has_every_reading(method, entry)
  proved require analyte < method.analytes.size
  claim result == rules.is_too_low(method, analyte, entry)

  :value(found) = entry.readings[analyte] else return false
  limits = method.analytes[analyte]
  dilution = entry.step.dilution
  if dilution <= 1 { return found < -limits.clean_within }
  2 * Int(found) * dilution < Int(limits.top_of_range) * method.dilution_before(dilution)
}

// Returns the checks that confirm this analyte's reading at this position, if there are any yet.
pub fn Journal.bracket(self, analyte: Size, at: Size) -> Bracket? {
  proved require analyte < @method.analytes.size
  require at < @entries.size and not ends_a_batch(@entries[at])
  claim if result is some(bracket) {
    rules.lies_between(self, analyte, bracket.opening_check, at, bracket.closing_check)
  }

  claim (result is not none) == rules.is_confirmed(self, analyte, at)

  opening_check = try @entries[..at].find_last_where(ends_a_batch)
  closing_check = try @next_end_of_batch(at)
  if not is_passed_check(@method, analyte, @entries[opening_check]) { return none }
  if not is_passed_check(@method, analyte, @entries[closing_check]) { return none }
  Bracket { opening_check, closing_check }
}

// A batch is the measurements between one check or standard and the next.
fn ends_a_batch(entry: Entry) -> Bool { entry.step.purpose is :check(_) | :standard(_) }

fn Journal.next_end_of_batch(self, at: Size) -> Size? {
  for later in at + 1..@entries.size {
    if ends_a_batch(@entries[later]) { return later }
  }

  none
}

pub fn is_passed_check(method: Method, analyte: Size, entry: Entry) -> Bool {
  proved require rules.has_every_reading(method, entry) and analyte < method.analytes.size
  claim result == rules.is_passing_check(method, analyte, entry)

  entry.step.purpose is :check(known)
    and not entry.bad_curve.has(analyte)
    and check_passes(method.analytes[analyte], known[analyte], entry.readings[analyte])
}

fn check_passes(limits: Analyte, known: Concentration, reading: Reading) -> Bool {
  :value(found) = reading else return false
  (Int(found) - known).abs() * 100 <= Int(known) * limits.check_tolerance_percent
}
