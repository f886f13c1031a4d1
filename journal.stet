// The record of every measurement in a run. Results are judged from this record alone, so no
// mistake in choosing the vials can release one that the record doesn't support.

part proofs/journal

import ./method { Method }
import ./rules
import ./step { Reading, Step }
import ./tray { Concentration }

pub data Entry {
  step: Step,
  reading: Reading,
  // An earlier vial may have left traces, and no rinse since had read clean.
  may_carry_traces: Bool,
  // The calibration was begun on a needle that may have carried traces. A sample that's read under
  // it counts as carrying them too, whatever the rinses have read since.
  is_calibration_in_doubt: Bool,
}

// The reading can't be released, for traces on the needle or in the calibration.
pub fn Entry.is_suspect(self) -> Bool { @may_carry_traces or @is_calibration_in_doubt }

// The positions in the journal of the passing checks before and after a measurement.
pub data Bracket { opening_check: Size, closing_check: Size }

pub type Journal {
  pub readonly method: Method,
  pub readonly entries: List<Entry> = [],
  // Whether the next measurement may carry traces.
  pub readonly is_dirty: Bool = false,
  // Whether the latest calibration is in doubt.
  pub readonly is_in_doubt: Bool = false,
}
  claim rules.is_sound_method(@method)
  claim @is_dirty == rules.follows_traces(@method, @entries, @entries.size)
  claim every at, entry in @entries {
    entry.may_carry_traces == rules.follows_traces(@method, @entries, at)
  }
  claim @is_in_doubt == rules.is_in_doubt(@method, @entries, @entries.size - 1)
  claim every at, entry in @entries {
    entry.is_calibration_in_doubt == rules.is_in_doubt(@method, @entries, at)
  }

// This journal is `before` with one more entry.
pub spec fn Journal.follows(self, before: Journal) -> Bool {
  @method == before.method
    and @entries.size == before.entries.size + 1
    and @entries[..before.entries.size] == before.entries
}

pub fn Journal.new(method: Method) -> Journal {
  proved require rules.is_sound_method(method)

  Journal { method }
}

pub fn Journal.record(edit self, step: Step, reading: Reading) {
  if step.purpose is :standard(point) and point.is_first {
    // The rinses before a restart can't be read, so they put nothing in doubt that wasn't already.
    @is_in_doubt = @is_dirty and (@is_in_doubt or not has_broken_off(@entries))
  }

  @entries.push(Entry {
    step,
    reading,
    may_carry_traces: @is_dirty,
    is_calibration_in_doubt: @is_in_doubt,
  })

  proof doubt_advances(@method, old @entries, @entries)
  if leaves_traces(@method, step, reading) {
    @is_dirty = true
  } else if step.purpose is :rinse and reads_clean(@method, reading) {
    @is_dirty = false
  }
}

// Apart from rinses, the last entry is a standard that gave no number.
fn has_broken_off(entries: [Entry]) -> Bool {
  last = entries.last_where(entry => entry.step.purpose is not :rinse) else return false
  last.step.purpose is :standard(_) and last.reading is not :value(_)
}

// Every standard counts, whatever it reads. So each calibration is followed by a rinse, and the
// needle is never taken to be clean on the word of an earlier calibration. So does a diluted
// sample, since the needle has been in the strong original.
pub fn leaves_traces(method: Method, step: Step, reading: Reading) -> Bool {
  step.purpose is :standard(_)
    or step.dilution > 1
    or reading.at_most(method.analytes[0].strong_above) is none
}

// A blank that reads far below zero shows a baseline that's too low, which could be hiding traces.
fn reads_clean(method: Method, reading: Reading) -> Bool {
  reading is :value(found) and Int(found).abs() <= method.analytes[0].clean_within
}

// Noise can take a sample only as far below zero as a clean blank. And one is only diluted once it
// has read above the range, so a result far below that contradicts the reading before it.
pub fn is_too_low(method: Method, entry: Entry) -> Bool {
  proved require rules.is_sound_method(method)
  claim result == rules.is_too_low(method, entry)

  :value(found) = entry.reading else return false
  dilution = entry.step.dilution
  if dilution <= 1 { return found < -method.analytes[0].clean_within }
  2 * Int(found) * dilution
    < Int(method.analytes[0].top_of_range) * method.dilution_before(dilution)
}

// Returns the checks that confirm the measurement at this position, if there are any yet.
pub fn Journal.bracket(self, at: Size) -> Bracket? {
  require at < @entries.size and not ends_a_batch(@entries[at])
  claim if result is some(bracket) {
    rules.lies_between(self, bracket.opening_check, at, bracket.closing_check)
  }

  claim (result is not none) == rules.is_confirmed(self, at)

  opening_check = try @entries[..at].find_last_where(ends_a_batch)
  closing_check = try @next_end_of_batch(at)
  if not (@is_passed_check(opening_check) and @is_passed_check(closing_check)) { return none }
  Bracket { opening_check, closing_check }
}

// A batch is the measurements between one check or standard and the next.
fn ends_a_batch(entry: Entry) -> Bool { entry.step.purpose is :check(_) | :standard(_) }

fn Journal.next_end_of_batch(self, at: Size) -> Size? {
  for later in at + 1..@entries.size {
    if ends_a_batch(@entries[later]) { return later }
  }

  none
}

fn Journal.is_passed_check(self, at: Size) -> Bool {
  require at < @entries.size

  entry = @entries[at]
  entry.step.purpose is :check(known) and check_passes(@method, known[0], entry.reading)
}

pub fn check_passes(method: Method, known: Concentration, reading: Reading) -> Bool {
  :value(found) = reading else return false
  (Int(found) - known).abs() * 100 <= Int(known) * method.analytes[0].check_tolerance_percent
}
