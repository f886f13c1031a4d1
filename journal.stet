// The record of every measurement in a run. Results are judged from this record alone, so no
// mistake in choosing the vials can release one that the record doesn't support.

part proofs/journal

import ./method { Method }
import ./rules
import ./step { Reading, Step }
import ./tray { Concentration }

pub data Entry {
  step: Step,
  reading: Reading,
  // An earlier vial may have left traces, and no rinse since had read clean.
  may_carry_traces: Bool,
}

// The positions in the journal of the passing checks before and after a measurement.
pub data Bracket { opening_check: Size, closing_check: Size }

pub type Journal {
  pub readonly method: Method,
  pub readonly entries: List<Entry> = [],
  // Whether the next measurement may carry traces.
  pub readonly is_dirty: Bool = false,
}
  claim @is_dirty == rules.follows_traces(@method, @entries, @entries.size)
  claim every at, entry in @entries {
    entry.may_carry_traces == rules.follows_traces(@method, @entries, at)
  }

// This journal is `before` with one more entry.
pub spec fn Journal.follows(self, before: Journal) -> Bool {
  @method == before.method
    and @entries.size == before.entries.size + 1
    and @entries[..before.entries.size] == before.entries
}

pub fn Journal.new(method: Method) -> Journal { Journal { method } }

pub fn Journal.record(edit self, step: Step, reading: Reading) {
  @entries.push(Entry { step, reading, may_carry_traces: @is_dirty })
  if leaves_traces(@method, step, reading) {
    @is_dirty = true
  } else if step.purpose is :rinse and reads_clean(@method, reading) {
    @is_dirty = false
  }
}

// Every standard counts, whatever it reads. So each calibration is followed by a rinse, and the
// needle is never taken to be clean on the word of an earlier calibration. So does a diluted
// sample, since the needle has been in the strong original.
pub fn leaves_traces(method: Method, step: Step, reading: Reading) -> Bool {
  step.purpose is :standard(_) or step.dilution > 1 or reading.at_most(method.strong_above) is none
}

// A blank that reads far below zero shows a baseline that's too low, which could be hiding traces.
fn reads_clean(method: Method, reading: Reading) -> Bool {
  reading is :value(found) and Int(found).abs() <= method.clean_within
}

// Returns the checks that confirm the measurement at this position, if there are any yet.
pub fn Journal.bracket(self, at: Size) -> Bracket? {
  require at < @entries.size and not ends_a_batch(@entries[at])
  claim if result is some(bracket) {
    rules.lies_between(self, bracket.opening_check, at, bracket.closing_check)
  }

  claim (result is not none) == rules.is_confirmed(self, at)

  opening_check = try @entries[..at].find_last_where(ends_a_batch)
  closing_check = try @next_end_of_batch(at)
  if not (@is_passed_check(opening_check) and @is_passed_check(closing_check)) { return none }
  Bracket { opening_check, closing_check }
}

// A batch is the measurements between one check or standard and the next.
fn ends_a_batch(entry: Entry) -> Bool { entry.step.purpose is :check(_) | :standard(_) }

fn Journal.next_end_of_batch(self, at: Size) -> Size? {
  for later in at + 1..@entries.size {
    if ends_a_batch(@entries[later]) { return later }
  }

  none
}

fn Journal.is_passed_check(self, at: Size) -> Bool {
  require at < @entries.size

  entry = @entries[at]
  entry.step.purpose is :check(known) and check_passes(@method, known, entry.reading)
}

pub fn check_passes(method: Method, known: Concentration, reading: Reading) -> Bool {
  :value(found) = reading else return false
  (Int(found) - known).abs() * 100 <= Int(known) * method.check_tolerance_percent
}
