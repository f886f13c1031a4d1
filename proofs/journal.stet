// What one more entry does to an analyte's traces, to the doubt in its calibration, to what's known
// of its curve, and to the samples that are waiting for a check.

part of journal

pub proof fn traces_advance(method: Method, analyte: Int, before: [Entry], after: [Entry]) {
  require after.size == before.size + 1, after[..before.size] == before

  spec last = before.size
  claim every at in 0..=last {
    rules.follows_traces(method, analyte, after, at)
      == rules.follows_traces(method, analyte, before, at)
  }

  claim rules.follows_traces(method, analyte, after, last + 1)
    == (rules.dirties_the_needle(method, analyte, after[last])
      or (rules.follows_traces(method, analyte, before, last)
        and not rules.is_clean_rinse(method, analyte, after[last])))
}

// Only a first standard begins or ends doubt, and it changes nothing about the entries before it.
pub proof fn doubt_advances(method: Method, analyte: Int, before: [Entry], after: [Entry]) {
  require after.size == before.size + 1, after[..before.size] == before

  spec last = before.size
  spec was_in_doubt = rules.is_in_doubt(method, analyte, before, last - 1)
  claim every at in 0..last {
    rules.is_in_doubt(method, analyte, after, at) == rules.is_in_doubt(method, analyte, before, at)
  }

  claim rules.is_in_doubt(method, analyte, after, last)
    == if rules.begins_a_calibration(after[last]) {
      rules.follows_traces(method, analyte, before, last)
        and (was_in_doubt or not rules.follows_a_break(before, last))
    } else {
      was_in_doubt
    }
}

pub proof fn bad_curves_advance(method: Method, analyte: Int, before: [Entry], after: [Entry]) {
  require after.size == before.size + 1, after[..before.size] == before

  spec last = before.size
  claim every at in 0..=last {
    rules.is_curve_bad(method, analyte, after, at)
      == rules.is_curve_bad(method, analyte, before, at)
  }

  claim rules.is_curve_bad(method, analyte, after, last + 1)
    == (rules.shows_a_bad_curve(method, analyte, after[last])
      or (rules.is_curve_bad(method, analyte, before, last)
        and after[last].step.purpose is not :standard(_)))
}

// No check has been made since the position `at`.
pub spec fn Journal.is_unchecked(self, at: Int) -> Bool { has_no_check_after(@entries, at) }

spec fn has_no_check_after(entries: [Entry], at: Int) -> Bool {
  0 <= at and every later in at + 1..entries.size { entries[later].step.purpose is not :check(_) }
}

pub proof fn all_are_checked(entries: [Entry]) {
  require rules.unchecked_samples(entries) == 0
  claim every at in 0..entries.size {
    entries[at].step.purpose is not :sample or not has_no_check_after(entries, at)
  }

  last = entries.last() else return
  if last.step.purpose is not :check(_) { all_are_checked(entries[..entries.size - 1]) }
}

// The entry `at` is a draw of a sample for this analyte.
spec fn Journal.is_draw_for(self, analyte: Size, at: Int) -> Bool {
  @entries.get(at) is some(entry)
    and entry.step.purpose is :sample
    and entry.step.analytes.has(analyte)
}

pub spec fn Journal.has_no_unchecked_draw(self, analyte: Size) -> Bool {
  every at in 0..@entries.size { not (@is_draw_for(analyte, at) and @is_unchecked(at)) }
}

// A passing check has opened a batch that's still open.
pub spec fn Journal.has_open_batch(self, analyte: Size, is_check_suspect: Bool) -> Bool {
  any opening in 0..@entries.size {
    @is_open_from(analyte, opening) and @entries[opening].traces.has(analyte) == is_check_suspect
  }
}

spec fn Journal.is_open_from(self, analyte: Size, opening: Int) -> Bool {
  0 <= opening < @entries.size
    and rules.is_passing_check(@method, analyte, @entries[opening])
    and every at in opening + 1..@entries.size { @entries[at].step.purpose is :rinse | :sample }
}

// If the latest entry is a passing check, it confirms the draws that were waiting for one. It
// changes nothing else about any draw.
pub spec fn Journal.settles_batch_of(
  self,
  before: Journal,
  analyte: Size,
  is_check_suspect: Bool,
) -> Bool {
  @follows(before) and every at in 0..before.entries.size {
    if before.is_draw_for(analyte, at) { @settles(before, analyte, is_check_suspect, at) }
  }
}

spec fn Journal.settles(
  self,
  before: Journal,
  analyte: Size,
  is_check_suspect: Bool,
  at: Int,
) -> Bool {
  last = @entries.last() else return false
  entry = @entries.get(at) else return false
  if rules.is_passing_check(@method, analyte, last) and before.is_unchecked(at) {
    rules.is_confirmed(self, analyte, at)
      and rules.is_trusted(self, analyte, at)
        == not (is_check_suspect or entry.is_suspect(analyte) or last.traces.has(analyte))
  } else {
    rules.is_confirmed(self, analyte, at) == rules.is_confirmed(before, analyte, at)
      and rules.is_trusted(self, analyte, at) == rules.is_trusted(before, analyte, at)
  }
}

pub proof fn batch_settles(before: Journal, after: Journal, analyte: Size, is_check_suspect: Bool) {
  require after.follows(before), analyte < after.method.analytes.size
  require before.has_no_unchecked_draw(analyte) or before.has_open_batch(analyte, is_check_suspect)
  claim after.settles_batch_of(before, analyte, is_check_suspect)

  prove every at in 0..before.entries.size {
    if before.is_draw_for(analyte, at) { after.settles(before, analyte, is_check_suspect, at) }
  } by {
    if rules.is_passing_check(after.method, analyte, after.entries[before.entries.size])
        and before.is_unchecked(at) {
      sample_is_confirmed(before, after, analyte, is_check_suspect, at)
    } else {
      sample_is_unchanged(before, after, analyte, is_check_suspect, at)
    }
  }
}

proof fn sample_is_confirmed(
  before: Journal,
  after: Journal,
  analyte: Size,
  is_check_suspect: Bool,
  at: Int,
) {
  require after.follows(before), analyte < after.method.analytes.size
  require before.has_open_batch(analyte, is_check_suspect), 0 <= at < before.entries.size
  require before.entries[at].step.purpose is :sample, before.is_unchecked(at)
  require rules.is_passing_check(after.method, analyte, after.entries[before.entries.size])
  claim after.settles(before, analyte, is_check_suspect, at)
}

proof fn sample_is_unchanged(
  before: Journal,
  after: Journal,
  analyte: Size,
  is_check_suspect: Bool,
  at: Int,
) {
  require after.follows(before), 0 <= at < before.entries.size
  require not (rules.is_passing_check(after.method, analyte, after.entries[before.entries.size])
    and before.is_unchecked(at))
  claim after.settles(before, analyte, is_check_suspect, at)

  prove every opening in 0..after.entries.size {
    every closing in 0..after.entries.size {
      rules.lies_between(after, analyte, opening, at, closing)
        == rules.lies_between(before, analyte, opening, at, closing)
    }
  }

  traces_advance(after.method, analyte, before.entries, after.entries)
  doubt_advances(after.method, analyte, before.entries, after.entries)
}
