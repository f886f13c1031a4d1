// Calibrations, and the checks that confirm what's read under them.

part of rules

// Checks

// The entry is a rinse that read more than twice the clean level below zero.
pub spec fn shows_a_bad_curve(method: Method, analyte: Int, entry: Entry) -> Bool {
  entry.step.purpose is :rinse
    and reading_of(entry, analyte) is :value(found)
    and found < -2 * limits_of(method, analyte).clean_within
}

// Such a rinse came before the position `at`, with no standard in between.
pub spec fn is_curve_bad(method: Method, analyte: Int, entries: [Entry], at: Int) -> Bool {
  at <= entries.size and any rinse in 0..at {
    shows_a_bad_curve(method, analyte, entries[rinse])
      and every i in rinse + 1..at { entries[i].step.purpose is not :standard(_) }
  }
}

// The entry is a check whose recovery is within the tolerance of 100%, and whose curve isn't bad. A
// Journal claims that each entry's `bad_curve` is just what `is_curve_bad` says.
pub spec fn is_passing_check(method: Method, analyte: Int, entry: Entry) -> Bool {
  if entry.bad_curve.has(analyte) { return false }
  :check(levels) = entry.step.purpose else return false
  known = levels.get(analyte) else return false
  :value(found) = reading_of(entry, analyte) else return false
  tolerance = Int(limits_of(method, analyte).check_tolerance_percent)
  known * (100 - tolerance) <= Int(found) * 100 <= known * (100 + tolerance)
}

// **Between checks.** The measurement `at` lies between two passing checks. No standard was
// measured between them, so the calibration is the same, and no other check, so none failed.
pub spec fn lies_between(log: Journal, analyte: Int, opening: Int, at: Int, closing: Int) -> Bool {
  0 <= opening < at < closing < log.entries.size
    and is_passing_check(log.method, analyte, log.entries[opening])
    and is_passing_check(log.method, analyte, log.entries[closing])
    and every i in opening + 1..closing {
      log.entries[i].step.purpose is not :standard(_) | :check(_)
    }
}

pub spec fn is_confirmed(log: Journal, analyte: Int, at: Int) -> Bool {
  any opening in 0..log.entries.size {
    any closing in 0..log.entries.size { lies_between(log, analyte, opening, at, closing) }
  }
}

// Whole calibrations

// One standard has no more than the other of any analyte that a sample ordered.
pub spec fn may_come_before(one: [Concentration], other: [Concentration], loaded: [Vial]) -> Bool {
  one.size == other.size and every analyte in 0..one.size {
    if is_ordered_by_any(loaded, analyte) { one[analyte] <= other[analyte] }
  }
}

// From `first` on, every standard vial on the tray was measured once, weakest first, with nothing
// in between. Each gave a number, and the instrument was told which was the first and the last.
pub spec fn is_whole_calibration(
  entries: [Entry],
  analyte: Int,
  loaded: [Vial],
  first: Int,
) -> Bool {
  end = first + standard_count(loaded)
  0 <= first < end <= entries.size
    and (every at in first..end {
      entries[at].step.purpose is :standard(point)
        and point.is_first == (at == first)
        and point.is_last == (at == end - 1)
        and reading_of(entries[at], analyte) is :value(_)
        and (at == first
          or entries[at - 1].step.purpose is :standard(weaker)
            and may_come_before(weaker.known, point.known, loaded))
    })
    and every vial in 0..loaded.size {
      if loaded[vial].contents is :standard(_) {
        any at in first..end { entries[at].step.draw.vial == vial }
      }
    }
}

// A whole calibration came before the position `at`. Since then, no other has been begun and no
// check has failed.
pub spec fn is_calibrated(log: Journal, analyte: Int, loaded: [Vial], at: Int) -> Bool {
  at <= log.entries.size
    and any first in 0..at { is_calibrated_from(log, analyte, loaded, first, at) }
}

pub spec fn is_calibrated_from(
  log: Journal,
  analyte: Int,
  loaded: [Vial],
  first: Int,
  at: Int,
) -> Bool {
  end = first + standard_count(loaded)
  is_whole_calibration(log.entries, analyte, loaded, first)
    and end <= at <= log.entries.size
    and every i in end..at {
      log.entries[i].step.purpose is :rinse | :sample
        or is_passing_check(log.method, analyte, log.entries[i])
    }
}

// Every check and every sample was read under a whole calibration of each analyte that it was for.
pub spec fn is_always_calibrated(log: Journal, analyte: Int, loaded: [Vial]) -> Bool {
  every at, entry in log.entries {
    if entry.step.purpose is :check(_) | :sample and entry.step.analytes.has(analyte) {
      is_calibrated(log, analyte, loaded, at)
    }
  }
}

// Where the latest calibration stands

pub spec fn begins_a_calibration(entry: Entry) -> Bool {
  entry.step.purpose is :standard(point) and point.is_first
}

pub spec fn calibrations_begun(entries: [Entry]) -> Int {
  entries.count(entry => entry.step.purpose is :standard(point) and point.is_first)
}

// If the journal ends partway through a calibration, how many standards that has read.
pub spec fn points_read(entries: [Entry]) -> Int {
  claim 0 <= result <= entries.size

  last = entries.last() else return 0
  :standard(point) = last.step.purpose else return 0
  if point.is_last { return 0 }
  if point.is_first { 1 } else { points_read(entries[..entries.size - 1]) + 1 }
}

// Each of the last `count` entries gave a number for this analyte.
pub spec fn ends_with_numbers(entries: [Entry], analyte: Int, count: Int) -> Bool {
  0 <= count <= entries.size and every at in entries.size - count..entries.size {
    reading_of(entries[at], analyte) is :value(_)
  }
}

// Nothing but rinses has been measured since the last standard.
pub spec fn follows_a_standard(entries: [Entry]) -> Bool {
  last = entries.last() else return false
  if last.step.purpose is :rinse { return follows_a_standard(entries[..entries.size - 1]) }
  last.step.purpose is :standard(_)
}

// A standard gave no number for some analyte, and only rinses came between it and the position
// `at`.
pub spec fn follows_a_break(entries: [Entry], at: Int) -> Bool {
  at <= entries.size and any broken in 0..at {
    entries[broken].step.purpose is :standard(_)
      and (any reading in entries[broken].readings { reading is not :value(_) })
      and every i in broken + 1..at { entries[i].step.purpose is :rinse }
  }
}

// The analyte isn't calibrated, and won't be by finishing a calibration that's under way.
pub spec fn lacks_a_curve(log: Journal, analyte: Int, vials: [Vial]) -> Bool {
  points = points_read(log.entries)
  not is_calibrated(log, analyte, vials, log.entries.size)
    and not (points > 0 and ends_with_numbers(log.entries, analyte, points))
}

pub spec fn can_calibrate(log: Journal, left: [Vial]) -> Bool {
  calibrations_begun(log.entries) < log.method.max_calibrations
    and not is_short_of_a_standard(log.method, left)
}

// A failure in any analyte that a sample ordered calls for a calibration, if one can be begun.
pub spec fn is_calibration_due(log: Journal, left: [Vial]) -> Bool {
  can_calibrate(log, left) and any analyte in 0..log.method.analytes.size {
    is_ordered_by_any(left, analyte) and lacks_a_curve(log, analyte, left)
  }
}

pub spec fn is_halfway_calibrated(log: Journal, left: [Vial]) -> Bool {
  points_read(log.entries) > 0 and not is_calibration_due(log, left)
}
