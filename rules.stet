// The rules of NOTES.md and README.md, in the terms that the claims use. These deliberately call
// none of the code that they judge, so that one slip can't change both. Each part has one subject,
// and this file has what they all use.
//
// `loaded` is the vials as they were given, `left` is what they hold now, and `at` is a position in
// the journal.

part rules/setup, rules/vials, rules/analytes, rules/calibrations
part rules/traces, rules/results, rules/limits, rules/endings

import ./analytes { max_analytes }
import ./journal { Entry, Journal }
import ./method { Analyte, Method }
import ./planner { Ending }
import ./release { Reason, Result }
import ./step { Purpose, Reading, Step }
import ./tray { Concentration, Contents, Vial }

// The terms share this limit with the code, so its value is claimed too.
claim max_analytes == 32

// The entry has a reading of each analyte, and if it's a check, something to compare each with.
pub spec fn has_every_reading(method: Method, entry: Entry) -> Bool {
  entry.readings.size == method.analytes.size
    and if entry.step.purpose is :check(known) { known.size == method.analytes.size }
}

// **No vouching.** These two are how the rules for an analyte see its settings and its readings,
// and so they see no other's. The claims only ask about analytes that the method has.
pub spec fn limits_of(method: Method, analyte: Int) -> Analyte {
  method.analytes.get(analyte)
    else Analyte { top_of_range: 0, check_tolerance_percent: 0, strong_above: 0, clean_within: 0 }
}

pub spec fn reading_of(entry: Entry, analyte: Int) -> Reading {
  entry.readings.get(analyte) else :lost
}
