// What the library asks of the instrument, and what the instrument answers.

import ./analytes { AnalyteSet }
import ./tray { Concentration, Draw }

// One standard of a calibration. The instrument forgets its old curves at the first point, and fits
// the new ones after the last. It fits each analyte's by itself, since one may have been dropped.
pub data Point { known: List<Concentration>, is_first: Bool, is_last: Bool }

// A check comes with its known concentration of each analyte.
pub type Purpose = standard(Point) | check(List<Concentration>) | rinse | sample

// One measurement for the instrument to make.
pub data Step {
  purpose: Purpose,
  draw: Draw,
  // The analytes that it's for. Every analyte is read, but the others get no result from it. No
  // step is for one that no sample ordered.
  analytes: AnalyteSet,
  // What to mix with a sample that read too high. Draw it first, to keep the diluent clean.
  diluent: Draw? = none,
  // The mixture's volume divided by the sample's. It's 1 when there's no diluent.
  dilution: u16 = 1,
}

// What the instrument found of one analyte.
pub type Reading =
  // The measurement went wrong, as when the needle draws air. Report this too for a rinse that
  // follows a broken calibration, if there's no curve to read it by.
  | lost
  // The concentration of what reached the detector, with no correction for dilution. For a
  // standard, any value will do.
  | value(Concentration)
  // There was too much for the detector to put a number on.
  | saturated

// Returns the reading's number, if it has one that's within the limit.
pub fn Reading.at_most(self, limit: Concentration) -> Concentration? {
  if self is :value(found) and found <= limit { found } else { none }
}
