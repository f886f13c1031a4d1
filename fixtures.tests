// A method and a tray for the other tests to start from.

import ./method { Method }
import ./tray { Contents, Vial }

pub const usual = Method {
  dose_microliters: 100,
  top_of_range: 1000,
  check_tolerance_percent: 10,
  samples_between_checks: 2,
  max_tries: 4,
  max_calibrations: 3,
}

pub fn full(contents: Contents) -> Vial { Vial { contents, microliters: 10_000 } }

// The samples come first, so they are vials 0, 1, 2 and so on.
pub fn tray_of(samples: Size) -> List<Vial> {
  List.filled(samples, full(:sample))
    + [full(:standard(1000)), full(:standard(0)), full(:check(500)), full(:rinse)]
}
