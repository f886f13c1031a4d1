# Notes

## Open questions
- Does a measurement have one reading? It's taken to, so a run follows one analyte.
- Who fits the calibration curve? The instrument is taken to. The library says which standards to
  measure, and is then told concentrations.
- May a flagged result leave the lab? It's kept apart from the released ones, for a chemist to decide.

## Rules that must always hold
1. **Between checks.** A result is released only when it lies between two passing checks under the
   same calibration.
2. **No hidden traces.** A sample that may carry traces of an earlier vial is rerun or flagged.
3. **No dry vials.** No vial is asked for more microliters than it has left.
4. **The right number.** A result is that sample's own reading, within the calibrated range, times
   the dilution that was made.
5. **No taking back.** A result that has been released never changes.
6. **Done by morning.** The run ends, and no sample is started without the time and the check
   solution to confirm it.
