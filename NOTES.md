# Notes

## Open questions
None.

## Rules that must always hold
The claims cite these by name. README.md says what their words mean.

1. **Between checks.** A result is released only when it lies between two passing checks under the
   same calibration. That calibration was a whole one, and no rinse had shown its curve to be bad by
   the second check.
2. **No hidden traces.** A sample that may carry traces of an earlier vial is rerun or flagged. So
   no result is released if the last rinse before it didn't read clean, or its calibration is in
   doubt.
3. **The right number.** A result is that sample's own reading, no higher than the top of the range,
   times the dilution that was made. The draw was for its analyte, so it's never diluted for
   another's sake.
4. **No false lows.** No result, released or flagged, comes from a reading that's too low to trust.
5. **No vouching.** Each of these rules holds for each analyte, by its own readings and limits. One
   analyte's passing check or clean rinse never counts for another.
6. **No taking back.** A result that has been released never changes.
7. **Only what was ordered.** A sample is never drawn for an analyte that it didn't order, and never
   gets a result, a flag or a request to measure again for one. An analyte that no sample ordered
   changes no draw, no ending and no other analyte's outcome.
8. **No order means all.** Ordering every analyte gives the same steps and outcomes as giving no
   order.
9. **No dry vials.** No vial is asked for more microliters than it has left.
10. **Done by morning.** The run ends, and no sample is started without the time and the check
    solution to confirm it. The last batch gets its check, if there's time for one step.
11. **The true ending.** A run is complete only if more time would do nothing for any sample, short
    of replacing a calibration in doubt, or of rinsing past `max_rinses`. Between a calibration's
    first standard and its opening check, rinses that give up are no excuse while it could still
    release a rerun. Any other ending names something that has really run out.

## Other rules
These are the ones that neither SPEC.md nor README.md gives.

### The setup and the reports
- Each analyte has its own top of range, check tolerance, strong level and clean level. The other
  settings are shared, including the limit on rinses in a row.
- A setup is refused if a range reaches above the highest standard, if a standard or a check has the
  wrong count of concentrations, or if one standard is stronger than another in one analyte and
  weaker in a second.
- A refusal that's about one analyte names it, and one that's about an order names the vial.
- A report with the wrong count of readings is refused, and changes nothing.

### Vials
- Check, rinse and diluent come from the first such vial that has enough. A draw is never split.
- A step's microliters count as used when it's given, even if its reading is lost.

### Which analytes are followed
- If even one sample ordered an analyte, it's followed like any other, even if that sample is done
  with or can't be drawn. So it can call for rinses, a recalibration or an extra check.
- A standard, a check or a rinse is for every analyte that's followed, which is each that hasn't
  been dropped.
- Nothing that a dropped analyte reads calls for anything, whether in a standard, a check or a
  rinse.

### Calibrations
- Standards that tie in all that was ordered go in tray order.
- A rinse comes between a calibration and its opening check.
- A restart goes back to the first standard, and counts toward `max_calibrations`.
- The rinses before a restart have no curve, and are reported as lost. That takes `max_rinses` steps
  and doses, and if it uses up the rinse, the whole tray is flagged. If such a rinse is reported as
  clean anyway, that ends any doubt.
- Under a calibration in doubt, first readings, dilutions, rinses and checks go on as usual. Doubt
  calls for no extra calibration. But once that one fails a check, another is made even if only
  reruns for traces are left.

### Checks
- A check passes or fails for each analyte. A lost or saturated one has failed, and a failed one
  isn't repeated.
- A batch stands for the analytes that passed. For the others its readings are discarded, along with
  the dilutions and steps back that they called for.
- A rinse that shows a bad curve doesn't bring the next check forward.
- A check that may carry traces doesn't count, since they could lift a low one into passing. The
  results on both sides of it are rerun or flagged.
- Such a check gets one extra check at most before the next sample. It's made if the needle is then
  clean for any analyte that the first may have carried traces of.
- The extra check may itself carry traces of another analyte. A rerun for that analyte is still
  made, though it uses a try and can't be released. A check follows at once, and then another rerun.

### Traces and rinses
- A draw can leave traces of an analyte that it wasn't for, or that its sample didn't order. They
  count like any others.
- A rinse clears each analyte that reads clean, and leaves the needle dirty for each that doesn't,
  even one that was clean before.
- When the rinses give up or run out, the run goes on. What it measures then is rerun once a rinse
  reads clean and the calibration isn't in doubt, or else flagged.
- A sample's traces have outlasted the rinses if it dirtied the needle for some analyte, and no
  rinse after it read clean for that one. Traces that only a rinse has shown don't count.
- That whole sample then waits for all the others, even for its next dilution, and starts its own
  batch.
- Where a run goes on after the rinses give up in a calibration, with only reruns left, it does as
  it would for a new sample. A broken calibration starts again, and a whole one gets its check and
  then more rinses.
- No rinse is saved for the end. A dilution is made even with no rinse to follow it, which flags its
  batch and all later ones.

### Samples and dilutions
- A rerun or a dilution keeps its sample's place in the tray, so it comes before the samples that
  are still waiting.
- A sample that lacks the volume, the diluent or the tries for its next measurement is passed over.
- A dilution that can't be made for one analyte doesn't hold up a greater one for another.
- What a draw reads for an analyte that it wasn't for calls for no other measurement.
- A draw is one try of the sample, whatever it reads and however many analytes it's for.
- The instrument mixes sample and diluent as it draws them, afresh for each measurement, with no
  vial to hold the mixture and no smallest draw.
- Each dilution is `dilution_step` times the last, and the final one is cut to `max_dilution`. The
  sample's share is rounded up to a whole microliter, so a mixture can be more than a dose.
- An undiluted sample that reads too low to trust is measured again, undiluted.
- A sample that reads too high is diluted, and one that reads too low steps back, even if it may
  carry traces. If it may, and that can't be done, the same measurement is rerun cleanly.
- A sample whose last try was confirmed, but too low to trust, is to be measured again as
  `too_low_to_trust`. The demo's morning report says that it may be high.

### Endings
- A run can end as complete after dropping an analyte, if no sample that ordered it still needs it.
- If a dropped analyte has work that the tries and the solutions would still allow, the run ends as
  if it needed a calibration.
- If more than one thing has run out, the ending names the first of time, check solution,
  calibrations and a standard.
- A run that has finished stays finished, even if it's then given more time.
