# Notes

## Open questions
None.

## Rules that must always hold
Each of these holds for each analyte, by its own readings, checks, traces and doubt.

1. **Between checks.** A result is released only when it lies between two passing checks under the
   same calibration, which was a whole one.
2. **No hidden traces.** A sample that may carry traces of an earlier vial is rerun or flagged.
3. **No dry vials.** No vial is asked for more microliters than it has left.
4. **The right number.** A result is that sample's own reading, no higher than the top of the range,
   times the dilution that was made.
5. **No taking back.** A result that has been released never changes.
6. **Done by morning.** The run ends, and no sample is started without the time and the check
   solution to confirm it. The last batch gets its check, if there's time for one step.
7. **The true ending.** A run is complete only if more time would do nothing for any sample, short
   of replacing a calibration in doubt, or of rinsing past `max_rinses` outside a calibration. Any
   other ending names something that has really run out.
8. **No doubtful curves.** No result is released from a calibration in doubt.
9. **No false lows.** No result, released or flagged, comes from a reading that's too low to trust.
10. **No vouching.** One analyte's passing check or clean rinse never counts for another.
11. **Only its own draws.** A result comes only from a draw that was for its analyte, so it's never
    diluted for another's sake.
12. **Only what was ordered.** A sample is never drawn for an analyte that it didn't order, and
    never gets a result, a flag or a request to measure again for one.
13. **No order means all.** Ordering every analyte gives the same steps and outcomes as giving no
    order.
14. **No bad curves.** No result is released if a rinse between its two checks showed a bad curve,
    or if one did before them, under the same calibration.
15. **Every rinse is heeded.** No result is released if the last rinse before it didn't read clean.
16. **No stopping halfway.** A run isn't complete between a calibration's first standard and its
    opening check while it could still release a rerun.
17. **Nothing for nobody.** An analyte that no sample ordered changes no draw, no ending and no
    other analyte's outcome.

## Orders
- A sample may come with an order, which is the analytes that it's to be tested for.
- A setup is refused if an order is empty, or names an analyte that the run doesn't follow. The
  refusal names the vial.
- A sample's outcome for an analyte that it didn't order is *not ordered*, from the start of the run
  and however it ends.
- What wasn't ordered isn't work that's left to do. So a run can end as complete after dropping an
  analyte, if no sample that ordered it still needs it.
- An analyte that no sample on the tray ordered is dropped from the start. No step is for it, and
  nothing that it reads orders anything, not even a standard that gives no number. The setup's rules
  and each report still cover it, and the journal shows its readings.
- Nor does it decide which standard goes first. Those that tie in all that was ordered go in tray
  order.
- If even one sample ordered an analyte, it's followed like any other, even if that sample is done
  with or can't be drawn. So it can call for rinses, a recalibration or an extra check.
- A sample can leave traces of such an analyte without having ordered it, and they could reach a
  check or the next sample. So they're rinsed away, and if they outlast the rinses, it waits for the
  others.

## Several analytes
- A run follows 1 to 32 analytes, numbered from 0. Each has its own unit, top of range, check
  tolerance, strong level and clean level, and the other settings are shared.
- Each standard and check has a known concentration of every analyte. A setup is refused for a wrong
  count of either, or for two standards where one is stronger in one analyte and weaker in another.
  A refusal that's about one analyte names it.
- A report has a reading for every analyte. One with the wrong count is refused and changes nothing.
- A sample has an outcome for each analyte. A reason describes the last draw that was for it.
- Each analyte that a sample ordered needs the measurement that the other rules give it. The sample
  is drawn at the least of those dilutions that can be made, for all the analytes that need that one
  now.
- For any other analyte, that draw gives no result and calls for nothing, but it can leave traces.
- A draw is one try of the sample, however many analytes it's for.
- A standard, a check or a rinse is for every analyte that hasn't been dropped.
- The needle is dirty or clean for each analyte. A standard or a diluted sample dirties it for all,
  and a strong, saturated or lost reading for that analyte. So does one below minus `clean_within`,
  whether or not the draw was for it.
- A rinse is due while it's dirty for any. It clears each that reads clean, and leaves it dirty for
  each that doesn't, even one that was clean before. The limit on rinses in a row is shared.
- A sample's traces have outlasted the rinses if it dirtied the needle for some analyte, and no
  rinse after it read clean for that one. The whole sample then waits for the others. It doesn't
  wait for traces that only a rinse has shown.
- A check that may carry traces gets one extra check at most before the next sample. It's made if
  the needle is then clean for any analyte that the first may have carried traces of.
- The extra check may itself carry traces of another analyte. A rerun for that analyte is still
  made, though it uses a try and can't be released. A check follows at once, and then another rerun.
- A check passes or fails for each analyte. Its batch stands for those that passed, and is discarded
  for the others. A failure in any that a sample ordered calls for a recalibration of all.
- A standard that gives no number for any one of those starts the calibration again. That's a
  restart for all of them, as far as doubt goes.
- If the calibrations or a standard have run out, so that none can be begun, the analytes that
  failed are dropped and the run goes on with the rest. No draw is for a dropped analyte, and its
  later checks and traces order nothing. What it has had released stands.
- That goes for a standard that gives no number for some analytes, too: they're dropped, and the
  calibration is finished for the rest. So the instrument has to fit each analyte's curve by itself.
- The run ends once nothing more can be done for any analyte that's left. If a dropped one has work
  that the tries and the solutions would then still allow, the run ends as if it needed a
  calibration: for lack of time, check solution, calibrations or a standard, in that order.

## Other rules
These are written for one analyte, and the samples that ordered it.

- The instrument fits the curve. The library says which standards to measure, and is then told
  concentrations.
- The instrument mixes sample and diluent as it draws them, afresh for each measurement, with no vial
  to hold the mixture and no smallest draw.
- The needle is taken to be clean when a run starts.
- A flagged result is kept apart from the released ones, and waits for a chemist.
- A calibration measures every standard vial, weakest first. It isn't begun if one is short. A lost
  or saturated standard starts it again, which counts toward `max_calibrations`.
- The rinses before a restart have no curve, and are reported as lost. That takes `max_rinses` steps
  and doses, and if it uses up the rinse, the whole tray is flagged.
- A calibration is in doubt if its first standard goes on a needle that may carry traces. A restart
  after a lost or saturated standard is the exception, since its rinses can't be read: it's in doubt
  only if the broken one was too. If such a rinse is reported as clean anyway, that ends the doubt.
- A sample that's read under a calibration in doubt counts as one that may carry traces, whatever
  the rinses have read since. Its entry in the journal has the analyte in `doubt`.
- Under a calibration in doubt, first readings, dilutions, rinses and checks go on as usual, but no
  sample is rerun for traces, and the run can end as complete. Doubt orders no extra calibration.
- When a calibration in doubt fails a check, another is made even if only reruns for traces are
  left.
- The range can't reach above the highest standard.
- Each calibration is followed by a rinse and a check before any sample.
- A lost or saturated check has failed. A failed check isn't repeated: it orders a recalibration.
- A rinse that reads more than twice `clean_within` below zero shows a bad curve. The next check
  then fails, whatever it reads, unless a standard comes first. That check isn't brought forward.
  Its entry in the journal has the analyte in `bad_curve`.
- A check that may carry traces doesn't count, since they could lift a low one into passing. The
  results on both sides of it are rerun or flagged.
- A failed check discards its batch's readings, along with the dilutions and steps back that they
  called for.
- Samples go in tray order, so a rerun or a dilution comes before the samples that are still waiting.
- A sample whose traces outlast the rinses waits for all the others, even for its next dilution, and
  then starts its own batch.
- A vial is taken to leave traces if it's a standard, was diluted, reads above `strong_above` or
  below minus `clean_within`, or gives no number. Only a rinse that reads within `clean_within` of
  zero, on either side, clears them.
- When the rinses give up or run out, the run goes on. What it measures then is rerun once a rinse
  reads clean and the calibration isn't in doubt, or else flagged.
- With only reruns for traces left, and no batch waiting for its check, rinses that give up end the
  run. But between a calibration's first standard and its opening check, it goes on as it would for
  a new sample: a broken calibration starts again, and a whole one gets its check and then more
  rinses. It still ends if that calibration is in doubt for those reruns, or the rinse has run out.
- No rinse is saved for the end. A dilution is made even with no rinse to follow it, which flags its
  batch and all later ones.
- A sample is pending until it's released or the run ends, so flags only appear at the end. The
  latest confirmed reading is the one that's flagged, unless it was too high or too low to trust,
  which leaves no result.
- Each dilution is `dilution_step` times the last, and the final one is cut to `max_dilution`. The
  sample's share is rounded up to a whole microliter, so a mixture can be more than a dose.
- A diluted reading is too low to trust if its result is less than half of `top_of_range` times the
  dilution one step before it. It uses a try, and the sample steps back to that earlier dilution.
- An undiluted reading below minus `clean_within` is too low to trust as well. It uses a try, and
  the sample is measured again, undiluted. There's no other lower limit.
- A sample that reads too high is diluted, and one that reads too low steps back, even if it may
  carry traces. If it may, and that can't be done, the same measurement is rerun cleanly. That goes
  for a step back that lacks the sample for it, too.
- A sample whose last try was confirmed, but too low to trust, is to be measured again as
  `too_low_to_trust`. The morning report says that its lead may be high.
- A sample that lacks the volume, the diluent or the tries for its next measurement is passed over.
- Check, rinse and diluent come from the first such vial that has enough. A draw is never split.
- A step's microliters count as used when it's given, even if its reading is lost.
- If more than one thing has run out, the ending names the first of time, check solution,
  calibrations and a standard.
- A run that has finished stays finished, even if it's then given more time.
