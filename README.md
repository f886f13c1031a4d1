# Sample Run Quality Director

A library for the C program of a water testing instrument. It chooses each vial of an overnight run,
inserts calibrations, checks, rinses and dilutions, reruns what a failed check puts in doubt, and
says which results can be released by morning. A run reads up to 32 analytes, such as lead and
copper, from each draw, and tests each sample for those that it ordered. Your program moves the
needle, fits the calibration curves and keeps the clock.

## Try it

    stet release director.stet --lib c -o dist/c
    cc -O2 -iquote dist/c hosts/c/overnight.c hosts/c/instrument.c \
      dist/c/director_rt.c dist/c/libdirector.a -pthread -lm -o dist/overnight
    dist/overnight

That measures lead and copper on a simulated instrument that partly clogs in the night. It prints
each step, and then the morning's report. The school fountain ordered lead alone, so it has no line
for copper. The report includes:

    school fountain   lead    released     4194 ng/L
    old service line  lead    released    82690 ng/L
    old service line  copper  released      150 µg/L
    farm well         lead    MEASURE AGAIN: no passing check after it
    farm well         copper  MEASURE AGAIN: no passing check after it
    pipe scale        lead    FLAGGED   3519000 ng/L, may carry traces
    pipe scale        copper  released      895 µg/L

## Call it

Start from hosts/c/overnight.c. dist/c/director.h explains each type and setting.

| Call | What it does |
|-|-|
| `director_Run_new(&method, vials)` | Starts a run, or says what's wrong with the setup. The method lists the analytes. The tray needs standards and a check, each with a concentration of every analyte, a rinse, and diluent for any dilutions. |
| `director_Run_next(&run, seconds_left)` | Gives the next step (a vial, its microliters, any diluent and the analytes that it's for), or why the run has finished. Free it with `director_drop_Next`. |
| `director_Run_report(&run, readings)` | Takes that step's reading of every analyte: a value, saturated or lost. Don't correct them for dilution. |
| `director_Run_outcome(&run, vial, analyte)` | Says whether one analyte of a sample is pending, released, flagged, to be measured again or not ordered. There's no outcome if there's no such sample or analyte. |
| `director_Run_stop(&run)` | Ends the run early. |
| `director_Run_journal(&run)`, `director_Run_vials(&run)` | Show every measurement, and what each vial has left. A result names its measurement and its two checks in the journal. |
| `director_AnalyteSet_has(&set, analyte)` | Reads a step's `analytes`, or a journal entry's `traces`, `doubt` or `bad_curve`. |
| `director_drop_Run(&run)` | Frees the run. |

A sample's order is in its contents, with a bit for each analyte. Leave `is_some` false to test
the sample for all of them. This one orders analytes 0 and 2:

    {.kind = director_Contents_sample, .sample = {.is_some = true, .value = {.bits = 0x5}}}

An analyte that no sample ordered is dropped from the start, and no step is for it. The setup and
each report still have to cover it, and the journal shows its readings.

Concentrations are whole numbers, in a unit that you choose for each analyte. Fit each analyte's
curve by itself, since the last calibration may be finished for some after others have been dropped.
A run lives in memory, and is for one thread at a time. A `kind` that isn't one of the header's
constants aborts the process. `director_TRY` catches that, but catching such a call can lose the
run, along with the results that it had released. NOTES.md has the rules for reruns, rinses and
dilutions.

If a result is flagged, the journal shows why: its analyte is in its entry's `doubt`, or in the
`traces` of that entry or of one of its checks. If a check that read well has failed, the analyte is
in its `bad_curve`. Never show `too_low_to_trust` as a low result, since that sample may be the
strongest on the tray.

## Before a run

- **The needle must be clean when a run starts.** No rinse comes before the first standard. A run
  can leave it dirty, however it ends, so clean it before the next.
- **The diluent is never measured.** Whatever it holds is put down to the sample.
- **A large `dilution_step` multiplies what a clean rinse leaves.** At 1,000 times, traces that read
  30 ng/L add 30,000 to the result.
- **Allow enough rinses.** Except between a calibration's first standard and its opening check,
  rinses that give up can leave a batch flagged, in a run that ends as `complete`. A greater
  `max_rinses` helps.
- **Give the deadline slack for steps that overrun.** The library plans by `seconds_per_step` alone.
  If the last rinse takes a second too long, its batch can lose its check, and so its results.
- **Every standard vial is measured, so none is a spare.** No calibration is begun if any one of
  them is short. Checks, rinses and diluent can have spares.

## What's proved

These hold for any tray, method, readings and deadlines. rules.stet has their exact terms. The
director.h that `stet release` writes lists the claims as proved. `stet build` proves nothing, and
its header says so.

The library knows only the readings, so these words are about what was read, and not about what's
really on the needle:
- A vial is *strong* if it's a standard, was diluted, read above `strong_above` or below minus
  `clean_within`, or gave no number.
- A rinse reads *clean* if it's within `clean_within` of zero. The needle is *dirty* after a strong
  vial or a rinse that doesn't read clean, until one does.
- A rinse shows a *bad curve* if it reads more than twice `clean_within` below zero.
- A check *passes* if it reads within its tolerance, and no rinse has shown a bad curve since the
  last standard.
- A reading is *confirmed* if it lies between two passing checks, with no standard and no other
  check between them.
- A calibration is *in doubt* if it was begun on a dirty needle. The exception is a restart after a
  standard gave no number for any one analyte, which is in doubt only if the broken one was too.

**Results**

Each of these holds for each analyte, by its own readings and limits. So one analyte's passing check
or clean rinse never counts for another.
- A released or flagged result is always confirmed. No rinse showed a bad curve between its two
  checks, or earlier under the same calibration.
- Every check and sample that's for the analyte is read under a whole calibration: each standard
  vial once, weakest first in what the samples ordered, each giving a number. No check has failed
  since, and no other calibration has been begun.
- A result is a reading from that sample's vial, no higher than the top of the range, times the
  dilution. The microliters that were asked for make exactly that dilution.
- A result comes only from a draw that was for its analyte. It's only diluted if that analyte had
  read above the range, in an earlier draw of that sample that was for it too.
- No result, released or flagged, is too low to trust. None is below minus `clean_within`, and a
  diluted one is at least half the top of the range, times the dilution one step before its own.
- A result isn't released if it, or either of its checks, was read on a dirty needle. So the last
  rinse before each of the three read clean. And a clean rinse came between the result and any
  earlier reading that was lost, saturated, above the range or too low to trust.
- Nor is it released from a calibration in doubt. If its calibration was begun on a dirty needle,
  only standards and rinses had been drawn since the needle was last clean.
- A sample that has a reading which meets all of those is released, and its result never changes.
- Any other sample that ordered the analyte is pending until the run ends, and no longer. It's then
  flagged if its latest confirmed reading is neither too high nor too low. Otherwise it's to be
  measured again, and the reason describes the last draw that was for the analyte, if any.
- A sample's outcome is `not_ordered` exactly when it has an order that leaves the analyte out, from
  the start of the run and however it ends. So it never gets a result, a flag or a request to
  measure again for that analyte.

**Steps**
- Each step draws from a vial of the kind and the concentrations that it names.
- No vial is asked for more microliters than it has left, counting from the volumes that you gave.
- An analyte is dropped exactly when no sample ordered it, or when it has no good calibration, in
  use or under way, and no other can be begun. Each step is for at least one analyte, and for none
  that's been dropped.
- A calibration is only begun if an analyte that some sample ordered has no good one.
- No draw of a sample is for an analyte that it didn't order.
- A needle that's dirty for any analyte that hasn't been dropped is rinsed before the next vial,
  until it's clean, `max_rinses` is reached or the rinse runs out. No other rinse is made. But no
  rinse interrupts a calibration, or takes the place of a check that there's only just the time for.
- The method's limits on calibrations, batches, rinses, tries and dilution are kept. There are never
  more than two checks with no sample or standard between them.

**The ending**
- A run starts exactly when its method and tray meet the conditions in director.h. Those rule out an
  order that's empty, or names an analyte that the run doesn't follow. They don't ask that any vial
  holds enough.
- A run ends within a number of steps that its method and tray fix (`step_limit`). That's a worst
  case, and far more than a usual night takes.
- No step is asked for without the time to make it. A sample also needs the time for `max_rinses`
  rinses and a check, and a dose of check solution. A standard or an opening check needs the time
  for a sample after it.
- The last batch gets its check, unless you stop the run or less than one step's time is left. If no
  step takes longer than `seconds_per_step`, the time is always there, and the run ends by the
  deadline (proved.stet).
- Unless you stop it, a run ends as `complete` exactly when no sample is waiting for a check, and no
  work is left. Work is a measurement that a sample needs for an analyte that it ordered, and has
  the tries, the volume and the diluent for: a first reading, a dilution, another after one that's
  too low, or a rerun for traces. So a complete run can still have samples with no result.
- A reading from a dirty needle or a calibration in doubt calls for that rerun, even if it was too
  high or too low. But no such rerun counts as work while the calibration in use is in doubt, or
  while the needle is dirty and can't be rinsed, for `max_rinses` or for lack of rinse.
- Between a calibration's first standard and its opening check, `max_rinses` is no such excuse,
  unless that calibration is in doubt. So a run isn't complete there while there's rinse left, and a
  flagged result that it isn't in doubt for has the tries, the volume and the diluent for a rerun.
- A run that ends for lack of time, calibrations, a standard or check solution really lacks that.
  With no deadline, it never lacks time.
- A run ends once no work is left for the analytes that haven't been dropped, and their last batch
  has had its check. It never ends sooner for lack of calibrations or of a standard.
- `next`, `report`, `stop` and `outcome` return, and don't panic.

## Where the proofs stop

- They're about the Stet source. They trust the compiler, and that your program makes each step as
  it's given, reports its true reading and keeps to the header's rules. They don't cover running out
  of memory, or how long a call takes.
- The arguments that C passes are checked at run time, as described above.
- A whole calibration is one that was measured in full. Only the checks and the rinses show whether
  its curve is good, and the library can't see a fault that comes and goes between two passing
  checks.
- The readings can't reveal every bad curve. One that passes its checks is only caught if a rinse
  reads more than twice `clean_within` below zero. So it can read a blank that far low, and weak
  samples with it: if `clean_within` is 50, a sample of 120 can be released as 20. A worse curve is
  missed for as long as no rinse is made, or traces lift each one above that level, and what's been
  released by then stands. Nothing shows a curve that's only wrong away from zero and the check.
- A rinse that reads clean can still hold traces, since it's read by the curve in use, and that may
  read low. This can happen if the curve is in doubt, has failed a check, or is a bad one that
  hasn't been caught. The traces can then get into the next calibration's standards, and wrong
  results be released with no flag. On a simulated instrument whose traces wash out slowly, 258 ng/L
  was released as 46, after a calibration in doubt had been replaced.
- A restart can carry traces of the broken calibration's standards, and no result is flagged for it.
- A reading that's wrongly low is only caught if it's too low to trust, as given above. A first
  reading of 3 is released, whatever is really in the vial. So is a diluted result of 26,000, in a
  range of 50,000, after an undiluted reading of 190,000.
- `complete` doesn't prove that more rinses, or another calibration, couldn't have cleared a flag.

## What's only tested

- Which of the allowed steps comes next: that samples go in tray order, that one whose traces
  outlast the rinses goes last, that each dilution is the next one up or one step back, that a draw
  is at the least dilution that's needed and for all the analytes that need it, that a failure in
  one analyte recalibrates before the others go on, when an extra check is made, and that no sample
  is rerun without need, or for traces under a calibration in doubt. The same goes for which spare
  vial is used, and which ending is given when two are true. Examples test these. So do thousands of
  generated nights, with one to four analytes (a few have 32), assorted orders, up to six standards,
  slow rinses and steps that overrun, in which each step has to pass an auditor and match a plain
  model (generated/model.tests).
  A rinse or a calibration can still be wasted, if the time or the check solution then runs out.
- That ordering every analyte gives the same steps and outcomes as giving no order.
- That an analyte that no sample ordered changes no draw, no ending and no other analyte's outcome.
  5,000 generated nights are each played with such an analyte and without it.
- Which fault, vial and analyte are named when a setup is refused.
- Accuracy. Over 3,000 simulated nights with drift, clogs, carryover and lost readings, each
  released result is compared with what was really in the vial. One more night has 10,000 samples.
  Another 1,000 have traces that wash out slowly. They leave out the results that come after a
  calibration in doubt has been replaced, for the limit that's given above. All of that is done for
  lead alone, and again for lead and copper, on trays with two standards and with the demo's three.
- Speed. A call's time grows with the tray and the analytes, and so a night's grows with the square
  of the tray. A night of 10,000 samples takes a few seconds of computing at most for each analyte,
  whichever solution runs out. slow/largest.sh tries that with 32.
