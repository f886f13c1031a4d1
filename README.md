# Sample Run Quality Director

This library directs the overnight run of a water testing instrument, and is called from the
instrument's C program. It chooses each vial, and puts in the calibrations, checks, rinses and
dilutions that the samples need. In the morning, it says which results can be released. Your program
moves the needle, fits the calibration curves and keeps the clock.

## How a night goes

An *analyte* is something that the instrument measures, such as lead or copper. A run reads up to 32
of them from each draw. A sample's *order* says which ones it's to be tested for. The *method* is
the lab's settings, such as `max_rinses`.

The night opens with a *calibration*, which measures each *standard*, a solution of known strength,
so that the instrument can fit its curve. A *check* is another known solution, which shows whether
the instrument reads true. The first one after a calibration is its *opening check*. The samples
between one check and the next are a *batch*. If the check after a batch fails, the library
recalibrates and measures that batch again.

A sample that reads above the instrument's range is diluted and measured again. Each measurement
uses one of that sample's *tries*. A strong vial can leave *traces* on the needle, so the library
rinses until they're gone. The rinses *give up* after `max_rinses` in a row.

If an analyte fails and no other calibration can be made, that analyte is *dropped*, and the run
goes on for the others. An analyte that no sample ordered is dropped from the start.

Each sample has one of these outcomes for each analyte:

| Outcome | What it means |
|-|-|
| `released` | The result lies between two passing checks, with no sign of traces. It will never change. |
| `flagged` | The result lies between two passing checks, but traces may have reached it, a check or its calibration. It's kept apart for a chemist to judge. |
| `measure_again` | There's no result, and a reason says why. |
| `pending` | The run is still going, and there's nothing to release yet. |
| `not_ordered` | The sample's order leaves this analyte out. |

**Never show the reason `too_low_to_trust` as a low result.** The reading was too low to believe,
and that sample may be the strongest on the tray.

A run ends as `complete` when the method and the vials allow no more work on any sample. It can
still have flagged results, and samples with no result.

## Before a run

- **The needle must be clean when a run starts.** No rinse comes before the first standard. A run
  can leave the needle dirty, however it ends, so clean it before the next.
- **The diluent is never measured.** Whatever it holds is put down to the sample.
- **A large `dilution_step` multiplies what a clean rinse leaves.** At 1,000 times, traces that read
  30 ng/L add 30,000 to the result.
- **Allow enough rinses.** Rinses that give up can leave a batch flagged, in a run that ends as
  `complete`. The exception is between a calibration's first standard and its opening check. A
  greater `max_rinses` helps.
- **Give the deadline slack for steps that overrun.** The library plans by `seconds_per_step` alone.
  If the last rinse takes a second too long, its batch can lose its check, and so its results.
- **Every standard vial is measured, so none is a spare.** No calibration is begun if any one of
  them is short. Checks, rinses and diluent can have spares.

## How the readings are judged

The library knows only the readings, so these words are about what was read, and not about what's
really on the needle. Each analyte is judged by its own readings and its own limits.

- A vial is *strong* if it's a standard, was diluted or gave no number. It's also strong if it read
  above `strong_above`, or below minus `clean_within`.
- A rinse reads *clean* if it's within `clean_within` of zero. The needle is *dirty* after a strong
  vial, or after a rinse that doesn't read clean. It stays dirty until a rinse does.
- A rinse shows a *bad curve* if it reads more than twice `clean_within` below zero.
- A check *passes* if it reads within its tolerance, and no rinse has shown a bad curve since the
  last standard.
- A reading is *confirmed* if it lies between two passing checks, with no standard and no other
  check between them.
- An undiluted reading is *too low to trust* if it's below minus `clean_within`. A diluted one is
  too low if its result is under half the top of the range, times the dilution one step before its
  own.
- A calibration is *whole* if it measured each standard vial once, and each gave a number. The
  standards go weakest first, in the analytes that the samples ordered.
- If a standard gives no number for any one analyte that was ordered, the calibration is broken, and
  the one that replaces it is a *restart*.
- A calibration is *in doubt* if it was begun on a dirty needle. A restart is the exception. It's in
  doubt only if the broken calibration was too.

## What the readings can't show

A wrong result can still be released in these ways.

- **A fault can come and go between two passing checks.** The library can't see it. A whole
  calibration has only been measured in full, and nothing but the checks and the rinses shows
  whether its curve is good.
- **A bad curve can pass its checks.** It's only caught if a rinse reads more than twice
  `clean_within` below zero. So a curve can read a blank that far low, and weak samples with it. If
  `clean_within` is 50, a sample of 120 can be released as 20. A worse curve is missed for as long
  as no rinse is made, or traces lift each rinse above that level, and what's been released by then
  stands. Nothing shows a curve that's only wrong away from zero and the check.
- **A rinse that reads clean can still hold traces.** It's read by the curve in use, which may read
  low if it's in doubt, has failed a check, or is a bad one that hasn't been caught. The traces can
  then get into the next calibration's standards, and wrong results can be released with no flag. On
  a simulated instrument whose traces wash out slowly, 258 ng/L was released as 46, after a
  calibration in doubt had been replaced.
- **A restart can carry traces of the broken calibration's standards.** No result is flagged for it.
- **A reading that's wrongly low is only caught if it's too low to trust.** A first reading of 3 is
  released, whatever is really in the vial. So is a diluted result of 26,000, in a range of 50,000,
  after an undiluted reading of 190,000.

## Run a tray from C

This program measures the lead in two samples. Save it as tray.c, at the top of this project.

```c
#include <inttypes.h>
#include <stdio.h>

#include "director.h"

enum { BLANK, STANDARD, CHECK, RINSE, DILUENT, TAP, OLD_PIPE, VIAL_COUNT };

// Your instrument goes here. This stand-in just knows how many ng/L each vial holds.
static director_Reading measure(const director_Step *step) {
  const int32_t lead[VIAL_COUNT] = {[STANDARD] = 50000, [CHECK] = 15000, [TAP] = 300, [OLD_PIPE] = 83000};
  return (director_Reading){.kind = director_Reading_value, .value = lead[step->draw.vial] / step->dilution};
}

int main(void) {
  director_Analyte lead = {.top_of_range = 50000, .check_tolerance_percent = 10, .strong_above = 20000, .clean_within = 50};
  director_Method method = {
    .analytes = {.data = &lead, .size = 1},
    .dose_microliters = 1000,
    .seconds_per_step = 180,
    .samples_between_checks = 5,
    .max_rinses = 3,
    .dilution_step = 10,
    .max_dilution = 100,
    .max_tries = 6,
    .max_calibrations = 4,
  };

  // Each vial has its contents, and the microliters that the needle can reach.
  director_Vial vials[VIAL_COUNT] = {
    [BLANK] = {{.kind = director_Contents_standard, .standard = {.data = (int32_t[]){0}, .size = 1}}, 10000},
    [STANDARD] = {{.kind = director_Contents_standard, .standard = {.data = (int32_t[]){50000}, .size = 1}}, 10000},
    [CHECK] = {{.kind = director_Contents_check, .check = {.data = (int32_t[]){15000}, .size = 1}}, 20000},
    [RINSE] = {{.kind = director_Contents_rinse}, 50000},
    [DILUENT] = {{.kind = director_Contents_diluent}, 20000},
    [TAP] = {{.kind = director_Contents_sample}, 5000},
    [OLD_PIPE] = {{.kind = director_Contents_sample}, 5000},
  };

  director_RunOrSetupError made = director_Run_new(&method, (director_VialSlice){vials, VIAL_COUNT});
  if (made.kind != director_RunOrSetupError_ok) return 1;
  director_Run *run = &made.ok;

  // Ask for a step, make it, and report its reading, until the run has finished.
  for (int64_t seconds_left = 8 * 3600;; seconds_left -= method.seconds_per_step) {
    director_NextOrOutOfTurn next = director_Run_next(run, seconds_left);
    if (next.kind != director_NextOrOutOfTurn_ok) return 1;
    if (next.ok.kind == director_Next_finished) break;

    director_Reading reading = measure(&next.ok.measure);
    director_drop_Next(&next.ok);
    director_NothingOrReportError reported = director_Run_report(run, (director_ReadingSlice){&reading, 1});
    if (reported.kind != director_NothingOrReportError_ok) return 1;
  }

  for (int vial = TAP; vial <= OLD_PIPE; vial++) {
    director_Outcome outcome = director_Run_outcome(run, vial, 0).value;
    if (outcome.kind == director_Outcome_released) {
      printf("Vial %d has %" PRId64 " ng/L of lead.\n", vial, outcome.released.concentration);
    } else {
      printf("Vial %d has no result to release.\n", vial);
    }
  }
  director_drop_Run(run);
}
```

These commands build the library and the program, and run it:

```sh
stet release director.stet --lib c -o dist/c
cc -O2 -iquote dist/c tray.c dist/c/director_rt.c dist/c/libdirector.a -pthread -lm -o dist/tray
dist/tray
```

The second sample read above the range, so the library had it diluted. The program prints:

```text
Vial 5 has 300 ng/L of lead.
Vial 6 has 83000 ng/L of lead.
```

### A whole night

Start your own program from hosts/c/overnight.c, which handles every outcome and ending. It measures
lead and copper on a simulated instrument that partly clogs in the night.

    cc -O2 -iquote dist/c hosts/c/overnight.c hosts/c/instrument.c \
      dist/c/director_rt.c dist/c/libdirector.a -pthread -lm -o dist/overnight
    dist/overnight

It prints each step, and then the morning's report. The school fountain ordered lead alone, so it
has no line for copper. The report includes these lines:

    school fountain   lead    released     4194 ng/L
    old service line  lead    released    82690 ng/L
    old service line  copper  released      150 µg/L
    farm well         lead    MEASURE AGAIN: no passing check after it
    farm well         copper  MEASURE AGAIN: no passing check after it
    pipe scale        lead    FLAGGED   3519000 ng/L, may carry traces
    pipe scale        copper  released      895 µg/L

### The calls

dist/c/director.h explains each type and setting. NOTES.md has the finer rules for reruns, rinses
and dilutions.

| Call | What it does |
|-|-|
| `director_Run_new(&method, vials)` | It starts a run, or says what's wrong with the setup. |
| `director_Run_next(&run, seconds_left)` | It gives the next step, or says why the run has finished. A step names a vial, its microliters, any diluent and the analytes that it's for. Free it with `director_drop_Next`. |
| `director_Run_report(&run, readings)` | It takes that step's reading of every analyte, which is a value, saturated or lost. Don't correct them for dilution. |
| `director_Run_outcome(&run, vial, analyte)` | It gives a sample's outcome for one analyte. There's none if there's no such sample or analyte. |
| `director_Run_stop(&run)` | It ends the run early. |
| `director_Run_journal(&run)` | It shows the *journal*, which has an entry for every measurement. |
| `director_Run_vials(&run)` | It shows what each vial has left. |
| `director_AnalyteSet_has(&set, analyte)` | It reads a step's `analytes`, or an entry's `traces`, `doubt` or `bad_curve`. |
| `director_drop_Run(&run)` | It frees the run. |

**The tray** needs standards, a check and a rinse, and diluent if anything is to be diluted. Each
standard and check gives a concentration of every analyte. Concentrations are whole numbers, in a
unit that you choose for each analyte.

**An order** is part of a sample's contents, and has a bit for each analyte. Leave `is_some` false
to test the sample for all of them. This one orders analytes 0 and 2:

    {.kind = director_Contents_sample, .sample = {.is_some = true, .value = {.bits = 0x5}}}

No step is for an analyte that no sample ordered. The setup and each report still have to cover it,
and the journal shows its readings.

**Fit each analyte's curve by itself.** The last calibration may be finished for some analytes after
others have been dropped.

**The journal explains a result.** A result names the entries of its measurement and its two checks.
If it's flagged, its analyte is in its own entry's `doubt`, or in the `traces` of one of the three.
If a check that read well has failed, the analyte is in that entry's `bad_curve`.

**A run lives in memory,** and is for one thread at a time.

**A `kind` that isn't one of the header's constants aborts the process.** `director_TRY` catches
that, but catching such a call can lose the run, along with the results that it had released.

## What's proved

The compiler proves the following for any tray, method, readings and deadlines. The claims are in
director.stet, and rules.stet leads to their exact terms. The director.h that `stet release` writes
lists them as proved. `stet build` proves nothing, and its header says so.

The proofs are about the Stet source, so they trust the compiler. They also trust your program to
make each step as it's given, to report its true reading and to keep to the header's rules. The
arguments that C passes are checked at run time. The proofs don't cover running out of memory, or
how long a call takes. Nor do they cover anything that the readings can't show.

### Results

Each of these holds for each analyte, by its own readings and limits. So one analyte's passing check
or clean rinse never counts for another. A "result" here is one that's released or flagged.

- **A result is always confirmed.** No rinse showed a bad curve between its two checks, or earlier
  under the same calibration.
- **Checks and samples are read under a whole calibration** of each analyte that they're for. No
  check has failed since that calibration, and no other has been begun.
- **A result is the right number.** It's a reading from that sample's vial, no higher than the top
  of the range, times the dilution. The microliters that were asked for make exactly that dilution.
- **A result comes from a draw that was for its analyte.** It's only diluted if that analyte had
  read above the range, in an earlier draw of that sample that was for it too.
- **No result is too low to trust.** None at all is below minus `clean_within`.
- **Nothing is released from a dirty needle.** That goes for the result and for both of its checks,
  so the last rinse before each of the three read clean. A clean rinse also came between the result
  and any earlier reading that was lost, saturated, above the range or too low to trust.
- **Nothing is released from a calibration in doubt.** If a released result's calibration was begun
  on a dirty needle, only standards and rinses had been drawn since the needle was last clean.
- **Nothing is held back or taken back.** A sample with a reading that meets all of the above is
  released, and that result never changes.
- **Any other sample that ordered the analyte is pending until the run ends.** It's then flagged if
  its latest confirmed reading is neither too high nor too low. Otherwise it's to be measured again,
  and the reason describes its last draw for that analyte, if there was one.
- **An outcome is `not_ordered` exactly when the sample's order leaves the analyte out.** That holds
  from the start of the run, and however it ends.

### Steps

- **Each step draws from the right vial.** The vial is of the kind and the concentrations that the
  step names.
- **No vial is asked for more than it has left,** counting from the volumes that you gave.
- **No sample is drawn for an analyte that it didn't order.**
- **Each step is for at least one analyte, and for none that's been dropped.** One that was ordered
  is dropped exactly when it has no good calibration, in use or under way, and no other can be
  begun.
- **A calibration is only begun when it's needed.** Some analyte that a sample ordered has no good
  one.
- **A dirty needle is rinsed before the next vial,** if it's dirty for an analyte that hasn't been
  dropped. The rinses go on until it's clean, they give up or the rinse runs out. No other rinse is
  made. But no rinse interrupts a calibration, or takes the place of a check that there's only just
  the time for.
- **The method's limits are kept,** on calibrations, batches, rinses, tries and dilution. There are
  never more than two checks with no sample or standard between them.

### Starting and ending

- **A run starts exactly when its method and tray meet the conditions in director.h.** Those rule
  out an order that's empty, or that names an analyte which the method doesn't have. They don't ask
  that any vial holds enough.
- **A run always ends,** within a number of steps that its method and tray fix. That number,
  `step_limit`, is a worst case, and far more than a usual night takes.
- **No step is asked for without the time to make it.** A sample also needs the time for
  `max_rinses` rinses and a check, and a dose of check solution. A standard or an opening check
  needs the time for a sample after it.
- **The last batch gets its check,** unless you stop the run or less than one step's time is left.
  If no step takes longer than `seconds_per_step`, the time is always there, and the run ends by the
  deadline. That's proved in proved.stet.
- **A run is `complete` exactly when no sample is waiting for a check, and no work is left,** unless
  you stop it. What counts as work is given below.
- **Any other ending is true.** A run that ends for lack of time, calibrations, a standard or check
  solution really lacks that. With no deadline, it never lacks time.
- **A dropped analyte doesn't hold up the others, or keep the run going.** The run ends once the
  others have no work left, and their last batch has had its check. It never ends sooner for lack of
  calibrations or of a standard.
- **`next`, `report`, `stop` and `outcome` always return,** and don't panic.

*Work* is a measurement that a sample needs for an analyte that it ordered, if it has the tries, the
volume and the diluent for it. That can be a first reading, a dilution, another try after a reading
that's too low, or a rerun for traces. A reading from a dirty needle or from a calibration in doubt
calls for that rerun, even if it was too high or too low.

A rerun for traces isn't work while the calibration in use is in doubt. Nor is it while the needle
is dirty, and the rinses have given up or run out. So `complete` doesn't prove that more rinses, or
another calibration, couldn't have cleared a flag.

There's one place where rinses that give up are no excuse, which is between a calibration's first
standard and its opening check. A run isn't complete there if a flagged result could still be rerun.
That takes some rinse, a try, the volume and the diluent, and a calibration that isn't in doubt for
that analyte.

## What's only tested

**Which of the allowed steps comes next** is only tested. That covers these rules:

- Samples go in tray order, and one whose traces outlast the rinses goes last.
- Each dilution is the next one up, or one step back.
- A draw is at the least dilution that's needed, and is for all the analytes that need it.
- A failure in one analyte recalibrates before the others go on.
- No sample is rerun without need, or for traces under a calibration in doubt.

It also covers when an extra check is made, which spare vial is used, and which ending is given when
two are true. A rinse or a calibration can still be wasted, if the time or the check solution then
runs out.

The nights in scripted/ test these rules by example. So do thousands of nights in generated/, where
each step has to pass an auditor and match a plain model. Those have one to four analytes, and a few
have 32. They have assorted orders, up to six standards, slow rinses and steps that overrun.

**Orders are tested in pairs of runs.** Ordering every analyte gives the same steps and outcomes as
giving no order. An analyte that no sample ordered changes no draw, no ending and no other analyte's
outcome, in 5,000 generated nights that are each played with it and without it.

**The details of a refusal** are only tested. Those are which fault, vial and analyte are named when
a setup is refused.

**Accuracy** is tested by comparing each released result with what was really in the vial. There are
3,000 simulated nights with drift, clogs, traces and lost readings, and one more with 10,000
samples. Another 1,000 have traces that wash out slowly. Those leave out the results that come after
a calibration in doubt has been replaced, because a rinse that reads clean can still hold traces.
All of that is done for lead alone and for lead and copper, on trays with two standards and with
three.

**Speed** is tested on trays of 10,000 samples, whichever solution runs out. Such a night takes a
few seconds of computing at most for each analyte, and slow/largest.sh tries it with 32. A call's
time grows with the tray and the analytes, so a night's grows with the square of the tray.
