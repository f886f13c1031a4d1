# Sample Run Quality Director

A library for the C program of a water testing instrument. It chooses each vial of an overnight run,
inserts calibrations, checks, rinses and dilutions, reruns what a failed check puts in doubt, and
says which results can be released by morning. Your program moves the needle, fits the calibration
curve and keeps the clock.

## Try it

    stet release director.stet --lib c -o dist/c
    cc -O2 -iquote dist/c hosts/c/overnight.c hosts/c/instrument.c \
      dist/c/director_rt.c dist/c/libdirector.a -pthread -lm -o dist/overnight
    dist/overnight

That runs a tray on a simulated instrument that partly clogs in the night. It prints each step, and
then the morning's report, which includes:

    old service line  released    82690 ng/L
    farm well         MEASURE AGAIN: no passing check after it
    pipe scale        FLAGGED   3515400 ng/L, may carry traces

## Call it

Start from hosts/c/overnight.c. dist/c/director.h explains each type and setting.

| Call | What it does |
|-|-|
| `director_Run_new(&method, vials)` | Starts a run, or says what's wrong with the setup. The tray needs standards, a check and a rinse, and diluent for any dilutions. |
| `director_Run_next(&run, seconds_left)` | Gives the next step (a vial, its microliters and any diluent), or why the run has finished. |
| `director_Run_report(&run, &reading)` | Takes that step's reading: a value, saturated or lost. Don't correct it for dilution. |
| `director_Run_outcome(&run, vial)` | Says whether a sample is pending, released, flagged or to be measured again. |
| `director_Run_stop(&run)` | Ends the run early. |
| `director_Run_journal(&run)`, `director_Run_vials(&run)` | Show every measurement, and what each vial has left. A result names its measurement and its two checks in the journal. |
| `director_drop_Run(&run)` | Frees the run. |

Concentrations are whole numbers in one unit of your choice. A run lives in memory, and is for one
thread at a time. A `kind` that isn't one of the header's constants aborts the process, unless the
call is inside `director_TRY`. NOTES.md has the rules for reruns, rinses and dilutions.

## What's proved

These hold for any tray, method and readings. rules.stet has their exact terms.

- A released or flagged result lies between two passing checks, with no standard and no other check
  between them.
- It's a reading from that sample's vial, no higher than the top of the range, times the dilution.
  The microliters that were asked for make exactly that dilution.
- A result isn't released if it, or either of its checks, came after a strong vial with no clean
  rinse in between.
- A sample that has a reading which meets all of those is released, and its result never changes.
- No vial is asked for more microliters than it has left, counting from the volumes that you gave.
- No step is asked for without the time to make it. A sample also needs the time for its rinses and
  a check, and a dose of check solution.

## What's only tested

- The order of the steps: that a whole calibration comes before the first check and after a failed
  one, that rinses, dilutions and reruns are ordered when they should be, that the last batch gets
  its check, and that the run ends within the method's limits. Examples test these, and so do
  generated nights with a separate auditor.
- That a result held back for traces is shown as flagged, the reason given for a sample with no
  result, and the refusal of a bad setup.
- Accuracy. Over 2,000 simulated nights with drift, clogs and carryover, each released result is
  compared with what was really in the vial. One more night has 10,000 samples.

Indexes and arithmetic are proved safe, apart from step counts. Those, and a few assumptions about
the planner's own lists, are checked as it runs. The library can't see an instrument fault that comes
and goes between two passing checks.
