# Reviews

## 2027-01-09, at 53dd137

Two bugs were found. The program is unchanged.

Every example has the demo's method for lead, standards of 0, 5,000 and 50,000 and a check of
15,000. There's plenty of everything and no deadline, unless it says otherwise. Pairs are
lead/copper.

### What was tried
All of it was from C, with callers that aren't committed.
- README.md's commands, some of the ticket's cases, and about 30 nights scripted by hand.
- 200,000 random nights with 1 to 4 or 32 analytes, orders, short vials, deadlines, stops and
  extreme readings. No vial ran dry, and every result lay between passing checks. Nothing changed
  with full orders in place of none, the analytes reversed, other readings of the same strength for
  what wasn't ordered, or calls out of turn. Valgrind found nothing in 1,000 of them, with the setup
  freed as soon as the run began. A bad `kind` aborts, as README.md says.
- 400,000 nights on hosts/c/instrument.c, with each released result compared with the truth.
- Trays of 10,000 samples. An ordinary night took 0.3 s, or about 20 s with 32 analytes. The slowest
  with one analyte, where every sample outlasts the rinses, took 20 s for 396,001 steps.

### Bug 1. A rinse full of traces counts as clean, and 1,000 ng/L is released as 226
**Input.** The demo's instrument clogs just before the top standard:
`{.sensitivity = 1, .washout = 0.2, .clogs_at = 360}`. A holds 1,000 and B holds 800,000. It reads:

    standards 0, 5000, 50000    rinses -784, -826, -834
    check 14386                 rinses -821, -833, -835
    A 179                       rinses -835, -836, -836
    B saturated                 rinse -24
    check 14548, A 226          B at 10x 80355, rinse -22
    B at 100x 7445, rinse 8     check 14554

**Right answer.** A is flagged, or measured again under a better calibration. The first nine rinses
had shown that a blank reads about -830 on this curve, so the rinse of -24 held about 800 of B's
traces. SPEC.md says that the library rinses until traces are gone, and reruns or flags what may
carry them. Without B on the tray, A is flagged at 179.

**What it did.** It released A as 226, with no flag, and ended as `complete`. With B first, it
released A as 348. Each step keeps NOTES.md's rule for a clean rinse, so that rule is in question
too. test_accuracy.c has only two standards. Given the demo's third, it fails on a night like this:
"Released 423 of metal 0 for a sample of 821."

### Bug 2. A lost standard ends the run as complete, with reruns still to be made
**Input.** Samples A and B, which read:

    standards 0, 5000, 50000    rinse 0, check 15000
    A 300, B 45000              rinses 900, 400, 100
    check 15000, rinse 0        check 10000
    standards 0, lost           rinses lost, lost, lost

Those last rinses have no curve, and are reported as the header asks.

**Right answer.** The calibration starts again, and A and B are rerun and released. NOTES.md says
that a lost standard starts it again, that such a restart isn't in doubt, and (rule 7) that a run is
complete only if more time would do nothing. Two calibrations and five tries of each were left. With
a check every two samples and a third sample still waiting, the same readings do lead to a restart,
and all three are released.

**What it did.** It ended as `complete`, halfway through the calibration, with A and B flagged. It's
the same if the standard is saturated. With two analytes, it's the same if only copper fails the
check and loses its standard, and neither sample ordered copper.

### For the owner to decide
README.md or NOTES.md allows each of these, but each could hurt a user.

Wrong numbers that are released:
1. **Should a rinse still count as clean once the check after it fails?** The simulated instrument,
   with a washout of 0.7, loses nine tenths of its sensitivity as the first sample goes in. The
   samples hold 4,100, 5,800, 100 and 850,000. A check fails at 1,536, the rinse after it reads 27 by
   the same failed curve, and the new calibration isn't in doubt. The 100 is released as -20.
2. **Should a rinse count as clean under a calibration in doubt?** This is README.md's known limit.
   With a washout of 0.8, a clog and a lost rinse, 500 was released as 285, and 100 as -41.
3. **Should a sample that reads far below zero be rinsed after?** README.md says that it may be the
   strongest on the tray. A reads -40,000 six times, and B follows with no rinse and is released.
4. **Should a result have to agree with a high reading from a clean needle?** A reads 190,000,
   and 2,600 at ten times, and is released as 26,000. Or A is saturated, reads 3 at ten times and 3
   undiluted, and is released as 3.
5. **Should a restart be let off when its rinses can be read?** The top standard saturates for
   copper alone, and the three rinses read 900 for lead. The blank goes on that needle, and lead is
   released.

Results that are lost:

6. **Should an analyte that nobody ordered cost the night?** Every sample orders lead alone, lead
   passes every check, and copper fails them. With four doses of check solution, they all go on four
   calibrations and no sample is measured. Nor is any in a run of 45 minutes.
7. **Should one analyte use all of a sample's tries?** A always reads -60/5,000. It's drawn six
   times for lead, is never diluted for copper, and gets no result for either.
8. **Should the rinses give up sooner when only reruns are left?** In bug 2's night, let the second
   calibration succeed and its rinses read 400, 200 and 100. The run ends as `complete` with both
   samples flagged. With a new sample waiting, a check and more rinses would follow.
9. **Should the report say that a sample read high?** A is saturated, between passing checks. Its
   dilution's check fails, with no calibration left. The report says only "no passing check after
   it".

## 2027-01-09, at 98cc3b7

One more bug was found. The program is unchanged, so bugs 1 and 2 and the nine questions still
stand, and the numbers go on from theirs. The examples are set up as above. "Simulated" means
hosts/c/instrument.c, with a washout of 0.2 unless it says otherwise.

### What was tried
All of it was from C, with callers that aren't committed.
- About 40 nights set up by hand: a rinse for one analyte that reads badly for another, a new run
  after a stop, a step that overruns, vials that are nearly empty, and a diluent with lead in it.
- 500,000 simulated nights with no clog, and each released result compared with the truth. They had
  washouts up to 0.9, and some had drift, a lost reading, orders, or other settings for checks,
  rinses, tries and dilution. No undiluted result was off by more than the check's tolerance and one
  percent, plus four times `clean_within`. For diluted ones, see question 11.
- 200,000 more, most with a clog, for what the rinse just before a released result had read.
- Four runs on four threads, one run passed from thread to thread, a run started from another's
  vials, a step that outlives its run, and `director_TRY`. Valgrind, Helgrind and the sanitizers
  found nothing. The header compiles as C99 and as C++.
- Trays of 10,000 samples in one batch, in batches of one, and with 3,000 spare vials. The slowest
  took 5 s. Asking for all of 500 outcomes after every step took 0.4 s for the night.

### Bug 3. A rinse reads 15,000 for lead and is ignored, and 300 ng/L is released as 3,304
**Input.** A holds 19,000/1,500, so it's strong in copper alone. B holds 300/100. On the simulated
instrument, a particle of A's lead comes loose in the tubing: the caller adds 15,000 to lead's
`traces` after A is read. The night reads:

    three standards             rinses 51/2, 10/0
    check 15001/600             A 19014/1500
    rinse 15021/2               B 3304/100
    check 15600/600

**Right answer.** The rinses go on, and B's lead is rerun or flagged if they don't clear. The blank
just before B read 300 times `clean_within`. SPEC.md says that a sample that may carry traces of the
previous one is rerun or flagged. If A holds 21,000 instead, that's what happens, and B is released
as 305.

**What it did.** It made no second rinse, released B's lead as 3,304 with no flag, and ended as
`complete`. B's entry in the journal has no `traces`. With scripted readings, it's the same:
- for a rinse of 20,000 or of -3,000, though a lost one is followed by another;
- after a sample that's strong in both, if the rinses read 40/20 and then 15,000/0;
- before a recalibration, whose blank follows a rinse of 15,000/0 and isn't in doubt.

It takes two analytes. Each step keeps the definition of a dirty needle in README.md and NOTES.md,
so that's in question too. It isn't bug 1, where the rinse reads clean. With no particle added, the
highest such rinse that the simulated instrument gave was 89, and the lowest about -830.

### For the owner to decide
README.md or NOTES.md allows each of these, but each could hurt a user.

Wrong numbers that are released:

10. **Should a run begin with a rinse?** NOTES.md takes the needle to be clean, but README.md and
    director.h don't tell the caller so, and a run can end with it dirty. A simulated run is stopped
    just after a sample of 150,000, and a new one is started on the same instrument. It releases 300
    as 218 and 100 as 4. On a clean needle they're 316 and 104.
11. **Should a dilution have to read well above a blank?** A `dilution_step` and a `max_dilution` of
    1,000 are accepted. With a washout of 0.7, what a clean rinse leaves is then multiplied too, and
    60,000 is released as 89,000. A scripted reading of 30, which would pass for a clean rinse, is
    released as 30,000.
12. **Should the diluent ever be measured?** No check or rinse goes through it, and README.md's limits
    don't say so. If it holds 5,000, a simulated sample of 60,000 is released as 105,020.

Results that are lost:

13. **Should one strong sample cost its batch, on a night with no fault?** This is question 8 with no
    failed check. With a washout of 0.5, the samples hold 300, 400, 500, 600 and 3,600,000. The
    rinses give up at 60, and the strong one is drawn twice more, on the dirty needle. The run ends
    as `complete` with the first four flagged and never rerun. With two more samples at the end of
    the tray, the four are rerun and released.
14. **Should a vial's only dose go on a needle that's known to be dirty?** In the demo, the day care's
    1,000 µL follow a rinse of 132, and its lead is flagged for good. The very next rinse is clean.
15. **Should a strong sample be passed over when a dilution of it could still be made?** A has
    1,500 µL, and reads 83,000 and then 8,300 at ten times, and its check fails. The run ends as
    `complete` with no result, though the 400 µL that are left would make four such dilutions. Or A
    has 1,050 µL and is saturated. It lacks the 100 µL for ten times, and a hundred times isn't tried.
16. **Should a metal that nobody ordered use up the rinse?** Eight simulated samples order lead alone,
    and there are six doses of rinse. The first six hold 300/1,500, and then come 30,000/10 and
    300/10. Copper takes the last four doses, and the last three leads are flagged. With 100 of
    copper in those six, all eight are released.
17. **Should one bad curve flag the whole night?** The first curve reads 2,000 low, so its check fails
    and no rinse can read clean. The second is good, but in doubt, though no sample has been drawn.
    Every sample is flagged, and the run is `complete` with two calibrations unused.
18. **Should the last check be given up for one second?** The run has 45 minutes, and the simulated
    samples hold 300, 400, 500, 600 and 900,000. If the last rinse takes 181 s and not 180, the check
    isn't made, and four results that would have been released are to be measured again.
19. **Should a spare standard be able to stop the run?** Checks, rinses and diluent can have spares.
    But with a second top standard of 500 µL beside a full one, the setup is accepted, and the first
    call of `next` ends the run as `out_of_standard`.
20. **Should README.md say what `director_TRY` costs?** It offers that in place of an abort. With a
    heap, one report with a bad `kind` loses the run: a result that had been released can't be read
    any more, and `outcome` gives `director_HEAP_LOST`.

Also, NOTES.md says that a journal entry has `is_calibration_in_doubt`. That field is now `doubt`.
