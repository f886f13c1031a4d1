# Reviews

## 2027-01-09, at 53dd137

Two bugs were found. The program is unchanged.

Every example has the demo's method for lead, standards of 0, 5,000 and 50,000 and a check of
15,000. There's plenty of everything and no deadline, unless it says otherwise. Pairs are
lead/copper.

### What was tried
All of it was from C, with callers that aren't committed.
- README.md's commands, some of the ticket's cases, and about 30 nights scripted by hand.
- 200,000 random nights with 1 to 4 or 32 analytes, orders, short vials, deadlines, stops and
  extreme readings. No vial ran dry, and every result lay between passing checks. Nothing changed
  with full orders in place of none, the analytes reversed, other readings of the same strength for
  what wasn't ordered, or calls out of turn. Valgrind found nothing in 1,000 of them, with the setup
  freed as soon as the run began. A bad `kind` aborts, as README.md says.
- 400,000 nights on hosts/c/instrument.c, with each released result compared with the truth.
- Trays of 10,000 samples. An ordinary night took 0.3 s, or about 20 s with 32 analytes. The slowest
  with one analyte, where every sample outlasts the rinses, took 20 s for 396,001 steps.

### Bug 1. A rinse full of traces counts as clean, and 1,000 ng/L is released as 226
**Input.** The demo's instrument clogs just before the top standard:
`{.sensitivity = 1, .washout = 0.2, .clogs_at = 360}`. A holds 1,000 and B holds 800,000. It reads:

    standards 0, 5000, 50000    rinses -784, -826, -834
    check 14386                 rinses -821, -833, -835
    A 179                       rinses -835, -836, -836
    B saturated                 rinse -24
    check 14548, A 226          B at 10x 80355, rinse -22
    B at 100x 7445, rinse 8     check 14554

**Right answer.** A is flagged, or measured again under a better calibration. The first nine rinses
had shown that a blank reads about -830 on this curve, so the rinse of -24 held about 800 of B's
traces. SPEC.md says that the library rinses until traces are gone, and reruns or flags what may
carry them. Without B on the tray, A is flagged at 179.

**What it did.** It released A as 226, with no flag, and ended as `complete`. With B first, it
released A as 348. Each step keeps NOTES.md's rule for a clean rinse, so that rule is in question
too. test_accuracy.c has only two standards. Given the demo's third, it fails on a night like this:
"Released 423 of metal 0 for a sample of 821."

### Bug 2. A lost standard ends the run as complete, with reruns still to be made
**Input.** Samples A and B, which read:

    standards 0, 5000, 50000    rinse 0, check 15000
    A 300, B 45000              rinses 900, 400, 100
    check 15000, rinse 0        check 10000
    standards 0, lost           rinses lost, lost, lost

Those last rinses have no curve, and are reported as the header asks.

**Right answer.** The calibration starts again, and A and B are rerun and released. NOTES.md says
that a lost standard starts it again, that such a restart isn't in doubt, and (rule 7) that a run is
complete only if more time would do nothing. Two calibrations and five tries of each were left. With
a check every two samples and a third sample still waiting, the same readings do lead to a restart,
and all three are released.

**What it did.** It ended as `complete`, halfway through the calibration, with A and B flagged. It's
the same if the standard is saturated. With two analytes, it's the same if only copper fails the
check and loses its standard, and neither sample ordered copper.

### For the owner to decide
README.md or NOTES.md allows each of these, but each could hurt a user.

Wrong numbers that are released:
1. **Should a rinse still count as clean once the check after it fails?** The simulated instrument,
   with a washout of 0.7, loses nine tenths of its sensitivity as the first sample goes in. The
   samples hold 4,100, 5,800, 100 and 850,000. A check fails at 1,536, the rinse after it reads 27 by
   the same failed curve, and the new calibration isn't in doubt. The 100 is released as -20.
2. **Should a rinse count as clean under a calibration in doubt?** This is README.md's known limit.
   With a washout of 0.8, a clog and a lost rinse, 500 was released as 285, and 100 as -41.
3. **Should a sample that reads far below zero be rinsed after?** README.md says that it may be the
   strongest on the tray. A reads -40,000 six times, and B follows with no rinse and is released.
4. **Should a result have to agree with a high reading from a clean needle?** A reads 190,000,
   and 2,600 at ten times, and is released as 26,000. Or A is saturated, reads 3 at ten times and 3
   undiluted, and is released as 3.
5. **Should a restart be let off when its rinses can be read?** The top standard saturates for
   copper alone, and the three rinses read 900 for lead. The blank goes on that needle, and lead is
   released.

Results that are lost:

6. **Should an analyte that nobody ordered cost the night?** Every sample orders lead alone, lead
   passes every check, and copper fails them. With four doses of check solution, they all go on four
   calibrations and no sample is measured. Nor is any in a run of 45 minutes.
7. **Should one analyte use all of a sample's tries?** A always reads -60/5,000. It's drawn six
   times for lead, is never diluted for copper, and gets no result for either.
8. **Should the rinses give up sooner when only reruns are left?** In bug 2's night, let the second
   calibration succeed and its rinses read 400, 200 and 100. The run ends as `complete` with both
   samples flagged. With a new sample waiting, a check and more rinses would follow.
9. **Should the report say that a sample read high?** A is saturated, between passing checks. Its
   dilution's check fails, with no calibration left. The report says only "no passing check after
   it".
