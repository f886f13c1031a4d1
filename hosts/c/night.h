// What the tests need for a night like the demo's. A user's own program should start from
// overnight.c, which shows all of this in one place.
#ifndef NIGHT_H
#define NIGHT_H

#include "director.h"
#include "instrument.h"

// The demo's supplies. The low standard comes last, so that a tray can leave it out.
enum { BLANK, TOP_STANDARD, CHECK, RINSE, DILUENT, LOW_STANDARD, SUPPLY_COUNT };

// A vial of one of those, for the metals that the method follows.
director_Vial supply(int which, const director_Method *method, uint32_t microliters);

// What's really in that vial, which is just what its label says.
RealVial as_labeled(director_Vial vial);

// Starts a run, whose setup has to be accepted.
director_Run start_run(const director_Method *method, const director_Vial *vials, size_t count);

// Makes each step on the instrument, with no deadline, and returns why the run ended.
director_Ending run_to_the_end(director_Run *run, const director_Method *method, Instrument *instrument);

#endif
