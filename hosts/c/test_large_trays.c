// Tests that the library keeps up with a tray of 10,000 samples.
#include <stdio.h>
#include <stdlib.h>
#include <time.h>

#include "director.h"
#include "instrument.h"

enum { SAMPLES = 10000 };

// A night takes about a second if each call looks through the tray a few times, and several minutes
// if it does so for each sample.
enum { MOST_SECONDS = 20 };

static director_Vial vials[SAMPLES + 3] = {
  {{.kind = director_Contents_standard, .standard = 50000}, UINT32_MAX},
  {{.kind = director_Contents_check, .check = 15000}, UINT32_MAX},
  {{.kind = director_Contents_rinse}, UINT32_MAX},
};

static director_Reading reading_for(director_Step step) {
  director_Reading reading = {.kind = director_Reading_value, .value = 0};
  if (step.purpose.kind == director_Purpose_check) reading.value = step.purpose.check;
  if (step.purpose.kind == director_Purpose_sample) reading.kind = director_Reading_saturated;
  return reading;
}

// Every sample reads too high, and there's no diluent.
int main(void) {
  for (int i = 3; i < SAMPLES + 3; i++) vials[i] = (director_Vial){{.kind = director_Contents_sample}, 5000};
  director_RunOrSetupError made = director_Run_new(&lead_method, (director_VialSlice){vials, SAMPLES + 3});
  if (made.kind != director_RunOrSetupError_ok) abort();
  for (;;) {
    director_Next next = director_Run_next(&made.ok, INT64_MAX).ok;
    if (next.kind == director_Next_finished) break;
    director_Reading reading = reading_for(next.measure);
    director_Run_report(&made.ok, &reading);
    if (clock() > (clock_t)MOST_SECONDS * CLOCKS_PER_SEC) {
      fprintf(stderr, "Too slow, at vial %d.\n", (int)next.measure.draw.vial);
      return 1;
    }
  }
  director_drop_Run(&made.ok);
}
