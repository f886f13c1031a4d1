// Runs generated trays on the simulated instrument, and compares each released result with what was
// really in the vial. With an argument, it runs one tray of that many samples instead.
#include <math.h>
#include <stdio.h>
#include <stdlib.h>

#include "director.h"
#include "instrument.h"

static const director_Contents supplies[] = {
  {.kind = director_Contents_standard, .standard = KNOWN(0)},
  {.kind = director_Contents_standard, .standard = KNOWN(50000)},
  {.kind = director_Contents_check, .check = KNOWN(15000)},
  {.kind = director_Contents_rinse},
  {.kind = director_Contents_diluent},
};

enum { SUPPLY_COUNT = sizeof supplies / sizeof supplies[0] };

// From this washout up, the rinses may give up before a recalibration.
static const double slow_washout = 0.4;

// Returns a number from 0 up to 1, in the same order on every machine.
static double chance(void) {
  static uint64_t state = 1;
  state = state * 6364136223846793005u + 1442695040888963407u;
  return (double)(state >> 11) / 0x1p53;
}

static double known_lead(director_Contents contents) {
  if (contents.kind == director_Contents_standard) return contents.standard.data[0];
  return contents.kind == director_Contents_check ? contents.check.data[0] : 0;
}

// The checks allow 10%. On top of that come traces too small to rinse for, in the sample or in the
// blank standard, and dilution multiplies those.
static bool is_accurate(director_Result result, double lead) {
  return fabs((double)result.concentration - lead) <= 0.11 * lead + 2.0 * lead_method.analytes.data[0].clean_within * result.dilution;
}

// A calibration in doubt had been replaced by the time of this result. Its curve read the rinses
// before the next one, so with a slow washout the library can't promise accuracy (see README.md).
static bool outlived_doubt(director_EntrySlice journal, director_Result result) {
  for (int64_t at = 1; at <= result.measured_at; at++) {
    if (journal.data[at - 1].doubt.bits && !journal.data[at].doubt.bits) return true;
  }
  return false;
}

// Returns how many results were released.
static int run_night(int samples, Instrument instrument) {
  int count = SUPPLY_COUNT + samples, released = 0;
  director_Vial *vials = calloc(count, sizeof *vials);
  instrument.vials = calloc(count, sizeof *instrument.vials);
  if (!vials || !instrument.vials) abort();

  for (int i = 0; i < count; i++) {
    bool is_sample = i >= SUPPLY_COUNT;
    vials[i].contents = is_sample ? (director_Contents){.kind = director_Contents_sample} : supplies[i];
    vials[i].microliters = is_sample ? 2000 + (uint32_t)(3000 * chance()) : 3000u * samples;
    double lead = is_sample ? pow(10, chance() < 0.05 ? 5 + 2 * chance() : 1 + 3.5 * chance()) : known_lead(supplies[i]);
    instrument.vials[i] = (RealVial){lead, vials[i].microliters};
  }

  director_RunOrSetupError made = director_Run_new(&lead_method, (director_VialSlice){vials, count});
  if (made.kind != director_RunOrSetupError_ok) abort();
  for (;;) {
    director_NextOrOutOfTurn next = director_Run_next(&made.ok, INT64_MAX);
    if (next.kind != director_NextOrOutOfTurn_ok) abort();
    if (next.ok.kind == director_Next_finished) break;
    director_Reading reading = instrument_measure(&instrument, &next.ok.measure);
    director_drop_Next(&next.ok);
    director_Run_report(&made.ok, (director_ReadingSlice){&reading, 1});
  }

  for (int i = SUPPLY_COUNT; i < count; i++) {
    director_Outcome outcome = director_Run_outcome(&made.ok, i, 0).value;
    if (outcome.kind != director_Outcome_released) continue;
    released++;
    if (is_accurate(outcome.released, instrument.vials[i].lead)) continue;
    if (instrument.washout >= slow_washout && outlived_doubt(director_Run_journal(&made.ok), outcome.released)) continue;
    fprintf(stderr, "Released %.0f for a sample of %.0f.\n", (double)outcome.released.concentration, instrument.vials[i].lead);
    exit(1);
  }

  director_drop_Run(&made.ok);
  free(instrument.vials);
  free(vials);
  return released;
}

int main(int argc, char **argv) {
  int samples = 0, released = 0;
  if (argc > 1) {
    samples = atoi(argv[1]);
    released = run_night(samples, (Instrument){.sensitivity = 1, .washout = 0.1});
  } else {
    for (int night = 0; night < 3000; night++) {
      Instrument instrument = {.sensitivity = 1};
      instrument.drift = 0.004 * chance() - 0.002;
      instrument.washout = slow_washout * chance();
      instrument.clogs_at = (int64_t)(8 * 3600 * chance());
      // The last nights lose one of their first ten readings, which include the standards.
      if (night >= 2000) instrument.loses_at = (1 + night % 10) * lead_method.seconds_per_step;
      released += run_night(60, instrument);
      samples += 60;
    }

    // More is flagged on these nights, so they're counted apart.
    int despite_traces = 0;
    for (int night = 0; night < 1000; night++) {
      Instrument instrument = {.sensitivity = 1, .washout = slow_washout + 0.5 * chance()};
      instrument.clogs_at = (int64_t)(8 * 3600 * chance());
      despite_traces += run_night(60, instrument);
    }
    printf("Released %d of %d samples with a slow washout.\n", despite_traces, 1000 * 60);
    if (despite_traces < 0.8 * 1000 * 60) return 1;
  }

  // A library that released nothing would never be wrong.
  printf("Released %d of %d samples.\n", released, samples);
  return released >= 0.9 * samples ? 0 : 1;
}
