// Runs generated trays on the simulated instrument, and compares each released result with what was
// really in the vial. With an argument, it runs one tray of that many samples instead.
#include <math.h>
#include <stdio.h>
#include <stdlib.h>

#include "director.h"
#include "instrument.h"
#include "night.h"

// From this washout up, the rinses may give up before a recalibration.
static const double slow_washout = 0.4;

// Returns a number from 0 up to 1, in the same order on every machine.
static double chance(void) {
  static uint64_t state = 1;
  state = state * 6364136223846793005u + 1442695040888963407u;
  return (double)(state >> 11) / 0x1p53;
}

// Most are within the range, and one in twenty is far above it.
static double draw_level(director_Analyte limits) {
  return pow(10, chance() < 0.05 ? 5 + 2 * chance() : 1 + 3.5 * chance()) * (limits.top_of_range / 50000.0);
}

// The checks allow their tolerance. On top of that come traces too small to rinse for, in the sample
// or in the blank standard, and dilution multiplies those.
static bool is_accurate(director_Result result, director_Analyte limits, double level) {
  double share = (limits.check_tolerance_percent + 1) / 100.0;
  return fabs((double)result.concentration - level) <= share * level + 2.0 * limits.clean_within * result.dilution;
}

// A calibration in doubt had been replaced by the time of this result. Its curve read the rinses
// before the next one, so with a slow washout the library can't promise accuracy (see README.md).
static bool outlived_doubt(director_EntrySlice journal, size_t metal, director_Result result) {
  for (int64_t at = 1; at <= result.measured_at; at++) {
    if (director_AnalyteSet_has(&journal.data[at - 1].doubt, metal) && !director_AnalyteSet_has(&journal.data[at].doubt, metal)) return true;
  }
  return false;
}

// Returns how many results were released.
static int run_night(const director_Method *method, int supply_count, int samples, Instrument instrument) {
  director_AnalyteList analytes = method->analytes;
  int count = supply_count + samples, released = 0;
  director_Vial *vials = calloc(count, sizeof *vials);
  instrument.vials = calloc(count, sizeof *instrument.vials);
  if (!vials || !instrument.vials) abort();

  for (int i = 0; i < supply_count; i++) {
    vials[i] = supply(i, method, 3000u * samples);
    instrument.vials[i] = as_labeled(vials[i]);
  }

  for (int i = supply_count; i < count; i++) {
    vials[i] = (director_Vial){{.kind = director_Contents_sample}, 2000 + (uint32_t)(3000 * chance())};
    instrument.vials[i].microliters = vials[i].microliters;
    for (size_t metal = 0; metal < analytes.size; metal++) instrument.vials[i].metals[metal] = draw_level(analytes.data[metal]);
  }

  director_Run run = start_run(method, vials, count);
  run_to_the_end(&run, method, &instrument);
  for (int i = supply_count; i < count; i++) {
    for (size_t metal = 0; metal < analytes.size; metal++) {
      director_Outcome outcome = director_Run_outcome(&run, i, metal).value;
      if (outcome.kind != director_Outcome_released) continue;
      released++;
      double level = instrument.vials[i].metals[metal];
      if (is_accurate(outcome.released, analytes.data[metal], level)) continue;
      if (instrument.washout >= slow_washout && outlived_doubt(director_Run_journal(&run), metal, outcome.released)) continue;
      fprintf(stderr, "Released %.0f of metal %zu for a sample of %.0f.\n", (double)outcome.released.concentration, metal, level);
      exit(1);
    }
  }

  director_drop_Run(&run);
  free(instrument.vials);
  free(vials);
  return released;
}

// Returns whether enough was released, since a library that released nothing would never be wrong.
static bool releases_most(const director_Method *method, int supply_count, int samples_on_one_tray) {
  int results = 0, released = 0, metals = (int)method->analytes.size;
  if (samples_on_one_tray) {
    results = samples_on_one_tray * metals;
    released = run_night(method, supply_count, samples_on_one_tray, (Instrument){.sensitivity = 1, .washout = 0.1});
  } else {
    for (int night = 0; night < 3000; night++) {
      Instrument instrument = {.sensitivity = 1};
      instrument.drift = 0.004 * chance() - 0.002;
      instrument.washout = slow_washout * chance();
      instrument.clogs_at = (int64_t)(8 * 3600 * chance());
      // The last nights lose one of their first ten readings, which include the standards.
      if (night >= 2000) instrument.loses_at = (1 + night % 10) * method->seconds_per_step;
      released += run_night(method, supply_count, 60, instrument);
      results += 60 * metals;
    }

    // More is flagged on these nights, so they're counted apart.
    int despite_traces = 0;
    for (int night = 0; night < 1000; night++) {
      Instrument instrument = {.sensitivity = 1, .washout = slow_washout + 0.5 * chance()};
      instrument.clogs_at = (int64_t)(8 * 3600 * chance());
      despite_traces += run_night(method, supply_count, 60, instrument);
    }
    printf("Released %d of %d results with a slow washout.\n", despite_traces, 1000 * 60 * metals);
    if (despite_traces < 0.8 * 1000 * 60 * metals) return false;
  }

  printf("Released %d of %d results.\n", released, results);
  return released >= 0.9 * results;
}

int main(int argc, char **argv) {
  int samples = argc > 1 ? atoi(argv[1]) : 0;

  // A tray has all the demo's supplies, or all but the low standard. It takes that third standard
  // for a clog to pull the curve away from the blank.
  for (int supply_count = SUPPLY_COUNT - 1; supply_count <= SUPPLY_COUNT; supply_count++) {
    if (!releases_most(&lead_method, supply_count, samples) || !releases_most(&metals_method, supply_count, samples)) return 1;
  }
  return 0;
}
