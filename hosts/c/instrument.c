#include "instrument.h"

#include <math.h>
#include <stdio.h>
#include <stdlib.h>

static const double saturates_at = 200000;
static const double share_left_behind = 0.001;

static director_Analyte lead_limits = {
  .top_of_range = 50000,
  .check_tolerance_percent = 10,
  .strong_above = 20000,
  .clean_within = 50,
};

const director_Method lead_method = {
  .analytes = {&lead_limits, 1, 0},
  .dose_microliters = 1000,
  .seconds_per_step = 180,
  .samples_between_checks = 5,
  .max_rinses = 3,
  .dilution_step = 10,
  .max_dilution = 100,
  .max_tries = 6,
  .max_calibrations = 4,
};

// Returns the amount of lead that was drawn.
static double draw(Instrument *instrument, director_Draw wanted) {
  RealVial *vial = &instrument->vials[wanted.vial];
  if (vial->microliters < wanted.microliters) {
    fprintf(stderr, "Vial %d ran dry.\n", (int)wanted.vial);
    exit(1);
  }
  vial->microliters -= wanted.microliters;
  return vial->lead * wanted.microliters;
}

// Fits a straight line to the standards, by least squares.
static void add_point(Instrument *it, director_Point point, double signal) {
  if (point.is_first) it->n = it->x = it->y = it->xx = it->xy = 0;
  it->n += 1;
  it->x += point.known.data[0];
  it->y += signal;
  it->xx += (double)point.known.data[0] * point.known.data[0];
  it->xy += point.known.data[0] * signal;
  if (!point.is_last) return;
  it->slope = (it->n * it->xy - it->x * it->y) / (it->n * it->xx - it->x * it->x);
  it->offset = (it->y - it->slope * it->x) / it->n;
  it->has_curve = true;
}

director_Reading instrument_measure(Instrument *it, const director_Step *step) {
  double lead = 0, microliters = step->draw.microliters;
  if (step->diluent.is_some) {
    lead += draw(it, step->diluent.value);
    microliters += step->diluent.value.microliters;
  }
  lead += draw(it, step->draw);

  bool is_clogged = it->clogs_at && it->seconds >= it->clogs_at;
  double signal = (lead / microliters + it->traces) * it->sensitivity * (is_clogged ? 0.75 : 1);
  it->traces = it->traces * it->washout + it->vials[step->draw.vial].lead * share_left_behind;
  it->sensitivity *= 1 - it->drift;
  it->seconds += lead_method.seconds_per_step;

  bool is_standard = step->purpose.kind == director_Purpose_standard;
  if (is_standard) it->has_curve = false;
  if (it->seconds == it->loses_at) return (director_Reading){.kind = director_Reading_lost};
  if (signal > saturates_at) return (director_Reading){.kind = director_Reading_saturated};
  if (is_standard) {
    add_point(it, step->purpose.standard, signal);
    return (director_Reading){.kind = director_Reading_value, .value = step->purpose.standard.known.data[0]};
  }

  // A rinse can follow a calibration that has broken off.
  if (!it->has_curve) return (director_Reading){.kind = director_Reading_lost};
  return (director_Reading){.kind = director_Reading_value, .value = (int32_t)lround((signal - it->offset) / it->slope)};
}
