#include "instrument.h"

#include <math.h>
#include <stdio.h>
#include <stdlib.h>

static const double saturates_at[METAL_COUNT] = {[LEAD] = 200000, [COPPER] = 8000};
static const double share_left_behind = 0.001;

static director_Analyte limits[METAL_COUNT] = {
  [LEAD] = {.top_of_range = 50000, .check_tolerance_percent = 10, .strong_above = 20000, .clean_within = 50},
  [COPPER] = {.top_of_range = 2000, .check_tolerance_percent = 15, .strong_above = 1000, .clean_within = 5},
};

#define METHOD(analyte_count) { \
  .analytes = {.data = limits, .size = analyte_count}, \
  .dose_microliters = 1000, \
  .seconds_per_step = 180, \
  .samples_between_checks = 5, \
  .max_rinses = 3, \
  .dilution_step = 10, \
  .max_dilution = 100, \
  .max_tries = 6, \
  .max_calibrations = 4, \
}

const director_Method metals_method = METHOD(METAL_COUNT), lead_method = METHOD(1);

// Adds the amount of each metal that was drawn to `amounts`.
static void draw(Instrument *instrument, director_Draw wanted, double amounts[METAL_COUNT]) {
  RealVial *vial = &instrument->vials[wanted.vial];
  if (vial->microliters < wanted.microliters) {
    fprintf(stderr, "Vial %d ran dry.\n", (int)wanted.vial);
    exit(1);
  }
  vial->microliters -= wanted.microliters;
  for (int metal = 0; metal < METAL_COUNT; metal++) amounts[metal] += vial->metals[metal] * wanted.microliters;
}

// Fits a straight line to the standards, by least squares. Each metal has its own, since the library
// may finish a calibration for one after it has dropped another.
static void add_point(Channel *it, const director_Point *point, double known, double signal) {
  if (point->is_first) *it = (Channel){.traces = it->traces};
  it->n += 1;
  it->x += known;
  it->y += signal;
  it->xx += known * known;
  it->xy += known * signal;
  if (!point->is_last || it->has_missed_point) return;
  it->slope = (it->n * it->xy - it->x * it->y) / (it->n * it->xx - it->x * it->x);
  it->offset = (it->y - it->slope * it->x) / it->n;
  it->has_curve = true;
}

static director_Reading read_signal(Instrument *it, const director_Step *step, size_t metal, double signal) {
  Channel *channel = &it->channels[metal];
  bool is_lost = it->seconds == it->loses_at;
  bool is_standard = step->purpose.kind == director_Purpose_standard;
  if (is_lost || signal > saturates_at[metal]) {
    if (is_standard) *channel = (Channel){.traces = channel->traces, .has_missed_point = true};
    return (director_Reading){.kind = is_lost ? director_Reading_lost : director_Reading_saturated};
  }

  const director_Point *point = &step->purpose.standard;
  if (is_standard && metal < point->known.size) {
    add_point(channel, point, point->known.data[metal], signal);
    return (director_Reading){.kind = director_Reading_value, .value = point->known.data[metal]};
  }

  // A rinse can follow a calibration that has broken off.
  if (!channel->has_curve) return (director_Reading){.kind = director_Reading_lost};
  return (director_Reading){.kind = director_Reading_value, .value = (int32_t)lround((signal - channel->offset) / channel->slope)};
}

void instrument_measure(Instrument *it, const director_Step *step, director_Reading readings[METAL_COUNT]) {
  double amounts[METAL_COUNT] = {0}, microliters = step->draw.microliters;
  if (step->diluent.is_some) {
    draw(it, step->diluent.value, amounts);
    microliters += step->diluent.value.microliters;
  }
  draw(it, step->draw, amounts);

  bool is_clogged = it->clogs_at && it->seconds >= it->clogs_at;
  it->seconds += metals_method.seconds_per_step;
  for (int metal = 0; metal < METAL_COUNT; metal++) {
    Channel *channel = &it->channels[metal];
    double signal = (amounts[metal] / microliters + channel->traces) * it->sensitivity * (is_clogged ? 0.75 : 1);
    channel->traces = channel->traces * it->washout + it->vials[step->draw.vial].metals[metal] * share_left_behind;
    readings[metal] = read_signal(it, step, metal, signal);
  }
  it->sensitivity *= 1 - it->drift;
}
