// A simulated instrument that measures lead in ng/L and copper in µg/L. It stands in for the needle
// and the detector, and knows what's really in each vial, which the library never does.
#ifndef INSTRUMENT_H
#define INSTRUMENT_H

#include "director.h"

enum { LEAD, COPPER, METAL_COUNT };

typedef struct {
  double metals[METAL_COUNT];  // The true concentrations.
  int64_t microliters;         // What's really left.
} RealVial;

// What the instrument keeps for one metal.
typedef struct {
  double traces;           // What the last vials have left in the tubing.
  bool has_curve;          // False until a calibration has read its last standard.
  bool has_missed_point;   // A standard of the latest calibration gave no number.
  double slope, offset;    // The calibration curve.
  double n, x, y, xx, xy;  // The sums that it's fitted from.
} Channel;

typedef struct {
  RealVial *vials;
  int64_t seconds;         // The time since the run began.
  int64_t clogs_at;        // From this time on the signal is a quarter weaker. Zero means never.
  int64_t loses_at;        // The readings that end at this time are lost. Zero means none are.
  double drift;            // The share of its sensitivity that it loses at each step.
  double washout;          // The share of the traces that outlasts a step.
  double sensitivity;      // Start this at 1.
  Channel channels[METAL_COUNT];
} Instrument;

// A list of known concentrations, one for each analyte. The library copies what it keeps.
#define KNOWN(...) {(int32_t[]){__VA_ARGS__}, sizeof (int32_t[]){__VA_ARGS__} / sizeof(int32_t), 0}

// Methods that suit this instrument, for both metals and for lead alone.
extern const director_Method metals_method, lead_method;

// Carries out one step, and reads every metal. It ends the program if a vial runs dry.
void instrument_measure(Instrument *instrument, const director_Step *step, director_Reading readings[METAL_COUNT]);

#endif
