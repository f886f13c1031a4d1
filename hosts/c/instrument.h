// A simulated instrument that measures lead in ng/L. It stands in for the needle and the detector,
// and knows what's really in each vial, which the library never does.
#ifndef INSTRUMENT_H
#define INSTRUMENT_H

#include "director.h"

typedef struct {
  double lead;          // The true concentration.
  int64_t microliters;  // What's really left.
} RealVial;

typedef struct {
  RealVial *vials;
  int64_t seconds;         // The time since the run began.
  int64_t clogs_at;        // From this time on the signal is a quarter weaker. Zero means never.
  int64_t loses_at;        // The reading that ends at this time is lost. Zero means none is.
  double drift;            // The share of its sensitivity that it loses at each step.
  double washout;          // The share of the traces that outlasts a step.
  double sensitivity;      // Start this at 1.
  double traces;           // What the last vials have left in the tubing.
  bool has_curve;          // False until a calibration has read its last standard.
  double slope, offset;    // The calibration curve.
  double n, x, y, xx, xy;  // The sums that it's fitted from.
} Instrument;

// A list of known concentrations, one for each analyte. The library copies what it keeps.
#define KNOWN(...) {(int32_t[]){__VA_ARGS__}, sizeof (int32_t[]){__VA_ARGS__} / sizeof(int32_t), 0}

// A method that suits this instrument.
extern const director_Method lead_method;

// Carries out one step. It ends the program if a vial runs dry.
director_Reading instrument_measure(Instrument *instrument, const director_Step *step);

#endif
