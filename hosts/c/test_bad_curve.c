// Tests a night on which the simulated instrument clogs just before the top standard. That curve
// reads the check well enough, but reads a blank far below zero.
#include <stdio.h>
#include <stdlib.h>

#include "director.h"
#include "instrument.h"

#define EXPECT(condition) \
  do { \
    if (!(condition)) { \
      fprintf(stderr, "%s:%d: failed: %s\n", __FILE__, __LINE__, #condition); \
      exit(1); \
    } \
  } while (0)

enum { BLANK, LOW, TOP, CHECK, RINSE, DILUENT, A, B, VIAL_COUNT };
enum { PLENTY = 100000 };

static const director_Vial vials[VIAL_COUNT] = {
  [BLANK] = {{.kind = director_Contents_standard, .standard = KNOWN(0)}, PLENTY},
  [LOW] = {{.kind = director_Contents_standard, .standard = KNOWN(5000)}, PLENTY},
  [TOP] = {{.kind = director_Contents_standard, .standard = KNOWN(50000)}, PLENTY},
  [CHECK] = {{.kind = director_Contents_check, .check = KNOWN(15000)}, PLENTY},
  [RINSE] = {{.kind = director_Contents_rinse}, PLENTY},
  [DILUENT] = {{.kind = director_Contents_diluent}, PLENTY},
  [A] = {{.kind = director_Contents_sample}, PLENTY},
  [B] = {{.kind = director_Contents_sample}, PLENTY},
};

static const double true_lead[VIAL_COUNT] = {[LOW] = 5000, [TOP] = 50000, [CHECK] = 15000, [A] = 1000, [B] = 800000};

static bool is_entry(director_Entry entry, int64_t vial, int32_t lead) {
  return entry.step.draw.vial == vial && entry.readings.data[LEAD].value == lead;
}

static bool is_flagged(const director_Run *run, int64_t vial, int64_t lead) {
  director_Outcome outcome = director_Run_outcome(run, vial, LEAD).value;
  return outcome.kind == director_Outcome_flagged && outcome.flagged.concentration == lead;
}

int main(void) {
  RealVial real_vials[VIAL_COUNT];
  for (int i = 0; i < VIAL_COUNT; i++) real_vials[i] = (RealVial){{true_lead[i]}, PLENTY};
  Instrument instrument = {.vials = real_vials, .sensitivity = 1, .washout = 0.2, .clogs_at = TOP * lead_method.seconds_per_step};

  director_RunOrSetupError made = director_Run_new(&lead_method, (director_VialSlice){vials, VIAL_COUNT});
  EXPECT(made.kind == director_RunOrSetupError_ok);
  for (;;) {
    director_NextOrOutOfTurn next = director_Run_next(&made.ok, INT64_MAX);
    EXPECT(next.kind == director_NextOrOutOfTurn_ok);
    if (next.ok.kind == director_Next_finished) {
      EXPECT(next.ok.finished == director_Ending_complete);
      break;
    }

    director_Reading readings[METAL_COUNT];
    instrument_measure(&instrument, &next.ok.measure, readings);
    director_drop_Next(&next.ok);
    director_Run_report(&made.ok, (director_ReadingSlice){readings, 1});
  }

  EXPECT(is_flagged(&made.ok, A, 1015) && is_flagged(&made.ok, B, 800600));

  // The opening check is within its tolerance, but three rinses and a calibration in doubt follow.
  const director_Entry *entries = director_Run_journal(&made.ok).data;
  EXPECT(is_entry(entries[3], RINSE, -784) && is_entry(entries[4], RINSE, -826) && is_entry(entries[5], RINSE, -834));
  EXPECT(is_entry(entries[6], CHECK, 14386) && director_AnalyteSet_has(&entries[6].bad_curve, LEAD));
  EXPECT(is_entry(entries[10], BLANK, 0) && director_AnalyteSet_has(&entries[10].doubt, LEAD));
  director_drop_Run(&made.ok);
  return 0;
}
