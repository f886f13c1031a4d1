#include "night.h"

#include "expect.h"

static const director_Contents supplies[SUPPLY_COUNT] = {
  [BLANK] = {.kind = director_Contents_standard, .standard = KNOWN(0, 0)},
  [TOP_STANDARD] = {.kind = director_Contents_standard, .standard = KNOWN(50000, 2000)},
  [CHECK] = {.kind = director_Contents_check, .check = KNOWN(15000, 600)},
  [RINSE] = {.kind = director_Contents_rinse},
  [DILUENT] = {.kind = director_Contents_diluent},
  [LOW_STANDARD] = {.kind = director_Contents_standard, .standard = KNOWN(5000, 200)},
};

// The known concentrations of a standard or a check, and otherwise NULL.
static director_I32List *known_of(director_Contents *contents) {
  if (contents->kind == director_Contents_standard) return &contents->standard;
  return contents->kind == director_Contents_check ? &contents->check : NULL;
}

director_Vial supply(int which, const director_Method *method, uint32_t microliters) {
  director_Vial vial = {supplies[which], microliters};
  director_I32List *known = known_of(&vial.contents);
  if (known) known->size = method->analytes.size;
  return vial;
}

RealVial as_labeled(director_Vial vial) {
  RealVial real = {.microliters = vial.microliters};
  director_I32List *known = known_of(&vial.contents);
  for (size_t metal = 0; known && metal < known->size; metal++) real.metals[metal] = known->data[metal];
  return real;
}

director_Run start_run(const director_Method *method, const director_Vial *vials, size_t count) {
  director_RunOrSetupError made = director_Run_new(method, (director_VialSlice){vials, count});
  EXPECT(made.kind == director_RunOrSetupError_ok);
  return made.ok;
}

director_Ending run_to_the_end(director_Run *run, const director_Method *method, Instrument *instrument) {
  for (;;) {
    director_NextOrOutOfTurn next = director_Run_next(run, INT64_MAX);
    EXPECT(next.kind == director_NextOrOutOfTurn_ok);
    if (next.ok.kind == director_Next_finished) return next.ok.finished;

    director_Reading readings[METAL_COUNT];
    instrument_measure(instrument, &next.ok.measure, readings);
    director_drop_Next(&next.ok);
    director_ReadingSlice reported = {readings, method->analytes.size};
    EXPECT(director_Run_report(run, reported).kind == director_NothingOrReportError_ok);
  }
}
