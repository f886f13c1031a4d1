// Tests a night on which the simulated instrument clogs just before the top standard. That curve
// reads the check well enough, but reads a blank far below zero.
#include "director.h"
#include "expect.h"
#include "instrument.h"
#include "night.h"

enum { A = SUPPLY_COUNT, B, VIAL_COUNT };
enum { PLENTY = 100000 };

static bool is_entry(director_Entry entry, int64_t vial, int32_t lead) {
  return entry.step.draw.vial == vial && entry.readings.data[LEAD].value == lead;
}

static bool is_flagged(const director_Run *run, int64_t vial, int64_t lead) {
  director_Outcome outcome = director_Run_outcome(run, vial, LEAD).value;
  return outcome.kind == director_Outcome_flagged && outcome.flagged.concentration == lead;
}

int main(void) {
  director_Vial vials[VIAL_COUNT];
  RealVial real_vials[VIAL_COUNT] = {[A] = {{1000}, PLENTY}, [B] = {{800000}, PLENTY}};
  vials[A] = vials[B] = (director_Vial){{.kind = director_Contents_sample}, PLENTY};
  for (int i = 0; i < SUPPLY_COUNT; i++) {
    vials[i] = supply(i, &lead_method, PLENTY);
    real_vials[i] = as_labeled(vials[i]);
  }

  Instrument instrument = {.vials = real_vials, .sensitivity = 1, .washout = 0.2, .clogs_at = 2 * lead_method.seconds_per_step};
  director_Run run = start_run(&lead_method, vials, VIAL_COUNT);
  EXPECT(run_to_the_end(&run, &lead_method, &instrument) == director_Ending_complete);
  EXPECT(is_flagged(&run, A, 1015) && is_flagged(&run, B, 800600));

  // The opening check is within its tolerance, but three rinses and a calibration in doubt follow.
  const director_Entry *entries = director_Run_journal(&run).data;
  EXPECT(is_entry(entries[3], RINSE, -784) && is_entry(entries[4], RINSE, -826) && is_entry(entries[5], RINSE, -834));
  EXPECT(is_entry(entries[6], CHECK, 14386) && director_AnalyteSet_has(&entries[6].bad_curve, LEAD));
  EXPECT(is_entry(entries[10], BLANK, 0) && director_AnalyteSet_has(&entries[10].doubt, LEAD));
  director_drop_Run(&run);
  return 0;
}
