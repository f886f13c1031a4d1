// Measures the lead and copper in one tray on a simulated instrument, and prints the night's steps
// and the morning's report.
#include <inttypes.h>
#include <stdio.h>

#include "director.h"
#include "instrument.h"

enum { NIGHT_SECONDS = 8 * 3600 };

#define STANDARD(...) {.kind = director_Contents_standard, .standard = KNOWN(__VA_ARGS__)}
#define CHECK(...) {.kind = director_Contents_check, .check = KNOWN(__VA_ARGS__)}
#define PLAIN(what) {.kind = director_Contents_##what}

// A plain sample is tested for every metal. An order has a bit for each metal that it asks for.
#define SAMPLE_FOR(wanted) {.kind = director_Contents_sample, .sample = {.is_some = true, .value = {.bits = wanted}}}

static const struct {
  const char *name;
  director_Vial vial;
  double lead, copper;  // Only the simulation knows these.
} tray[] = {
  {"blank standard", {STANDARD(0, 0), 10000}, 0, 0},
  {"low standard", {STANDARD(5000, 200), 10000}, 5000, 200},
  {"high standard", {STANDARD(50000, 2000), 10000}, 50000, 2000},
  {"check", {CHECK(15000, 600), 20000}, 15000, 600},
  {"rinse", {PLAIN(rinse), 50000}, 0, 0},
  {"diluent", {PLAIN(diluent), 20000}, 0, 0},
  {"reservoir", {PLAIN(sample), 5000}, 310, 12},
  {"school fountain", {SAMPLE_FOR(1u << LEAD), 5000}, 4200, 480},
  {"old service line", {PLAIN(sample), 5000}, 83000, 150},
  {"library tap", {PLAIN(sample), 5000}, 1150, 95},
  {"clinic", {PLAIN(sample), 5000}, 640, 60},
  {"farm well", {PLAIN(sample), 1500}, 9800, 35},
  {"fire station", {PLAIN(sample), 5000}, 2700, 310},
  {"bakery", {PLAIN(sample), 5000}, 880, 3400},
  {"town hall", {PLAIN(sample), 5000}, 12400, 720},
  {"pipe scale", {PLAIN(sample), 5000}, 3600000, 900},
  {"day care", {PLAIN(sample), 1000}, 450, 110},
};

static const struct {
  const char *name, *unit;
} metals[METAL_COUNT] = {[LEAD] = {"lead", "ng/L"}, [COPPER] = {"copper", "µg/L"}};

enum { VIAL_COUNT = sizeof tray / sizeof tray[0] };

static const char *const endings[] = {
  [director_Ending_complete] = "there was nothing more to do",
  [director_Ending_out_of_time] = "time ran out",
  [director_Ending_out_of_calibrations] = "the instrument wouldn't stay calibrated",
  [director_Ending_out_of_standard] = "a standard ran out",
  [director_Ending_out_of_check_solution] = "the check solution ran out",
  [director_Ending_stopped] = "it was stopped",
};

// Each is a format, which may use the metal's name.
static const char *const reasons[] = {
  [director_Reason_not_measured] = "never measured",
  [director_Reason_reading_lost] = "the reading was lost",
  [director_Reason_not_confirmed] = "no passing check after it",
  [director_Reason_above_range] = "it read above the range",
  [director_Reason_too_low_to_trust] = "the reading can't be trusted, and the %s may be HIGH",
};

static void print_step(int64_t seconds, const director_Step *step, const director_Reading *readings) {
  printf("%d:%02d  %-17s", (int)(seconds / 3600), (int)(seconds / 60 % 60), tray[step->draw.vial].name);
  for (int metal = 0; metal < METAL_COUNT; metal++) {
    if (readings[metal].kind == director_Reading_value) printf("%10d", readings[metal].value);
    else printf("%10s", readings[metal].kind == director_Reading_lost ? "lost" : "saturated");
  }
  if (step->dilution > 1) printf("  diluted %dx", step->dilution);
  for (int metal = 0; metal < METAL_COUNT; metal++) {
    if (!director_AnalyteSet_has(&step->analytes, metal)) printf("  not for %s", metals[metal].name);
  }
  printf("\n");
}

static void print_outcome(const char *name, int metal, director_Outcome outcome) {
  if (outcome.kind == director_Outcome_not_ordered) return;
  printf("%-17s %-7s ", name, metals[metal].name);
  switch (outcome.kind) {
    case director_Outcome_released:
      printf("released  %7" PRId64 " %s\n", outcome.released.concentration, metals[metal].unit);
      break;
    case director_Outcome_flagged:
      printf("FLAGGED   %7" PRId64 " %s, may carry traces\n", outcome.flagged.concentration, metals[metal].unit);
      break;
    case director_Outcome_measure_again:
      printf("MEASURE AGAIN: ");
      printf(reasons[outcome.measure_again], metals[metal].name);
      printf("\n");
      break;
    case director_Outcome_pending:
      printf("pending\n");
      break;
  }
}

// This is the loop that a real instrument program needs. It returns false if a call was refused.
static bool run_tray(director_Run *run, Instrument *instrument) {
  for (;;) {
    int64_t now = instrument->seconds;
    director_NextOrOutOfTurn next = director_Run_next(run, NIGHT_SECONDS - now);
    if (next.kind != director_NextOrOutOfTurn_ok) return false;
    if (next.ok.kind == director_Next_finished) {
      printf("\nThe run ended because %s.\n\n", endings[next.ok.finished]);
      return true;
    }

    director_Reading readings[METAL_COUNT];
    instrument_measure(instrument, &next.ok.measure, readings);
    print_step(now, &next.ok.measure, readings);
    director_drop_Next(&next.ok);  // A step owns its list of known concentrations.
    if (director_Run_report(run, (director_ReadingSlice){readings, METAL_COUNT}).kind != director_NothingOrReportError_ok) return false;
  }
}

int main(void) {
  director_Vial vials[VIAL_COUNT];
  RealVial real_vials[VIAL_COUNT];
  for (int i = 0; i < VIAL_COUNT; i++) {
    vials[i] = tray[i].vial;
    real_vials[i] = (RealVial){{tray[i].lead, tray[i].copper}, tray[i].vial.microliters};
  }

  director_RunOrSetupError made = director_Run_new(&metals_method, (director_VialSlice){vials, VIAL_COUNT});
  if (made.kind != director_RunOrSetupError_ok) {
    fprintf(stderr, "The run can't start: setup error %d.\n", made.failed.kind);
    return 1;
  }

  Instrument instrument = {.vials = real_vials, .sensitivity = 1, .drift = 0.0005, .washout = 0.2, .clogs_at = 45 * 60};
  printf("%33s%10s\n", metals[LEAD].name, metals[COPPER].name);
  bool has_finished = run_tray(&made.ok, &instrument);
  if (!has_finished) director_Run_stop(&made.ok);

  for (int i = 0; i < VIAL_COUNT; i++) {
    for (int metal = 0; metal < METAL_COUNT; metal++) {
      director_OutcomeOrNone outcome = director_Run_outcome(&made.ok, i, metal);
      if (outcome.is_some) print_outcome(tray[i].name, metal, outcome.value);
    }
  }
  director_drop_Run(&made.ok);
  return has_finished ? 0 : 1;
}
