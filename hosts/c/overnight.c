// Runs one tray on a simulated instrument, and prints the night's steps and the morning's report.
#include <inttypes.h>
#include <stdio.h>

#include "director.h"
#include "instrument.h"

enum { NIGHT_SECONDS = 8 * 3600 };

#define STANDARD(...) {.kind = director_Contents_standard, .standard = KNOWN(__VA_ARGS__)}
#define CHECK(...) {.kind = director_Contents_check, .check = KNOWN(__VA_ARGS__)}
#define PLAIN(what) {.kind = director_Contents_##what}

static const struct {
  const char *name;
  director_Vial vial;
  double lead;  // Only the simulation knows this.
} tray[] = {
  {"blank standard", {STANDARD(0), 10000}, 0},
  {"low standard", {STANDARD(5000), 10000}, 5000},
  {"high standard", {STANDARD(50000), 10000}, 50000},
  {"check", {CHECK(15000), 20000}, 15000},
  {"rinse", {PLAIN(rinse), 50000}, 0},
  {"diluent", {PLAIN(diluent), 20000}, 0},
  {"reservoir", {PLAIN(sample), 5000}, 310},
  {"school fountain", {PLAIN(sample), 5000}, 4200},
  {"old service line", {PLAIN(sample), 5000}, 83000},
  {"library tap", {PLAIN(sample), 5000}, 1150},
  {"clinic", {PLAIN(sample), 5000}, 640},
  {"farm well", {PLAIN(sample), 1500}, 9800},
  {"fire station", {PLAIN(sample), 5000}, 2700},
  {"bakery", {PLAIN(sample), 5000}, 880},
  {"town hall", {PLAIN(sample), 5000}, 12400},
  {"pipe scale", {PLAIN(sample), 5000}, 3600000},
  {"day care", {PLAIN(sample), 1000}, 450},
};

enum { VIAL_COUNT = sizeof tray / sizeof tray[0] };

static const char *const endings[] = {
  [director_Ending_complete] = "there was nothing more to do",
  [director_Ending_out_of_time] = "time ran out",
  [director_Ending_out_of_calibrations] = "the instrument wouldn't stay calibrated",
  [director_Ending_out_of_standard] = "a standard ran out",
  [director_Ending_out_of_check_solution] = "the check solution ran out",
  [director_Ending_stopped] = "it was stopped",
};

static const char *const reasons[] = {
  [director_Reason_not_measured] = "never measured",
  [director_Reason_reading_lost] = "the reading was lost",
  [director_Reason_not_confirmed] = "no passing check after it",
  [director_Reason_above_range] = "it read above the range",
  [director_Reason_too_low_to_trust] = "the reading can't be trusted, and the lead may be HIGH",
};

static void print_step(int64_t seconds, const director_Step *step, director_Reading reading) {
  printf("%d:%02d  %-17s", (int)(seconds / 3600), (int)(seconds / 60 % 60), tray[step->draw.vial].name);
  if (reading.kind == director_Reading_value) printf("%9d", reading.value);
  else printf("%9s", reading.kind == director_Reading_lost ? "lost" : "saturated");
  if (step->dilution > 1) printf("  diluted %dx", step->dilution);
  printf("\n");
}

static void print_outcome(const char *name, director_Outcome outcome) {
  printf("%-17s ", name);
  switch (outcome.kind) {
    case director_Outcome_released:
      printf("released  %7" PRId64 " ng/L\n", outcome.released.concentration);
      break;
    case director_Outcome_flagged:
      printf("FLAGGED   %7" PRId64 " ng/L, may carry traces\n", outcome.flagged.concentration);
      break;
    case director_Outcome_measure_again:
      printf("MEASURE AGAIN: %s\n", reasons[outcome.measure_again]);
      break;
    case director_Outcome_pending:
      printf("pending\n");
      break;
  }
}

// This is the loop that a real instrument program needs. It returns false if a call was refused.
static bool run_tray(director_Run *run, Instrument *instrument) {
  for (;;) {
    int64_t now = instrument->seconds;
    director_NextOrOutOfTurn next = director_Run_next(run, NIGHT_SECONDS - now);
    if (next.kind != director_NextOrOutOfTurn_ok) return false;
    if (next.ok.kind == director_Next_finished) {
      printf("\nThe run ended because %s.\n\n", endings[next.ok.finished]);
      return true;
    }

    director_Reading reading = instrument_measure(instrument, &next.ok.measure);
    print_step(now, &next.ok.measure, reading);
    director_drop_Next(&next.ok);  // A step owns its list of known concentrations.
    if (director_Run_report(run, (director_ReadingSlice){&reading, 1}).kind != director_NothingOrReportError_ok) return false;
  }
}

int main(void) {
  director_Vial vials[VIAL_COUNT];
  RealVial real_vials[VIAL_COUNT];
  for (int i = 0; i < VIAL_COUNT; i++) {
    vials[i] = tray[i].vial;
    real_vials[i] = (RealVial){tray[i].lead, tray[i].vial.microliters};
  }

  director_RunOrSetupError made = director_Run_new(&lead_method, (director_VialSlice){vials, VIAL_COUNT});
  if (made.kind != director_RunOrSetupError_ok) {
    fprintf(stderr, "The run can't start: setup error %d.\n", made.failed.kind);
    return 1;
  }

  Instrument instrument = {.vials = real_vials, .sensitivity = 1, .drift = 0.0005, .washout = 0.2, .clogs_at = 45 * 60};
  bool has_finished = run_tray(&made.ok, &instrument);
  if (!has_finished) director_Run_stop(&made.ok);

  for (int i = 0; i < VIAL_COUNT; i++) {
    director_OutcomeOrNone outcome = director_Run_outcome(&made.ok, i, 0);
    if (outcome.is_some) print_outcome(tray[i].name, outcome.value);
  }
  director_drop_Run(&made.ok);
  return has_finished ? 0 : 1;
}
