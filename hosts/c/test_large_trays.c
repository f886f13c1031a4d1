// Tests that the library keeps up with a tray of 10,000 samples, whatever they read and whichever
// solution runs out, and with orders too. With an argument, it follows that many analytes in place
// of one.
#include <stdio.h>
#include <stdlib.h>
#include <time.h>

#include "director.h"
#include "instrument.h"

// The supplies come last, where they take the longest to find.
enum { SAMPLES = 10000, STANDARD = SAMPLES, CHECK, RINSE, DILUENT, VIAL_COUNT };

// A night takes a few seconds at most if each call looks through the tray a few times, and several
// minutes if it does so for each sample. That's for each analyte.
enum { MOST_SECONDS = 20 };

#define PLENTY UINT32_MAX
#define COUNT(items) (int)(sizeof items / sizeof items[0])

// Microliters of each. A dose is 1000.
typedef struct { uint32_t sample, rinse, diluent; } Stock;

static const Stock stocks[] = {
  {PLENTY, PLENTY, PLENTY},
  {1000, PLENTY, PLENTY},
  {PLENTY, 1000000, PLENTY},
  {PLENTY, PLENTY, 1000000},
  {PLENTY, PLENTY, 0},
};

static const director_Reading sample_readings[] = {
  {.kind = director_Reading_value, .value = 300},
  {.kind = director_Reading_value, .value = -40000},
  {.kind = director_Reading_lost},
  {.kind = director_Reading_saturated},
};

static size_t analyte_count = 1;

// With `has_orders`, each sample orders the first analyte alone.
static director_Run start(Stock stock, bool has_orders) {
  director_Analyte analytes[director_max_analytes];
  int32_t standard[director_max_analytes], check[director_max_analytes];
  for (size_t i = 0; i < analyte_count; i++) {
    analytes[i] = lead_method.analytes.data[LEAD];
    standard[i] = 50000;
    check[i] = 15000;
  }

  static director_Vial vials[VIAL_COUNT];
  director_Contents sample = {.kind = director_Contents_sample, .sample = {.is_some = has_orders, .value = {.bits = 1}}};
  for (int i = 0; i < SAMPLES; i++) vials[i] = (director_Vial){sample, stock.sample};
  vials[STANDARD] = (director_Vial){{.kind = director_Contents_standard, .standard = {standard, analyte_count, 0}}, PLENTY};
  vials[CHECK] = (director_Vial){{.kind = director_Contents_check, .check = {check, analyte_count, 0}}, PLENTY};
  vials[RINSE] = (director_Vial){{.kind = director_Contents_rinse}, stock.rinse};
  vials[DILUENT] = (director_Vial){{.kind = director_Contents_diluent}, stock.diluent};

  director_Method method = lead_method;
  method.analytes = (director_AnalyteList){analytes, analyte_count, 0};
  method.max_tries = 2;
  director_RunOrSetupError made = director_Run_new(&method, (director_VialSlice){vials, VIAL_COUNT});
  if (made.kind != director_RunOrSetupError_ok) abort();
  return made.ok;
}

// Runs a night to its end, and asks for every outcome.
static bool is_quick(Stock stock, director_Reading of_samples, bool has_orders) {
  clock_t limit = clock() + (clock_t)(MOST_SECONDS * analyte_count) * CLOCKS_PER_SEC;
  director_Run run = start(stock, has_orders);
  while (clock() <= limit) {
    director_NextOrOutOfTurn next = director_Run_next(&run, INT64_MAX);
    if (next.kind != director_NextOrOutOfTurn_ok) abort();
    if (next.ok.kind == director_Next_finished) {
      if (next.ok.finished != director_Ending_complete) abort();
      break;
    }

    director_Purpose purpose = next.ok.measure.purpose;
    director_Reading reading = {.kind = director_Reading_value, .value = 0};
    if (purpose.kind == director_Purpose_check) reading.value = purpose.check.data[0];
    if (purpose.kind == director_Purpose_sample) reading = of_samples;
    director_drop_Next(&next.ok);
    director_Reading readings[director_max_analytes];
    for (size_t i = 0; i < analyte_count; i++) readings[i] = reading;
    director_Run_report(&run, (director_ReadingSlice){readings, analyte_count});
  }

  for (int i = 0; i < SAMPLES; i++) {
    for (size_t analyte = 0; analyte < analyte_count; analyte++) {
      if (!director_Run_outcome(&run, i, analyte).is_some) abort();
    }
  }
  director_drop_Run(&run);
  return clock() <= limit;
}

int main(int argc, char **argv) {
  if (argc > 1) analyte_count = (size_t)atoi(argv[1]);
  int status = 0;
  for (int stock = 0; stock < COUNT(stocks); stock++) {
    for (int reading = 0; reading < COUNT(sample_readings); reading++) {
      if (is_quick(stocks[stock], sample_readings[reading], false)) continue;
      fprintf(stderr, "Too slow with stocks[%d] and sample_readings[%d].\n", stock, reading);
      status = 1;
    }
  }

  // It takes two analytes for an order to leave one out.
  if (analyte_count == 1) analyte_count = 2;
  for (int reading = 0; reading < COUNT(sample_readings); reading++) {
    if (is_quick(stocks[0], sample_readings[reading], true)) continue;
    fprintf(stderr, "Too slow with orders and sample_readings[%d].\n", reading);
    status = 1;
  }
  return status;
}
