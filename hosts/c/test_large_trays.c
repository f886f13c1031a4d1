// Tests that the library keeps up with a tray of 10,000 samples, whatever they read and whichever
// solution runs out, and with orders too. With an argument, it follows that many analytes in place
// of one.
#include <stdio.h>
#include <stdlib.h>
#include <time.h>

#include "director.h"
#include "expect.h"
#include "instrument.h"
#include "night.h"

// The supplies come after the samples, where they take the longest to find.
enum { SAMPLES = 10000 };
static director_Vial vials[SAMPLES + SUPPLY_COUNT];

// A night takes a few seconds at most if each call looks through the tray a few times, and several
// minutes if it does so for each sample. That's for each analyte.
enum { MOST_SECONDS = 20 };

#define PLENTY UINT32_MAX
#define COUNT(items) (int)(sizeof items / sizeof items[0])
#define VALUE(found) {.kind = director_Reading_value, .value = found}

// Microliters of each. A dose is 1000.
typedef struct { uint32_t sample, rinse, diluent; } Stock;

static const Stock stocks[] = {
  {PLENTY, PLENTY, PLENTY},
  {1000, PLENTY, PLENTY},
  {PLENTY, 1000000, PLENTY},
  {PLENTY, PLENTY, 1000000},
  {PLENTY, PLENTY, 0},
};

static const director_Reading sample_readings[] = {
  VALUE(300),
  VALUE(-40000),
  {.kind = director_Reading_lost},
  {.kind = director_Reading_saturated},
};

// How many samples order the first analyte alone. The rest have no order. If every sample does, the
// other analytes are dropped from the start, but one that doesn't keeps them followed all night.
enum { NO_SAMPLE = 0, ALL_BUT_THE_LAST = SAMPLES - 1, EVERY_SAMPLE = SAMPLES };

static void load_samples(uint32_t microliters, int with_orders) {
  for (int i = 0; i < SAMPLES; i++) {
    director_AnalyteSetOrNone order = {.is_some = i < with_orders, .value = {.bits = 1}};
    vials[i] = (director_Vial){{.kind = director_Contents_sample, .sample = order}, microliters};
  }
}

static clock_t time_limit(size_t analyte_count) {
  return clock() + (clock_t)(MOST_SECONDS * analyte_count) * CLOCKS_PER_SEC;
}

// Runs a night until it's complete or past the limit. Every sample gives the same readings.
static void run_until(clock_t limit, director_Run *run, director_ReadingSlice of_samples) {
  while (clock() <= limit) {
    director_NextOrOutOfTurn next = director_Run_next(run, INT64_MAX);
    EXPECT(next.kind == director_NextOrOutOfTurn_ok);
    if (next.ok.kind == director_Next_finished) {
      EXPECT(next.ok.finished == director_Ending_complete);
      return;
    }

    director_Purpose purpose = next.ok.measure.purpose;
    director_Reading readings[director_max_analytes];
    for (size_t i = 0; i < of_samples.size; i++) {
      readings[i] = (director_Reading)VALUE(0);
      if (purpose.kind == director_Purpose_check) readings[i].value = purpose.check.data[i];
      if (purpose.kind == director_Purpose_sample) readings[i] = of_samples.data[i];
    }
    director_drop_Next(&next.ok);
    director_Run_report(run, (director_ReadingSlice){readings, of_samples.size});
  }
}

// Runs a night in which every analyte is like lead, and asks for every outcome.
static bool is_quick(size_t analyte_count, Stock stock, director_Reading reading, int with_orders) {
  director_Analyte analytes[director_max_analytes];
  director_Reading of_samples[director_max_analytes];
  int32_t standard[director_max_analytes], check[director_max_analytes];
  for (size_t i = 0; i < analyte_count; i++) {
    analytes[i] = lead_method.analytes.data[LEAD];
    of_samples[i] = reading;
    standard[i] = 50000;
    check[i] = 15000;
  }

  size_t count = SAMPLES;
  load_samples(stock.sample, with_orders);
  vials[count++] = (director_Vial){{.kind = director_Contents_standard, .standard = {standard, analyte_count, 0}}, PLENTY};
  vials[count++] = (director_Vial){{.kind = director_Contents_check, .check = {check, analyte_count, 0}}, PLENTY};
  vials[count++] = (director_Vial){{.kind = director_Contents_rinse}, stock.rinse};
  vials[count++] = (director_Vial){{.kind = director_Contents_diluent}, stock.diluent};

  director_Method method = lead_method;
  method.analytes = (director_AnalyteList){analytes, analyte_count, 0};
  method.max_tries = 2;

  clock_t limit = time_limit(analyte_count);
  director_Run run = start_run(&method, vials, count);
  run_until(limit, &run, (director_ReadingSlice){of_samples, analyte_count});
  for (int i = 0; i < SAMPLES; i++) {
    for (size_t analyte = 0; analyte < analyte_count; analyte++) EXPECT(director_Run_outcome(&run, i, analyte).is_some);
  }
  director_drop_Run(&run);
  return clock() <= limit;
}

static bool is_released(const director_Run *run, int vial, int metal, int64_t concentration) {
  director_Outcome outcome = director_Run_outcome(run, vial, metal).value;
  return outcome.kind == director_Outcome_released && outcome.released.concentration == concentration;
}

// Every sample is strong in copper, so each is rinsed away, though only the last is tested for it.
static void test_copper_is_followed_for_the_last_sample_alone(void) {
  load_samples(PLENTY, ALL_BUT_THE_LAST);
  for (int i = 0; i < SUPPLY_COUNT; i++) vials[SAMPLES + i] = supply(i, &metals_method, PLENTY);

  clock_t limit = time_limit(METAL_COUNT);
  director_Run run = start_run(&metals_method, vials, SAMPLES + SUPPLY_COUNT);
  run_until(limit, &run, (director_ReadingSlice){(director_Reading[]){VALUE(300), VALUE(1500)}, METAL_COUNT});
  EXPECT(clock() <= limit);

  director_EntrySlice journal = director_Run_journal(&run);
  int standards = 0, rinses = 0, checks = 0, samples = 0;
  for (size_t at = 0; at < journal.size; at++) {
    director_Step step = journal.data[at].step;
    standards += step.purpose.kind == director_Purpose_standard;
    rinses += step.purpose.kind == director_Purpose_rinse;
    checks += step.purpose.kind == director_Purpose_check;
    if (step.purpose.kind != director_Purpose_sample) continue;
    EXPECT(step.draw.vial == samples++);
    EXPECT(at + 1 < journal.size && journal.data[at + 1].step.purpose.kind == director_Purpose_rinse);
  }
  EXPECT(standards == 3 && rinses == 10001 && checks == 2001 && samples == SAMPLES);

  for (int i = 0; i < SAMPLES; i++) {
    EXPECT(is_released(&run, i, LEAD, 300));
    if (i < ALL_BUT_THE_LAST) EXPECT(director_Run_outcome(&run, i, COPPER).value.kind == director_Outcome_not_ordered);
  }
  EXPECT(is_released(&run, SAMPLES - 1, COPPER, 1500));
  director_drop_Run(&run);
  EXPECT(clock() <= limit);
}

int main(int argc, char **argv) {
  size_t analyte_count = argc > 1 ? (size_t)atoi(argv[1]) : 1;
  int status = 0;
  for (int stock = 0; stock < COUNT(stocks); stock++) {
    for (int reading = 0; reading < COUNT(sample_readings); reading++) {
      if (is_quick(analyte_count, stocks[stock], sample_readings[reading], NO_SAMPLE)) continue;
      fprintf(stderr, "Too slow with stocks[%d] and sample_readings[%d].\n", stock, reading);
      status = 1;
    }
  }

  // It takes two analytes for an order to leave one out.
  if (analyte_count == 1) analyte_count = 2;
  for (int with_orders = ALL_BUT_THE_LAST; with_orders <= EVERY_SAMPLE; with_orders++) {
    for (int reading = 0; reading < COUNT(sample_readings); reading++) {
      if (is_quick(analyte_count, stocks[0], sample_readings[reading], with_orders)) continue;
      fprintf(stderr, "Too slow with %d orders and sample_readings[%d].\n", with_orders, reading);
      status = 1;
    }
  }

  test_copper_is_followed_for_the_last_sample_alone();
  return status;
}
