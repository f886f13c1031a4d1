// Tests the library as a C program sees it.
#include "director.h"
#include "expect.h"

#define NO_DEADLINE INT64_MAX

// Callers may have stored these.
_Static_assert(director_Reason_not_measured == 0 && director_Reason_reading_lost == 1 &&
                 director_Reason_not_confirmed == 2 && director_Reason_above_range == 3 &&
                 director_Reason_too_low_to_trust == 4,
               "a reason's value has changed");
_Static_assert(director_Outcome_pending == 0 && director_Outcome_released == 1 && director_Outcome_flagged == 2 &&
                 director_Outcome_measure_again == 3 && director_Outcome_not_ordered == 4,
               "an outcome's value has changed");

// Callers hold a run by value, so its size is part of the interface.
_Static_assert(sizeof(director_Run) == 57 * sizeof(uint64_t), "a run's size has changed");

static director_Analyte limits = {.top_of_range = 1000, .check_tolerance_percent = 10, .strong_above = 600, .clean_within = 5};

static const director_Method usual = {
  .analytes = {&limits, 1, 0},
  .dose_microliters = 100,
  .seconds_per_step = 60,
  .samples_between_checks = 10,
  .max_rinses = 3,
  .dilution_step = 10,
  .max_dilution = 100,
  .max_tries = 4,
  .max_calibrations = 3,
};

enum { STANDARD, CHECK, RINSE, DILUENT, SAMPLE, VIAL_COUNT };

static const director_Vial small_tray[VIAL_COUNT] = {
  [STANDARD] = {{.kind = director_Contents_standard, .standard = {(int32_t[]){1000}, 1, 0}}, 5000},
  [CHECK] = {{.kind = director_Contents_check, .check = {(int32_t[]){500}, 1, 0}}, 5000},
  [RINSE] = {{.kind = director_Contents_rinse}, 5000},
  [DILUENT] = {{.kind = director_Contents_diluent}, 5000},
  [SAMPLE] = {{.kind = director_Contents_sample}, 5000},
};

static director_Run start(const director_Vial *vials, size_t count) {
  director_RunOrSetupError made = director_Run_new(&usual, (director_VialSlice){vials, count});
  EXPECT(made.kind == director_RunOrSetupError_ok);
  return made.ok;
}

static director_Next next(director_Run *run) {
  director_NextOrOutOfTurn answer = director_Run_next(run, NO_DEADLINE);
  EXPECT(answer.kind == director_NextOrOutOfTurn_ok);
  return answer.ok;
}

static void report(director_Run *run, int32_t value) {
  director_Reading reading = {.kind = director_Reading_value, .value = value};
  EXPECT(director_Run_report(run, (director_ReadingSlice){&reading, 1}).kind == director_NothingOrReportError_ok);
}

// Expects the next step to draw from `vial`, and reports `value` for it. The step has to be freed
// if it's a standard or a check.
static director_Step measure(director_Run *run, int64_t vial, int32_t value) {
  director_Next chosen = next(run);
  EXPECT(chosen.kind == director_Next_measure && chosen.measure.draw.vial == vial);
  report(run, value);
  return chosen.measure;
}

static void check(director_Run *run, int32_t value) {
  director_Step step = measure(run, CHECK, value);
  director_drop_Step(&step);
}

static void calibrate(director_Run *run) {
  director_Step step = measure(run, STANDARD, 1000);
  director_Point point = step.purpose.standard;
  EXPECT(point.known.size == 1 && point.known.data[0] == 1000 && point.is_first && point.is_last);
  director_drop_Step(&step);
  measure(run, RINSE, 0);
  check(run, 500);
}

static void test_a_failed_check_means_a_rerun(void) {
  director_Run run = start(small_tray, VIAL_COUNT);
  calibrate(&run);
  measure(&run, SAMPLE, 32);
  check(&run, 400);
  EXPECT(director_Run_outcome(&run, SAMPLE, 0).value.kind == director_Outcome_pending);

  calibrate(&run);
  measure(&run, SAMPLE, 40);
  check(&run, 510);
  director_Next last = next(&run);
  EXPECT(last.kind == director_Next_finished && last.finished == director_Ending_complete);

  director_Outcome outcome = director_Run_outcome(&run, SAMPLE, 0).value;
  EXPECT(outcome.kind == director_Outcome_released && outcome.released.concentration == 40);
  director_EntrySlice journal = director_Run_journal(&run);
  EXPECT(journal.data[outcome.released.confirmed_by.closing_check].readings.data[0].value == 510);
  EXPECT(director_Run_vials(&run).data[SAMPLE].microliters == 4800);
  director_drop_Run(&run);
}

static void test_a_high_sample_is_diluted(void) {
  director_Run run = start(small_tray, VIAL_COUNT);
  calibrate(&run);
  EXPECT(!measure(&run, SAMPLE, 2500).diluent.is_some);
  measure(&run, RINSE, 0);

  director_Step diluted = measure(&run, SAMPLE, 260);
  EXPECT(diluted.dilution == 10 && diluted.draw.microliters == 10 && diluted.diluent.is_some);
  EXPECT(diluted.diluent.value.vial == DILUENT && diluted.diluent.value.microliters == 90);
  measure(&run, RINSE, 0);
  check(&run, 500);

  director_Outcome outcome = director_Run_outcome(&run, SAMPLE, 0).value;
  EXPECT(outcome.kind == director_Outcome_released && outcome.released.concentration == 2600);
  director_drop_Run(&run);
}

static void test_mistakes_are_answered_without_a_crash(void) {
  director_Method blank = {.analytes = usual.analytes};
  director_RunOrSetupError made = director_Run_new(&blank, (director_VialSlice){small_tray, VIAL_COUNT});
  EXPECT(made.kind == director_RunOrSetupError_failed && made.failed.kind == director_SetupError_bad_setting);
  made = director_Run_new(&usual, (director_VialSlice){NULL, 0});
  EXPECT(made.kind == director_RunOrSetupError_failed && made.failed.kind == director_SetupError_range_not_covered);

  director_Run run = start(small_tray, VIAL_COUNT);
  director_Reading lost = {.kind = director_Reading_lost};
  EXPECT(director_Run_report(&run, (director_ReadingSlice){&lost, 1}).kind == director_NothingOrReportError_failed);
  director_Next due = next(&run);
  director_drop_Next(&due);
  EXPECT(director_Run_next(&run, NO_DEADLINE).kind == director_NextOrOutOfTurn_failed);
  EXPECT(!director_Run_outcome(&run, -1, 0).is_some && !director_Run_outcome(&run, INT64_MAX, 0).is_some);
  director_drop_Run(&run);
}

// Sets up the small tray for two analytes, each with the usual limits. The standard has this much
// of the second, and the sample has this order.
static director_RunOrSetupError set_up_two(int32_t second_in_standard, director_AnalyteSetOrNone order) {
  director_Method method = usual;
  method.analytes = (director_AnalyteList){(director_Analyte[]){limits, limits}, 2, 0};
  director_Vial vials[VIAL_COUNT];
  for (int i = 0; i < VIAL_COUNT; i++) vials[i] = small_tray[i];
  vials[STANDARD].contents.standard = (director_I32List){(int32_t[]){1000, second_in_standard}, 2, 0};
  vials[CHECK].contents.check = (director_I32List){(int32_t[]){500, 500}, 2, 0};
  vials[SAMPLE].contents.sample = order;
  return director_Run_new(&method, (director_VialSlice){vials, VIAL_COUNT});
}

static const director_AnalyteSetOrNone no_order = {.is_some = false};

static director_AnalyteSetOrNone order_of(uint32_t bits) {
  return (director_AnalyteSetOrNone){.is_some = true, .value = {.bits = bits}};
}

// Expects the next step to be for the analytes in `bits`, and reports both of its readings. A report
// of just one has to be refused first.
static void measure_two(director_Run *run, uint32_t bits, const int32_t values[2]) {
  director_Next due = next(run);
  EXPECT(due.kind == director_Next_measure && due.measure.analytes.bits == bits);
  director_drop_Next(&due);
  director_Reading readings[] = {{.kind = director_Reading_value, .value = values[0]},
                                 {.kind = director_Reading_value, .value = values[1]}};
  director_NothingOrReportError too_few = director_Run_report(run, (director_ReadingSlice){readings, 1});
  EXPECT(too_few.kind == director_NothingOrReportError_failed && too_few.failed == director_ReportError_wrong_reading_count);
  EXPECT(director_Run_report(run, (director_ReadingSlice){readings, 2}).kind == director_NothingOrReportError_ok);
}

static void test_each_analyte_has_its_own_outcome(void) {
  director_RunOrSetupError made = set_up_two(999, no_order);
  EXPECT(made.kind == director_RunOrSetupError_failed && made.failed.kind == director_SetupError_range_not_covered);
  EXPECT(made.failed.range_not_covered == 1);

  made = set_up_two(1000, no_order);
  EXPECT(made.kind == director_RunOrSetupError_ok);

  // These are the standard, a rinse, a check, the sample, and a check that fails for analyte 1.
  const int32_t values[][2] = {{1000, 1000}, {0, 0}, {500, 500}, {32, 64}, {500, 700}};
  for (int i = 0; i < 5; i++) measure_two(&made.ok, 3, values[i]);

  director_Outcome first = director_Run_outcome(&made.ok, SAMPLE, 0).value;
  EXPECT(first.kind == director_Outcome_released && first.released.concentration == 32);
  EXPECT(director_Run_outcome(&made.ok, SAMPLE, 1).value.kind == director_Outcome_pending);
  EXPECT(!director_Run_outcome(&made.ok, SAMPLE, 2).is_some);

  // Stopping records the rinse that's due as lost for both.
  EXPECT(next(&made.ok).measure.purpose.kind == director_Purpose_rinse);
  director_Run_stop(&made.ok);
  const director_Entry *rinse = &director_Run_journal(&made.ok).data[5];
  EXPECT(rinse->readings.size == 2 && rinse->readings.data[1].kind == director_Reading_lost);
  EXPECT(!director_AnalyteSet_has(&rinse->traces, 0) && director_AnalyteSet_has(&rinse->traces, 1));
  director_drop_Run(&made.ok);
}

static void test_a_sample_is_tested_for_its_order(void) {
  director_RunOrSetupError made = set_up_two(1000, order_of(0));
  EXPECT(made.kind == director_RunOrSetupError_failed && made.failed.kind == director_SetupError_empty_order);
  EXPECT(made.failed.empty_order == SAMPLE);

  made = set_up_two(1000, order_of(1u << 0 | 1u << 2));
  EXPECT(made.kind == director_RunOrSetupError_failed && made.failed.kind == director_SetupError_unknown_analyte);
  EXPECT(made.failed.unknown_analyte.vial == SAMPLE && made.failed.unknown_analyte.analyte == 2);

  made = set_up_two(1000, order_of(1u << 0));
  EXPECT(made.kind == director_RunOrSetupError_ok);

  // These are the standard, a rinse, a check, the sample and a check. No sample ordered the second
  // analyte, so no step is for it, and it isn't rinsed away.
  const int32_t values[][2] = {{1000, 1000}, {0, 0}, {500, 500}, {32, 2500}, {500, 500}};
  for (int i = 0; i < 5; i++) measure_two(&made.ok, 1, values[i]);

  director_Next last = next(&made.ok);
  EXPECT(last.kind == director_Next_finished && last.finished == director_Ending_complete);
  director_Outcome first = director_Run_outcome(&made.ok, SAMPLE, 0).value;
  EXPECT(first.kind == director_Outcome_released && first.released.concentration == 32);
  director_OutcomeOrNone second = director_Run_outcome(&made.ok, SAMPLE, 1);
  EXPECT(second.is_some && second.value.kind == director_Outcome_not_ordered);
  director_drop_Run(&made.ok);
}

int main(void) {
  test_a_sample_is_tested_for_its_order();
  test_each_analyte_has_its_own_outcome();
  test_a_failed_check_means_a_rerun();
  test_a_high_sample_is_diluted();
  test_mistakes_are_answered_without_a_crash();
}
