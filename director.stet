// Directs an overnight run of water samples. The instrument program asks `next` what to measure,
// measures it, and calls `report` with the readings, until the run has finished. `outcome` says
// which results can be released.
//
// The claims are grouped by rule, and a name in bold is one of those in NOTES.md. A claim whose
// comment begins "Again" deliberately repeats the rule in other terms, so that a slip in one of the
// terms in rules.stet is still caught. Keep those, even where they look covered.

must only panic explicitly

import ./analytes { max_analytes }
import ./journal { Entry, Journal }
import ./method { Method, SetupError }
import ./planner { Ending, Next, Planner }
import ./release { Outcome }
import ./rules
import ./step { Reading, Step }
import ./tray { Tray, Vial }

// `next` and `report` take turns. A call out of turn changes nothing.
pub type OutOfTurn = reading_is_due

// A report that's refused changes nothing.
pub type ReportError =
  | no_step_to_report
  // It doesn't have one reading for each analyte. The step's readings are still due.
  | wrong_reading_count

type State = ready | awaiting(Step) | finished(Ending)

spec fn State.step_due(self) -> Step? {
  if self is :awaiting(step) { step } else { none }
}

pub type Run {
  tray: Tray,
  log: Journal,
  plan: Planner,
  state: State = :ready,
  // The vials as they were given.
  loaded: ProofOnly<List<Vial>>,
}
  claim @plan.method == @log.method and rules.is_sound_method(@log.method)
  // The planner agrees with the tray and the journal. proofs/planner/ has these terms.
  claim @plan.tracks(@log, @loaded) and @plan.tracks_stock(@tray.vials, @state.step_due())
  claim if @state is :awaiting(step) { @plan.expects(step) }
  // **Between checks.** The calibration that they share is a whole one.
  claim every analyte in 0..@log.method.analytes.size {
    rules.is_always_calibrated(@log, analyte, @loaded)
  }
  // **The right number.** No draw is diluted for another analyte's sake.
  claim every analyte in 0..@log.method.analytes.size { rules.is_diluted_for_itself(@log, analyte) }
  // **Only what was ordered.**
  claim every analyte in 0..@log.method.analytes.size {
    rules.is_always_as_ordered(@log, analyte, @loaded)
  }
  // **No dry vials.**
  claim rules.accounts_for(@loaded, @log.entries, @state.step_due(), @tray.vials)
  // **Done by morning.** Each reading adds an entry, so the run ends.
  claim rules.is_within_limits(@log)
  claim @log.entries.size < rules.step_limit(@log.method, @loaded)
  // A dose of check solution is kept for the samples that need it.
  claim if needs_a_check(@state, @log) { rules.has_a_check_left(@log.method, @tray.vials) }

// A sample has been asked for since the last time that a check was.
spec fn needs_a_check(state: State, log: Journal) -> Bool {
  if state is :awaiting(step) {
    if step.purpose is :check(_) { return false }
    if step.purpose is :sample { return true }
  }

  rules.unchecked_samples(log.entries) > 0
}

// Each method that edits a run claims this for itself, and test/header.sh sees that none leaves it
// out. As a `claim every method`, it would be proved too, but director.h would say that it isn't.
spec fn Run.keeps_results_of(self, before: Run) -> Bool {
  every vial: Int {
    every analyte: Int {
      if before.outcome(vial, analyte) is some(:released(found)) {
        @outcome(vial, analyte) == :released(found)
      }
    }
  }
}

// The run was started with this method and these vials, and is waiting for a call of `next`.
pub spec fn Run.is_ready(self, method: Method, vials: [Vial]) -> Bool {
  @state is :ready and @log.method == method and @loaded == vials
}

// Starts a run, on a needle that has to be clean. Each vial is known from then on by its position
// in `vials`.
export fn Run.new(method: Method, vials: [Vial]) -> Run fails SetupError {
  claim succeeds == (rules.is_sound_method(method) and rules.is_sound_tray(method, vials))
  claim if succeeds {
    result.loaded == vials
      and result.log.method == method
      and result.log.entries.is_empty()
      and result.state is :ready
  }

  if method.setup_error(vials) is some(problem) { fail problem }
  tray = Tray(vials)
  plan = Planner(method, tray)
  log = Journal(method)

  // From here on, each reading keeps the planner in step with the journal.
  proof planner.tracking_starts(plan, log, vials)
  Run { tray, log, plan, loaded: proof_only(vials) }
}

// Says what to measure now, and counts its microliters as used. Once the run has finished, it goes
// on saying so. `seconds_left` is the time until results are due, or INT64_MAX for no deadline.
// A step owns its known concentrations, so C has to free it, with `director_drop_Next`.
export fn Run.next(edit self, seconds_left: Int) -> Next fails OutOfTurn {
  claim never panics
  claim terminates
  claim fails == (old @state is :awaiting(_))
  claim if fails { identical(self, old self) }
  claim @log == old @log and @loaded == old @loaded
  claim if old @state is :finished(ending) { succeeds and result == :finished(ending) }

  // **No hidden traces.** A rinse is made exactly when one is due, whatever would have come next.
  claim if succeeds and result is :measure(step) {
    rules.rinses_when_due(step, @log, old @tray.vials, seconds_left)
  }

  // **The right number.** The step is what it says it is.
  claim if succeeds and result is :measure(step) {
    rules.is_as_labeled(step, @log.method, old @tray.vials)
  }

  // **No taking back.**
  claim @keeps_results_of(old self)

  // **Only what was ordered.** A sample is drawn for nothing else.
  claim if succeeds and result is :measure(step) {
    every analyte in 0..max_analytes { rules.is_as_ordered(step, analyte, @loaded) }
  }

  // No step is for an analyte that's been dropped, as one that no sample ordered always is.
  claim if succeeds and result is :measure(step) {
    rules.is_for_those_followed(step, @log, old @tray.vials)
  }

  // Again, whatever counts as dropped: each step serves an analyte that some sample ordered.
  claim if succeeds and result is :measure(step) {
    rules.serves_an_order(step, @log, old @tray.vials)
  }

  // **No dry vials.**
  claim if succeeds {
    match result {
      :measure(step) =>
        rules.is_drawn(step, old @tray.vials, @tray.vials) and @state == :awaiting(step)
      :finished(ending) => @tray == old @tray and @state == :finished(ending)
    }
  }

  // **Done by morning.** There's the time for the step, and a sample leaves a dose for its check.
  claim if succeeds and result is :measure(step) {
    rules.fits_the_night(step, @log, old @tray.vials, seconds_left)
      and (step.purpose is not :sample or rules.has_a_check_left(@log.method, @tray.vials))
  }

  // The last batch gets its check, unless there's no longer the time for one step.
  claim if old @state is :ready and @state is :finished(ending) {
    rules.unchecked_samples(@log.entries) == 0
      or (ending is :out_of_time and seconds_left < @log.method.seconds_per_step)
  }

  // **The true ending.** The ending that's given is true.
  claim if old @state is :ready and @state is :finished(ending) {
    rules.is_true_ending(ending, @log, @tray.vials, seconds_left)
  }

  // A run with nothing left to do says so, and neither goes on nor blames anything else.
  claim if old @state is :ready and rules.is_complete(@log, old @tray.vials) {
    @state == :finished(:complete)
  }

  // Nor does it go on for the sake of an analyte that's been dropped.
  claim if old @state is :ready and rules.is_done_with_the_rest(@log, old @tray.vials) {
    @state is :finished(_)
  }

  // Again, however time is counted: with no deadline, it never runs out.
  claim if old @state is :ready and seconds_left == Int.max_value() {
    @state != :finished(:out_of_time)
  }

  // Again, whatever counts as work: a complete run has rerun each sample that may carry traces, if
  // it could.
  claim if old @state is :ready and @state is :finished(:complete) {
    every vial, held in @tray.vials {
      every analyte in 0..@log.method.analytes.size {
        if held.contents is :sample(_) {
          not rules.is_owed_a_rerun(@log, analyte, @tray.vials, vial)
        }
      }
    }
  }

  // Again, whatever counts as work: a run isn't complete in the middle of a calibration that could
  // still clear a flag.
  claim if old @state is :ready and @state is :finished(:complete) {
    every vial in 0..@tray.vials.size {
      every analyte in 0..@log.method.analytes.size {
        if @outcome(vial, analyte) is some(:flagged(found)) {
          not rules.could_redo_after_calibrating(@log, analyte, @tray.vials, vial, found)
        }
      }
    }
  }

  match @state {
    :awaiting(_) => fail :reading_is_due
    :finished(ending) => return :finished(ending)
    :ready => {}
  }

  proof planner.planner_agrees(@plan, @log, @loaded, @tray.vials)
  chosen = @plan.choose(@tray, @log, seconds_left)
  match chosen {
    :measure(step) => {
      proof planner.step_is_as_ordered(@plan, @log, @loaded, step)
      @tray.withdraw(step.draw)
      if step.diluent is some(draw) { @tray.withdraw(draw) }
      proof planner.stock_is_drawn(@plan, step, old @tray.vials, @tray.vials)
      @state = :awaiting(step)
    }
    :finished(ending) => @state = :finished(ending)
  }

  chosen
}

// Gives the readings for the step that `next` last returned. There's one for each of the method's
// analytes, in order, even for those that the step wasn't for.
export fn Run.report(edit self, readings: [Reading]) fails ReportError {
  claim never panics
  claim terminates
  claim fails == (old @state is not :awaiting(_) or readings.size != @log.method.analytes.size)
  claim if fails { identical(self, old self) }
  claim @log.method == old @log.method and @tray == old @tray and @loaded == old @loaded
  claim if succeeds and old @state is :awaiting(step) {
    @log.entries
        == old @log.entries + [
          Entry {
            step,
            readings,
            traces: old @log.dirty,
            doubt: @log.doubt,
            bad_curve: old @log.bad_curve,
          },
        ]
      and @state is :ready
  }

  // **No taking back.**
  claim @keeps_results_of(old self)

  :awaiting(step) = @state else fail :no_step_to_report
  if readings.size != @log.method.analytes.size { fail :wrong_reading_count }
  @take_readings(step, readings)
}

fn Run.take_readings(edit self, step: Step, readings: [Reading]) {
  proved require @state == :awaiting(step) and readings.size == @log.method.analytes.size
  claim @keeps_results_of(old self)

  @log.record(step, readings)
  entry = @log.entries[@log.entries.size - 1]
  proof planner.entry_is_taken(@plan, old @log, entry, @loaded, @tray.vials)
  @plan.observe(entry, @tray)
  proof {
    planner.tracking_advances(old @plan, @plan, old @log, @log, @loaded, @tray.vials)
    planner.journal_is_sound(@plan, @log, @loaded)
    release.results_stay(old @log, @log)
  }

  @state = :ready
}

// Ends the run at once, as after an instrument fault. Readings that are due are recorded as lost,
// and samples since the last check go unconfirmed.
export fn Run.stop(edit self) {
  claim never panics
  claim terminates
  claim @state
    == if old @state is :finished(ending) { :finished(ending) } else { :finished(:stopped) }
  claim @log.method == old @log.method and @tray == old @tray and @loaded == old @loaded
  claim @log.entries
    == old @log.entries + match old @state {
      :awaiting(step) => [
        Entry {
          step,
          readings: all_lost(@log.method),
          traces: old @log.dirty,
          doubt: @log.doubt,
          bad_curve: old @log.bad_curve,
        },
      ]
      :ready | :finished(_) => []
    }

  // **No taking back.**
  claim @keeps_results_of(old self)

  if @state is :awaiting(step) { @take_readings(step, all_lost(@log.method)) }
  if @state is not :finished(_) { @state = :finished(:stopped) }
}

fn all_lost(method: Method) -> List<Reading> {
  claim result.size == method.analytes.size and every reading in result { reading is :lost }

  List.filled(method.analytes.size, Reading.lost)
}

// Says what has become of one analyte of a sample so far. Returns none if there's no sample at that
// position, or no such analyte.
export fn Run.outcome(self, vial: Int, analyte: Int) -> Outcome? {
  claim never panics
  claim terminates
  claim (result is not none)
    == (0 <= analyte < @log.method.analytes.size
      and @tray.vials.get(vial) is some(held)
      and held.contents is :sample(_))

  // **Between checks** and **the right number.**
  claim if result is some(:released(found) | :flagged(found)) {
    rules.is_supported(@log, analyte, vial, found)
      and rules.is_calibrated(@log, analyte, @loaded, found.confirmed_by.opening_check)
  }

  // Again, whatever counts as a passing check: no rinse had shown the result's curve to be bad by
  // its closing check, whether that rinse came between its checks or before them.
  claim if result is some(:released(found) | :flagged(found)) {
    not rules.is_curve_bad(@log.method, analyte, @log.entries, found.confirmed_by.closing_check)
  }

  // Again, whichever analytes a draw is said to be for: no result is diluted for another's sake.
  claim if result is some(:released(found) | :flagged(found)) and found.dilution > 1 {
    rules.has_read_too_high(@log, analyte, vial, found.measured_at)
  }

  // **No hidden traces.**
  claim if result is some(:released(found)) { rules.is_free_of_traces(@log, analyte, found) }

  // Again, whatever counts as strong: a vial that the instrument couldn't measure is rinsed off
  // before anything is released. It may be the strongest on the tray.
  claim if result is some(:released(found)) {
    rules.has_rinsed_off_unknowns(@log, analyte, found.measured_at)
  }

  // Again, whatever counts as traces: every rinse is heeded, whichever analyte it was made for.
  claim if result is some(:released(found)) {
    rules.was_last_rinse_clean(@log, analyte, found.confirmed_by.opening_check)
      and rules.was_last_rinse_clean(@log, analyte, found.measured_at)
      and rules.was_last_rinse_clean(@log, analyte, found.confirmed_by.closing_check)
  }

  // Again, whatever counts as free of traces: nothing is released from a calibration in doubt.
  claim if result is some(:released(found)) {
    not rules.is_in_doubt(@log.method, analyte, @log.entries, found.measured_at)
  }

  // Again, whatever counts as doubt: no sample or check has left known traces in a result's
  // standards.
  claim if result is some(:released(found)) {
    every first in 0..found.measured_at {
      if rules.is_calibrated_from(@log, analyte, @loaded, first, found.measured_at) {
        rules.follows_only_standards(@log, analyte, first)
      }
    }
  }

  // **No false lows.**
  claim if result is some(:released(found) | :flagged(found)) {
    not rules.is_too_low(@log.method, analyte, @log.entries[found.measured_at])
  }

  // Again, whatever counts as too low: a diluted result never looks like clean water.
  claim if result is some(:released(found) | :flagged(found)) and found.dilution > 1 {
    2 * found.concentration >= rules.limits_of(@log.method, analyte).top_of_range
  }

  // Again, whatever counts as too low: no result is further below zero than a clean blank can read.
  claim if result is some(:released(found) | :flagged(found)) {
    found.concentration >= -rules.limits_of(@log.method, analyte).clean_within
  }

  // **Only what was ordered** has any other outcome, at any time.
  claim if result is some(judged) {
    (judged is :not_ordered) == not rules.is_ordered_by(@loaded, vial, analyte)
  }

  // The rest say which of those it has. Nothing that could be released is held back.
  claim if result is some(judged) {
    (judged is :released(_)) == rules.has_clean_result(@log, analyte, vial)
  }

  // What was ordered is pending until it's released or the run ends, and no longer.
  claim if result is some(judged) and judged is not :released(_) | :not_ordered {
    (judged is :pending) == (@state is not :finished(_))
  }

  // At the end, a sample that may carry traces and got no clean rerun is flagged.
  claim if result is some(:flagged(found)) {
    rules.is_latest_confirmed(@log, analyte, vial, found.measured_at)
      and not rules.is_free_of_traces(@log, analyte, found)
  }

  // Only a sample with no result to flag is to be measured again, and its reason is true.
  claim if result is some(:measure_again(reason)) {
    not rules.has_result(@log, analyte, vial) and rules.is_true_reason(@log, analyte, vial, reason)
  }

  contents = (try @tray.vials.get(vial)).contents
  if contents is not :sample(_) { return none }
  if not 0 <= analyte < @log.method.analytes.size { return none }
  if not contents.has_ordered(analyte) { return :not_ordered }
  judged = release.outcome(@log, analyte, vial, is_run_over: @state is :finished(_))
  proof if judged is :released(found) | :flagged(found) {
    planner.result_is_sound(@plan, @log, analyte, @loaded, vial, found)
  }

  judged
}

// The vials, with what each has left. This is only valid until the run is next changed.
export fn Run.vials(self) -> [Vial] {
  claim rules.accounts_for(@loaded, @log.entries, @state.step_due(), result)

  @tray.vials
}

// Every measurement so far, in order. This is only valid until the run is next changed.
export fn Run.journal(self) -> [Entry] {
  claim result == @log.entries

  @log.entries
}
