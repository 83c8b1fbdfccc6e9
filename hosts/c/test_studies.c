// Runs studies from C: on the demo's gearbox, and at sizes that need the optimized library.
#include "checks.h"
#include "demo_study.h"
#include "flakes.h"
#include "helicopter.h"
#include "lists.h"
#include <assert.h>
#include <string.h>
#include <time.h>

static flakes_Plug planet_drain[] = {PLUG(PLANET_DRAIN)};
static flakes_Layout one_layout[] = {{LIST(planet_drain)}};

// The demo's study, with just a plug in the planet drain and this one pit.
static flakes_Study study_of(flakes_Pit *pit, int64_t seed_count) {
  flakes_Study study = demo_study(seed_count);
  study.layouts = (flakes_LayoutList)LIST(one_layout);
  study.pits = (flakes_PitList){pit, 1, 0};
  return study;
}

static flakes_Findings run(const flakes_Study *study) {
  flakes_FindingsOrStudyProblem result = flakes_run_study(study);
  assert(result.kind == flakes_FindingsOrStudyProblem_ok);
  return result.ok;
}

static bool has_counts(flakes_Summary summary, int64_t timely, int64_t late, int64_t missed) {
  return summary.timely == timely && summary.late == late && summary.missed == missed &&
         summary.cut_short == 0 && summary.warned_only == 0 && summary.quiet == 0;
}

static bool has_notices(flakes_Summary summary, flakes_Notices notices) {
  return summary.notices.is_some && memcmp(&summary.notices.value, &notices, sizeof notices) == 0;
}

static void test_a_trial_is_the_same_in_any_study(void) {
  flakes_Study study = study_of(&(flakes_Pit){PLANET_BEARING, 1}, 3);
  study.first_seed = 13;
  flakes_Findings alone = run(&study);
  int64_t notices[] = {81138, 0, 6613};
  flakes_Outcome outcomes[] = {flakes_Outcome_timely, flakes_Outcome_missed, flakes_Outcome_late};
  assert(alone.trials.size == 3);
  for (int i = 0; i < 3; i++) {
    flakes_Trial trial = alone.trials.data[i];
    assert(trial.notice_seconds.is_some && trial.notice_seconds.value == notices[i]);
    assert(trial.outcome == outcomes[i]);
  }
  assert(has_counts(alone.summaries.data[0], 1, 1, 1));
  assert(has_notices(alone.summaries.data[0], (flakes_Notices){0, 0, 6613, 81138}));

  flakes_Plug others[] = {PLUG(INPUT_DRAIN), PLUG(PUMP_INLET)};
  flakes_Layout layouts[] = {{LIST(others)}, {{NULL, 0, 0}}, {LIST(planet_drain)}};
  flakes_Pit pits[] = {{PINION, 5}, {PLANET_BEARING, 1}};
  study.layouts = (flakes_LayoutList)LIST(layouts);
  study.pits = (flakes_PitList)LIST(pits);
  study.first_seed = 14;
  study.seed_count = 2;
  flakes_Findings among = run(&study);
  assert(among.trials.size == 12);
  assert(among.trials.data[10].warning.is_some && among.trials.data[11].warning.is_some);
  check_same_record(among.trials.data[10], alone.trials.data[1]);
  check_same_record(among.trials.data[11], alone.trials.data[2]);
  flakes_drop_Findings(&alone);
  flakes_drop_Findings(&among);
}

static void test_two_hundred_seeds_with_and_without_cleaning(void) {
  flakes_Study study = study_of(&(flakes_Pit){MAST_BEARING, 1}, 200);
  flakes_Findings findings = run(&study);
  assert(has_counts(findings.summaries.data[0], 195, 3, 2));
  assert(has_notices(findings.summaries.data[0], (flakes_Notices){0, 67784, 176613, 525484}));
  for (int seed = 0; seed < 200; seed++) {
    assert(findings.trials.data[seed].failure.value.part == PLANET_BEARING);
  }
  flakes_drop_Findings(&findings);

  study.schedule.flights_per_plug_cleaning = 25;
  findings = run(&study);
  assert(has_counts(findings.summaries.data[0], 28, 24, 148));
  flakes_drop_Findings(&findings);
}

static void test_a_shorter_study_still_ranks_the_best_layout_first(void) {
  flakes_Study study = demo_study(DEFAULT_SEEDS);
  study.schedule.max_flights = 200;
  flakes_Findings findings = run(&study);
  assert(strcmp(layout_names[findings.ranking.data[0]], "input and mast drains") == 0);
  assert(strcmp(layout_names[findings.ranking.data[5]], "after the filter") == 0);

  // A pitted pinion takes over 250 flights to fail.
  assert(findings.trials.data[0].ended_at == 200 * 3600);
  flakes_Summary pinion = findings.summaries.data[5 * COUNT(pits) + PINION];
  assert(pinion.warned_only == DEFAULT_SEEDS && pinion.warned_in_time == DEFAULT_SEEDS);
  flakes_drop_Findings(&findings);
}

// Were anything flown first, this wouldn't return.
static void test_a_bad_plug_is_refused_before_anything_is_flown(void) {
  flakes_Plug plugs[] = {PLUG(INPUT_DRAIN), PLUG(MAST_DRAIN)};
  plugs[1].gap_um = 0;
  flakes_Layout layouts[] = {{LIST(planet_drain)}, {LIST(planet_drain)}, {LIST(plugs)}};
  flakes_Study study = study_of(&(flakes_Pit){PINION, 0}, 1);
  study.layouts = (flakes_LayoutList)LIST(layouts);
  study.schedule.max_flights = INT64_MAX;

  flakes_FindingsOrStudyProblem result = flakes_run_study(&study);
  assert(result.kind == flakes_FindingsOrStudyProblem_failed);
  assert(result.failed.layout.is_some && result.failed.layout.value == 2);
  assert(result.failed.problem.fault == flakes_Fault_plug_gap && result.failed.problem.index == 1);
  flakes_Text message = flakes_StudyProblem_message(&result.failed);
  const char *expected = "layout 2, plug 1: gap_um must be from 1 to 1e9";
  assert(message.size == strlen(expected) && memcmp(message.data, expected, message.size) == 0);
  flakes_drop_Text(&message);
}

static flakes_Leg one_second[] = {{.seconds = 1, .torque = 1, .speed = 1, .pump = 1}};

static void test_a_million_trials(void) {
  flakes_Study study = study_of(&(flakes_Pit){PINION, 60}, 1000000);
  study.design.parts.size = 1;
  study.schedule.flight = (flakes_LegList)LIST(one_second);
  flakes_Findings findings = run(&study);
  assert(findings.trials.size == 1000000 && findings.trials.data[999999].seed == 999999);
  assert(has_counts(findings.summaries.data[0], 0, 0, 1000000));
  flakes_drop_Findings(&findings);
}

// Each trial sheds 20,000 particles, which take over half a megabyte.
static void test_finished_trials_keep_no_particles(void) {
  flakes_Part pinion = sound_parts[PINION];
  pinion.flakes = (flakes_FlakeSizeList)SIZES({1, 1});
  flakes_Study study = study_of(&(flakes_Pit){PINION, 50}, 100);
  study.design.parts = (flakes_PartList){&pinion, 1, 0};
  study.design.max_particles = 20000;

  static flakes_FindingsOrStudyProblem result;
  flakes_Heap heap = {.limit = 8 << 20};
  assert(flakes_TRY(&heap, result = flakes_run_study(&study)) == flakes_RETURNED);
  assert(result.kind == flakes_FindingsOrStudyProblem_ok);
  assert(result.ok.summaries.data[0].cut_short == 100);
  assert(flakes_TRY(&heap, flakes_drop_Findings(&result.ok)) == flakes_RETURNED);
}

// Both ways share the code that flies a leg, so short flights show what each adds to it. The times
// are the processor's.
static void test_a_study_is_no_slower_than_its_trials_by_hand(void) {
  flakes_Study study = study_of(&(flakes_Pit){PINION, 0}, 200);
  study.design.plugs = one_layout[0].plugs;
  study.schedule.flight = (flakes_LegList)LIST(one_second);

  clock_t start = clock();
  flakes_Findings findings = run(&study);
  assert(findings.summaries.data[0].quiet == 200);
  flakes_drop_Findings(&findings);
  clock_t studied = clock();

  for (int seed = 0; seed < 200; seed++) {
    flakes_Gearbox gearbox = flakes_Gearbox_new(&study.design, seed).ok;
    for (int flights = 1; flights <= MAX_FLIGHTS; flights++) {
      flakes_NothingOrProblem flown =
          flakes_Gearbox_fly(&gearbox, (flakes_LegSlice){one_second, 1});
      assert(flown.kind == flakes_NothingOrProblem_ok);
      flakes_Report report = flakes_Gearbox_report(&gearbox);
      flakes_drop_Report(&report);
      if (flights % FLIGHTS_PER_OIL_CHANGE == 0) flakes_Gearbox_change_oil(&gearbox);
    }
    flakes_drop_Gearbox(&gearbox);
  }
  assert(studied - start <= clock() - studied);
}

int main(void) {
  test_a_trial_is_the_same_in_any_study();
  test_two_hundred_seeds_with_and_without_cleaning();
  test_a_shorter_study_still_ranks_the_best_layout_first();
  test_a_bad_plug_is_refused_before_anything_is_flown();
  test_a_million_trials();
  test_finished_trials_keep_no_particles();
  test_a_study_is_no_slower_than_its_trials_by_hand();
}
