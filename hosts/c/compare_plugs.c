// Compares layouts of magnetic plugs in a made-up helicopter gearbox. Each trial fits one layout,
// starts a pit in one part, and repeats a flight until something fails.
#include "demo_study.h"
#include "flakes.h"
#include "helicopter.h"
#include "lists.h"
#include <errno.h>
#include <inttypes.h>
#include <stdio.h>
#include <stdlib.h>

static const char *const part_names[] = {
    "input pinion", "planet bearing", "mast bearing", "bronze cage"};

static void give_up(flakes_Text message) {
  fprintf(stderr, "%.*s\n", (int)message.size, message.data);
  flakes_drop_Text(&message);
  exit(1);
}

static void print_timely(const flakes_Summary *summary) { printf("%16" PRId64, summary->timely); }

static void print_median(const flakes_Summary *summary) {
  if (summary->notices.is_some) printf("%16.1f", summary->notices.value.median / 3600.0);
  else printf("%16s", "no failure");
}

static void print_table(const char *title, flakes_SummaryList summaries,
                        void print_cell(const flakes_Summary *)) {
  printf("\n%s, by pitted part\n%-21s", title, "plugs");
  for (size_t pit = 0; pit < COUNT(pits); pit++) printf("%16s", part_names[pits[pit].part]);
  for (size_t i = 0; i < summaries.size; i++) {
    const flakes_Summary *summary = &summaries.data[i];
    if (summary->pit == 0) printf("\n%-21s", layout_names[summary->layout]);
    print_cell(summary);
  }
  puts("");
}

static void print_comparison(int64_t seeds, int64_t flights_per_cleaning) {
  flakes_Study study = demo_study(seeds);
  study.schedule.flights_per_plug_cleaning = flights_per_cleaning;

  flakes_FindingsOrStudyProblem result = flakes_run_study(&study);
  if (result.kind == flakes_FindingsOrStudyProblem_failed) {
    give_up(flakes_StudyProblem_message(&result.failed));
  }
  flakes_Findings *findings = &result.ok;

  printf("Seeds: %" PRId64 ". Notice needed: %d hours. Flights between plug cleanings: ", seeds,
         NEEDED_HOURS);
  if (flights_per_cleaning == 0) puts("never cleaned.");
  else printf("%" PRId64 ".\n", flights_per_cleaning);

  print_table("Timely trials", findings->summaries, print_timely);
  print_table("Median hours of notice before the first failure", findings->summaries, print_median);
  puts("\nRanking");
  for (size_t i = 0; i < findings->ranking.size; i++) {
    printf("%zu. %s\n", i + 1, layout_names[findings->ranking.data[i]]);
  }
  flakes_drop_Findings(findings);
}

// A dented part can fail before the pitted one does.
static bool has_failed(const flakes_Report *report) {
  for (size_t i = 0; i < report->parts.size; i++) {
    if (report->parts.data[i].failed_at.is_some) return true;
  }
  return false;
}

// Flies one gearbox by hand, to see more than a study records. It never cleans the plug, whatever
// the study's interval. The caller frees the report.
static flakes_Report fly_until_failure(int plug_passage, int pitted, uint64_t seed) {
  flakes_GearboxOrProblem made = new_helicopter(plug_passage, (flakes_Pit){pitted, 1}, seed);
  if (made.kind == flakes_GearboxOrProblem_failed) give_up(flakes_Problem_message(&made.failed));
  flakes_Gearbox *gearbox = &made.ok;

  for (int flights = 1;; flights++) {
    flakes_NothingOrProblem flown =
        flakes_Gearbox_fly(gearbox, (flakes_LegSlice){flight, COUNT(flight)});
    if (flown.kind != flakes_NothingOrProblem_ok) give_up(flakes_Problem_message(&flown.failed));
    if (flights % FLIGHTS_PER_OIL_CHANGE == 0) flakes_Gearbox_change_oil(gearbox);

    flakes_Report report = flakes_Gearbox_report(gearbox);
    if (has_failed(&report) || flights == MAX_FLIGHTS) {
      flakes_drop_Gearbox(gearbox);
      return report;
    }
    flakes_drop_Report(&report);
  }
}

static void print_catch(const char *title, flakes_TallyList caught) {
  printf("\n%s\n", title);
  for (size_t i = 0; i < caught.size; i++) {
    flakes_Tally row = caught.data[i];
    printf("%6" PRId64 " um  %-16s%6" PRId64 "\n", row.size_um, part_names[row.source], row.count);
  }
}

static void print_one_trial(void) {
  flakes_Report report = fly_until_failure(PUMP_INLET, MAST_BEARING, 0);
  printf("\nA pitted mast bearing and a plug at the pump inlet, after %.0f hours\n",
         report.seconds / 3600.0);
  puts("part             damage mm2  dents  suspended  settled  on plug  in filter  drained");
  for (size_t i = 0; i < report.parts.size; i++) {
    flakes_PartReport part = report.parts.data[i];
    printf("%-16s%11.1f%7" PRId64 "%11" PRId64 "%9" PRId64 "%9" PRId64 "%11" PRId64 "%9" PRId64 "\n",
           part_names[i], part.damage_mm2, part.dents, part.shed.suspended, part.shed.settled,
           part.shed.on_plugs, part.shed.in_filters, part.shed.drained);
  }
  print_catch("On the plug", report.plugs.data[0].caught);
  print_catch("Hidden in the filter", report.filters.data[0].caught);
  flakes_drop_Report(&report);
}

static bool parse_number(const char *text, int64_t *number) {
  char *end;
  errno = 0;
  *number = strtoll(text, &end, 10);
  return end != text && *end == '\0' && errno == 0;
}

int main(int argc, char **argv) {
  int64_t seeds = DEFAULT_SEEDS, flights_per_cleaning = 0;
  if (argc > 3 || (argc > 1 && !parse_number(argv[1], &seeds)) ||
      (argc > 2 && !parse_number(argv[2], &flights_per_cleaning))) {
    fputs("usage: compare_plugs [SEEDS [FLIGHTS_PER_CLEANING]]\n", stderr);
    return 2;
  }

  print_comparison(seeds, flights_per_cleaning);
  print_one_trial();
}
