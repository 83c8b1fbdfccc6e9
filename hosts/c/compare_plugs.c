// Compares places for a magnetic plug in a made-up helicopter gearbox. Each trial fits one plug,
// starts a pit in one part, and repeats a flight until something fails.
#include "flakes.h"
#include "helicopter.h"
#include "lists.h"
#include <inttypes.h>
#include <stdio.h>
#include <stdlib.h>
#include <string.h>

enum { SEEDS = 3, MAX_FLIGHTS = 1000, FLIGHTS_PER_OIL_CHANGE = 50 };

static const char *const part_names[] = {
    "input pinion", "planet bearing", "mast bearing", "bronze cage"};

static const struct { const char *name; int passage; } places[] = {
    {"input drain", INPUT_DRAIN}, {"mast drain", MAST_DRAIN}, {"planet drain", PLANET_DRAIN},
    {"pump inlet", PUMP_INLET}, {"after the filter", PLANET_JET},
};

static void give_up(flakes_Problem problem) {
  flakes_Text message = flakes_Problem_message(&problem);
  fprintf(stderr, "%.*s\n", (int)message.size, message.data);
  flakes_drop_Text(&message);
  exit(1);
}

// A dented part can fail before the pitted one does.
static flakes_IntOrNone first_failure(const flakes_Report *report) {
  flakes_IntOrNone first = {0};
  for (size_t i = 0; i < report->parts.size; i++) {
    flakes_IntOrNone failed_at = report->parts.data[i].failed_at;
    if (failed_at.is_some && (!first.is_some || failed_at.value < first.value)) first = failed_at;
  }
  return first;
}

// The caller frees the report.
static flakes_Report run_trial(int plug_passage, int pitted, uint64_t seed) {
  flakes_Part parts[COUNT(sound_parts)];
  memcpy(parts, sound_parts, sizeof parts);
  parts[pitted].initial_mm2 = 1;

  flakes_Plug plugs[] = {PLUG(plug_passage)};
  flakes_Design design = helicopter;
  design.parts.data = parts;
  design.plugs = (flakes_PlugList)LIST(plugs);

  flakes_GearboxOrProblem made = flakes_Gearbox_new(&design, seed);
  if (made.kind == flakes_GearboxOrProblem_failed) give_up(made.failed);
  flakes_Gearbox *gearbox = &made.ok;

  for (int flights = 1;; flights++) {
    flakes_NothingOrProblem flown =
        flakes_Gearbox_fly(gearbox, (flakes_LegSlice){flight, COUNT(flight)});
    if (flown.kind == flakes_NothingOrProblem_failed) give_up(flown.failed);
    if (flights % FLIGHTS_PER_OIL_CHANGE == 0) flakes_Gearbox_change_oil(gearbox);

    flakes_Report report = flakes_Gearbox_report(gearbox);
    if (first_failure(&report).is_some || flights == MAX_FLIGHTS) {
      flakes_drop_Gearbox(gearbox);
      return report;
    }
    flakes_drop_Report(&report);
  }
}

// Prints the least and the most notice that a plug gave, or else how many failures it missed.
static void print_notice(int plug_passage, int pitted) {
  int64_t least = INT64_MAX, most = 0;
  int failures = 0, missed = 0;
  for (int seed = 0; seed < SEEDS; seed++) {
    flakes_Report report = run_trial(plug_passage, pitted, seed);
    flakes_IntOrNone failed_at = first_failure(&report);
    flakes_IntList warnings = report.plugs.data[0].warning_times;
    if (failed_at.is_some) {
      int64_t notice = warnings.size > 0 ? failed_at.value - warnings.data[0] : 0;
      failures++;
      if (notice <= 0) missed++;
      if (notice < least) least = notice;
      if (notice > most) most = notice;
    }
    flakes_drop_Report(&report);
  }

  char cell[48];
  if (failures == 0) snprintf(cell, sizeof cell, "no failure");
  else if (missed > 0) snprintf(cell, sizeof cell, "missed %d of %d", missed, failures);
  else snprintf(cell, sizeof cell, "%.0f to %.0f", least / 3600.0, most / 3600.0);
  printf("%16s", cell);
}

static void print_comparison(void) {
  printf("Hours of warning before the first failure, by pitted part\n%-16s", "plug");
  for (size_t part = 0; part < COUNT(part_names); part++) printf("%16s", part_names[part]);
  for (size_t place = 0; place < COUNT(places); place++) {
    printf("\n%-16s", places[place].name);
    for (size_t part = 0; part < COUNT(part_names); part++) {
      print_notice(places[place].passage, part);
    }
  }
  puts("");
}

static void print_catch(const char *title, flakes_TallyList caught) {
  printf("\n%s\n", title);
  for (size_t i = 0; i < caught.size; i++) {
    flakes_Tally row = caught.data[i];
    printf("%6" PRId64 " um  %-16s%6" PRId64 "\n", row.size_um, part_names[row.source], row.count);
  }
}

static void print_one_trial(void) {
  flakes_Report report = run_trial(PUMP_INLET, MAST_BEARING, 0);
  printf("\nA pitted mast bearing and a plug at the pump inlet, after %.0f hours\n",
         report.seconds / 3600.0);
  puts("part             damage mm2  dents  suspended  settled  on plug  in filter  drained");
  for (size_t i = 0; i < report.parts.size; i++) {
    flakes_PartReport part = report.parts.data[i];
    printf("%-16s%11.1f%7" PRId64 "%11" PRId64 "%9" PRId64 "%9" PRId64 "%11" PRId64 "%9" PRId64 "\n",
           part_names[i], part.damage_mm2, part.dents, part.shed.suspended, part.shed.settled,
           part.shed.on_plugs, part.shed.in_filters, part.shed.drained);
  }
  print_catch("On the plug", report.plugs.data[0].caught);
  print_catch("Hidden in the filter", report.filters.data[0].caught);
  flakes_drop_Report(&report);
}

int main(void) {
  print_comparison();
  print_one_trial();
}
