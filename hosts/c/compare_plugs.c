// Compares places for a magnetic plug in a made-up helicopter gearbox. Each trial fits one plug,
// starts a pit in one part, and repeats a flight until something fails.
#include "flakes.h"
#include "lists.h"
#include <inttypes.h>
#include <stdio.h>
#include <stdlib.h>
#include <string.h>

enum { GALLERY, INPUT_CASE, PLANET_CASE, MAST_CASE, SUMP };
enum { INPUT_JET, PLANET_JET, MAST_JET, INPUT_DRAIN, MAST_DRAIN, PLANET_DRAIN, PUMP_INLET };
enum { PINION, PLANET_BEARING, MAST_BEARING, BRONZE_CAGE };
enum { SEEDS = 3, MAX_FLIGHTS = 1000, FLIGHTS_PER_OIL_CHANGE = 50 };

static const char *const part_names[] = {
    "input pinion", "planet bearing", "mast bearing", "bronze cage"};

static const struct { const char *name; int passage; } places[] = {
    {"input drain", INPUT_DRAIN}, {"mast drain", MAST_DRAIN}, {"planet drain", PLANET_DRAIN},
    {"pump inlet", PUMP_INLET}, {"after the filter", PLANET_JET},
};

// The planet carrier is a tray, in which large flakes stay.
static flakes_Zone zones[] = {
    [GALLERY] = {.volume_l = 1, .floor_cm2 = 0, .lift = CURVE({0, 0})},
    [INPUT_CASE] = {.volume_l = 0.6, .floor_cm2 = 60, .lift = CURVE({50, 0.02}, {1000, 0.002})},
    [PLANET_CASE] = {.volume_l = 2, .floor_cm2 = 1500, .lift = CURVE({50, 0.001}, {400, 0})},
    [MAST_CASE] = {.volume_l = 0.4, .floor_cm2 = 80, .lift = CURVE({50, 0.01}, {1000, 0.001})},
    [SUMP] = {.volume_l = 12, .floor_cm2 = 2500, .lift = CURVE({50, 0.002}, {400, 0})},
};

static flakes_Passage passages[] = {
    [INPUT_JET] = {.from = GALLERY, .to = INPUT_CASE, .flow_l_min = 12},
    [PLANET_JET] = {.from = GALLERY, .to = PLANET_CASE, .flow_l_min = 20},
    [MAST_JET] = {.from = GALLERY, .to = MAST_CASE, .flow_l_min = 4},
    [INPUT_DRAIN] = {.from = INPUT_CASE, .to = SUMP, .flow_l_min = 12},
    [MAST_DRAIN] = {.from = MAST_CASE, .to = PLANET_CASE, .flow_l_min = 4},
    [PLANET_DRAIN] = {.from = PLANET_CASE, .to = SUMP, .flow_l_min = 24},
    [PUMP_INLET] = {.from = SUMP, .to = GALLERY, .flow_l_min = 36},
};

#define GEAR(meshes) {.kind = flakes_Kind_gear, .gear = (meshes)}
#define BEARING(rollers) {.kind = flakes_Kind_bearing, .bearing = (rollers)}

static flakes_FlakeSize spall[] = {{50, 1}, {150, 4}, {400, 35}, {1000, 60}};
static flakes_Point denting[] = {{20, 0}, {500, 0.3}};

// No part wears until it has 0.2 mm² of damage, from a pit or from dents.
static const flakes_Part sound_parts[] = {
    [PINION] = {
        .kind = GEAR(1), .zone = INPUT_CASE, .density_kg_m3 = 7800, .is_magnetic = true,
        .rpm = 6000, .wear = CURVE({0.2, 0}, {1, 0.1}, {60, 5}), .load_exponent = 4,
        .failure_mm2 = 60, .flakes = LIST(spall), .dent_chance = LIST(denting), .dent_factor = 0.2},
    [PLANET_BEARING] = {
        .kind = BEARING(14), .zone = PLANET_CASE, .density_kg_m3 = 7800, .is_magnetic = true,
        .rpm = 900, .wear = CURVE({0.2, 0}, {1, 0.1}, {30, 3}), .load_exponent = 3.3,
        .failure_mm2 = 30, .flakes = LIST(spall), .dent_chance = LIST(denting), .dent_factor = 0.5},
    [MAST_BEARING] = {
        .kind = BEARING(30), .zone = MAST_CASE, .density_kg_m3 = 7800, .is_magnetic = true,
        .rpm = 300, .wear = CURVE({0.2, 0}, {1, 0.15}, {80, 6}), .load_exponent = 3.3,
        .failure_mm2 = 80, .flakes = LIST(spall), .dent_chance = LIST(denting), .dent_factor = 0.5},
    [BRONZE_CAGE] = {
        .kind = BEARING(12), .zone = INPUT_CASE, .density_kg_m3 = 8800, .is_magnetic = false,
        .rpm = 6000, .wear = CURVE({0.2, 0}, {1, 0.05}, {40, 0.4}), .load_exponent = 1,
        .failure_mm2 = 40, .flakes = SIZES({50, 1}, {150, 3}), .dent_chance = CURVE({0, 0})},
};

static flakes_Filter filters[] = {
    {.passage = PUMP_INLET, .capture = CURVE({10, 0.5}, {50, 0.99}, {100, 1}), .capacity_mm2 = 500},
};

// One hour in the air.
static const flakes_Leg flight[] = {
    {.seconds = 180, .torque = 0.2, .speed = 0.7, .pump = 0.7, .oil_celsius = 30},  // warm-up
    {.seconds = 300, .torque = 1.1, .speed = 1, .pump = 1, .oil_celsius = 70},      // climb
    {.seconds = 2880, .torque = 0.8, .speed = 1, .pump = 1, .oil_celsius = 90},     // cruise
    {.seconds = 240, .torque = 1, .speed = 1, .pump = 1, .oil_celsius = 95},        // hover and land
};

static void give_up(flakes_Problem problem) {
  flakes_Text message = flakes_Problem_message(&problem);
  fprintf(stderr, "%.*s\n", (int)message.size, message.data);
  flakes_drop_Text(&message);
  exit(1);
}

// A dented part can fail before the pitted one does.
static flakes_IntOrNone first_failure(const flakes_Report *report) {
  flakes_IntOrNone first = {0};
  for (size_t i = 0; i < report->parts.size; i++) {
    flakes_IntOrNone failed_at = report->parts.data[i].failed_at;
    if (failed_at.is_some && (!first.is_some || failed_at.value < first.value)) first = failed_at;
  }
  return first;
}

// The caller frees the report.
static flakes_Report run_trial(int plug_passage, int pitted, uint64_t seed) {
  flakes_Part parts[COUNT(sound_parts)];
  memcpy(parts, sound_parts, sizeof parts);
  parts[pitted].initial_mm2 = 1;

  flakes_Plug plugs[] = {{.passage = plug_passage, .capture = CURVE({50, 0.02}, {1000, 0.7}),
                          .gap_um = 1500, .reach_percent = 60}};
  flakes_Design design = {
      .oil = {.density_kg_m3 = 980, .viscosity = CURVE({20, 60}, {40, 25}, {70, 10}, {100, 5})},
      .zones = LIST(zones), .passages = LIST(passages), .parts = LIST(parts),
      .plugs = LIST(plugs), .filters = LIST(filters), .max_particles = 1000000,
  };

  flakes_GearboxOrProblem made = flakes_Gearbox_new(&design, seed);
  if (made.kind == flakes_GearboxOrProblem_failed) give_up(made.failed);
  flakes_Gearbox *gearbox = &made.ok;

  for (int flights = 1;; flights++) {
    flakes_NothingOrProblem flown =
        flakes_Gearbox_fly(gearbox, (flakes_LegSlice){flight, COUNT(flight)});
    if (flown.kind == flakes_NothingOrProblem_failed) give_up(flown.failed);
    if (flights % FLIGHTS_PER_OIL_CHANGE == 0) flakes_Gearbox_change_oil(gearbox);

    flakes_Report report = flakes_Gearbox_report(gearbox);
    if (first_failure(&report).is_some || flights == MAX_FLIGHTS) {
      flakes_drop_Gearbox(gearbox);
      return report;
    }
    flakes_drop_Report(&report);
  }
}

// Prints the least and the most notice that a plug gave, or else how many failures it missed.
static void print_notice(int plug_passage, int pitted) {
  int64_t least = INT64_MAX, most = 0;
  int failures = 0, missed = 0;
  for (int seed = 0; seed < SEEDS; seed++) {
    flakes_Report report = run_trial(plug_passage, pitted, seed);
    flakes_IntOrNone failed_at = first_failure(&report);
    flakes_IntList warnings = report.plugs.data[0].warning_times;
    if (failed_at.is_some) {
      int64_t notice = warnings.size > 0 ? failed_at.value - warnings.data[0] : 0;
      failures++;
      if (notice <= 0) missed++;
      if (notice < least) least = notice;
      if (notice > most) most = notice;
    }
    flakes_drop_Report(&report);
  }

  char cell[48];
  if (failures == 0) snprintf(cell, sizeof cell, "no failure");
  else if (missed > 0) snprintf(cell, sizeof cell, "missed %d of %d", missed, failures);
  else snprintf(cell, sizeof cell, "%.0f to %.0f", least / 3600.0, most / 3600.0);
  printf("%16s", cell);
}

static void print_comparison(void) {
  printf("Hours of warning before the first failure, by pitted part\n%-16s", "plug");
  for (size_t part = 0; part < COUNT(part_names); part++) printf("%16s", part_names[part]);
  for (size_t place = 0; place < COUNT(places); place++) {
    printf("\n%-16s", places[place].name);
    for (size_t part = 0; part < COUNT(part_names); part++) {
      print_notice(places[place].passage, part);
    }
  }
  puts("");
}

static void print_catch(const char *title, flakes_TallyList caught) {
  printf("\n%s\n", title);
  for (size_t i = 0; i < caught.size; i++) {
    flakes_Tally row = caught.data[i];
    printf("%6" PRId64 " um  %-16s%6" PRId64 "\n", row.size_um, part_names[row.source], row.count);
  }
}

static void print_one_trial(void) {
  flakes_Report report = run_trial(PUMP_INLET, MAST_BEARING, 0);
  printf("\nA pitted mast bearing and a plug at the pump inlet, after %.0f hours\n",
         report.seconds / 3600.0);
  puts("part             damage mm2  dents  suspended  settled  on plug  in filter  drained");
  for (size_t i = 0; i < report.parts.size; i++) {
    flakes_PartReport part = report.parts.data[i];
    printf("%-16s%11.1f%7" PRId64 "%11" PRId64 "%9" PRId64 "%9" PRId64 "%11" PRId64 "%9" PRId64 "\n",
           part_names[i], part.damage_mm2, part.dents, part.shed.suspended, part.shed.settled,
           part.shed.on_plugs, part.shed.in_filters, part.shed.drained);
  }
  print_catch("On the plug", report.plugs.data[0].caught);
  print_catch("Hidden in the filter", report.filters.data[0].caught);
  flakes_drop_Report(&report);
}

int main(void) {
  print_comparison();
  print_one_trial();
}
