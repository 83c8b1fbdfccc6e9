// Starts pits from C, in the demo's gearbox.
#include "by_hand.h"
#include "checks.h"
#include "flakes.h"
#include "helicopter.h"
#include "lists.h"
#include <assert.h>
#include <math.h>

static bool first_warns_and_fails_at(flakes_Gearbox *gearbox, int64_t warning, int64_t failure) {
  flakes_Report report = flakes_Gearbox_report(gearbox);
  int64_t first_failure = INT64_MAX;
  for (size_t at = 0; at < report.parts.size; at++) {
    flakes_PartReport part = report.parts.data[at];
    if (part.failed_at.is_some && part.failed_at.value < first_failure) {
      first_failure = part.failed_at.value;
    }
  }

  flakes_PlugReport plug = report.plugs.data[0];
  int64_t first_warning = plug.is_warning ? plug.warning_times.data[0] : INT64_MAX;
  flakes_drop_Report(&report);
  return first_warning == warning && first_failure == failure;
}

static void test_a_pit_after_twelve_flights_warns_and_fails_twelve_hours_later(void) {
  flakes_Gearbox pitted = made(0), from_the_start = made(1);
  fly(&pitted, 12);
  assert(is_ok(flakes_Gearbox_start_pit(&pitted, PINION, 1)));
  fly(&pitted, 260);
  fly(&from_the_start, 260);
  assert(first_warns_and_fails_at(&pitted, 503296, 955102));
  assert(first_warns_and_fails_at(&from_the_start, 503296 - 43200, 955102 - 43200));
  flakes_drop_Gearbox(&pitted);
  flakes_drop_Gearbox(&from_the_start);
}

static bool refuses(flakes_Gearbox *gearbox, int64_t part, double area_mm2, flakes_Fault fault) {
  flakes_NothingOrProblem result = flakes_Gearbox_start_pit(gearbox, part, area_mm2);
  return !is_ok(result) && result.failed.fault == fault && result.failed.index == part;
}

static void test_a_bad_pit_comes_back_as_a_problem(void) {
  flakes_Gearbox gearbox = made(1);
  assert(refuses(&gearbox, INT64_MIN, 1, flakes_Fault_no_such_part));
  assert(refuses(&gearbox, COUNT(sound_parts), 1, flakes_Fault_no_such_part));
  assert(refuses(&gearbox, MAST_BEARING, NAN, flakes_Fault_part_pit_area));
  assert(refuses(&gearbox, PINION, 0.5, flakes_Fault_pit_below_damage));
  flakes_drop_Gearbox(&gearbox);
}

// Were a pit to go through the particles, these calls would take many minutes.
static void test_a_million_pits_up_to_the_largest_among_a_million_particles(void) {
  flakes_Gearbox gearbox = made(60);
  flakes_Leg overload = {.seconds = INT64_MAX, .torque = 100, .speed = 1, .pump = 1};
  assert(!is_ok(flakes_Gearbox_fly(&gearbox, (flakes_LegSlice){&overload, 1})));
  for (int left = 999999; left >= 0; left--) {
    assert(is_ok(flakes_Gearbox_start_pit(&gearbox, BRONZE_CAGE, 1e9 - left)));
  }

  flakes_Report report = flakes_Gearbox_report(&gearbox);
  flakes_PartReport cage = report.parts.data[BRONZE_CAGE];
  assert(cage.damage_mm2 == 1e9);
  assert(cage.failed_at.is_some && cage.failed_at.value == report.seconds);
  assert(flakes_Gearbox_particles(&gearbox).size == 1000000);
  flakes_drop_Report(&report);
  flakes_drop_Gearbox(&gearbox);
}

int main(void) {
  test_a_pit_after_twelve_flights_warns_and_fails_twelve_hours_later();
  test_a_bad_pit_comes_back_as_a_problem();
  test_a_million_pits_up_to_the_largest_among_a_million_particles();
}
