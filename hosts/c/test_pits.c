// Starts pits from C, in the demo's gearbox, and flies and parks it.
#include "checks.h"
#include "flakes.h"
#include "helicopter.h"
#include "lists.h"
#include <assert.h>
#include <math.h>
#include <string.h>

static flakes_Gearbox made(double pinion_mm2) {
  flakes_GearboxOrProblem result = new_helicopter(PUMP_INLET, (flakes_Pit){PINION, pinion_mm2}, 0);
  assert(result.kind == flakes_GearboxOrProblem_ok);
  return result.ok;
}

static void fly(flakes_Gearbox *gearbox, int flights) {
  for (int i = 0; i < flights; i++) {
    assert(is_ok(flakes_Gearbox_fly(gearbox, (flakes_LegSlice){flight, COUNT(flight)})));
  }
}

static bool first_warns_and_fails_at(flakes_Gearbox *gearbox, int64_t warning, int64_t failure) {
  flakes_Report report = flakes_Gearbox_report(gearbox);
  int64_t first_failure = INT64_MAX;
  for (size_t at = 0; at < report.parts.size; at++) {
    flakes_PartReport part = report.parts.data[at];
    if (part.failed_at.is_some && part.failed_at.value < first_failure) {
      first_failure = part.failed_at.value;
    }
  }

  flakes_PlugReport plug = report.plugs.data[0];
  int64_t first_warning = plug.is_warning ? plug.warning_times.data[0] : INT64_MAX;
  flakes_drop_Report(&report);
  return first_warning == warning && first_failure == failure;
}

static void test_a_pit_after_twelve_flights_warns_and_fails_twelve_hours_later(void) {
  flakes_Gearbox pitted = made(0), from_the_start = made(1);
  fly(&pitted, 12);
  assert(is_ok(flakes_Gearbox_start_pit(&pitted, PINION, 1)));
  fly(&pitted, 260);
  fly(&from_the_start, 260);
  assert(first_warns_and_fails_at(&pitted, 503296, 955102));
  assert(first_warns_and_fails_at(&from_the_start, 503296 - 43200, 955102 - 43200));
  flakes_drop_Gearbox(&pitted);
  flakes_drop_Gearbox(&from_the_start);
}

static void check_same_reports(flakes_Report a, flakes_Report b) {
  assert(a.seconds == b.seconds);
  for (size_t at = 0; at < a.parts.size; at++) {
    flakes_PartReport x = a.parts.data[at], y = b.parts.data[at];
    assert(x.damage_mm2 == y.damage_mm2 && x.dents == y.dents);
    assert(have_same_time(x.failed_at, y.failed_at));
    assert(memcmp(&x.shed, &y.shed, sizeof x.shed) == 0);
  }

  flakes_PlugReport p = a.plugs.data[0], q = b.plugs.data[0];
  assert(p.is_warning == q.is_warning && SAME_LIST(p.warning_times, q.warning_times));
  flakes_FilterReport f = a.filters.data[0], g = b.filters.data[0];
  assert(f.load_mm2 == g.load_mm2 && have_same_time(f.bypassed_at, g.bypassed_at));
  assert(SAME_LIST(p.caught, q.caught) && SAME_LIST(f.caught, g.caught));
}

// Nothing is drained, and there's just one plug and one filter.
static bool have_same_place(flakes_State a, flakes_State b) {
  if (a.kind != b.kind) return false;
  if (a.kind == flakes_State_suspended) return a.suspended == b.suspended;
  return a.kind == flakes_State_settled ? a.settled == b.settled : a.caught.kind == b.caught.kind;
}

static void park(flakes_Gearbox *gearbox, int calls, int64_t seconds) {
  flakes_Leg leg = {.seconds = seconds, .oil_celsius = 20};
  for (int i = 0; i < calls; i++) {
    assert(is_ok(flakes_Gearbox_fly(gearbox, (flakes_LegSlice){&leg, 1})));
  }
}

static void test_a_night_is_the_same_in_one_leg_or_minute_by_minute(void) {
  flakes_Gearbox whole = made(1), split = made(1);
  for (int day = 0; day < 100; day++) {
    fly(&whole, 1);
    park(&whole, 1, 23 * 3600);
    fly(&split, 1);
    park(&split, 1380, 60);
  }

  flakes_Report a = flakes_Gearbox_report(&whole), b = flakes_Gearbox_report(&split);
  assert(a.seconds == 100 * 24 * 3600);
  check_same_reports(a, b);
  flakes_ParticleSlice x = flakes_Gearbox_particles(&whole), y = flakes_Gearbox_particles(&split);
  assert(x.size > 0 && x.size == y.size);
  for (size_t id = 0; id < x.size; id++) {
    assert(x.data[id].source == y.data[id].source && x.data[id].size_um == y.data[id].size_um);
    assert(have_same_place(x.data[id].state, y.data[id].state));
  }

  flakes_drop_Report(&a);
  flakes_drop_Report(&b);
  flakes_drop_Gearbox(&whole);
  flakes_drop_Gearbox(&split);
}

static bool refuses(flakes_Gearbox *gearbox, int64_t part, double area_mm2, flakes_Fault fault) {
  flakes_NothingOrProblem result = flakes_Gearbox_start_pit(gearbox, part, area_mm2);
  return !is_ok(result) && result.failed.fault == fault && result.failed.index == part;
}

static void test_a_bad_pit_comes_back_as_a_problem(void) {
  flakes_Gearbox gearbox = made(1);
  assert(refuses(&gearbox, INT64_MIN, 1, flakes_Fault_no_such_part));
  assert(refuses(&gearbox, COUNT(sound_parts), 1, flakes_Fault_no_such_part));
  assert(refuses(&gearbox, MAST_BEARING, NAN, flakes_Fault_part_pit_area));
  assert(refuses(&gearbox, PINION, 0.5, flakes_Fault_pit_below_damage));
  flakes_drop_Gearbox(&gearbox);
}

// Were a pit to go through the particles, these calls would take many minutes.
static void test_a_million_pits_up_to_the_largest_among_a_million_particles(void) {
  flakes_Gearbox gearbox = made(60);
  flakes_Leg overload = {.seconds = INT64_MAX, .torque = 100, .speed = 1, .pump = 1};
  assert(!is_ok(flakes_Gearbox_fly(&gearbox, (flakes_LegSlice){&overload, 1})));
  for (int left = 999999; left >= 0; left--) {
    assert(is_ok(flakes_Gearbox_start_pit(&gearbox, BRONZE_CAGE, 1e9 - left)));
  }

  flakes_Report report = flakes_Gearbox_report(&gearbox);
  flakes_PartReport cage = report.parts.data[BRONZE_CAGE];
  assert(cage.damage_mm2 == 1e9);
  assert(cage.failed_at.is_some && cage.failed_at.value == report.seconds);
  assert(flakes_Gearbox_particles(&gearbox).size == 1000000);
  flakes_drop_Report(&report);
  flakes_drop_Gearbox(&gearbox);
}

int main(void) {
  test_a_pit_after_twelve_flights_warns_and_fails_twelve_hours_later();
  test_a_night_is_the_same_in_one_leg_or_minute_by_minute();
  test_a_bad_pit_comes_back_as_a_problem();
  test_a_million_pits_up_to_the_largest_among_a_million_particles();
}
