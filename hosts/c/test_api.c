// Calls each export from C, to check what crosses the boundary and who frees it.
#include "checks.h"
#include "flakes.h"
#include "lists.h"
#include <assert.h>
#include <math.h>
#include <string.h>
#include <time.h>

// One gear that wears 0.01 mm² a second, in a loop whose plug catches every flake.
static flakes_GearboxOrProblem make(int64_t gap_um, int64_t max_particles) {
  flakes_Zone zones[] = {{.volume_l = 1, .lift = CURVE({0, 0})}};
  flakes_Passage passages[] = {{.from = 0, .to = 0, .flow_l_min = 6}};
  flakes_Part parts[] = {{
      .kind = {.kind = flakes_Kind_gear, .gear = 1}, .density_kg_m3 = 7800, .is_magnetic = true,
      .rpm = 6000, .wear = CURVE({0, 100}), .load_exponent = 3, .failure_mm2 = 0.495,
      .flakes = SIZES({200, 1}), .dent_chance = CURVE({0, 0}),
  }};
  flakes_Plug plugs[] = {{.capture = CURVE({0, 1}), .gap_um = gap_um, .reach_percent = 100}};
  flakes_Filter filters[] = {{.capture = CURVE({0, 1}), .capacity_mm2 = 100}};
  flakes_Design design = {
      .oil = {.density_kg_m3 = 1000, .viscosity = CURVE({80, 10})},
      .zones = LIST(zones), .passages = LIST(passages), .parts = LIST(parts),
      .plugs = LIST(plugs), .filters = LIST(filters), .max_particles = max_particles,
  };

  // The design is gone once this returns, so the gearbox has to have its own copy.
  return flakes_Gearbox_new(&design, 1);
}

static flakes_Gearbox made(int64_t max_particles) {
  flakes_GearboxOrProblem result = make(1000, max_particles);
  assert(result.kind == flakes_GearboxOrProblem_ok);
  return result.ok;
}

static flakes_NothingOrProblem fly(flakes_Gearbox *gearbox, int64_t seconds, double torque) {
  flakes_Leg leg = {.seconds = seconds, .torque = torque, .speed = 1, .pump = 1, .oil_celsius = 80};
  return flakes_Gearbox_fly(gearbox, (flakes_LegSlice){&leg, 1});
}

static bool fails_with(flakes_NothingOrProblem result, flakes_Fault fault) {
  return !is_ok(result) && result.failed.fault == fault;
}

static void test_a_report_outlives_its_gearbox(void) {
  flakes_Gearbox gearbox = made(1000);
  assert(is_ok(fly(&gearbox, 100, 1)) && is_ok(fly(&gearbox, 600, 0)));
  flakes_Report report = flakes_Gearbox_report(&gearbox);
  flakes_drop_Gearbox(&gearbox);

  const flakes_PlugReport *plug = &report.plugs.data[0];
  assert(plug->is_warning && plug->warning_times.size == 1 && plug->caught.size == 1);
  assert(plug->caught.data[0].size_um == 200 && plug->caught.data[0].count == 31);
  assert(report.parts.data[0].failed_at.is_some && report.parts.data[0].failed_at.value == 50);
  assert(report.seconds == 700 && report.filters.data[0].caught.size == 0);
  flakes_drop_Report(&report);
}

static void test_servicing_drains_the_flakes(void) {
  flakes_Gearbox gearbox = made(1000);
  assert(is_ok(fly(&gearbox, 50, 1)));
  assert(is_ok(flakes_Gearbox_set_flows(&gearbox, (flakes_F64Slice){(double[]){0}, 1})));
  assert(is_ok(fly(&gearbox, 50, 1)));
  flakes_ParticleSlice particles = flakes_Gearbox_particles(&gearbox);
  assert(particles.size == 31 && particles.data[0].state.kind == flakes_State_caught);
  for (size_t id = 16; id < 31; id++) assert(particles.data[id].state.kind == flakes_State_suspended);

  flakes_Gearbox_change_oil(&gearbox);
  assert(is_ok(flakes_Gearbox_clean_plug(&gearbox, 0)));
  assert(is_ok(flakes_Gearbox_replace_filter(&gearbox, 0)));
  particles = flakes_Gearbox_particles(&gearbox);
  for (size_t id = 0; id < 31; id++) assert(particles.data[id].state.kind == flakes_State_drained);
  flakes_drop_Gearbox(&gearbox);
}

static void test_bad_input_comes_back_as_a_problem(void) {
  flakes_GearboxOrProblem refused = make(INT64_MIN, 1000);
  assert(refused.kind == flakes_GearboxOrProblem_failed);
  flakes_Text message = flakes_Problem_message(&refused.failed);
  const char *expected = "plug 0: gap_um must be from 1 to 1e9";
  assert(message.size == strlen(expected) && memcmp(message.data, expected, message.size) == 0);
  flakes_drop_Text(&message);

  flakes_Gearbox gearbox = made(1000);
  assert(fails_with(fly(&gearbox, 1, NAN), flakes_Fault_leg_fractions));
  assert(fails_with(flakes_Gearbox_clean_plug(&gearbox, -1), flakes_Fault_no_such_plug));
  assert(is_ok(flakes_Gearbox_fly(&gearbox, (flakes_LegSlice){NULL, 0})));
  flakes_drop_Gearbox(&gearbox);
}

static void test_runaway_wear_stops_at_a_million_particles(void) {
  flakes_Gearbox gearbox = made(1000000);
  assert(fails_with(fly(&gearbox, INT64_MAX, 2), flakes_Fault_too_many_particles));
  flakes_Report report = flakes_Gearbox_report(&gearbox);
  assert(report.parts.data[0].shed.on_plugs + report.parts.data[0].shed.suspended == 1000000);
  flakes_drop_Report(&report);
  flakes_drop_Gearbox(&gearbox);
}

// A program that plots a gearbox's life takes a report after each flight. Both times are the
// processor's, so this doesn't depend on the machine's speed or load.
static void test_a_report_after_each_flight_costs_less_than_the_flying(void) {
  flakes_Gearbox gearbox = made(1000000);
  clock_t flying = 0, reporting = 0;
  for (int flight = 0; flight < 500; flight++) {
    clock_t start = clock();
    assert(is_ok(fly(&gearbox, 3600, 1)));
    clock_t landed = clock();
    flakes_Report report = flakes_Gearbox_report(&gearbox);
    flakes_drop_Report(&report);
    flying += landed - start;
    reporting += clock() - landed;
  }

  assert(reporting < flying);
  flakes_drop_Gearbox(&gearbox);
}

// The time of the quickest of several batches, which leaves out the machine's own pauses.
static clock_t time_of_reports(int64_t particles) {
  flakes_Gearbox gearbox = made(particles);
  assert(fails_with(fly(&gearbox, INT64_MAX, 2), flakes_Fault_too_many_particles));
  clock_t least = 0;
  for (int batch = 0; batch < 5; batch++) {
    clock_t start = clock();
    for (int i = 0; i < 200; i++) {
      flakes_Report report = flakes_Gearbox_report(&gearbox);
      flakes_drop_Report(&report);
    }
    clock_t taken = clock() - start;
    if (batch == 0 || taken < least) least = taken;
  }

  flakes_drop_Gearbox(&gearbox);
  return least;
}

// One pass over the particles would make this thousands of times slower. The hundredth of a second
// allows for a coarse clock.
static void test_a_report_takes_no_longer_with_more_particles(void) {
  assert(time_of_reports(1000000) <= 10 * time_of_reports(100) + CLOCKS_PER_SEC / 100);
}

int main(void) {
  test_a_report_outlives_its_gearbox();
  test_servicing_drains_the_flakes();
  test_bad_input_comes_back_as_a_problem();
  test_runaway_wear_stops_at_a_million_particles();
  test_a_report_after_each_flight_costs_less_than_the_flying();
  test_a_report_takes_no_longer_with_more_particles();
}
