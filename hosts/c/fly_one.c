// Flies one gearbox by hand, and prints when its plug warned.
#include "flakes.h"
#include "lists.h"
#include <stdio.h>

int main(void) {
  flakes_Zone zones[] = {{.volume_l = 5, .floor_cm2 = 300, .lift = CURVE({0, 0.01})}};
  flakes_Passage passages[] = {{.from = 0, .to = 0, .flow_l_min = 20}};
  flakes_Part parts[] = {{
      .kind = {.kind = flakes_Kind_gear, .gear = 1}, .zone = 0, .rpm = 6000,
      .density_kg_m3 = 7800, .is_magnetic = true, .failure_mm2 = 50,
      .wear = CURVE({0, 0.1}, {50, 5}), .load_exponent = 4,
      .flakes = SIZES({100, 1}, {500, 9}), .dent_chance = CURVE({0, 0})}};
  flakes_Plug plugs[] = {
      {.passage = 0, .capture = CURVE({0, 0.5}), .gap_um = 1500, .reach_percent = 60}};
  flakes_Design design = {
      .oil = {.density_kg_m3 = 980, .viscosity = CURVE({40, 25}, {100, 5})},
      .zones = LIST(zones), .passages = LIST(passages), .parts = LIST(parts),
      .plugs = LIST(plugs), .max_particles = 1000000};

  flakes_GearboxOrProblem made = flakes_Gearbox_new(&design, 1);
  if (made.kind != flakes_GearboxOrProblem_ok) return 1;

  flakes_Leg cruise = {.seconds = 50 * 3600, .torque = 1, .speed = 1, .pump = 1, .oil_celsius = 90};
  flakes_NothingOrProblem flown = flakes_Gearbox_fly(&made.ok, (flakes_LegSlice){&cruise, 1});
  if (flown.kind != flakes_NothingOrProblem_ok) return 1;

  flakes_Report report = flakes_Gearbox_report(&made.ok);
  flakes_PlugReport plug = report.plugs.data[0];
  if (plug.is_warning) printf("warned after %.1f hours\n", plug.warning_times.data[0] / 3600.0);

  flakes_drop_Report(&report);
  flakes_drop_Gearbox(&made.ok);
}
