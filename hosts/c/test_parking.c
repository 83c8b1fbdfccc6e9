// Parks the demo's gearbox between flights, from C.
#include "by_hand.h"
#include "checks.h"
#include "flakes.h"
#include <assert.h>
#include <string.h>

static void check_same_reports(flakes_Report a, flakes_Report b) {
  assert(a.seconds == b.seconds);
  for (size_t at = 0; at < a.parts.size; at++) {
    flakes_PartReport x = a.parts.data[at], y = b.parts.data[at];
    assert(x.damage_mm2 == y.damage_mm2 && x.dents == y.dents);
    assert(have_same_time(x.failed_at, y.failed_at));
    assert(memcmp(&x.shed, &y.shed, sizeof x.shed) == 0);
  }

  flakes_PlugReport p = a.plugs.data[0], q = b.plugs.data[0];
  assert(p.is_warning == q.is_warning && SAME_LIST(p.warning_times, q.warning_times));
  flakes_FilterReport f = a.filters.data[0], g = b.filters.data[0];
  assert(f.load_mm2 == g.load_mm2 && have_same_time(f.bypassed_at, g.bypassed_at));
  assert(SAME_LIST(p.caught, q.caught) && SAME_LIST(f.caught, g.caught));
}

// Nothing is drained, and there's just one plug and one filter.
static bool have_same_place(flakes_State a, flakes_State b) {
  if (a.kind != b.kind) return false;
  if (a.kind == flakes_State_suspended) return a.suspended == b.suspended;
  return a.kind == flakes_State_settled ? a.settled == b.settled : a.caught.kind == b.caught.kind;
}

static void park(flakes_Gearbox *gearbox, int calls, int64_t seconds) {
  flakes_Leg leg = {.seconds = seconds, .oil_celsius = 20};
  for (int i = 0; i < calls; i++) {
    assert(is_ok(flakes_Gearbox_fly(gearbox, (flakes_LegSlice){&leg, 1})));
  }
}

static void test_a_night_is_the_same_in_one_leg_or_minute_by_minute(void) {
  flakes_Gearbox whole = made(1), split = made(1);
  for (int day = 0; day < 100; day++) {
    fly(&whole, 1);
    park(&whole, 1, 23 * 3600);
    fly(&split, 1);
    park(&split, 1380, 60);
  }

  flakes_Report a = flakes_Gearbox_report(&whole), b = flakes_Gearbox_report(&split);
  assert(a.seconds == 100 * 24 * 3600);
  check_same_reports(a, b);
  flakes_ParticleSlice x = flakes_Gearbox_particles(&whole), y = flakes_Gearbox_particles(&split);
  assert(x.size > 0 && x.size == y.size);
  for (size_t id = 0; id < x.size; id++) {
    assert(x.data[id].source == y.data[id].source && x.data[id].size_um == y.data[id].size_um);
    assert(have_same_place(x.data[id].state, y.data[id].state));
  }

  flakes_drop_Report(&a);
  flakes_drop_Report(&b);
  flakes_drop_Gearbox(&whole);
  flakes_drop_Gearbox(&split);
}

int main(void) {
  test_a_night_is_the_same_in_one_leg_or_minute_by_minute();
}
