// Makes and flies the demo's gearbox, for the tests that don't run a study.
#ifndef BY_HAND_H
#define BY_HAND_H

#include "checks.h"
#include "flakes.h"
#include "helicopter.h"
#include "lists.h"
#include <assert.h>

// It has a plug at the pump inlet, and this much damage on its pinion.
static inline flakes_Gearbox made(double pinion_mm2) {
  flakes_GearboxOrProblem result = new_helicopter(PUMP_INLET, (flakes_Pit){PINION, pinion_mm2}, 0);
  assert(result.kind == flakes_GearboxOrProblem_ok);
  return result.ok;
}

static inline void fly(flakes_Gearbox *gearbox, int flights) {
  for (int i = 0; i < flights; i++) {
    assert(is_ok(flakes_Gearbox_fly(gearbox, (flakes_LegSlice){flight, COUNT(flight)})));
  }
}

#endif
