// The demo's study: six layouts of plugs in the made-up gearbox, with a pit in each part in turn.
#ifndef DEMO_STUDY_H
#define DEMO_STUDY_H

#include "flakes.h"
#include "helicopter.h"
#include "lists.h"

enum { DEFAULT_SEEDS = 20, NEEDED_HOURS = 10, MAX_FLIGHTS = 1000, FLIGHTS_PER_OIL_CHANGE = 50 };

static flakes_Pit pits[] = {{PINION, 1}, {PLANET_BEARING, 1}, {MAST_BEARING, 1}, {BRONZE_CAGE, 1}};

#define LAYOUT(...) {LIST(((flakes_Plug[]){__VA_ARGS__}))}

static const char *const layout_names[] = {
    "input drain", "mast drain", "planet drain", "pump inlet", "after the filter",
    "input and mast drains"};

static flakes_Layout layouts[COUNT(layout_names)] = {
    LAYOUT(PLUG(INPUT_DRAIN)), LAYOUT(PLUG(MAST_DRAIN)), LAYOUT(PLUG(PLANET_DRAIN)),
    LAYOUT(PLUG(PUMP_INLET)), LAYOUT(PLUG(PLANET_JET)), LAYOUT(PLUG(INPUT_DRAIN), PLUG(MAST_DRAIN)),
};

// It never cleans a plug.
static flakes_Study demo_study(int64_t seeds) {
  return (flakes_Study){
      .design = helicopter, .layouts = LIST(layouts), .pits = LIST(pits),
      .first_seed = 0, .seed_count = seeds, .needed_notice_seconds = NEEDED_HOURS * 3600,
      .schedule = {.flight = LIST(flight), .max_flights = MAX_FLIGHTS,
                   .flights_per_oil_change = FLIGHTS_PER_OIL_CHANGE},
  };
}

#endif
