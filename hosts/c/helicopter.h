// A made-up helicopter gearbox, with a plug for it and a flight.
#ifndef HELICOPTER_H
#define HELICOPTER_H

#include "flakes.h"
#include "lists.h"
#include <string.h>

enum { GALLERY, INPUT_CASE, PLANET_CASE, MAST_CASE, SUMP };
enum { INPUT_JET, PLANET_JET, MAST_JET, INPUT_DRAIN, MAST_DRAIN, PLANET_DRAIN, PUMP_INLET };
enum { PINION, PLANET_BEARING, MAST_BEARING, BRONZE_CAGE };

// The planet carrier is a tray, in which large flakes stay.
static flakes_Zone zones[] = {
    [GALLERY] = {.volume_l = 1, .floor_cm2 = 0, .lift = CURVE({0, 0})},
    [INPUT_CASE] = {.volume_l = 0.6, .floor_cm2 = 60, .lift = CURVE({50, 0.02}, {1000, 0.002})},
    [PLANET_CASE] = {.volume_l = 2, .floor_cm2 = 1500, .lift = CURVE({50, 0.001}, {400, 0})},
    [MAST_CASE] = {.volume_l = 0.4, .floor_cm2 = 80, .lift = CURVE({50, 0.01}, {1000, 0.001})},
    [SUMP] = {.volume_l = 12, .floor_cm2 = 2500, .lift = CURVE({50, 0.002}, {400, 0})},
};

static flakes_Passage passages[] = {
    [INPUT_JET] = {.from = GALLERY, .to = INPUT_CASE, .flow_l_min = 12},
    [PLANET_JET] = {.from = GALLERY, .to = PLANET_CASE, .flow_l_min = 20},
    [MAST_JET] = {.from = GALLERY, .to = MAST_CASE, .flow_l_min = 4},
    [INPUT_DRAIN] = {.from = INPUT_CASE, .to = SUMP, .flow_l_min = 12},
    [MAST_DRAIN] = {.from = MAST_CASE, .to = PLANET_CASE, .flow_l_min = 4},
    [PLANET_DRAIN] = {.from = PLANET_CASE, .to = SUMP, .flow_l_min = 24},
    [PUMP_INLET] = {.from = SUMP, .to = GALLERY, .flow_l_min = 36},
};

#define GEAR(meshes) {.kind = flakes_Kind_gear, .gear = (meshes)}
#define BEARING(rollers) {.kind = flakes_Kind_bearing, .bearing = (rollers)}

static flakes_FlakeSize spall[] = {{50, 1}, {150, 4}, {400, 35}, {1000, 60}};
static flakes_Point denting[] = {{20, 0}, {500, 0.3}};

// No part wears until it has 0.2 mm² of damage, from a pit or from dents.
static flakes_Part sound_parts[] = {
    [PINION] = {
        .kind = GEAR(1), .zone = INPUT_CASE, .density_kg_m3 = 7800, .is_magnetic = true,
        .rpm = 6000, .wear = CURVE({0.2, 0}, {1, 0.1}, {60, 5}), .load_exponent = 4,
        .failure_mm2 = 60, .flakes = LIST(spall), .dent_chance = LIST(denting), .dent_factor = 0.2},
    [PLANET_BEARING] = {
        .kind = BEARING(14), .zone = PLANET_CASE, .density_kg_m3 = 7800, .is_magnetic = true,
        .rpm = 900, .wear = CURVE({0.2, 0}, {1, 0.1}, {30, 3}), .load_exponent = 3.3,
        .failure_mm2 = 30, .flakes = LIST(spall), .dent_chance = LIST(denting), .dent_factor = 0.5},
    [MAST_BEARING] = {
        .kind = BEARING(30), .zone = MAST_CASE, .density_kg_m3 = 7800, .is_magnetic = true,
        .rpm = 300, .wear = CURVE({0.2, 0}, {1, 0.15}, {80, 6}), .load_exponent = 3.3,
        .failure_mm2 = 80, .flakes = LIST(spall), .dent_chance = LIST(denting), .dent_factor = 0.5},
    [BRONZE_CAGE] = {
        .kind = BEARING(12), .zone = INPUT_CASE, .density_kg_m3 = 8800, .is_magnetic = false,
        .rpm = 6000, .wear = CURVE({0.2, 0}, {1, 0.05}, {40, 0.4}), .load_exponent = 1,
        .failure_mm2 = 40, .flakes = SIZES({50, 1}, {150, 3}), .dent_chance = CURVE({0, 0})},
};

static flakes_Filter filters[] = {
    {.passage = PUMP_INLET, .capture = CURVE({10, 0.5}, {50, 0.99}, {100, 1}), .capacity_mm2 = 500},
};

// One hour in the air.
static flakes_Leg flight[] = {
    {.seconds = 180, .torque = 0.2, .speed = 0.7, .pump = 0.7, .oil_celsius = 30},  // warm-up
    {.seconds = 300, .torque = 1.1, .speed = 1, .pump = 1, .oil_celsius = 70},      // climb
    {.seconds = 2880, .torque = 0.8, .speed = 1, .pump = 1, .oil_celsius = 90},     // cruise
    {.seconds = 240, .torque = 1, .speed = 1, .pump = 1, .oil_celsius = 95},        // hover and land
};

static flakes_Point viscosity[] = {{20, 60}, {40, 25}, {70, 10}, {100, 5}};

// It has no plugs and no pit.
static const flakes_Design helicopter = {
    .oil = {.density_kg_m3 = 980, .viscosity = LIST(viscosity)},
    .zones = LIST(zones), .passages = LIST(passages), .parts = LIST(sound_parts),
    .filters = LIST(filters), .max_particles = 1000000,
};

static flakes_Point plug_capture[] = {{50, 0.02}, {1000, 0.7}};

#define PLUG(place) \
  {.passage = (place), .capture = LIST(plug_capture), .gap_um = 1500, .reach_percent = 60}

// Copies the sound parts into `parts`, for the caller to change, and returns a design with them.
static inline flakes_Design helicopter_with(flakes_Part parts[COUNT(sound_parts)]) {
  memcpy(parts, sound_parts, sizeof sound_parts);
  flakes_Design design = helicopter;
  design.parts.data = parts;
  return design;
}

// Makes the gearbox with one plug and one pit.
static inline flakes_GearboxOrProblem new_helicopter(int plug_passage, flakes_Pit pit,
                                                     uint64_t seed) {
  flakes_Part parts[COUNT(sound_parts)];
  flakes_Design design = helicopter_with(parts);
  parts[pit.part].initial_mm2 = pit.area_mm2;
  flakes_Plug plugs[] = {PLUG(plug_passage)};
  design.plugs = (flakes_PlugList)LIST(plugs);
  return flakes_Gearbox_new(&design, seed);
}

#endif
