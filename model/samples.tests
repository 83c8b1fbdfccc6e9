// Simple pieces of a gearbox, for the tests to vary.

import ./area { flake_area_mm2 }
import ./circuit { Passage, Zone }
import ./counts { Tally }
import ./curve { Point }
import ./design { Design, Leg }
import ./drift { Oil }
import ./part { FlakeSize, Part }
import ./schedule { Schedule, Warning }
import ./study { Layout, Pit, Study }
import ./traps { Filter, Plug }

pub fn flat(y: F64) -> List<Point> { [Point { x: 0.0, y }] }

// At rated torque and speed it has 100 load cycles a second, and wears 0.01 mm² in each second.
pub fn sample_gear() -> Part {
  Part {
    kind: :gear(1),
    zone: 0,
    density_kg_m3: 7800.0,
    is_magnetic: true,
    rpm: 6000.0,
    wear: flat(100.0),
    load_exponent: 3.0,
    initial_mm2: 0.0,
    failure_mm2: 50.0,
    flakes: [FlakeSize { size_um: 200, share: 1.0 }],
    dent_chance: flat(1.0),
    dent_factor: 2.0,
  }
}

// A gear that wears just this many flakes loose in one second of cruise, with half a flake to
// spare.
pub fn shedder(size_um: Int, count: Int = 1, zone: Int = 0) -> Part {
  Part {
    ..sample_gear(),
    zone,
    wear: flat((F64(count) + 0.5) * flake_area_mm2(size_um) * 1.0e4),
    flakes: [FlakeSize { size_um, share: 1.0 }],
  }
}

// Enough flakes to measure a chance by.
pub const crowd = 10_000

// Four standard deviations of a share of the crowd, at most.
pub const tolerance = 0.02

// One liter, in which nothing settles.
pub fn swept_zone() -> Zone { Zone { volume_l: 1.0, floor_cm2: 0.0, lift: flat(0.0) } }

pub fn pipe(from: Int, to: Int, flow_l_min: F64) -> Passage { Passage { from, to, flow_l_min } }

pub fn sample_oil() -> Oil {
  Oil { density_kg_m3: 1000.0, viscosity: [Point { x: 0.0, y: 100.0 }, Point { x: 80.0, y: 10.0 }] }
}

// Oil goes from a gear's cavity (zone 0) to a sump (1), a gallery (2) and back. Each passage has
// the number of the zone that it leaves, and particles settle only in the sump.
pub fn ring() -> Design {
  Design {
    oil: sample_oil(),
    zones: [swept_zone(), Zone { volume_l: 1.0, floor_cm2: 400.0, lift: flat(0.05) }, swept_zone()],
    passages: [pipe(0, 1, 6.0), pipe(1, 2, 6.0), pipe(2, 0, 6.0)],
    parts: [sample_gear()],
    plugs: [],
    filters: [],
    max_particles: 1_000_000,
  }
}

pub fn cruise(seconds: Int) -> Leg {
  Leg { seconds, torque: 1.0, speed: 1.0, pump: 1.0, oil_celsius: 80.0 }
}

// The oil circulates, and nothing wears.
pub fn idle(seconds: Int) -> Leg { Leg { ..cruise(seconds), torque: 0.0 } }

// The parts wear, and the oil is still.
pub fn starved(seconds: Int) -> Leg { Leg { ..cruise(seconds), pump: 0.0 } }

// Nothing wears, and the oil is still.
pub fn parked(seconds: Int) -> Leg { Leg { ..starved(seconds), torque: 0.0, speed: 0.0 } }

// It catches all that it can, and five of the sample gear's flakes just bridge it.
pub fn sure_plug(passage: Int) -> Plug {
  Plug { passage, capture: flat(1.0), gap_um: 1000, reach_percent: 100 }
}

pub fn sure_filter(passage: Int) -> Filter {
  Filter { passage, capture: flat(1.0), capacity_mm2: 1000.0 }
}

// It sheds a flake of 1,000 µm at 80, 159, 237, 316 and 394 s, and so on, and is never dented. It
// fails at 1,000 s, or 100 s sooner for each mm² of initial damage.
pub fn rig_gear(initial_mm2: F64 = 0.0) -> Part {
  Part {
    ..sample_gear(),
    initial_mm2,
    failure_mm2: 9.995,
    flakes: [FlakeSize { size_um: 1000, share: 1.0 }],
    dent_chance: flat(0.0),
  }
}

// It catches all of the rig's flakes, and warns at the third.
pub fn rig_plug() -> Plug { Plug { ..sure_plug(0), gap_um: 1500, reach_percent: 60 } }

// One zone, whose oil is so fast that a flake reaches the plug in the second that it's shed. So its
// times are the same whatever the seed.
pub fn rig(parts: [Part] = [rig_gear()], max_particles: Int = 1000) -> Design {
  Design {
    ..ring(),
    zones: [swept_zone()],
    passages: [pipe(0, 0, 1.0e6)],
    parts,
    plugs: [rig_plug()],
    max_particles,
  }
}

// It never wears, and each of the rig's flakes that enters its zone adds 0.392699 mm² of damage.
pub fn rig_neighbor(failure_mm2: F64) -> Part {
  Part { ..rig_gear(), wear: flat(0.0), failure_mm2, dent_chance: flat(1.0), dent_factor: 0.5 }
}

// A warning whose catch is this many of the first part's flakes, on the rig.
pub fn rig_warning(seconds: Int, plug: Int = 0, flakes: Int = 3) -> Warning {
  Warning { seconds, plug, caught: [Tally { size_um: 1000, source: 0, count: flakes }] }
}

// One trial of the rig with its plug, which warns at 237 s and is timely.
pub fn rig_study() -> Study {
  Study {
    design: rig(),
    layouts: [Layout { plugs: [rig_plug()] }],
    pits: [Pit { part: 0, area_mm2: 0.0 }],
    first_seed: 7,
    seed_count: 1,
    schedule: Schedule { flight: [cruise(100)], max_flights: 20 },
    needed_notice_seconds: 600,
  }
}
