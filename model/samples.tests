// Simple pieces of a gearbox, for the tests to vary.

import ./circuit { Passage, Zone }
import ./curve { Point }
import ./drift { Oil }
import ./wear { FlakeSize, Part }

pub fn flat(y: F64) -> List<Point> { [Point { x: 0.0, y }] }

// At rated torque and speed it has 100 load cycles a second, and wears 0.01 mm² in each second.
pub fn sample_gear() -> Part {
  Part {
    kind: :gear(1),
    rpm: 6000.0,
    wear: flat(100.0),
    load_exponent: 3.0,
    initial_mm2: 0.0,
    failure_mm2: 50.0,
    flakes: [FlakeSize { size_um: 200, share: 1.0 }],
  }
}

// One liter, in which nothing settles.
pub fn swept_zone() -> Zone { Zone { volume_l: 1.0, floor_cm2: 0.0, lift: flat(0.0) } }

pub fn pipe(from: Int, to: Int, flow_l_min: F64) -> Passage { Passage { from, to, flow_l_min } }

pub fn sample_oil() -> Oil {
  Oil { density_kg_m3: 1000.0, viscosity: [Point { x: 0.0, y: 100.0 }, Point { x: 80.0, y: 10.0 }] }
}
