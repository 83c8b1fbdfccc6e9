// Simple pieces of a gearbox, for the tests to vary.

import ./curve { Point }
import ./wear { FlakeSize, Part }

pub fn flat(y: F64) -> List<Point> { [Point { x: 0.0, y }] }

// At rated torque and speed it has 100 load cycles a second, and wears 0.01 mm² in each second.
pub fn sample_gear() -> Part {
  Part {
    kind: :gear(1),
    rpm: 6000.0,
    wear: flat(100.0),
    load_exponent: 3.0,
    initial_mm2: 0.0,
    failure_mm2: 50.0,
    flakes: [FlakeSize { size_um: 200, share: 1.0 }],
  }
}
