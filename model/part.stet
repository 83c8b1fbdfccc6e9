// A gear or a bearing, as the caller describes it.

import ./curve { Point, is_amount, is_chance, is_curve, is_positive }
import ./problem { insist }

// A gear holds how many other gears it meshes with, and a bearing how many rollers it has.
pub type Kind = gear(Int) | bearing(Int)

// One size of flake that a part sheds. The worn area is divided in proportion to the shares, and
// rows of the same size act as one, with their shares added.
pub data FlakeSize { size_um: Int, share: F64 }

pub data Part {
  kind: Kind,
  // The zone whose oil washes it.
  zone: Int,
  density_kg_m3: F64,
  // A plug can't catch the flakes of a part that isn't, such as a bronze cage.
  is_magnetic: Bool,
  // At rated speed.
  rpm: F64,
  // x is the damage in mm², and y its growth in mm² per million load cycles at rated torque.
  wear: List<Point>,
  // Growth goes as the torque to this power.
  load_exponent: F64,
  // The damage at the start, which sheds nothing itself.
  initial_mm2: F64,
  // The damage at which the part counts as failed.
  failure_mm2: F64,
  flakes: List<FlakeSize>,
  // x is the size in µm of another part's particle, and y its chance of denting this one each time
  // that it's carried into the zone or shed there, while the gearbox is turning under load.
  dent_chance: List<Point>,
  // A dent's damage, as a multiple of the particle's area.
  dent_factor: F64,
}

const max_load_exponent = 20.0

pub fn Part.check(self, index: Int) {
  insist(is_positive(@kind.cycles_per_turn()), :part_kind, index)
  insist(is_amount(@rpm), :part_rpm, index)
  insist(is_curve(@wear, is_amount), :part_wear, index)
  insist(0.0 < @load_exponent <= max_load_exponent, :part_load_exponent, index)
  insist(is_amount(@initial_mm2) and is_positive(@failure_mm2), :part_damage, index)
  insist(not @flakes.is_empty() and @flakes.all(flake => flake.is_valid()), :part_flakes, index)
  insist(is_curve(@dent_chance, is_chance) and is_amount(@dent_factor), :part_dents, index)
}

pub spec fn is_listed(flakes: [FlakeSize], size_um: Int) -> Bool {
  flakes.any(flake => flake.size_um == size_um)
}

fn FlakeSize.is_valid(self) -> Bool { 1 <= @size_um <= 1_000_000_000 and is_positive(@share) }

// A tooth is loaded once by each mesh. A bearing's cage turns at about half the shaft's speed, so
// half of the rollers pass a spot on its race in each turn.
fn Kind.cycles_per_turn(self) -> F64 {
  match self {
    :gear(meshes) => F64(meshes)
    :bearing(rollers) => F64(rollers) / 2.0
  }
}

// Returns one second's wear, as millions of load cycles at rated torque. The torque and the speed
// are fractions of their rated values.
pub fn Part.duty(self, torque: F64, speed: F64) -> F64 {
  cycles = @rpm * speed / 60.0 * @kind.cycles_per_turn()
  cycles / 1.0e6 * torque.pow(@load_exponent)
}
