// What the caller supplies: a gearbox's design, and the legs that it flies.

import ./circuit { Passage, Zone }
import ./curve { is_amount, is_signed, largest }
import ./drift { Oil }
import ./part { Part }
import ./problem { insist }
import ./traps { Filter, Plug }

// Items name each other by their positions in these lists, from 0, and so do the results.
pub data Design {
  oil: Oil,
  zones: List<Zone>,
  passages: List<Passage>,
  parts: List<Part>,
  plugs: List<Plug>,
  filters: List<Filter>,
  // Every particle is remembered, so this keeps a runaway wear curve from filling the memory.
  max_particles: Int,
}

// Checks all but the zones and the passages, which a Circuit checks as it's made.
pub fn Design.check(self) {
  @oil.check()
  for index, part in @parts {
    part.check(index)
    insist(0 <= part.zone < @zones.size, :part_zone, index)
    insist(@oil.density_kg_m3 <= part.density_kg_m3 <= largest, :part_density, index)
  }

  for index, plug in @plugs { plug.check(index, @passages.size) }
  for index, filter in @filters { filter.check(index, @passages.size) }
  insist(@max_particles >= 1, :max_particles)
}

// A stretch of steady running, such as a hover or a night on the ground. The torque, the speed and
// the pump's delivery are fractions of their rated values.
pub data Leg { seconds: Int, torque: F64, speed: F64, pump: F64, oil_celsius: F64 }

pub spec fn Leg.is_valid(self) -> Bool {
  @seconds >= 0
    and 0.0 <= @torque <= 1.0e9
    and 0.0 <= @speed <= 1.0e9
    and 0.0 <= @pump <= 1.0e9
    and -1.0e9 <= @oil_celsius <= 1.0e9
}

pub fn Leg.check(self, index: Int) {
  claim succeeds == @is_valid()

  insist(@seconds >= 0, :leg_seconds, index)
  insist(is_amount(@torque) and is_amount(@speed) and is_amount(@pump), :leg_fractions, index)
  insist(is_signed(@oil_celsius), :leg_temperature, index)
}
