// A gearbox's whole state, and the only ways in which it can change. This file has the state and
// the calls that take no time. To see what flying does, start at machine_second.stet.

part machine_claims, machine_clock, machine_moves, machine_second

import random { Rng }
import ./circuit { Circuit, is_outlet }
import ./curve { is_amount, value_at }
import ./debris {
  Debris, Holder, Particle, catch_um, catch_um2, changes_only, holds_flake, keeps_particles,
  shed_um2,
}
import ./design { Design, Leg }
import ./drift { Current, Drift, Oil, adds_wait, currents, keeps_sludge }
import ./part { is_listed }
import ./problem { insist }
import ./surface { Surface, has_shed_wear, keeps_damage, keeps_parts }
import ./times { records_times }
import ./traps { Traps, keeps_fittings }
import ./travel { is_one_move, journey_goes_on, most_passages, one_second, went_with_flow }

pub type Machine {
  oil: Oil,
  pub readonly circuit: Circuit,
  pub readonly surfaces: List<Surface>,
  pub readonly traps: Traps,
  pub readonly debris: Debris,
  drift: Drift,
  pub readonly max_particles: Int,
  rng: Rng,
  pub readonly seconds: Int = 0,
}
  // **No particle is lost.**
  claim every method { keeps_particles(old @debris.particles, @debris.particles) }
  // **No repair.**
  claim every method { keeps_damage(old @surfaces, @surfaces) }
  // The design stays as it was given, but for its flows.
  claim every method { keeps_design(old self, self) }
  claim every method except [set_flows] { identical(@circuit, old @circuit) }
  // **One source.** It's a part of the design that lists the particle's size, and a magnetic one if
  // the particle is on a plug.
  claim every particle in @debris.particles {
    particle.source < @surfaces.size
      and is_listed(@surfaces[particle.source].part.flakes, particle.size_um)
      and (particle.state is not :caught(:plug(_)) or @surfaces[particle.source].part.is_magnetic)
  }
  claim @debris.whereabouts.size == @surfaces.size
  // **No false or missed warning.** The total that a plug goes by is that of the particles on it.
  claim every at, fitted in @traps.plugs { fitted.catch_um == catch_um(@debris.particles, at) }
  // **No false or missed warning.** It goes by a flake that spans its gap just when one is on it.
  claim every at, fitted in @traps.plugs {
    (fitted.largest_um >= fitted.plug.gap_um)
      == holds_flake(@debris.particles, at, fitted.plug.gap_um)
  }
  // **A true catch.** The load that a filter goes by is that of the particles in it.
  claim every at, fitted in @traps.filters { fitted.catch_um2 == catch_um2(@debris.particles, at) }
  // **What wears away is shed.** What a part counts as shed is just its particles.
  claim every at, surface in @surfaces { surface.shed_um2() == shed_um2(@debris.particles, at) }
  // A particle waits for one move at a time, and there's no wait for one that's yet to be shed.
  claim every id: Size {
    @drift.waits(id) <= if id < @debris.particles.size { 1 } else { 0 }
  }

pub fn Machine.new(design: Design, seed: u64) -> Machine {
  circuit = Circuit.new(design.zones, design.passages)
  design.check()

  Machine {
    oil: design.oil,
    circuit,
    surfaces: design.parts.map(part => Surface.new(part)),
    traps: Traps.new(design.plugs, design.filters),
    debris: Debris.new(design.parts.size),
    drift: Drift.new(design.zones.size),
    max_particles: design.max_particles,
    rng: random.new(seed),
  }
}

pub fn Machine.change_oil(edit self) {
  @debris.drain_oil()
  @drift.forget_floating()
}

pub fn Machine.set_flows(edit self, flows_l_min: [F64]) {
  @circuit = @circuit.with_flows(flows_l_min)
}

pub fn Machine.empty(edit self, holder: Holder) {
  @debris.discard_catch(holder)
  @traps.empty(holder)
}

pub fn Machine.start_pit(edit self, part: Int, area_mm2: F64) {
  insist(0 <= part < @surfaces.size, :no_such_part, part)
  insist(is_amount(area_mm2), :part_pit_area, part)
  insist(area_mm2 >= @surfaces[part].damage_mm2, :pit_below_damage, part)
  @surfaces[part].raise_damage_to(area_mm2, @seconds)
}
