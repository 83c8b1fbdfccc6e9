// What a call leaves alone, and the states that a machine can be in, in words for the claims.

part of machine

pub spec fn keeps_design(before: Machine, after: Machine) -> Bool {
  identical(after.oil, before.oil)
    and identical(after.circuit.zones, before.circuit.zones)
    and after.max_particles == before.max_particles
    and keeps_parts(before.surfaces, after.surfaces)
    and keeps_fittings(before.traps, after.traps)
}

// No time has passed, no part has changed, and the sludge and the draws to come are as they were.
pub spec fn takes_no_time(before: Machine, after: Machine) -> Bool {
  keeps_design(before, after)
    and after.seconds == before.seconds
    and identical(after.surfaces, before.surfaces)
    and identical(after.rng, before.rng)
    and keeps_sludge(before.drift, after.drift)
}

// Every particle that was waiting to move still is, with as much of its wait left.
pub spec fn keeps_waits(before: Machine, after: Machine) -> Bool {
  identical(after.drift, before.drift)
}

// Nothing has changed but this part's surface.
pub spec fn changes_only_part(before: Machine, after: Machine, part: Int) -> Bool {
  keeps_design(before, after)
    and keeps_waits(before, after)
    and after.seconds == before.seconds
    and identical(after.circuit, before.circuit)
    and identical(after.traps, before.traps)
    and identical(after.debris, before.debris)
    and identical(after.rng, before.rng)
    and every at, was in before.surfaces { at == part or identical(after.surfaces[at], was) }
}

// Whether it has just this design, with no particles, no warnings and only the initial damage.
pub spec fn Machine.is_new(self, design: Design) -> Bool {
  identical(@oil, design.oil)
    and identical(@circuit.zones, design.zones)
    and identical(@circuit.passages, design.passages)
    and identical(@surfaces.map(surface => surface.part), design.parts)
    and identical(@traps.plugs.map(fitted => fitted.plug), design.plugs)
    and identical(@traps.filters.map(fitted => fitted.filter), design.filters)
    and @max_particles == design.max_particles
    and @seconds == 0
    and @debris.particles.is_empty()
    and @traps.plugs.all(fitted => fitted.warning_times.is_empty())
    and @surfaces.all(surface => surface.damage_mm2 == surface.part.initial_mm2)
}

// Whether it has no room for another particle, or for another second.
pub spec fn Machine.is_at_limit(self) -> Bool {
  @debris.particles.size >= @max_particles or @seconds == Int.max_value()
}
