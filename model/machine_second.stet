// What one second does, in order: loose flakes come off and dent their neighbors, the particles
// that are due move, and the parts wear.

part of machine

inline fn Machine.fly_second(edit self, leg: Leg, zone_currents: [Current], duties: [F64]) {
  claim went_with_flow(old self, @debris.particles, most_passages(1, leg.pump))
  claim records_times(old self, self, old @seconds + 1, @seconds)
  claim @seconds == old @seconds + if succeeds { 1 } else { 0 }
  claim if fails { @is_at_limit() }

  // **What wears away is shed.**
  claim if succeeds {
    every at, was in old @surfaces { has_shed_wear(was, @surfaces[at]) }
  }

  first_new = @debris.particles.size
  @shed_loose_flakes()
  @advance_clock(1)
  @dent_neighbors(first_new, leg)  // After the tick, so that a failure gets this second's time.
  spec unmoved = self
  @move_due_particles(leg, zone_currents)
  proof one_second(old self, unmoved, @debris.particles, leg.pump)
  for at, edit surface in @surfaces { surface.wear(duties[at], @seconds) }
}

fn Machine.shed_loose_flakes(edit self) {
  claim every id, was in old @debris.particles { @debris.particles.get(id) == was }
  claim every id in old @debris.particles.size..@debris.particles.size {
    particle = @debris.particles[id]
    particle.state is :suspended(zone) and zone == @surfaces[particle.source].part.zone
  }

  claim records_times(old self, self, @seconds, @seconds)
  claim if fails { @debris.particles.size >= @max_particles }
  claim if succeeds {
    every at, was in old @surfaces { has_shed_wear(was, @surfaces[at]) }
  }

  for source in 0..@surfaces.size {
    while @surfaces[source].has_loose_flake() {
      insist(@debris.particles.size < @max_particles, :too_many_particles)
      size_um = @surfaces[source].take_flake()
      id = @debris.shed(source, size_um, @surfaces[source].part.zone)
      @start_wait(id)
    }
  }
}

// The particles from `first_new` on have just been shed into their own parts' zones.
fn Machine.dent_neighbors(edit self, first_new: Size, leg: Leg) {
  claim records_times(old self, self, @seconds, @seconds)

  for id in first_new..@debris.particles.size {
    particle = @debris.particles[id]
    @dent_parts(particle, @surfaces[particle.source].part.zone, leg)
  }
}

// The particle has just entered the zone. What a part's own flakes do to it is left to its wear
// curve.
fn Machine.dent_parts(edit self, particle: Particle, zone: Int, leg: Leg) {
  claim records_times(old self, self, @seconds, @seconds)

  if leg.torque == 0.0 or leg.speed == 0.0 { return }

  for at, edit surface in @surfaces {
    if surface.part.zone != zone or at == particle.source { continue }
    chance = value_at(surface.part.dent_chance, F64(particle.size_um))
    if @rng.chance(chance) { surface.dent(particle.size_um, @seconds) }
  }
}
