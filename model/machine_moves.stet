// How a particle moves when its wait is over: it settles, is lifted or is carried off.

part of machine

inline fn Machine.move_due_particles(edit self, leg: Leg, zone_currents: [Current]) {
  claim records_times(old self, self, @seconds, @seconds)

  // **Only with the flow.** In one second, each particle goes along one flowing passage at most.
  claim @debris.particles.size == old @debris.particles.size
  claim every id, was in old @debris.particles {
    is_one_move(old self, was.state, @debris.particles[id].state, leg.pump)
  }

  due = @drift.pass_second(zone_currents)
  for at, id in due {
    // No particle is due twice, so one whose turn is still to come hasn't moved.
    invariant every later: Size {
      @drift.waits(later) + due[at..].count_of(later)
        <= if later < @debris.particles.size { 1 } else { 0 }
    }

    invariant every each, was in old @debris.particles {
      if due[at..].count_of(each) > 0 { @debris.particles[each] == was }
    }

    @move(id, leg, zone_currents)
  }
}

fn Machine.move(edit self, id: Size, leg: Leg, zone_currents: [Current]) {
  proved require id < @debris.particles.size and @drift.waits(id) == 0

  claim changes_only(old @debris.particles, @debris.particles, id)
  claim is_one_move(
    old self,
    old @debris.particles[id].state,
    @debris.particles[id].state,
    leg.pump,
  )
  claim adds_wait(old @drift, @drift, id)
  claim records_times(old self, self, @seconds, @seconds)

  if @debris.particles[id].state is :suspended(zone) {
    if leg.pump > 0.0 and @rng.chance(zone_currents[zone].chance_to_carry(@sinking_speed(id))) {
      @carry_off(id, zone, leg)
    } else {
      @debris.settle(id)
    }
  } else {
    @debris.lift(id)
  }

  @start_wait(id)
}

fn Machine.carry_off(edit self, id: Size, zone: Size, leg: Leg) {
  proved require id < @debris.particles.size and @debris.particles[id].state == :suspended(zone)
  proved require leg.pump > 0.0

  // **Only with the flow.** Whatever catches it is in a passage by which oil leaves the zone.
  claim if @debris.particles[id].state is :caught(holder) {
    is_outlet(@circuit.passages, @traps.passage_of(holder), zone)
  }

  claim changes_only(old @debris.particles, @debris.particles, id)
  claim is_one_move(old self, :suspended(zone), @debris.particles[id].state, leg.pump)
  claim records_times(old self, self, @seconds, @seconds)

  particle = @debris.particles[id]
  outlet = @circuit.pick_outlet(zone, edit @rng)
  passage = @circuit.passages[outlet]
  is_magnetic = @surfaces[particle.source].part.is_magnetic

  if @traps.pick_holder(outlet, particle.size_um, is_magnetic, edit @rng) is some(holder) {
    @debris.trap(id, holder, passage, leg.pump)
    @traps.hold(holder, particle.size_um, @seconds)
  } else {
    @debris.carry(id, passage, leg.pump)
    @dent_parts(particle, passage.to, leg)
  }
}

fn Machine.start_wait(edit self, id: Size) {
  proved require id < @debris.particles.size and @drift.waits(id) == 0

  claim adds_wait(old @drift, @drift, id)

  particle = @debris.particles[id]
  match particle.state {
    :suspended(zone) => @drift.float(id, zone, @sinking_speed(id), edit @rng)
    :settled(zone) => {
      lift_chance = value_at(@circuit.zones[zone].lift, F64(particle.size_um))
      @drift.rest(id, zone, lift_chance, edit @rng)
    }
    :caught(_) | :drained => {}
  }
}

fn Machine.sinking_speed(self, id: Size) -> F64 {
  particle = @debris.particles[id]
  @oil.sinking_speed(particle.size_um, @surfaces[particle.source].part.density_kg_m3)
}
