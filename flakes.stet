// Wears a simulated gearbox, and carries the particles through its oil passages, to show which
// damage reaches a magnetic plug and which hides in the filter.

import random { Rng }
import ./model/circuit { Circuit, is_outlet }
import ./model/curve { value_at }
import ./model/debris { Debris, Holder, Particle, catch_um, keeps_particles, stays_within }
import ./model/design { Design, Leg }
import ./model/drift { Current, Drift, Oil, currents }
import ./model/problem { Problem, insist }
import ./model/report { Report, filter_reports, part_reports, plug_reports }
import ./model/traps { Traps }
import ./model/wear { Surface }

pub type Gearbox {
  oil: Oil,
  circuit: Circuit,
  surfaces: List<Surface>,
  traps: Traps,
  debris: Debris,
  drift: Drift,
  max_particles: Int,
  rng: Rng,
  seconds: Int = 0,
}
  // **No particle is lost.**
  claim every method { keeps_particles(old @debris.particles, @debris.particles) }
  // **No repair.**
  claim every method {
    @surfaces.size == old @surfaces.size
      and every at, was in old @surfaces { @surfaces[at].damage_mm2 >= was.damage_mm2 }
  }
  // **No false or missed warning.** The total that a plug goes by is that of the particles on it.
  claim every at, fitted in @traps.plugs { fitted.catch_um == catch_um(@debris.particles, at) }

// Makes a gearbox with clean oil, from a copy of the design. The seed decides every chance event.
export fn Gearbox.new(design: Design, seed: u64) -> Gearbox fails Problem {
  circuit = Circuit.new(design.zones, design.passages)
  design.check()

  Gearbox {
    oil: design.oil,
    circuit,
    surfaces: design.parts.map(part => Surface.new(part)),
    traps: Traps.new(design.plugs, design.filters),
    debris: Debris.new(),
    drift: Drift.new(design.zones.size),
    max_particles: design.max_particles,
    rng: random.new(seed),
  }
}

// Flies the legs in order. If any of them is invalid, none is flown. A `too_many_particles` stops
// the clock partway, for good, and the results up to then can still be read.
export fn Gearbox.fly(edit self, legs: [Leg]) fails Problem {
  // **Only with the flow.** No particle gets out of a group of zones that no oil flows out of.
  claim every group: List<Int> {
    if every leg in legs { (old @circuit).is_sealed(group, leg.pump) } {
      stays_within(old @debris.particles, @debris.particles, group)
    }
  }

  for index, leg in legs { leg.check(index) }
  for leg in legs { @fly_leg(leg) }
}

// Drains the suspended particles with the old oil. Settled and caught ones stay where they are.
export fn Gearbox.change_oil(edit self) {
  // **No repair.**
  claim identical(@surfaces, old @surfaces) and identical(@traps, old @traps)

  @debris.drain_oil()
  @drift.forget_floating()
}

// Wipes a plug, which ends its warning. What was on it counts as drained.
export fn Gearbox.clean_plug(edit self, plug: Int) fails Problem {
  insist(0 <= plug < @traps.plugs.size, :no_such_plug, plug)
  @empty(:plug(plug))
}

// Fits a new filter, with its bypass closed. What was in the old one counts as drained.
export fn Gearbox.replace_filter(edit self, filter: Int) fails Problem {
  insist(0 <= filter < @traps.filters.size, :no_such_filter, filter)
  @empty(:filter(filter))
}

// Gives every passage a new flow_l_min, as when a jet blocks and its oil goes another way. If the
// flows are refused, the old ones stay.
export fn Gearbox.set_flows(edit self, flows_l_min: [F64]) fails Problem {
  @circuit = @circuit.with_flows(flows_l_min)
}

// The results so far. The report is the caller's, and later flying doesn't change it.
export fn Gearbox.report(self) -> Report {
  // **No false or missed warning.**
  claim result.plugs.size == @traps.plugs.size
  claim every at, fitted in @traps.plugs {
    result.plugs[at].is_warning
      == (catch_um(@particles(), at) * fitted.plug.reach_percent >= fitted.plug.gap_um * 100)
  }

  Report {
    seconds: @seconds,
    parts: part_reports(@surfaces, @debris.particles),
    plugs: plug_reports(@traps, @debris.particles),
    filters: filter_reports(@traps, @debris.particles),
  }
}

// Every particle, in the order that they were shed.
export fn Gearbox.particles(self) -> [Particle] { @debris.particles }

fn Gearbox.empty(edit self, holder: Holder) {
  @debris.discard_catch(holder)
  @traps.empty(holder)
}

spec fn follows_flow(before: [Particle], after: [Particle], circuit: Circuit, pump: F64) -> Bool {
  every group: List<Int> {
    if circuit.is_sealed(group, pump) { stays_within(before, after, group) }
  }
}

fn Gearbox.fly_leg(edit self, leg: Leg) {
  claim follows_flow(old @debris.particles, @debris.particles, @circuit, leg.pump)

  zone_currents = currents(@circuit, @oil, leg.pump, leg.oil_celsius)
  duties = @surfaces.map(surface => surface.part.duty(leg.torque, leg.speed))

  for _ in 0..leg.seconds {
    @shed_loose_flakes()
    @seconds += 1
    for id in @drift.pass_second(zone_currents) { @move(id, leg, zone_currents) }
    for at, edit surface in @surfaces { surface.wear(duties[at], @seconds) }
  }
}

fn Gearbox.shed_loose_flakes(edit self) {
  claim every id, was in old @debris.particles { @debris.particles.get(id) == was }

  for source in 0..@surfaces.size {
    while @surfaces[source].has_loose_flake() {
      insist(@debris.particles.size < @max_particles, :too_many_particles)
      size_um = @surfaces[source].take_flake()
      id = @debris.shed(source, size_um, @surfaces[source].part.zone)
      @start_wait(id)
    }
  }
}

fn Gearbox.move(edit self, id: Size, leg: Leg, zone_currents: [Current]) {
  claim follows_flow(old @debris.particles, @debris.particles, @circuit, leg.pump)

  if @debris.particles[id].state is :suspended(zone) {
    if leg.pump > 0.0 and @rng.chance(zone_currents[zone].chance_to_carry(@sinking_speed(id))) {
      @carry_off(id, zone, leg)
    } else {
      @debris.settle(id)
    }
  } else {
    @debris.lift(id)
  }

  @start_wait(id)
}

fn Gearbox.carry_off(edit self, id: Size, zone: Size, leg: Leg) {
  proved require id < @debris.particles.size and @debris.particles[id].state == :suspended(zone)
  proved require leg.pump > 0.0

  // **Only with the flow.** Whatever catches it is in a passage by which oil leaves the zone.
  claim if @debris.particles[id].state is :caught(holder) {
    is_outlet(@circuit.passages, @traps.passage_of(holder), zone)
  }

  particle = @debris.particles[id]
  outlet = @circuit.pick_outlet(zone, edit @rng)
  passage = @circuit.passages[outlet]
  is_magnetic = @surfaces[particle.source].part.is_magnetic

  if @traps.pick_holder(outlet, particle.size_um, is_magnetic, edit @rng) is some(holder) {
    @debris.trap(id, holder, passage, leg.pump)
    @traps.hold(holder, particle.size_um, @seconds)
  } else {
    @debris.carry(id, passage, leg.pump)
    if leg.torque > 0.0 and leg.speed > 0.0 { @dent_parts(particle, passage.to) }
  }
}

// What a part's own flakes do to it is left to its wear curve.
fn Gearbox.dent_parts(edit self, particle: Particle, zone: Int) {
  for at, edit surface in @surfaces {
    if surface.part.zone != zone or at == particle.source { continue }
    chance = value_at(surface.part.dent_chance, F64(particle.size_um))
    if @rng.chance(chance) { surface.dent(particle.size_um, @seconds) }
  }
}

fn Gearbox.start_wait(edit self, id: Size) {
  particle = @debris.particles[id]
  match particle.state {
    :suspended(zone) => @drift.float(id, zone, @sinking_speed(id), edit @rng)
    :settled(zone) => {
      lift_chance = value_at(@circuit.zones[zone].lift, F64(particle.size_um))
      @drift.rest(id, zone, lift_chance, edit @rng)
    }
    :caught(_) | :drained => {}
  }
}

fn Gearbox.sinking_speed(self, id: Size) -> F64 {
  particle = @debris.particles[id]
  @oil.sinking_speed(particle.size_um, @surfaces[particle.source].part.density_kg_m3)
}
