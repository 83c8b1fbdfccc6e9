// A gearbox's whole state, and the only ways in which it can change.

import random { Rng }
import ./circuit { Circuit, is_outlet }
import ./curve { is_amount, value_at }
import ./debris {
  Debris, Holder, Particle, catch_um, catch_um2, changes_only, holds_flake, keeps_particles,
  shed_um2,
}
import ./design { Design, Leg }
import ./drift { Current, Drift, Oil, adds_wait, currents, keeps_sludge }
import ./problem { insist }
import ./times { records_times }
import ./traps { Traps, keeps_fittings }
import ./travel { is_one_move, journey_goes_on, most_passages, one_second, went_with_flow }
import ./wear { Surface, has_shed_wear, is_listed, keeps_damage, keeps_parts }

pub type Machine {
  oil: Oil,
  pub readonly circuit: Circuit,
  pub readonly surfaces: List<Surface>,
  pub readonly traps: Traps,
  pub readonly debris: Debris,
  drift: Drift,
  pub readonly max_particles: Int,
  rng: Rng,
  pub readonly seconds: Int = 0,
}
  // **No particle is lost.**
  claim every method { keeps_particles(old @debris.particles, @debris.particles) }
  // **No repair.**
  claim every method { keeps_damage(old @surfaces, @surfaces) }
  // The design stays as it was given, but for its flows.
  claim every method { keeps_design(old self, self) }
  claim every method except [set_flows] { identical(@circuit, old @circuit) }
  // **One source.** It's a part of the design that lists the particle's size, and a magnetic one if
  // the particle is on a plug.
  claim every particle in @debris.particles {
    particle.source < @surfaces.size
      and is_listed(@surfaces[particle.source].part.flakes, particle.size_um)
      and (particle.state is not :caught(:plug(_)) or @surfaces[particle.source].part.is_magnetic)
  }
  claim @debris.whereabouts.size == @surfaces.size
  // **No false or missed warning.** The total that a plug goes by is that of the particles on it.
  claim every at, fitted in @traps.plugs { fitted.catch_um == catch_um(@debris.particles, at) }
  // **No false or missed warning.** It goes by a flake that spans its gap just when one is on it.
  claim every at, fitted in @traps.plugs {
    (fitted.largest_um >= fitted.plug.gap_um)
      == holds_flake(@debris.particles, at, fitted.plug.gap_um)
  }
  // **A true catch.** The load that a filter goes by is that of the particles in it.
  claim every at, fitted in @traps.filters { fitted.catch_um2 == catch_um2(@debris.particles, at) }
  // **What wears away is shed.** What a part counts as shed is just its particles.
  claim every at, surface in @surfaces { surface.shed_um2() == shed_um2(@debris.particles, at) }
  // A particle waits for one move at a time, and there's no wait for one that's yet to be shed.
  claim every id: Size {
    @drift.waits(id) <= if id < @debris.particles.size { 1 } else { 0 }
  }

pub spec fn keeps_design(before: Machine, after: Machine) -> Bool {
  identical(after.oil, before.oil)
    and identical(after.circuit.zones, before.circuit.zones)
    and after.max_particles == before.max_particles
    and keeps_parts(before.surfaces, after.surfaces)
    and keeps_fittings(before.traps, after.traps)
}

// No time has passed, no part has changed, and the sludge and the draws to come are as they were.
pub spec fn stands_still(before: Machine, after: Machine) -> Bool {
  keeps_design(before, after)
    and after.seconds == before.seconds
    and identical(after.surfaces, before.surfaces)
    and identical(after.rng, before.rng)
    and keeps_sludge(before.drift, after.drift)
}

// Every particle that was waiting to move still is, with as much of its wait left.
pub spec fn keeps_waits(before: Machine, after: Machine) -> Bool {
  identical(after.drift, before.drift)
}

// Nothing has changed but this part's surface.
pub spec fn changes_only_part(before: Machine, after: Machine, part: Int) -> Bool {
  keeps_design(before, after)
    and keeps_waits(before, after)
    and after.seconds == before.seconds
    and identical(after.circuit, before.circuit)
    and identical(after.traps, before.traps)
    and identical(after.debris, before.debris)
    and identical(after.rng, before.rng)
    and every at, was in before.surfaces { at == part or identical(after.surfaces[at], was) }
}

// Whether it has just this design, with no particles, no warnings and only the initial damage.
pub spec fn Machine.is_new(self, design: Design) -> Bool {
  identical(@oil, design.oil)
    and identical(@circuit.zones, design.zones)
    and identical(@circuit.passages, design.passages)
    and identical(@surfaces.map(surface => surface.part), design.parts)
    and identical(@traps.plugs.map(fitted => fitted.plug), design.plugs)
    and identical(@traps.filters.map(fitted => fitted.filter), design.filters)
    and @max_particles == design.max_particles
    and @seconds == 0
    and @debris.particles.is_empty()
    and @traps.plugs.all(fitted => fitted.warning_times.is_empty())
    and @surfaces.all(surface => surface.damage_mm2 == surface.part.initial_mm2)
}

pub fn Machine.new(design: Design, seed: u64) -> Machine {
  circuit = Circuit.new(design.zones, design.passages)
  design.check()

  Machine {
    oil: design.oil,
    circuit,
    surfaces: design.parts.map(part => Surface.new(part)),
    traps: Traps.new(design.plugs, design.filters),
    debris: Debris.new(design.parts.size),
    drift: Drift.new(design.zones.size),
    max_particles: design.max_particles,
    rng: random.new(seed),
  }
}

pub fn Machine.change_oil(edit self) {
  @debris.drain_oil()
  @drift.forget_floating()
}

pub fn Machine.set_flows(edit self, flows_l_min: [F64]) {
  @circuit = @circuit.with_flows(flows_l_min)
}

pub fn Machine.empty(edit self, holder: Holder) {
  @debris.discard_catch(holder)
  @traps.empty(holder)
}

pub fn Machine.start_pit(edit self, part: Int, area_mm2: F64) {
  insist(0 <= part < @surfaces.size, :no_such_part, part)
  insist(is_amount(area_mm2), :part_pit_area, part)
  insist(area_mm2 >= @surfaces[part].damage_mm2, :pit_below_damage, part)
  @surfaces[part].raise_damage_to(area_mm2, @seconds)
}

// Whether it has no room for another particle, or for another second.
pub spec fn Machine.is_at_limit(self) -> Bool {
  @debris.particles.size >= @max_particles or @seconds == Int.max_value()
}

// How often a leg looks for stillness, since looking in every second would slow the flying. A still
// second is the same whether it's flown or skipped, so this changes no result.
const seconds_per_look = 64

pub fn Machine.fly_leg(edit self, leg: Leg) {
  claim went_with_flow(old self, @debris.particles, most_passages(leg.seconds, leg.pump))
  claim records_times(old self, self, old @seconds + 1, @seconds)
  claim old @seconds <= @seconds
  claim if succeeds { @seconds == old @seconds + max(leg.seconds, 0) }
  claim if fails { @is_at_limit() }

  zone_currents = currents(@circuit, @oil, leg.pump, leg.oil_celsius)
  duties = @surfaces.map(surface => surface.part.duty(leg.torque, leg.speed))

  for done in 0..leg.seconds {
    // The seconds so far make one journey, which this second extends.
    invariant went_with_flow(old self, @debris.particles, most_passages(done, leg.pump))

    proof journey_goes_on(
      old self,
      self,
      most_passages(done, leg.pump),
      most_passages(1, leg.pump),
      most_passages(leg.seconds, leg.pump),
    )
    if done % seconds_per_look == 0 and @is_still(zone_currents, duties) {
      @advance_clock(leg.seconds - done)
      return
    }

    @fly_second(leg, zone_currents, duties)
  }
}

// Whether the rest of the leg would change nothing but the clock.
fn Machine.is_still(self, zone_currents: [Current], duties: [F64]) -> Bool {
  @drift.is_still(zone_currents) and every at, surface in @surfaces { surface.is_still(duties[at]) }
}

// Still seconds cost nothing, so a caller can really reach the end of the clock.
fn Machine.advance_clock(edit self, seconds: Int) {
  room = Int.max_value() - @seconds
  @seconds += min(seconds, room)
  insist(seconds <= room, :clock_limit)
}

inline fn Machine.fly_second(edit self, leg: Leg, zone_currents: [Current], duties: [F64]) {
  claim went_with_flow(old self, @debris.particles, most_passages(1, leg.pump))
  claim records_times(old self, self, old @seconds + 1, @seconds)
  claim @seconds == old @seconds + if succeeds { 1 } else { 0 }
  claim if fails { @is_at_limit() }

  // **What wears away is shed.**
  claim if succeeds {
    every at, was in old @surfaces { has_shed_wear(was, @surfaces[at]) }
  }

  first_new = @debris.particles.size
  @shed_loose_flakes()
  @advance_clock(1)
  @dent_neighbors(first_new, leg)  // After the tick, so that a failure gets this second's time.
  spec unmoved = self
  @move_due_particles(leg, zone_currents)
  proof one_second(old self, unmoved, @debris.particles, leg.pump)
  for at, edit surface in @surfaces { surface.wear(duties[at], @seconds) }
}

inline fn Machine.move_due_particles(edit self, leg: Leg, zone_currents: [Current]) {
  claim records_times(old self, self, @seconds, @seconds)

  // **Only with the flow.** In one second, each particle goes along one flowing passage at most.
  claim @debris.particles.size == old @debris.particles.size
  claim every id, was in old @debris.particles {
    is_one_move(old self, was.state, @debris.particles[id].state, leg.pump)
  }

  due = @drift.pass_second(zone_currents)
  for at, id in due {
    // No particle is due twice, so one whose turn is still to come hasn't moved.
    invariant every later: Size {
      @drift.waits(later) + due[at..].count_of(later)
        <= if later < @debris.particles.size { 1 } else { 0 }
    }

    invariant every each, was in old @debris.particles {
      if due[at..].count_of(each) > 0 { @debris.particles[each] == was }
    }

    @move(id, leg, zone_currents)
  }
}

fn Machine.shed_loose_flakes(edit self) {
  claim every id, was in old @debris.particles { @debris.particles.get(id) == was }
  claim every id in old @debris.particles.size..@debris.particles.size {
    particle = @debris.particles[id]
    particle.state is :suspended(zone) and zone == @surfaces[particle.source].part.zone
  }

  claim records_times(old self, self, @seconds, @seconds)
  claim if fails { @debris.particles.size >= @max_particles }
  claim if succeeds {
    every at, was in old @surfaces { has_shed_wear(was, @surfaces[at]) }
  }

  for source in 0..@surfaces.size {
    while @surfaces[source].has_loose_flake() {
      insist(@debris.particles.size < @max_particles, :too_many_particles)
      size_um = @surfaces[source].take_flake()
      id = @debris.shed(source, size_um, @surfaces[source].part.zone)
      @start_wait(id)
    }
  }
}

fn Machine.move(edit self, id: Size, leg: Leg, zone_currents: [Current]) {
  proved require id < @debris.particles.size and @drift.waits(id) == 0

  claim changes_only(old @debris.particles, @debris.particles, id)
  claim is_one_move(
    old self,
    old @debris.particles[id].state,
    @debris.particles[id].state,
    leg.pump,
  )
  claim adds_wait(old @drift, @drift, id)
  claim records_times(old self, self, @seconds, @seconds)

  if @debris.particles[id].state is :suspended(zone) {
    if leg.pump > 0.0 and @rng.chance(zone_currents[zone].chance_to_carry(@sinking_speed(id))) {
      @carry_off(id, zone, leg)
    } else {
      @debris.settle(id)
    }
  } else {
    @debris.lift(id)
  }

  @start_wait(id)
}

fn Machine.carry_off(edit self, id: Size, zone: Size, leg: Leg) {
  proved require id < @debris.particles.size and @debris.particles[id].state == :suspended(zone)
  proved require leg.pump > 0.0

  // **Only with the flow.** Whatever catches it is in a passage by which oil leaves the zone.
  claim if @debris.particles[id].state is :caught(holder) {
    is_outlet(@circuit.passages, @traps.passage_of(holder), zone)
  }

  claim changes_only(old @debris.particles, @debris.particles, id)
  claim is_one_move(old self, :suspended(zone), @debris.particles[id].state, leg.pump)
  claim records_times(old self, self, @seconds, @seconds)

  particle = @debris.particles[id]
  outlet = @circuit.pick_outlet(zone, edit @rng)
  passage = @circuit.passages[outlet]
  is_magnetic = @surfaces[particle.source].part.is_magnetic

  if @traps.pick_holder(outlet, particle.size_um, is_magnetic, edit @rng) is some(holder) {
    @debris.trap(id, holder, passage, leg.pump)
    @traps.hold(holder, particle.size_um, @seconds)
  } else {
    @debris.carry(id, passage, leg.pump)
    @dent_parts(particle, passage.to, leg)
  }
}

// The particles from `first_new` on have just been shed into their own parts' zones.
fn Machine.dent_neighbors(edit self, first_new: Size, leg: Leg) {
  claim records_times(old self, self, @seconds, @seconds)

  for id in first_new..@debris.particles.size {
    particle = @debris.particles[id]
    @dent_parts(particle, @surfaces[particle.source].part.zone, leg)
  }
}

// The particle has just entered the zone. What a part's own flakes do to it is left to its wear
// curve.
fn Machine.dent_parts(edit self, particle: Particle, zone: Int, leg: Leg) {
  claim records_times(old self, self, @seconds, @seconds)

  if leg.torque == 0.0 or leg.speed == 0.0 { return }

  for at, edit surface in @surfaces {
    if surface.part.zone != zone or at == particle.source { continue }
    chance = value_at(surface.part.dent_chance, F64(particle.size_um))
    if @rng.chance(chance) { surface.dent(particle.size_um, @seconds) }
  }
}

fn Machine.start_wait(edit self, id: Size) {
  proved require id < @debris.particles.size and @drift.waits(id) == 0

  claim adds_wait(old @drift, @drift, id)

  particle = @debris.particles[id]
  match particle.state {
    :suspended(zone) => @drift.float(id, zone, @sinking_speed(id), edit @rng)
    :settled(zone) => {
      lift_chance = value_at(@circuit.zones[zone].lift, F64(particle.size_um))
      @drift.rest(id, zone, lift_chance, edit @rng)
    }
    :caught(_) | :drained => {}
  }
}

fn Machine.sinking_speed(self, id: Size) -> F64 {
  particle = @debris.particles[id]
  @oil.sinking_speed(particle.size_um, @surfaces[particle.source].part.density_kg_m3)
}
