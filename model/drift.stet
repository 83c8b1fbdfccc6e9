// Decides when each particle next moves.
//
// Moves are random events with known rates. A particle draws how much exposure it will wait for,
// and uses that up as the seconds pass, so the rates can change in the middle of its wait.

import math { pi }
import random { Rng }
import ./circuit { Circuit }
import ./curve { Point, is_curve, is_positive, value_at }
import ./problem { insist }

pub data Oil {
  density_kg_m3: F64,
  // x is the temperature in °C, and y the kinematic viscosity in cSt.
  viscosity: List<Point>,
}

pub fn Oil.check(self) {
  insist(is_positive(@density_kg_m3), :oil_density)
  insist(is_curve(@viscosity, is_positive), :oil_viscosity)
}

const gravity_m_s2 = 9.81
const thickness_per_diameter = 0.1

// Returns how fast a flake would sink at a viscosity of 1 cSt, in m/s. That's where its weight in
// the oil equals the Stokes drag on a disc that falls flat, 8 × viscosity × diameter × speed.
pub fn Oil.sinking_speed(self, size_um: Int, density_kg_m3: F64) -> F64 {
  diameter_m = F64(size_um) * 1.0e-6
  volume_m3 = pi / 4.0 * diameter_m.powi(3) * thickness_per_diameter
  weight_n = (density_kg_m3 - @density_kg_m3) * volume_m3 * gravity_m_s2
  viscosity_pa_s = 1.0e-6 * @density_kg_m3
  weight_n / (8.0 * viscosity_pa_s * diameter_m)
}

// What the oil in one zone is doing.
pub type Current { turnovers_per_second: F64, settling_per_speed: F64 }

// Returns each zone's current. `pump` is a fraction of the rated delivery.
pub fn currents(circuit: Circuit, oil: Oil, pump: F64, celsius: F64) -> List<Current> {
  viscosity_cst = value_at(oil.viscosity, celsius)
  List.filled_by(circuit.zones.size, at => {
    zone = circuit.zones[at]
    Current {
      turnovers_per_second: circuit.outflow_l_min(at) * pump / 60.0 / zone.volume_l,
      settling_per_speed: (zone.floor_cm2 * 1.0e-4) / (zone.volume_l * 1.0e-3) / viscosity_cst,
    }
  })
}

// How often a suspended particle either settles or is carried off, per second.
fn Current.move_rate(self, sinking_speed: F64) -> F64 {
  @turnovers_per_second + @settling_per_speed * sinking_speed
}

// The chance that a suspended particle's move takes it out of the zone, and not to the floor.
pub fn Current.chance_to_carry(self, sinking_speed: F64) -> F64 {
  @turnovers_per_second / @move_rate(sinking_speed)
}

type Floating { id: Size, zone: Size, sinking_speed: F64, exposure_left: F64 }
type Resting { id: Size, lifts_after_turnovers: F64 }

// A zone's sludge can be most of the particles, so it's kept in the order that it will lift, and
// costs nothing while it waits.
type Bed { turnovers: F64 = 0.0, resting: Heap<Resting> = Heap() }

// No wait starts at a count above this. A much larger one would round away a second's flow, and the
// particle would never lift.
const max_turnovers = 1.0e6

pub type Drift { floating: List<Floating>, beds: List<Bed> }

// How many waits a particle has. With two, it could move twice in a second.
pub spec fn Drift.waits(self, id: Int) -> Int {
  floats(@floating, id) + @beds.sum(bed => bed.waits(id))
}

spec fn floats(floating: [Floating], id: Int) -> Int {
  floating.count(particle => particle.id == id)
}

spec fn Bed.waits(self, id: Int) -> Int { @resting.items().count(particle => particle.id == id) }

// No other particle gains a wait, and this one gains one at most.
pub spec fn adds_wait(before: Drift, after: Drift, id: Int) -> Bool {
  every other: Size {
    after.waits(other) <= before.waits(other) + if other == id { 1 } else { 0 }
  }
}

pub spec fn keeps_sludge(before: Drift, after: Drift) -> Bool { identical(after.beds, before.beds) }

pub fn Drift.new(zone_count: Size) -> Drift {
  claim every id: Size { result.waits(id) == 0 }

  Drift { floating: [], beds: List.filled_by(zone_count, _ => Bed {}) }
}

// Starts a suspended particle's wait.
pub fn Drift.float(edit self, id: Size, zone: Size, sinking_speed: F64, edit rng: Rng) {
  claim adds_wait(old self, self, id)

  @floating.push(Floating { id, zone, sinking_speed, exposure_left: draw_exposure(edit rng) })
}

// Starts a settled particle's wait. `lift_chance` is for one turnover of the zone's oil.
pub fn Drift.rest(edit self, id: Size, zone: Size, lift_chance: F64, edit rng: Rng) {
  claim adds_wait(old self, self, id)

  if lift_chance == 0.0 { return }

  edit bed = @beds[zone]
  if bed.turnovers > max_turnovers { bed.restart_count() }

  wait = draw_exposure(edit rng) / -(-lift_chance).log1p()
  bed.resting.push(Resting { id, lifts_after_turnovers: bed.turnovers + wait }, lifts_sooner)
}

fn draw_exposure(edit rng: Rng) -> F64 { -(1.0 - rng.float()).ln() }

fn lifts_sooner(a: Resting, b: Resting) -> Bool {
  a.lifts_after_turnovers < b.lifts_after_turnovers
}

// Ends the waits of all the suspended particles, without moving them.
pub fn Drift.forget_floating(edit self) {
  claim every id: Size { @waits(id) <= (old self).waits(id) }

  @floating.clear()
}

// Whether no wait gets any shorter in these currents, so that a second would change nothing.
pub fn Drift.is_still(self, currents: [Current]) -> Bool {
  @floating.all(particle => currents[particle.zone].move_rate(particle.sinking_speed) == 0.0)
    and every zone, bed in @beds {
      bed.resting.is_empty() or currents[zone].turnovers_per_second == 0.0
    }
}

// Lets one second pass, and returns the particles whose waits are over.
pub fn Drift.pass_second(edit self, currents: [Current]) -> List<Size> {
  // A particle is only returned in exchange for a wait.
  claim every id: Size { @waits(id) + result.count_of(id) <= (old self).waits(id) }

  var due = end_floating_waits(edit @floating, currents)
  for zone, edit bed in @beds { bed.end_waits(currents[zone], edit due) }

  due
}

inline fn end_floating_waits(edit floating: List<Floating>, currents: [Current]) -> List<Size> {
  claim every id: Size {
    floats(floating, id) + result.count_of(id) <= floats(old floating, id)
  }

  var due = List<Size>()
  for at, edit particle in floating {
    invariant every id: Size {
      due.count_of(id) == floating[..at].count(done => done.id == id and done.exposure_left < 0.0)
    }

    particle.exposure_left -= currents[particle.zone].move_rate(particle.sinking_speed)
    if particle.exposure_left < 0.0 { due.push(particle.id) }
  }

  if not due.is_empty() { floating.retain(particle => particle.exposure_left >= 0.0) }
  due
}

inline fn Bed.end_waits(edit self, current: Current, edit due: List<Size>) {
  claim every id: Size {
    @waits(id) + due.count_of(id) == (old self).waits(id) + (old due).count_of(id)
  }

  // An empty bed doesn't count, or later waits would round by how many still seconds were skipped.
  if @resting.is_empty() { return }

  @turnovers += current.turnovers_per_second
  while @resting.peek() is some(next) and next.lifts_after_turnovers < @turnovers {
    invariant every id: Size {
      @waits(id) + due.count_of(id) == (old self).waits(id) + (old due).count_of(id)
    }

    due.push(next.id)
    @resting.pop(lifts_sooner)
  }
}

fn Bed.restart_count(edit self) {
  claim every id: Size { @waits(id) == (old self).waits(id) }

  resting = @resting.unordered().map(particle => Resting {
    ..particle,
    lifts_after_turnovers: particle.lifts_after_turnovers - @turnovers,
  })

  self = Bed { resting: Heap.of(resting, lifts_sooner) }
}
