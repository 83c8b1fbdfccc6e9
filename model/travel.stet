// Where the oil can take a particle, in words for the claims. None of this is compiled.

part travel_lemmas

import ./circuit { Passage, is_outlet }
import ./debris { Particle, State, keeps_particles }
import ./design { Leg }
import ./machine { Machine, keeps_design }

// What can happen to a particle in one second. It stays, settles or lifts in its zone, or else it
// enters a flowing passage out of that zone, and is caught there or comes out at the other end.
pub spec fn is_one_move(machine: Machine, was: State, now: State, pump: F64) -> Bool {
  passages = machine.circuit.passages
  was == now or match (was, now) {
    (:suspended(from), :settled(to)) | (:settled(from), :suspended(to)) => from == to
    (:suspended(from), :suspended(to)) => pump > 0.0
      and any at, passage in passages { is_outlet(passages, at, from) and passage.to == to }
    (:suspended(from), :caught(holder)) => pump > 0.0
      and machine.traps.has(holder)
      and is_outlet(passages, machine.traps.passage_of(holder), from)
    else => false
  }
}

// Whether every particle is where the oil could have taken it, along at most `limit` passages. One
// that has been shed since then started in its part's zone, and a caught or drained one has stayed.
pub spec fn went_with_flow(before: Machine, after: [Particle], limit: Int) -> Bool {
  before.debris.particles.size <= after.size
    and every id, particle in after { has_traveled(before, id, particle, limit) }
}

spec fn has_traveled(before: Machine, id: Int, particle: Particle, limit: Int) -> Bool {
  if before.debris.particles.get(id) is some(was) {
    can_become(before, was.state, particle.state, limit)
  } else {
    before.surfaces.get(particle.source) is some(source)
      and can_arrive(before, source.part.zone, particle.state, limit)
  }
}

spec fn can_become(machine: Machine, was: State, now: State, limit: Int) -> Bool {
  match was {
    :suspended(zone) | :settled(zone) => can_arrive(machine, zone, now, limit)
    :caught(_) | :drained => now == was
  }
}

spec fn can_arrive(machine: Machine, from: Int, state: State, limit: Int) -> Bool {
  passages = machine.circuit.passages
  match state {
    :suspended(zone) | :settled(zone) => can_reach(passages, from, zone, limit)
    :caught(holder) => limit > 0
      and machine.traps.has(holder)
      and passages.get(machine.traps.passage_of(holder)) is some(last)
      and last.flow_l_min > 0.0
      and can_reach(passages, from, last.from, limit - 1)
    :drained => false
  }
}

// Whether a chain of at most `limit` flowing passages leads from one zone to another.
spec fn can_reach(passages: [Passage], from: Int, to: Int, limit: Int) -> Bool {
  decreases limit

  from == to
    or (limit > 0 and any last in passages {
      last.to == to and last.flow_l_min > 0.0 and can_reach(passages, from, last.from, limit - 1)
    })
}

// A particle goes along one passage at most in each second that the pump runs.
pub spec fn most_passages(seconds: Int, pump: F64) -> Int {
  if pump > 0.0 { max(seconds, 0) } else { 0 }
}

pub spec fn pumped_seconds(legs: [Leg]) -> Int {
  legs.sum(leg => most_passages(leg.seconds, leg.pump))
}
