// Why one journey with the flow, followed by another, is a journey with the flow.

part of travel

proof fn longer_limit(passages: [Passage], from: Int, to: Int, limit: Int, longer: Int) {
  require limit <= longer
  claim if can_reach(passages, from, to, limit) { can_reach(passages, from, to, longer) }
  decreases limit

  if limit > 0 {
    prove every last in passages {
      if can_reach(passages, from, last.from, limit - 1) {
        can_reach(passages, from, last.from, longer - 1)
      }
    } by {
      longer_limit(passages, from, last.from, limit - 1, longer - 1)
    }
  }
}

proof fn chains_join(passages: [Passage], from: Int, via: Int, to: Int, first: Int, second: Int) {
  require first >= 0, second >= 0
  require can_reach(passages, from, via, first)
  claim if can_reach(passages, via, to, second) { can_reach(passages, from, to, first + second) }
  decreases second

  longer_limit(passages, from, via, first, first + second)
  if second > 0 {
    prove every last in passages {
      if can_reach(passages, via, last.from, second - 1) {
        can_reach(passages, from, last.from, first + second - 1)
      }
    } by {
      chains_join(passages, from, via, last.from, first, second - 1)
    }
  }
}

proof fn arrivals_join(
  machine: Machine,
  from: Int,
  via: State,
  to: State,
  first: Int,
  second: Int,
) {
  require first >= 0, second >= 0
  require can_arrive(machine, from, via, first), can_become(machine, via, to, second)
  claim can_arrive(machine, from, to, first + second)

  passages = machine.circuit.passages
  if via is :suspended(zone) | :settled(zone) {
    if to is :suspended(end) | :settled(end) {
      chains_join(passages, from, zone, end, first, second)
    }

    if to is :caught(holder) {
      chains_join(
        passages,
        from,
        zone,
        passages[machine.traps.passage_of(holder)].from,
        first,
        second - 1,
      )
    }
  } else if via is :caught(holder) {
    longer_limit(
      passages,
      from,
      passages[machine.traps.passage_of(holder)].from,
      first - 1,
      first + second - 1,
    )
  }
}

proof fn journeys_join(start: Machine, middle: Machine, end: [Particle], first: Int, second: Int) {
  require first >= 0, second >= 0
  require keeps_design(start, middle), identical(start.circuit.passages, middle.circuit.passages)
  require keeps_particles(middle.debris.particles, end)
  require went_with_flow(start, middle.debris.particles, first), went_with_flow(middle, end, second)
  claim went_with_flow(start, end, first + second)

  prove every id, particle in end { has_traveled(start, id, particle, first + second) } by {
    origin = start.surfaces[particle.source].part.zone
    if middle.debris.particles.get(id) is some(halfway) {
      if start.debris.particles.get(id) is some(was) {
        if was.state is :suspended(zone) | :settled(zone) {
          arrivals_join(start, zone, halfway.state, particle.state, first, second)
        }
      } else {
        arrivals_join(start, origin, halfway.state, particle.state, first, second)
      }
    } else {
      prove can_arrive(start, origin, particle.state, second)
    }
  }
}

// This is cited before the second journey, since a call that fails doesn't reach the next line.
pub proof fn journey_goes_on(start: Machine, middle: Machine, first: Int, second: Int, total: Int) {
  require first >= 0, second >= 0, first + second <= total
  require keeps_design(start, middle), identical(start.circuit.passages, middle.circuit.passages)
  require went_with_flow(start, middle.debris.particles, first)
  claim every end: List<Particle> {
    if keeps_particles(middle.debris.particles, end) and went_with_flow(middle, end, second) {
      went_with_flow(start, end, first + second) and went_with_flow(start, end, total)
    }
  } by {
    journeys_join(start, middle, end, first, second)
  }
}

pub proof fn one_second(start: Machine, middle: Machine, end: [Particle], pump: F64) {
  require keeps_design(start, middle), identical(start.circuit.passages, middle.circuit.passages)
  require went_with_flow(start, middle.debris.particles, 0),
    keeps_particles(middle.debris.particles, end)
  require end.size == middle.debris.particles.size
  require every id, was in middle.debris.particles {
    is_one_move(middle, was.state, end[id].state, pump)
  }

  claim went_with_flow(start, end, most_passages(1, pump))
}
