// The record of every particle that has been shed, and the only ways in which one can move.

import ./circuit { Passage }
import ./counts { Tally, Whereabouts, add_one, is_tally, is_whereabouts, still_tallies }

// A plug or a filter, by its position in the design.
pub type Holder = plug(Size) | filter(Size)

// A suspended or settled particle has the zone that it's in.
pub type State = suspended(Size) | settled(Size) | caught(Holder) | drained

pub data Particle {
  // The part that shed it, by its position in the design.
  source: Size,
  size_um: Size,
  state: State,
}

// The counts are kept up as the particles move, so that a report needn't go through them all.
pub type Debris {
  // A particle's id is its position here.
  pub readonly particles: List<Particle>,
  // For each part, where its particles are.
  pub readonly whereabouts: List<Whereabouts>,
  catches: Map<Holder, List<Tally>>,
}
  claim every source, counts in @whereabouts { is_whereabouts(counts, @particles, source) }
  // **No particle is lost.** Each of a part's particles is counted once.
  claim every source, counts in @whereabouts {
    counts.suspended + counts.settled + counts.on_plugs + counts.in_filters + counts.drained
      == @particles.count(particle => particle.source == source)
  }
  // **A true catch.**
  claim every holder: Holder { is_tally(@catches.get(holder) else [], @particles, holder) }
  // **No particle is lost.**
  claim every method { keeps_particles(old @particles, @particles) }

// Every particle is still there, with its source and its size, and a drained one hasn't come back.
pub spec fn keeps_particles(before: [Particle], after: [Particle]) -> Bool {
  before.size <= after.size and every id, was in before {
    after[id].source == was.source
      and after[id].size_um == was.size_um
      and (was.state is not :drained or after[id].state is :drained)
  }
}

pub spec fn changes_only(before: [Particle], after: [Particle], id: Int) -> Bool {
  after.size == before.size and every other, was in before { other == id or after[other] == was }
}

// The sum of the sizes of the particles on a plug.
pub spec fn catch_um(particles: [Particle], plug: Int) -> Int {
  particles.sum(particle => if particle.state is :caught(:plug(at)) and at == plug {
    particle.size_um
  } else {
    0
  })
}

// Whether any one particle on a plug is at least this large.
pub spec fn holds_flake(particles: [Particle], plug: Int, least_um: Int) -> Bool {
  particles.any(
    particle => particle.state is :caught(:plug(at)) and at == plug and particle.size_um >= least_um
  )
}

// The sum of the squares of the sizes of the particles in a filter.
pub spec fn catch_um2(particles: [Particle], filter: Int) -> Int {
  particles.sum(particle => if particle.state is :caught(:filter(at)) and at == filter {
    particle.size_um * particle.size_um
  } else {
    0
  })
}

// The sum of the squares of the sizes of a part's particles, wherever they are.
pub spec fn shed_um2(particles: [Particle], source: Int) -> Int {
  particles.sum(particle => if particle.source == source {
    particle.size_um * particle.size_um
  } else {
    0
  })
}

spec fn same_catches(before: [Particle], after: [Particle]) -> Bool {
  every at: Int {
    catch_um(after, at) == catch_um(before, at) and catch_um2(after, at) == catch_um2(before, at)
  }
    and every at: Int, least_um: Int {
      holds_flake(after, at, least_um) == holds_flake(before, at, least_um)
    }
}

pub fn Debris.new(part_count: Size) -> Debris {
  Debris { particles: [], whereabouts: List.filled(part_count, Whereabouts {}), catches: Map() }
}

pub fn Debris.caught_by(self, holder: Holder) -> List<Tally> {
  claim is_tally(result, @particles, holder)

  @catches.get(holder) else []
}

fn Particle.become(edit self, state: State, edit whereabouts: List<Whereabouts>) {
  whereabouts[@source].add(@state, -1)
  whereabouts[@source].add(state, 1)
  @state = state
}

// Returns the new particle's id.
pub fn Debris.shed(edit self, source: Size, size_um: Size, zone: Size) -> Size {
  @particles.push(Particle { source, size_um, state: :suspended(zone) })
  @whereabouts[source].suspended += 1
  @particles.size - 1
}

pub fn Debris.settle(edit self, id: Size) {
  claim same_catches(old @particles, @particles)

  :suspended(zone) = @particles[id].state else panic("only a suspended particle settles")
  @particles[id].become(:settled(zone), edit @whereabouts)
}

pub fn Debris.lift(edit self, id: Size) {
  claim same_catches(old @particles, @particles)

  :settled(zone) = @particles[id].state else panic("only a settled particle is lifted")
  @particles[id].become(:suspended(zone), edit @whereabouts)
}

// Whether the passage has flowing oil, and starts where the particle is suspended.
pub spec fn can_enter(particle: Particle, passage: Passage, pump: F64) -> Bool {
  particle.state is :suspended(zone)
    and zone == passage.from
    and passage.flow_l_min > 0.0
    and pump > 0.0
}

pub fn Debris.carry(edit self, id: Size, passage: Passage, pump: F64) {
  // **Only with the flow.**
  proved require id < @particles.size and can_enter(@particles[id], passage, pump)

  claim same_catches(old @particles, @particles)

  @particles[id].become(:suspended(passage.to), edit @whereabouts)
}

// The passage is the one that the holder is in.
pub fn Debris.trap(edit self, id: Size, holder: Holder, passage: Passage, pump: F64) {
  // **Only with the flow.**
  proved require id < @particles.size and can_enter(@particles[id], passage, pump)

  @particles[id].become(:caught(holder), edit @whereabouts)
  add_one(edit @catches.get_or_insert(holder, []), @particles[id].size_um, @particles[id].source)
  proof still_tallies(
    (old @catches).get(holder) else [],
    @catches[holder],
    old @particles,
    id,
    holder,
  )
}

pub spec fn drains_oil(before: [Particle], after: [Particle]) -> Bool {
  after.size == before.size and every id, was in before {
    after[id].state == if was.state is :suspended(_) { :drained } else { was.state }
  }
}

pub fn Debris.drain_oil(edit self) {
  claim drains_oil(old @particles, @particles)

  for edit particle in @particles {
    if particle.state is :suspended(_) { particle.become(:drained, edit @whereabouts) }
  }
}

pub spec fn drains_catch(before: [Particle], after: [Particle], holder: Holder) -> Bool {
  after.size == before.size and every id, was in before {
    after[id].state == if was.state == :caught(holder) { :drained } else { was.state }
  }
}

pub fn Debris.discard_catch(edit self, holder: Holder) {
  claim drains_catch(old @particles, @particles, holder)

  for edit particle in @particles {
    if particle.state == :caught(holder) { particle.become(:drained, edit @whereabouts) }
  }

  @catches[holder] = []
}
