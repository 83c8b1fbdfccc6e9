// The counts of particles that a report gives, and what it means for them to be right.

import ./debris { Holder, Particle, State }

// Where the particles that one part has shed are now.
pub data Whereabouts {
  suspended: Int = 0,
  settled: Int = 0,
  on_plugs: Int = 0,
  in_filters: Int = 0,
  drained: Int = 0,
}

pub spec fn is_whereabouts(counts: Whereabouts, particles: [Particle], source: Int) -> Bool {
  counts.suspended == particles.count(each => each.source == source and each.state is :suspended(_))
    and counts.settled
      == particles.count(each => each.source == source and each.state is :settled(_))
    and counts.on_plugs
      == particles.count(each => each.source == source and each.state is :caught(:plug(_)))
    and counts.in_filters
      == particles.count(each => each.source == source and each.state is :caught(:filter(_)))
    and counts.drained == particles.count(each => each.source == source and each.state is :drained)
}

pub fn Whereabouts.add(edit self, state: State, count: Int) {
  match state {
    :suspended(_) => @suspended += count
    :settled(_) => @settled += count
    :caught(:plug(_)) => @on_plugs += count
    :caught(:filter(_)) => @in_filters += count
    :drained => @drained += count
  }
}

// How many particles of one size, from one part, are in a catch.
pub data Tally { size_um: Int, source: Int, count: Int }

// The rows are sorted, each has the right count, and together they have all of the holder's catch.
pub spec fn is_tally(rows: [Tally], particles: [Particle], holder: Holder) -> Bool {
  is_in_order(rows)
    and every row in rows {
      row.count > 0 and row.count == held(particles, holder, row.size_um, row.source)
    }
    and every particle in particles {
      particle.state != :caught(holder)
        or rows.any(row => row.size_um == particle.size_um and row.source == particle.source)
    }
    and rows.sum(row => row.count) == particles.count(particle => particle.state == :caught(holder))
}

spec fn is_in_order(rows: [Tally]) -> Bool {
  every j in 0..rows.size {
    every i in 0..j {
      (rows[i].size_um, rows[i].source) < (rows[j].size_um, rows[j].source)
    }
  }
}

spec fn held(particles: [Particle], holder: Holder, size_um: Int, source: Int) -> Int {
  particles.count(
    particle => particle.state == :caught(holder)
      and particle.size_um == size_um
      and particle.source == source
  )
}

spec fn Tally.is_for(self, size_um: Int, source: Int) -> Bool {
  @size_um == size_um and @source == source
}

// The row for this size and source has gone up by one, or is new. The others are as they were.
spec fn has_one_more(before: [Tally], after: [Tally], size_um: Int, source: Int) -> Bool {
  after.sum(row => row.count) == before.sum(row => row.count) + 1
    and after.any(row => row.is_for(size_um, source))
    and every was in before { after.any(row => row.is_for(was.size_um, was.source)) }
    and every row in after {
      if not row.is_for(size_um, source) {
        before.has(row)
      } else if before.any(was => was.is_for(size_um, source)) {
        before.any(was => was.is_for(size_um, source) and row.count == was.count + 1)
      } else {
        row.count == 1
      }
    }
}

pub fn add_one(edit rows: List<Tally>, size_um: Int, source: Int) {
  claim if is_in_order(old rows) {
    is_in_order(rows) and has_one_more(old rows, rows, size_um, source)
  }

  at = rows.partition_point(row => (row.size_um, row.source) < (size_um, source))
  if at < rows.size and rows[at].size_um == size_um and rows[at].source == source {
    rows[at].count += 1
  } else {
    rows.insert(at, Tally { size_um, source, count: 1 })
  }
}

pub proof fn still_tallies(
  before: [Tally],
  after: [Tally],
  particles: [Particle],
  id: Size,
  holder: Holder,
) {
  require id < particles.size, particles[id].state != :caught(holder)
  require is_tally(before, particles, holder), is_in_order(after)
  require has_one_more(before, after, particles[id].size_um, particles[id].source)
  claim is_tally(
    after,
    particles.with_item_at(id, Particle { ..particles[id], state: :caught(holder) }),
    holder,
  )
}
