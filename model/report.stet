// The results that the caller plots. Each time is in seconds since the gearbox was made.

import ./debris { Holder, Particle }
import ./traps { Traps, load_mm2 }
import ./wear { Surface }

// How many particles of one size, from one part, are in a catch.
pub data Tally { size_um: Int, source: Int, count: Int }

pub data PlugReport {
  is_warning: Bool,
  // Each time that it began to warn.
  warning_times: List<Int>,
  // What's on it now, from the smallest size up, and then by source.
  caught: List<Tally>,
}

pub data FilterReport {
  load_mm2: F64,
  // When it filled up, if it's full.
  bypassed_at: Int?,
  // What's in it now, from the smallest size up, and then by source.
  caught: List<Tally>,
}

// Where the particles that one part has shed are now.
pub data Whereabouts {
  suspended: Int = 0,
  settled: Int = 0,
  on_plugs: Int = 0,
  in_filters: Int = 0,
  drained: Int = 0,
}

pub data PartReport {
  damage_mm2: F64,
  // When its damage reached its failure_mm2, if it has.
  failed_at: Int?,
  dents: Int,
  shed: Whereabouts,
}

// The lists are in the design's order.
pub data Report {
  seconds: Int,
  parts: List<PartReport>,
  plugs: List<PlugReport>,
  filters: List<FilterReport>,
}

pub fn part_reports(surfaces: [Surface], particles: [Particle]) -> List<PartReport> {
  List.filled_by(surfaces.size, at => PartReport {
    damage_mm2: surfaces[at].damage_mm2,
    failed_at: surfaces[at].failed_at,
    dents: surfaces[at].dents,
    shed: whereabouts(particles, at),
  })
}

// How many items a plug's or a filter's report has.
pub spec fn PlugReport.length(self) -> Int { 1 + @warning_times.size + @caught.size }
pub spec fn FilterReport.length(self) -> Int { 1 + @caught.size }

pub fn plug_reports(traps: Traps, particles: [Particle]) -> List<PlugReport> {
  List.filled_by(traps.plugs.size, at => PlugReport {
    is_warning: traps.plugs[at].is_warning,
    warning_times: traps.plugs[at].warning_times,
    caught: tally(particles, :plug(at)),
  })
}

pub fn filter_reports(traps: Traps, particles: [Particle]) -> List<FilterReport> {
  List.filled_by(traps.filters.size, at => FilterReport {
    load_mm2: load_mm2(traps.filters[at].catch_um2),
    bypassed_at: traps.filters[at].bypassed_at,
    caught: tally(particles, :filter(at)),
  })
}

pub spec fn is_whereabouts(counts: Whereabouts, particles: [Particle], source: Int) -> Bool {
  states = particles.filter(particle => particle.source == source).map(particle => particle.state)
  counts.suspended == states.count(state => state is :suspended(_))
    and counts.settled == states.count(state => state is :settled(_))
    and counts.on_plugs == states.count(state => state is :caught(:plug(_)))
    and counts.in_filters == states.count(state => state is :caught(:filter(_)))
    and counts.drained == states.count(state => state is :drained)
}

fn whereabouts(particles: [Particle], source: Int) -> Whereabouts {
  claim is_whereabouts(result, particles, source)

  // **No particle is lost.** Each of the part's particles is counted once.
  claim result.suspended + result.settled + result.on_plugs + result.in_filters + result.drained
    == particles.count(particle => particle.source == source)

  var counts = Whereabouts {}
  for particle in particles {
    if particle.source != source { continue }
    match particle.state {
      :suspended(_) => counts.suspended += 1
      :settled(_) => counts.settled += 1
      :caught(:plug(_)) => counts.on_plugs += 1
      :caught(:filter(_)) => counts.in_filters += 1
      :drained => counts.drained += 1
    }
  }

  counts
}

// The rows are sorted, each has the right count, and together they have all of the holder's catch.
pub spec fn is_tally(rows: [Tally], particles: [Particle], holder: Holder) -> Bool {
  is_in_order(rows)
    and every row in rows {
      row.count > 0 and row.count == held(particles, holder, row.size_um, row.source)
    }
    and rows.sum(row => row.count) == particles.count(particle => particle.state == :caught(holder))
}

fn tally(particles: [Particle], holder: Holder) -> List<Tally> {
  // **A true catch.**
  claim is_tally(result, particles, holder)

  var rows = List<Tally>()
  for done, particle in particles {
    invariant is_in_order(rows)
    invariant every row in rows {
      row.count > 0 and row.count == held(particles[..done], holder, row.size_um, row.source)
    }

    invariant rows.sum(row => row.count)
      == particles[..done].count(earlier => earlier.state == :caught(holder))
    invariant every earlier in particles[..done] {
      earlier.state != :caught(holder)
        or rows.any(row => row.size_um == earlier.size_um and row.source == earlier.source)
    }

    if particle.state == :caught(holder) { add_one(edit rows, particle.size_um, particle.source) }
  }

  rows
}

fn add_one(edit rows: List<Tally>, size_um: Int, source: Int) {
  at = rows.find_where(row => (row.size_um, row.source) >= (size_um, source)) else rows.size
  if at < rows.size and rows[at].size_um == size_um and rows[at].source == source {
    rows[at].count += 1
  } else {
    rows.insert(at, Tally { size_um, source, count: 1 })
  }
}

spec fn is_in_order(rows: [Tally]) -> Bool {
  every j in 0..rows.size {
    every i in 0..j {
      (rows[i].size_um, rows[i].source) < (rows[j].size_um, rows[j].source)
    }
  }
}

spec fn held(particles: [Particle], holder: Holder, size_um: Int, source: Int) -> Int {
  particles.count(
    particle => particle.state == :caught(holder)
      and particle.size_um == size_um
      and particle.source == source
  )
}
