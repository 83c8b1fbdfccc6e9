// The results that the caller plots. Each time is in seconds since the gearbox was made.

import ./area { load_mm2 }
import ./counts { Tally, Whereabouts }
import ./debris { Debris }
import ./surface { Surface }
import ./traps { Traps }

pub data PlugReport {
  is_warning: Bool,
  // Each time that it began to warn.
  warning_times: List<Int>,
  // What's on it now, from the smallest size up, and then by source.
  caught: List<Tally>,
}

pub data FilterReport {
  load_mm2: F64,
  // When it filled up, if it's full.
  bypassed_at: Int?,
  // What's in it now, from the smallest size up, and then by source.
  caught: List<Tally>,
}

pub data PartReport {
  damage_mm2: F64,
  // When its damage reached its failure_mm2, if it has.
  failed_at: Int?,
  dents: Int,
  shed: Whereabouts,
}

// The lists are in the design's order.
pub data Report {
  seconds: Int,
  parts: List<PartReport>,
  plugs: List<PlugReport>,
  filters: List<FilterReport>,
}

pub fn part_reports(surfaces: [Surface], debris: Debris) -> List<PartReport> {
  List.filled_by(surfaces.size, at => PartReport {
    damage_mm2: surfaces[at].damage_mm2,
    failed_at: surfaces[at].failed_at,
    dents: surfaces[at].dents,
    shed: debris.whereabouts[at],
  })
}

pub fn plug_reports(traps: Traps, debris: Debris) -> List<PlugReport> {
  List.filled_by(traps.plugs.size, at => PlugReport {
    is_warning: traps.plugs[at].is_warning,
    warning_times: traps.plugs[at].warning_times,
    caught: debris.caught_by(:plug(at)),
  })
}

pub fn filter_reports(traps: Traps, debris: Debris) -> List<FilterReport> {
  List.filled_by(traps.filters.size, at => FilterReport {
    load_mm2: load_mm2(traps.filters[at].catch_um2),
    bypassed_at: traps.filters[at].bypassed_at,
    caught: debris.caught_by(:filter(at)),
  })
}
