// The results that the caller plots. Each time is in seconds since the gearbox was made.

import cost
import ./counts { Tally, Whereabouts }
import ./debris { Debris }
import ./traps { Traps, load_mm2 }
import ./wear { Surface }

pub data PlugReport {
  is_warning: Bool,
  // Each time that it began to warn.
  warning_times: List<Int>,
  // What's on it now, from the smallest size up, and then by source.
  caught: List<Tally>,
}

pub data FilterReport {
  load_mm2: F64,
  // When it filled up, if it's full.
  bypassed_at: Int?,
  // What's in it now, from the smallest size up, and then by source.
  caught: List<Tally>,
}

pub data PartReport {
  damage_mm2: F64,
  // When its damage reached its failure_mm2, if it has.
  failed_at: Int?,
  dents: Int,
  shed: Whereabouts,
}

// The lists are in the design's order.
pub data Report {
  seconds: Int,
  parts: List<PartReport>,
  plugs: List<PlugReport>,
  filters: List<FilterReport>,
}

pub fn part_reports(surfaces: [Surface], debris: Debris) -> List<PartReport> {
  List.filled_by(surfaces.size, at => PartReport {
    damage_mm2: surfaces[at].damage_mm2,
    failed_at: surfaces[at].failed_at,
    dents: surfaces[at].dents,
    shed: debris.whereabouts[at],
  })
}

// How many items a plug's or a filter's report has.
pub spec fn PlugReport.length(self) -> Int { 1 + @warning_times.size + @caught.size }
pub spec fn FilterReport.length(self) -> Int { 1 + @caught.size }

pub fn plug_reports(traps: Traps, debris: Debris) -> List<PlugReport> {
  claim cost.steps() <= 20 * result.sum(plug => plug.length())

  var reports = List<PlugReport>()
  for at, fitted in traps.plugs {
    reports.push(PlugReport {
      is_warning: fitted.is_warning,
      warning_times: fitted.warning_times,
      caught: debris.caught_by(:plug(at)),
    })
  }

  reports
}

pub fn filter_reports(traps: Traps, debris: Debris) -> List<FilterReport> {
  claim cost.steps() <= 20 * result.sum(filter => filter.length())

  var reports = List<FilterReport>()
  for at, fitted in traps.filters {
    reports.push(FilterReport {
      load_mm2: load_mm2(fitted.catch_um2),
      bypassed_at: fitted.bypassed_at,
      caught: debris.caught_by(:filter(at)),
    })
  }

  reports
}
