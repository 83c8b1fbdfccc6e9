// Sends chosen flakes to a plug in a chosen order, to see just which catches make it warn.

import ./flakes { Gearbox }
import ./model/counts { Tally }
import ./model/design { Design }
import ./model/report { PlugReport }
import ./model/samples { flat, idle, pipe, ring, sample_gear, starved, sure_plug, swept_zone }
import ./model/traps { Plug }
import ./model/wear { FlakeSize, Part, flake_area_mm2 }

// A part that sheds just these flakes in one second under load, with half a flake to spare.
fn shedder(size_um: Int, count: Int = 1) -> Part {
  Part {
    ..sample_gear(),
    wear: flat((F64(count) + 0.5) * flake_area_mm2(size_um) * 1.0e4),
    flakes: [FlakeSize { size_um, share: 1.0 }],
  }
}

fn plug(gap_um: Int = 1500, reach_percent: Int = 60) -> Plug {
  Plug { ..sure_plug(0), gap_um, reach_percent }
}

// Each part has a zone of its own, whose oil is still. Passage 0 goes from zone 0 to zone 1, and
// each part then has a jet from zone 1 and a drain to zone 0.
fn bench(plugs: [Plug], parts: [Part]) -> Design {
  var design = Design {
    ..ring(),
    zones: [swept_zone(), swept_zone()],
    passages: [pipe(0, 1, 0.0)],
    parts: [],
    plugs,
  }

  for part in parts {
    zone = design.zones.size
    design.zones.push(swept_zone())
    design.passages.extend([pipe(1, zone, 0.0), pipe(zone, 0, 0.0)])
    design.parts.push(Part { ..part, zone })
  }

  design
}

// Every part has shed its flakes, and none of them has moved.
fn loaded(design: Design) -> Gearbox {
  var gearbox = Gearbox.new(design, 1)
  gearbox.fly([starved(1), idle(1)])
  gearbox
}

// Runs oil past one part until all its flakes are caught, and returns the second of the last catch.
fn Gearbox.flush(edit self, part: Int) -> Int {
  flows = List.filled_by(@report().parts.size, at => if at == part { 60.0 } else { 0.0 })
  @set_flows([60.0] + flows.flat_map(flow => [flow, flow]))
  while @report().parts[part].shed.suspended > 0 { @fly([idle(1)]) }
  @report().seconds
}

test "one flake that's wider than the gap warns, from the second that it's caught" {
  var gearbox = loaded(bench([plug()], [shedder(2000), shedder(2000)]))
  caught_at = gearbox.flush(0)
  expect gearbox.report().plugs[0] == PlugReport {
    is_warning: true,
    warning_times: [caught_at],
    caught: [Tally { size_um: 2000, source: 0, count: 1 }],
  }

  _ = gearbox.flush(1)
  gearbox.change_oil()
  expect gearbox.report().plugs[0] is PlugReport { is_warning: true, caught: [_, _], .. }
  expect gearbox.report().plugs[0].warning_times == [caught_at]
}
