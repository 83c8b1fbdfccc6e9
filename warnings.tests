// Which catches make a plug warn, and when. Most of these send it chosen flakes in a chosen order.

import ./flakes { Gearbox }
import ./helpers { count_in, flown }
import ./model/counts { Tally }
import ./model/design { Design }
import ./model/part { Part }
import ./model/report { PlugReport }
import ./model/samples {
  cruise, idle, pipe, rig_plug, ring, shedder, starved, sure_filter, sure_plug, swept_zone,
}
import ./model/traps { Plug }

test "a plug warns in the very second that its catch can bridge its gap" {
  (gap_um, reach_percent, needed) = each((1000, 100, 5), (1001, 100, 6), (1000, 50, 10), (1, 1, 1))
  plug = Plug { ..sure_plug(0), gap_um, reach_percent }
  var gearbox = Gearbox.new(Design { ..ring(), plugs: [plug] }, 1)
  while count_in(gearbox, :caught(:plug(0))) < needed {
    expect gearbox.report().plugs[0].warning_times.is_empty()
    gearbox.fly([cruise(1)])
  }

  bridged_at = gearbox.report().seconds
  gearbox.fly([cruise(100)])
  expect gearbox.report().plugs[0].warning_times == [bridged_at]
}

// Each part has a zone of its own, whose oil is still. Passage 0 goes from zone 0 to zone 1, and
// each part then has a jet from zone 1 and a drain to zone 0.
fn bench(plugs: [Plug], parts: [Part]) -> Design {
  var design = Design {
    ..ring(),
    zones: [swept_zone(), swept_zone()],
    passages: [pipe(0, 1, 0.0)],
    parts: [],
    plugs,
  }

  for part in parts {
    zone = design.zones.size
    design.zones.push(swept_zone())
    design.passages.extend([pipe(1, zone, 0.0), pipe(zone, 0, 0.0)])
    design.parts.push(Part { ..part, zone })
  }

  design
}

// Every part has shed its flakes, and none of them has moved.
fn loaded(design: Design) -> Gearbox { flown(design, [starved(1), idle(1)]) }

// Runs oil past one part until all its flakes are caught, and returns the second of the last catch.
fn Gearbox.flush(edit self, part: Int) -> Int {
  flows = List.filled_by(@report().parts.size, at => if at == part { 60.0 } else { 0.0 })
  @set_flows([60.0] + flows.flat_map(flow => [flow, flow]))
  while @report().parts[part].shed.suspended > 0 { @fly([idle(1)]) }
  @report().seconds
}

test "one flake that's wider than the gap warns, from the second that it's caught" {
  var gearbox = loaded(bench([rig_plug()], [shedder(2000), shedder(2000)]))
  caught_at = gearbox.flush(0)
  expect gearbox.report().plugs[0] == PlugReport {
    is_warning: true,
    warning_times: [caught_at],
    caught: [Tally { size_um: 2000, source: 0, count: 1 }],
  }

  _ = gearbox.flush(1)
  gearbox.change_oil()
  expect gearbox.report().plugs[0] is PlugReport { is_warning: true, caught: [_, _], .. }
  expect gearbox.report().plugs[0].warning_times == [caught_at]
}

// Catches the flakes in order, as (size in µm, count), and says whether the plug warns after each.
fn warnings_after(reach_percent: Int, batches: List<(Int, Int)>) -> List<Bool> {
  parts = batches.map(((size_um, count)) => shedder(size_um, count))
  var gearbox = loaded(bench([Plug { ..rig_plug(), reach_percent }], parts))
  var warnings = List<Bool>()
  for part, (_, count) in batches {
    _ = gearbox.flush(part)
    report = gearbox.report()
    expect report.parts[part].shed.on_plugs == count
    warnings.push(report.plugs[0].is_warning)
  }

  warnings
}

test "a flake just as large as the gap warns by itself, and a smaller one needs a chain" {
  expect warnings_after(60, [(1500, 1)]) == [true]
  expect warnings_after(60, [(1499, 1), (1499, 1)]) == [false, true]
}

test "the largest flake of a chain counts for no more than its reach" {
  expect warnings_after(60, [(1400, 1), (1000, 1), (100, 1)]) == [false, false, true]
}

test "at the least reach, one flake still spans the gap, and smaller ones take a long chain" {
  expect warnings_after(1, [(1500, 1), (50, 1)]) == [true, true]
  expect warnings_after(1, [(1499, 100), (1499, 1)]) == [false, true]
}

test "a flake that was wiped off no longer counts" {
  var gearbox =
    loaded(bench([rig_plug()], [2000, 2000, 400, 2000].map(size_um => shedder(size_um))))
  first = gearbox.flush(0)
  _ = gearbox.flush(1)
  gearbox.clean_plug(0)
  expect not gearbox.report().plugs[0].is_warning

  _ = gearbox.flush(2)
  expect gearbox.report().plugs[0] == PlugReport {
    is_warning: false,
    warning_times: [first],
    caught: [Tally { size_um: 400, source: 2, count: 1 }],
  }

  second = gearbox.flush(3)
  expect gearbox.report().plugs[0].is_warning
  expect gearbox.report().plugs[0].warning_times == [first, second]
}

test "a flake on one plug doesn't span another's gap" {
  // Passages 2 and 4 are the two parts' drains.
  plugs = [Plug { ..rig_plug(), passage: 2, gap_um: 2500 }, Plug { ..rig_plug(), passage: 4 }]
  var gearbox = loaded(bench(plugs, [shedder(2000), shedder(400)]))
  for part in 0..2 { _ = gearbox.flush(part) }
  expect gearbox.report().plugs == [
    silent([Tally { size_um: 2000, source: 0, count: 1 }]),
    silent([Tally { size_um: 400, source: 1, count: 1 }]),
  ]
}

test "a large flake in the filter, or one of bronze that went by, gives no warning" {
  // One filter is in the steel part's drain, and the other is just behind the plug.
  parts = [shedder(2000), Part { ..shedder(2000), is_magnetic: false }]
  var gearbox =
    loaded(Design { ..bench([rig_plug()], parts), filters: [sure_filter(2), sure_filter(0)] })
  for part in 0..2 { _ = gearbox.flush(part) }
  report = gearbox.report()
  for at in 0..2 {
    expect report.filters[at].caught == [Tally { size_um: 2000, source: at, count: 1 }]
  }

  expect report.plugs == [silent([])]
}

fn silent(caught: List<Tally>) -> PlugReport {
  PlugReport { is_warning: false, warning_times: [], caught }
}
