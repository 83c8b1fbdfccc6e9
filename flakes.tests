import ./helpers { count_in, flown }
import ./model/counts { Tally, Whereabouts }
import ./model/curve { Point }
import ./model/drift { Oil }
import ./model/problem { Fault }
import ./model/report { FilterReport, PlugReport }
import ./model/samples {
  cruise, flat, idle, parked, pipe, ring, sample_gear, sample_oil, starved, sure_filter, sure_plug,
}
import ./model/traps { Filter, Plug }
import ./model/wear { FlakeSize, Part }

test "flakes spread around the ring, and most end up in the sump's sludge" {
  gearbox = flown(ring(), [cruise(3000), idle(600)])
  particles = gearbox.particles()
  expect particles.size == 954  // That's 30 mm², in discs of 0.0314 mm².
  for zone in 0..3 {
    expect particles.any(particle => particle.state == :suspended(zone))
  }

  // A lap is about 32 s afloat, with 1.05 rests of 195 s. So 86% are settled, give or take 4.5%.
  expect 780 <= particles.count(particle => particle.state is :settled(1)) <= 868
}

test "with the pump stopped, flakes stay where they were shed" {
  gearbox = flown(ring(), [starved(600)])
  expect gearbox.particles().size == 190
  expect gearbox.particles().all(particle => particle.state is :suspended(0))
}

test "in still oil, everything sinks" {
  design = Design { ..ring(), parts: [Part { ..sample_gear(), zone: 1 }] }
  gearbox = flown(design, [starved(600), Leg { ..starved(600), speed: 0.0 }])
  expect gearbox.particles().count(particle => particle.state is :settled(1)) == 190
}

test "after an oil change the damage remains, and the sludge dirties the new oil" {
  var gearbox = flown(ring(), [cruise(600), idle(1)])
  damage_mm2 = gearbox.report().parts[0].damage_mm2
  afloat = gearbox.particles().count(particle => particle.state is :suspended(_))
  gearbox.change_oil()
  expect not gearbox.particles().any(particle => particle.state is :suspended(_))

  gearbox.fly([idle(600)])
  expect gearbox.particles().any(particle => particle.state is :suspended(_))
  expect afloat > 0 and gearbox.particles().count(particle => particle.state is :drained) == afloat
  expect gearbox.report().parts[0].damage_mm2 == damage_mm2
}

test "a filter hides damage from a plug behind it, but not from one in its own passage" {
  (passage, on_plug) = each((0, 190), (1, 190), (2, 0))
  design = Design { ..ring(), plugs: [sure_plug(passage)], filters: [sure_filter(1)] }
  gearbox = flown(design, [cruise(600), idle(9000)])
  expect count_in(gearbox, :caught(:plug(0))) == on_plug
  expect count_in(gearbox, :caught(:filter(0))) == 190 - on_plug
}

test "bronze passes the plug and hides in the filter" {
  bronze = Part { ..sample_gear(), is_magnetic: false }
  design = Design { ..ring(), parts: [bronze], plugs: [sure_plug(0)], filters: [sure_filter(0)] }
  expect count_in(flown(design, [cruise(600), idle(600)]), :caught(:filter(0))) == 190
}

test "a plug in a dry passage catches nothing" {
  design = Design { ..ring(), passages: ring().passages + [pipe(0, 1, 0.0)], plugs: [sure_plug(3)] }
  expect count_in(flown(design, [cruise(600)]), :caught(:plug(0))) == 0
}

test "a plug catches each size by its capture curve" {
  size_um = each(100, 200)
  part = Part { ..sample_gear(), flakes: [FlakeSize { size_um, share: 1.0 }] }
  plug = Plug { ..sure_plug(0), capture: [Point { x: 0.0, y: 0.0 }, Point { x: 400.0, y: 1.0 }] }
  design = Design { ..ring(), parts: [part], plugs: [plug], filters: [sure_filter(0)] }
  gearbox = flown(design, [cruise(32_000), idle(600)])

  share = F64(count_in(gearbox, :caught(:plug(0)))) / F64(gearbox.particles().size)
  expect share.is_near(F64(size_um) / 400.0, 0.02)
}

test "a full filter is bypassed" {
  filter = Filter { ..sure_filter(0), capacity_mm2: 0.3 }
  gearbox =
    flown(Design { ..ring(), plugs: [sure_plug(1)], filters: [filter] }, [cruise(600), idle(9000)])
  results = gearbox.report()
  expect results.filters[0].caught == [Tally { size_um: 200, source: 0, count: 10 }]
  expect results.plugs[0].caught == [Tally { size_um: 200, source: 0, count: 180 }]
  expect results.parts[0].shed == Whereabouts { on_plugs: 180, in_filters: 10 }
  expect results.filters[0].load_mm2.is_near(0.31416, 1.0e-4)
  expect results.filters[0].bypassed_at is some(full)
    and 32 < full < results.plugs[0].warning_times[0]
}

test "what a full filter lets by is caught by the next one in its passage" {
  filters: List<Filter> = [Filter { ..sure_filter(0), capacity_mm2: 0.3 }, sure_filter(0)]
  gearbox = flown(Design { ..ring(), filters }, [cruise(600), idle(600)])
  expect count_in(gearbox, :caught(:filter(0))) == 10
    and count_in(gearbox, :caught(:filter(1))) == 180
}

test "the largest filter takes one of the largest flakes, and is then full" {
  flakes: List<FlakeSize> = [FlakeSize { size_um: 1_000_000_000, share: 1.0 }]
  part = Part { ..sample_gear(), wear: flat(1.0e9), flakes }
  filter = Filter { ..sure_filter(0), capacity_mm2: 1.0e9 }
  legs = [Leg { ..cruise(1), torque: 1000.0 }, idle(600)]
  results = flown(Design { ..ring(), parts: [part], filters: [filter] }, legs).report()
  expect results.filters[0].caught == [Tally { size_um: 1_000_000_000, source: 0, count: 1 }]
  expect results.filters[0].load_mm2.is_near(7.853982e11, 1.0e5)
}

test "a warning outlasts an oil change, ends when the plug is cleaned, and comes back" {
  var gearbox = flown(Design { ..ring(), plugs: [sure_plug(0)] }, [cruise(100), idle(600)])
  gearbox.change_oil()
  before = gearbox.report().plugs[0]
  expect before.is_warning

  gearbox.clean_plug(0)
  expect gearbox.report().plugs[0] == PlugReport { ..before, is_warning: false, caught: [] }
  expect gearbox.report().parts[0].shed == Whereabouts { drained: 31 }

  gearbox.fly([cruise(100)])
  expect gearbox.report().plugs[0].warning_times is [first, second] and first < 100 and second > 700
}

test "a new filter catches again" {
  filter = Filter { ..sure_filter(0), capacity_mm2: 0.3 }
  var gearbox = flown(Design { ..ring(), filters: [filter] }, [cruise(100)])
  gearbox.replace_filter(0)
  expect gearbox.report().filters == [FilterReport { load_mm2: 0.0, bypassed_at: none, caught: [] }]

  gearbox.fly([cruise(100)])
  expect gearbox.report().parts[0].shed is Whereabouts { in_filters: 10, drained: 10, .. }
}

test "a blocked jet strands a part's flakes until it's cleared" {
  design = Design { ..ring(), passages: ring().passages + [pipe(2, 1, 0.0)], plugs: [sure_plug(1)] }
  var gearbox = Gearbox.new(design, 1)
  gearbox.set_flows([0.0, 6.0, 0.0, 6.0])
  gearbox.fly([cruise(600)])
  expect count_in(gearbox, :suspended(0)) == 190 and not gearbox.report().plugs[0].is_warning

  gearbox.set_flows([6.0, 6.0, 6.0, 0.0])
  gearbox.fly([idle(9000)])
  expect gearbox.report().parts[0].shed == Whereabouts { on_plugs: 190 }
}

test "sludge still reaches a plug after a second of the largest flow" {
  var gearbox = Gearbox.new(Design { ..ring(), plugs: [sure_plug(1)] }, 1)
  gearbox.set_flows([1.0e9, 1.0e9, 1.0e9])
  gearbox.fly([Leg { ..idle(1), pump: 1.0e9 }])
  gearbox.set_flows([6.0, 6.0, 6.0])
  gearbox.fly([cruise(600), idle(9000)])
  expect gearbox.report().parts[0].shed == Whereabouts { on_plugs: 190 }
}

test "a service that's refused changes nothing" {
  design = Design { ..ring(), plugs: [sure_plug(1)], filters: [sure_filter(1)] }
  var gearbox = flown(design, [cruise(100)])
  index = each(-1, 1)
  expect gearbox.clean_plug(index) fails Problem { fault: :no_such_plug, index }
  expect gearbox.replace_filter(index) fails Problem { fault: :no_such_filter, index }
  expect gearbox.set_flows([6.0, 6.0]) fails Problem { fault: :flow_count, .. }
  expect gearbox.set_flows([6.0, 0.0, 6.0]) fails Problem { fault: :zone_balance, index: 1 }

  gearbox.fly([cruise(100)])
  expect gearbox.report() == flown(design, [cruise(200)]).report()
}

test "another seed takes the flakes elsewhere" {
  other: u64 = each(2, 0x1_0000_0001)
  (first, second) = (flown(ring(), [cruise(600)], 1), flown(ring(), [cruise(600)], other))
  expect first.particles() != second.particles()
}

test "the clock stops for good at max_particles" {
  var gearbox = Gearbox.new(Design { ..ring(), max_particles: 3 }, 1)
  for leg in [cruise(600), cruise(600), parked(600)] {
    expect gearbox.fly([leg]) fails Problem { fault: :too_many_particles, .. }
    expect gearbox.particles().size == 3 and gearbox.report().seconds == 13
  }
}

test "a flake that wore loose in the last second of a flight still enters the oil, and settles" {
  design = Design { ..ring(), parts: [Part { ..sample_gear(), zone: 1 }] }
  gearbox = flown(design, [cruise(4), parked(82_800)])
  expect gearbox.report().parts[0].shed == Whereabouts { settled: 1 }
  expect gearbox.report().seconds == 82_804
}

test "the clock stops for good at the largest time, whether it's flown to or skipped to" {
  var gearbox = flown(ring(), [parked(Int.max_value() - 100)])
  leg = each(cruise(101), parked(101), parked(Int.max_value()))
  for _ in 0..2 {
    expect gearbox.fly([leg]) fails Problem { fault: :clock_limit, .. }
    expect gearbox.report().seconds == Int.max_value()
  }

  expect flown(ring(), [parked(Int.max_value())]).report().seconds == Int.max_value()
}

test "if one leg is bad, none is flown" {
  (leg, fault) = each(
    (cruise(-1), Fault.leg_seconds),
    (Leg { ..cruise(1), torque: -0.1 }, Fault.leg_fractions),
    (Leg { ..cruise(1), speed: F64.infinity() }, Fault.leg_fractions),
    (Leg { ..cruise(1), pump: F64.nan() }, Fault.leg_fractions),
    (Leg { ..cruise(1), oil_celsius: F64.nan() }, Fault.leg_temperature),
  )

  var gearbox = Gearbox.new(ring(), 1)
  expect gearbox.fly([cruise(60), leg]) fails Problem { fault, index: 1 }
  expect gearbox.report().seconds == 0
}

test "a bad design is refused by its field" {
  (design, fault) = each(
    (Design { ..ring(), oil: Oil { ..sample_oil(), density_kg_m3: 0.0 } }, Fault.oil_density),
    (Design { ..ring(), oil: Oil { ..sample_oil(), viscosity: flat(0.0) } }, Fault.oil_viscosity),
    (Design { ..ring(), zones: [] }, Fault.passage_ends),
    (Design { ..ring(), parts: [Part { ..sample_gear(), rpm: -1.0 }] }, Fault.part_rpm),
    (Design { ..ring(), parts: [Part { ..sample_gear(), zone: 3 }] }, Fault.part_zone),
    (
      Design { ..ring(), parts: [Part { ..sample_gear(), density_kg_m3: 7.8 }] },
      Fault.part_density,
    ),
    (Design { ..ring(), plugs: [sure_plug(3)] }, Fault.plug_passage),
    (Design { ..ring(), plugs: [Plug { ..sure_plug(0), capture: [] }] }, Fault.plug_capture),
    (Design { ..ring(), plugs: [Plug { ..sure_plug(0), gap_um: 0 }] }, Fault.plug_gap),
    (Design { ..ring(), plugs: [Plug { ..sure_plug(0), reach_percent: 101 }] }, Fault.plug_reach),
    (Design { ..ring(), filters: [sure_filter(-1)] }, Fault.filter_passage),
    (
      Design { ..ring(), filters: [Filter { ..sure_filter(0), capture: flat(2.0) }] },
      Fault.filter_capture,
    ),
    (
      Design { ..ring(), filters: [Filter { ..sure_filter(0), capacity_mm2: 0.0 }] },
      Fault.filter_capacity,
    ),
    (Design { ..ring(), max_particles: 0 }, Fault.max_particles),
  )

  expect Gearbox.new(design, 1) fails Problem { fault, index: 0 }
}

// It has more passages than zones, so that one count can't pass for the other.
fn ring_with_relief() -> Design {
  Design { ..ring(), passages: ring().passages + [pipe(2, 1, 0.0)] }
}

test "a bad part is refused by its position, after a good one" {
  good = Part { ..sample_gear(), zone: 2, density_kg_m3: 1.0e9 }
  (part, fault) = each(
    (Part { ..good, rpm: -1.0 }, Fault.part_rpm),
    (Part { ..good, zone: -1 }, Fault.part_zone),
    (Part { ..good, zone: 3 }, Fault.part_zone),
    (Part { ..good, density_kg_m3: 1.1e9 }, Fault.part_density),
  )

  design = Design { ..ring_with_relief(), parts: [good, part] }
  expect Gearbox.new(design, 1) fails Problem { fault, index: 1 }
}

test "a bad plug is refused by its position, after a good one" {
  good = Plug { ..sure_plug(3), gap_um: 1_000_000_000, reach_percent: 1 }
  (plug, fault) = each(
    (Plug { ..good, passage: -1 }, Fault.plug_passage),
    (Plug { ..good, passage: 4 }, Fault.plug_passage),
    (Plug { ..good, capture: flat(1.1) }, Fault.plug_capture),
    (Plug { ..good, gap_um: 1_000_000_001 }, Fault.plug_gap),
    (Plug { ..good, reach_percent: 0 }, Fault.plug_reach),
  )

  design = Design { ..ring_with_relief(), plugs: [good, plug] }
  expect Gearbox.new(design, 1) fails Problem { fault, index: 1 }
}

test "a bad filter is refused by its position, after a good one" {
  good = sure_filter(3)
  (filter, fault) = each(
    (Filter { ..good, passage: 4 }, Fault.filter_passage),
    (Filter { ..good, capture: flat(-0.1) }, Fault.filter_capture),
    (Filter { ..good, capacity_mm2: 1.1e9 }, Fault.filter_capacity),
  )

  design = Design { ..ring_with_relief(), filters: [good, filter] }
  expect Gearbox.new(design, 1) fails Problem { fault, index: 1 }
}

expect Problem { fault: :flow_count }.message() == "there must be one flow for each passage"
