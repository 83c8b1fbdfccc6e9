// What the plugs and the filters catch, and what gets by them.

import ./helpers { count_in, flown }
import ./model/counts { Tally, Whereabouts }
import ./model/curve { Point }
import ./model/design { Design, Leg }
import ./model/part { FlakeSize, Part }
import ./model/samples { cruise, flat, idle, pipe, ring, sample_gear, sure_filter, sure_plug }
import ./model/traps { Filter, Plug }

test "a filter hides damage from a plug behind it, but not from one in its own passage" {
  (passage, on_plug) = each((0, 190), (1, 190), (2, 0))
  design = Design { ..ring(), plugs: [sure_plug(passage)], filters: [sure_filter(1)] }
  gearbox = flown(design, [cruise(600), idle(9000)])
  expect count_in(gearbox, :caught(:plug(0))) == on_plug
  expect count_in(gearbox, :caught(:filter(0))) == 190 - on_plug
}

test "bronze passes the plug and hides in the filter" {
  bronze = Part { ..sample_gear(), is_magnetic: false }
  design = Design { ..ring(), parts: [bronze], plugs: [sure_plug(0)], filters: [sure_filter(0)] }
  expect count_in(flown(design, [cruise(600), idle(600)]), :caught(:filter(0))) == 190
}

test "a plug in a dry passage catches nothing" {
  design = Design { ..ring(), passages: ring().passages + [pipe(0, 1, 0.0)], plugs: [sure_plug(3)] }
  expect count_in(flown(design, [cruise(600)]), :caught(:plug(0))) == 0
}

test "a plug catches each size by its capture curve" {
  size_um = each(100, 200)
  part = Part { ..sample_gear(), flakes: [FlakeSize { size_um, share: 1.0 }] }
  plug = Plug { ..sure_plug(0), capture: [Point { x: 0.0, y: 0.0 }, Point { x: 400.0, y: 1.0 }] }
  design = Design { ..ring(), parts: [part], plugs: [plug], filters: [sure_filter(0)] }
  gearbox = flown(design, [cruise(32_000), idle(600)])

  share = F64(count_in(gearbox, :caught(:plug(0)))) / F64(gearbox.particles().size)
  expect share.is_near(F64(size_um) / 400.0, 0.02)
}

test "a full filter is bypassed" {
  filter = Filter { ..sure_filter(0), capacity_mm2: 0.3 }
  gearbox =
    flown(Design { ..ring(), plugs: [sure_plug(1)], filters: [filter] }, [cruise(600), idle(9000)])
  results = gearbox.report()
  expect results.filters[0].caught == [Tally { size_um: 200, source: 0, count: 10 }]
  expect results.plugs[0].caught == [Tally { size_um: 200, source: 0, count: 180 }]
  expect results.parts[0].shed == Whereabouts { on_plugs: 180, in_filters: 10 }
  expect results.filters[0].load_mm2.is_near(0.31416, 1.0e-4)
  expect results.filters[0].bypassed_at is some(full)
    and 32 < full < results.plugs[0].warning_times[0]
}

test "what a full filter lets by is caught by the next one in its passage" {
  filters: List<Filter> = [Filter { ..sure_filter(0), capacity_mm2: 0.3 }, sure_filter(0)]
  gearbox = flown(Design { ..ring(), filters }, [cruise(600), idle(600)])
  expect count_in(gearbox, :caught(:filter(0))) == 10
    and count_in(gearbox, :caught(:filter(1))) == 180
}

test "the largest filter takes one of the largest flakes, and is then full" {
  flakes: List<FlakeSize> = [FlakeSize { size_um: 1_000_000_000, share: 1.0 }]
  part = Part { ..sample_gear(), wear: flat(1.0e9), flakes }
  filter = Filter { ..sure_filter(0), capacity_mm2: 1.0e9 }
  legs = [Leg { ..cruise(1), torque: 1000.0 }, idle(600)]
  results = flown(Design { ..ring(), parts: [part], filters: [filter] }, legs).report()
  expect results.filters[0].caught == [Tally { size_um: 1_000_000_000, source: 0, count: 1 }]
  expect results.filters[0].load_mm2.is_near(7.853982e11, 1.0e5)
}
