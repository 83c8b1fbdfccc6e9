// Which designs, legs and services are refused, and the fault that each refusal names.

import ./flakes { Gearbox }
import ./helpers { flown }
import ./model/design { Design, Leg }
import ./model/drift { Oil }
import ./model/part { Part }
import ./model/problem { Fault, Problem }
import ./model/samples { cruise, flat, pipe, ring, sample_gear, sample_oil, sure_filter, sure_plug }
import ./model/traps { Filter, Plug }

test "a bad design is refused by its field" {
  (design, fault) = each(
    (Design { ..ring(), oil: Oil { ..sample_oil(), density_kg_m3: 0.0 } }, Fault.oil_density),
    (Design { ..ring(), oil: Oil { ..sample_oil(), viscosity: flat(0.0) } }, Fault.oil_viscosity),
    (Design { ..ring(), zones: [] }, Fault.passage_ends),
    (Design { ..ring(), parts: [Part { ..sample_gear(), rpm: -1.0 }] }, Fault.part_rpm),
    (Design { ..ring(), parts: [Part { ..sample_gear(), zone: 3 }] }, Fault.part_zone),
    (
      Design { ..ring(), parts: [Part { ..sample_gear(), density_kg_m3: 7.8 }] },
      Fault.part_density,
    ),
    (Design { ..ring(), plugs: [sure_plug(3)] }, Fault.plug_passage),
    (Design { ..ring(), plugs: [Plug { ..sure_plug(0), capture: [] }] }, Fault.plug_capture),
    (Design { ..ring(), plugs: [Plug { ..sure_plug(0), gap_um: 0 }] }, Fault.plug_gap),
    (Design { ..ring(), plugs: [Plug { ..sure_plug(0), reach_percent: 101 }] }, Fault.plug_reach),
    (Design { ..ring(), filters: [sure_filter(-1)] }, Fault.filter_passage),
    (
      Design { ..ring(), filters: [Filter { ..sure_filter(0), capture: flat(2.0) }] },
      Fault.filter_capture,
    ),
    (
      Design { ..ring(), filters: [Filter { ..sure_filter(0), capacity_mm2: 0.0 }] },
      Fault.filter_capacity,
    ),
    (Design { ..ring(), max_particles: 0 }, Fault.max_particles),
  )

  expect Gearbox.new(design, 1) fails Problem { fault, index: 0 }
}

// It has more passages than zones, so that one count can't pass for the other.
fn ring_with_relief() -> Design {
  Design { ..ring(), passages: ring().passages + [pipe(2, 1, 0.0)] }
}

test "a bad part is refused by its position, after a good one" {
  good = Part { ..sample_gear(), zone: 2, density_kg_m3: 1.0e9 }
  (part, fault) = each(
    (Part { ..good, rpm: -1.0 }, Fault.part_rpm),
    (Part { ..good, zone: -1 }, Fault.part_zone),
    (Part { ..good, zone: 3 }, Fault.part_zone),
    (Part { ..good, density_kg_m3: 1.1e9 }, Fault.part_density),
  )

  design = Design { ..ring_with_relief(), parts: [good, part] }
  expect Gearbox.new(design, 1) fails Problem { fault, index: 1 }
}

test "a bad plug is refused by its position, after a good one" {
  good = Plug { ..sure_plug(3), gap_um: 1_000_000_000, reach_percent: 1 }
  (plug, fault) = each(
    (Plug { ..good, passage: -1 }, Fault.plug_passage),
    (Plug { ..good, passage: 4 }, Fault.plug_passage),
    (Plug { ..good, capture: flat(1.1) }, Fault.plug_capture),
    (Plug { ..good, gap_um: 1_000_000_001 }, Fault.plug_gap),
    (Plug { ..good, reach_percent: 0 }, Fault.plug_reach),
  )

  design = Design { ..ring_with_relief(), plugs: [good, plug] }
  expect Gearbox.new(design, 1) fails Problem { fault, index: 1 }
}

test "a bad filter is refused by its position, after a good one" {
  good = sure_filter(3)
  (filter, fault) = each(
    (Filter { ..good, passage: 4 }, Fault.filter_passage),
    (Filter { ..good, capture: flat(-0.1) }, Fault.filter_capture),
    (Filter { ..good, capacity_mm2: 1.1e9 }, Fault.filter_capacity),
  )

  design = Design { ..ring_with_relief(), filters: [good, filter] }
  expect Gearbox.new(design, 1) fails Problem { fault, index: 1 }
}

test "if one leg is bad, none is flown" {
  (leg, fault) = each(
    (cruise(-1), Fault.leg_seconds),
    (Leg { ..cruise(1), torque: -0.1 }, Fault.leg_fractions),
    (Leg { ..cruise(1), speed: F64.infinity() }, Fault.leg_fractions),
    (Leg { ..cruise(1), pump: F64.nan() }, Fault.leg_fractions),
    (Leg { ..cruise(1), oil_celsius: F64.nan() }, Fault.leg_temperature),
  )

  var gearbox = Gearbox.new(ring(), 1)
  expect gearbox.fly([cruise(60), leg]) fails Problem { fault, index: 1 }
  expect gearbox.report().seconds == 0
}

test "a service that's refused changes nothing" {
  design = Design { ..ring(), plugs: [sure_plug(1)], filters: [sure_filter(1)] }
  var gearbox = flown(design, [cruise(100)])
  index = each(-1, 1)
  expect gearbox.clean_plug(index) fails Problem { fault: :no_such_plug, index }
  expect gearbox.replace_filter(index) fails Problem { fault: :no_such_filter, index }
  expect gearbox.set_flows([6.0, 6.0]) fails Problem { fault: :flow_count, .. }
  expect gearbox.set_flows([6.0, 0.0, 6.0]) fails Problem { fault: :zone_balance, index: 1 }

  gearbox.fly([cruise(100)])
  expect gearbox.report() == flown(design, [cruise(200)]).report()
}

expect Problem { fault: :flow_count }.message() == "there must be one flow for each passage"
