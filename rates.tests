// Flies crowds of flakes, and compares what becomes of them with rates that were worked out by
// hand. So these tests hold whatever the draws are.

import ./flakes { Gearbox }
import ./helpers { flown }
import ./model/circuit { Zone }
import ./model/counts { Whereabouts }
import ./model/curve { Point }
import ./model/design { Design, Leg }
import ./model/drift { Oil }
import ./model/part { Part }
import ./model/samples {
  crowd, cruise, flat, idle, pipe, ring, sample_gear, sample_oil, shedder, sure_filter, sure_plug,
  swept_zone, tolerance,
}
import ./model/traps { Filter, Plug }

fn is_share(count: Int, expected: F64) -> Bool {
  (F64(count) / F64(crowd)).is_near(expected, tolerance)
}

// A gear that never wears. It comes first in a design, where it would be mistaken for the source.
fn bystander() -> Part {
  Part { ..sample_gear(), wear: flat(0.0), dent_chance: flat(0.0) }
}

// The crowd enters the oil in the first second of the legs.
fn after_burst(design: Design, legs: [Leg]) -> Gearbox { flown(design, [cruise(1)] + legs) }

fn crowd_of(gearbox: Gearbox) -> Whereabouts { gearbox.report().parts[1].shed }

// A chance of a quarter at 100 µm, and of three quarters at 300 µm.
const rising: List<Point> = [Point { x: 0.0, y: 0.0 }, Point { x: 400.0, y: 1.0 }]

test "each part wears by its own kind, rpm, curve and exponent, at the leg's torque and speed" {
  bearing = Part {
    ..bystander(),
    kind: :bearing(10),
    rpm: 600.0,
    wear: flat(30.0),
    load_exponent: 2.0,
  }

  design = Design { ..ring(), parts: [Part { ..sample_gear(), dent_chance: flat(0.0) }, bearing] }
  var gearbox = Gearbox.new(design, 1)
  gearbox.fly([Leg { ..cruise(100), torque: 2.0, speed: 0.25 }, cruise(100)])

  // The gear has 2,500 cycles at 2³ times its rate and then 10,000, and the bearing has 1,250 at 2²
  // times its rate and then 5,000.
  parts = gearbox.report().parts
  expect parts[0].damage_mm2.is_near(3.0, 1.0e-9) and parts[1].damage_mm2.is_near(0.3, 1.0e-9)
}

test "flakes settle by their size, their source's density and the leg's oil temperature" {
  // At 10 cSt, 200 µm of steel sinks 2.62 mm a second, and the sump is 25 mm deep. So in ten
  // seconds 1 - e^-1.048 of them settle. The next three rows divide that exponent by 4, 2 and 5.5.
  (size_um, density_kg_m3, oil_celsius, settled) = each(
    (200, 7800.0, 80.0, 0.649),
    (100, 7800.0, 80.0, 0.230),
    (200, 4400.0, 80.0, 0.408),
    (200, 7800.0, 40.0, 0.173),
    (200, 1000.0, 80.0, 0.0),
  )

  design = Design {
    ..ring(),
    parts: [bystander(), Part { ..shedder(size_um, crowd, zone: 1), density_kg_m3 }],
  }

  gearbox = after_burst(design, [Leg { ..idle(10), pump: 0.0, oil_celsius }])
  expect gearbox.particles().size == crowd and is_share(crowd_of(gearbox).settled, settled)
}

test "flakes sink faster in lighter oil" {
  // At half the density the oil has half the drag, and a flake weighs more in it.
  (density_kg_m3, settled) = each((7800.0, 0.894), (1000.0, 0.143))
  oil = Oil { ..sample_oil(), density_kg_m3: 500.0 }
  design = Design {
    ..ring(),
    oil,
    parts: [bystander(), Part { ..shedder(200, crowd, zone: 1), density_kg_m3 }],
  }

  expect is_share(crowd_of(after_burst(design, [Leg { ..idle(10), pump: 0.0 }])).settled, settled)
}

test "a larger zone holds its flakes longer" {
  // With four liters, the flow takes 0.025 of them a second, and the floor 0.0262. That's 64% in
  // all.
  sump = Zone { volume_l: 4.0, floor_cm2: 400.0, lift: flat(0.0) }
  design = Design {
    ..ring(),
    zones: [swept_zone(), sump, swept_zone()],
    parts: [bystander(), shedder(200, crowd, zone: 1)],
    filters: [sure_filter(1)],
  }

  shed = crowd_of(after_burst(design, [idle(20)]))
  expect is_share(shed.in_filters, 0.313) and is_share(shed.settled, 0.328)
}

test "the flow and the floor of a zone share its flakes, by the leg's pump delivery" {
  // At full pump the flow takes 0.1 of them a second, and the floor 0.1048.
  (pump, carried) = each((1.0, 0.488), (0.25, 0.193))
  design = Design {
    ..ring(),
    zones: [swept_zone(), Zone { ..ring().zones[1], lift: flat(0.0) }, swept_zone()],
    parts: [bystander(), shedder(200, crowd, zone: 1)],
    filters: [sure_filter(1)],
  }

  shed = crowd_of(after_burst(design, [Leg { ..idle(200), pump }]))
  expect is_share(shed.in_filters, carried) and shed.settled == crowd - shed.in_filters
}

test "sludge lifts by its size, on its own zone's curve" {
  (size_um, lifted) = each((100, 0.25), (300, 0.75))
  design = Design {
    ..ring(),
    zones: [swept_zone(), Zone { ..ring().zones[1], lift: rising }],
    passages: [pipe(1, 1, 60.0)],
    parts: [bystander(), shedder(size_um, crowd, zone: 1)],
  }

  var gearbox = after_burst(design, [Leg { ..idle(1000), pump: 0.0 }])
  expect crowd_of(gearbox).settled == crowd

  gearbox.fly([idle(1)])  // That's one turnover.
  expect is_share(crowd_of(gearbox).suspended, lifted)
}

test "each plug and each filter catches by the size, on its own curve" {
  (size_um, chance) = each((100, 0.25), (300, 0.75))
  design = Design {
    ..ring(),
    parts: [Part { ..bystander(), is_magnetic: false }, shedder(size_um, crowd)],
    plugs: [Plug { ..sure_plug(0), capture: flat(0.2) }, Plug { ..sure_plug(0), capture: rising }],
    filters: [
      Filter { ..sure_filter(0), capture: flat(0.1) },
      Filter { ..sure_filter(0), capture: rising },
      sure_filter(0),
    ],
  }

  report = after_burst(design, [idle(300)]).report()
  past_plugs = 0.8 * (1.0 - chance)
  expect is_share(report.plugs[0].caught[0].count, 0.2)
  expect is_share(report.plugs[1].caught[0].count, 0.8 * chance)
  expect is_share(report.filters[0].caught[0].count, past_plugs * 0.1)
  expect is_share(report.filters[1].caught[0].count, past_plugs * 0.9 * chance)
}

test "a part is dented by the size of the flake, on its own curve and by its own factor" {
  (size_um, chance, area_mm2) = each((100, 0.25, 0.00785398), (300, 0.75, 0.07068583))
  dented = Part { ..bystander(), zone: 1, dent_chance: rising, dent_factor: 0.5 }
  design = Design {
    ..ring(),
    zones: [swept_zone(), swept_zone(), swept_zone()],
    parts: [
      bystander(),
      shedder(size_um, crowd),
      dented,
      Part { ..dented, dent_chance: flat(1.0) },
    ],
    filters: [sure_filter(1)],
  }

  // The torque is enough to dent, and too little to wear another flake loose.
  parts = after_burst(design, [Leg { ..cruise(300), torque: 1.0e-4 }]).report().parts
  expect is_share(parts[2].dents, chance) and parts[3].dents == crowd
  expect parts[2].damage_mm2.is_near(F64(parts[2].dents) * area_mm2 * 0.5, 1.0e-3)
}
