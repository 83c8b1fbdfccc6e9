// Which flakes dent which parts, and when. rates.tests measures how often, and rules.tests counts
// the dents in generated lives.

import ./flakes { Gearbox }
import ./helpers { flown }
import ./model/counts { Whereabouts }
import ./model/curve { Point }
import ./model/design { Design, Leg }
import ./model/part { Part }
import ./model/problem { Problem }
import ./model/samples {
  cruise, flat, rig, rig_gear, rig_neighbor, ring, sample_gear, starved, sure_filter,
}

// Any other part's flake would dent either gear, but only the first sheds. On the rig, the plug
// takes each flake before it can come around again.
fn two_gears() -> List<Part> {
  [Part { ..rig_gear(1.0), dent_chance: flat(1.0), dent_factor: 0.5 }, rig_neighbor(1.0)]
}

test "a flake dents the gear beside the one that sheds it" {
  var gearbox = Gearbox.new(rig(two_gears()), 1)
  gearbox.fly([cruise(1000)])
  report = gearbox.report()
  expect report.parts[1].dents == 12 and report.parts[1].damage_mm2.is_near(4.712389, 5.0e-7)
  expect report.parts[1].failed_at == 237
  expect report.parts[0].dents == 0 and report.parts[0].failed_at == 900
  expect gearbox.particles().size == 12 and report.plugs[0].warning_times == [237]
}

test "the dent goes by the load in the second that the flake enters the oil, and not by the pump" {
  (leg, dents) = each(
    (cruise(1), 1),
    (Leg { ..cruise(1), pump: 0.0 }, 1),
    (Leg { ..cruise(1), torque: 0.0 }, 0),
    (Leg { ..cruise(1), speed: 0.0 }, 0),
  )

  var gearbox = Gearbox.new(rig(two_gears()), 1)
  gearbox.fly([cruise(79)])
  expect gearbox.particles().is_empty() and gearbox.report().parts[1].dents == 0

  gearbox.fly([leg])
  expect gearbox.particles().size == 1 and gearbox.report().parts[1].dents == dents
}

test "a second that the particle limit stops isn't flown, and its flakes dent nothing" {
  var design = rig(two_gears(), max_particles: 5)
  design.parts[0].wear = flat(1.0e5)  // That's a dozen flakes in each second.
  var gearbox = Gearbox.new(design, 1)
  expect gearbox.fly([cruise(10)]) fails Problem { fault: :too_many_particles, .. }
  expect gearbox.particles().size == 5 and gearbox.report().seconds == 1
  expect gearbox.report().parts[1].dents == 0
}

test "a part isn't dented by its own flakes" {
  expect flown(ring(), [cruise(600)]).report().parts[0].dents == 0
}

test "whichever part sheds, its flakes dent its neighbor and not itself" {
  source = each(0, 1)
  parts = List.filled_by(2, at => Part {
    ..sample_gear(),
    wear: flat(if at == source { 100.0 } else { 0.0 }),
  })

  results = flown(Design { ..ring(), parts }, [cruise(600)]).report()
  expect results.parts[source].dents == 0 and results.parts[1 - source].dents > 0
}

// The ring, with a second part that doesn't wear until it has been dented. Each of the first part's
// flakes passes it once, on the way to the filter.
fn ring_with_sound_part(zone: Int) -> Design {
  wear: List<Point> = [Point { x: 1.0, y: 0.0 }, Point { x: 2.0, y: 100.0 }]
  Design {
    ..ring(),
    parts: [sample_gear(), Part { ..sample_gear(), zone, wear }],
    filters: [sure_filter(2)],
  }
}

test "dents start a sound part wearing, unless the filter is in front of it" {
  exposed = flown(ring_with_sound_part(2), [cruise(3000)])
  expect exposed.report().parts[1].dents > 0
    and exposed.particles().any(particle => particle.source == 1)

  sheltered = flown(Design { ..ring_with_sound_part(2), filters: [sure_filter(1)] }, [cruise(3000)])
  expect sheltered.report().parts[1].damage_mm2 == 0.0
}

test "a part is dented only while it's turning under load" {
  (torque, speed, dents) = each((0.01, 1.0, 9), (0.0, 1.0, 0), (1.0, 0.0, 0))
  gearbox = flown(ring_with_sound_part(2), [starved(30), Leg { ..cruise(9000), torque, speed }])
  expect gearbox.report().parts[1].dents == dents
  expect gearbox.report().parts[1].damage_mm2.is_near(F64(dents) * 2.0 * 0.031416, 1.0e-4)
}

test "a flake of any metal dents a part once on its way in, however often it settles there" {
  is_magnetic = each(true, false)
  design = ring_with_sound_part(1)
  parts: List<Part> = [
    Part { ..design.parts[0], is_magnetic },
    Part { ..design.parts[1], wear: flat(0.0) },
  ]

  legs = [starved(600), Leg { ..cruise(9000), torque: 1.0e-3 }]
  results = flown(Design { ..design, parts }, legs).report()
  expect results.parts[0].shed == Whereabouts { in_filters: 190 } and results.parts[1].dents == 190
}
