// Where the oil takes the flakes. Each other subject has a .tests file of its own, beside this one.

import ./helpers { count_in, flown }
import ./model/counts { Whereabouts }
import ./model/part { Part }
import ./model/samples { cruise, idle, pipe, ring, sample_gear, starved, sure_plug }

test "flakes spread around the ring, and most end up in the sump's sludge" {
  gearbox = flown(ring(), [cruise(3000), idle(600)])
  particles = gearbox.particles()
  expect particles.size == 954  // That's 30 mm², in discs of 0.0314 mm².
  for zone in 0..3 {
    expect particles.any(particle => particle.state == :suspended(zone))
  }

  // A lap is about 32 s afloat, with 1.05 rests of 195 s. So 86% are settled, give or take 4.5%.
  expect 780 <= particles.count(particle => particle.state is :settled(1)) <= 868
}

test "with the pump stopped, flakes stay where they were shed" {
  gearbox = flown(ring(), [starved(600)])
  expect gearbox.particles().size == 190
  expect gearbox.particles().all(particle => particle.state is :suspended(0))
}

test "in still oil, everything sinks" {
  design = Design { ..ring(), parts: [Part { ..sample_gear(), zone: 1 }] }
  gearbox = flown(design, [starved(600), Leg { ..starved(600), speed: 0.0 }])
  expect gearbox.particles().count(particle => particle.state is :settled(1)) == 190
}

test "a blocked jet strands a part's flakes until it's cleared" {
  design = Design { ..ring(), passages: ring().passages + [pipe(2, 1, 0.0)], plugs: [sure_plug(1)] }
  var gearbox = Gearbox.new(design, 1)
  gearbox.set_flows([0.0, 6.0, 0.0, 6.0])
  gearbox.fly([cruise(600)])
  expect count_in(gearbox, :suspended(0)) == 190 and not gearbox.report().plugs[0].is_warning

  gearbox.set_flows([6.0, 6.0, 6.0, 0.0])
  gearbox.fly([idle(9000)])
  expect gearbox.report().parts[0].shed == Whereabouts { on_plugs: 190 }
}

test "sludge still reaches a plug after a second of the largest flow" {
  var gearbox = Gearbox.new(Design { ..ring(), plugs: [sure_plug(1)] }, 1)
  gearbox.set_flows([1.0e9, 1.0e9, 1.0e9])
  gearbox.fly([Leg { ..idle(1), pump: 1.0e9 }])
  gearbox.set_flows([6.0, 6.0, 6.0])
  gearbox.fly([cruise(600), idle(9000)])
  expect gearbox.report().parts[0].shed == Whereabouts { on_plugs: 190 }
}

test "another seed takes the flakes elsewhere" {
  other: u64 = each(2, 0x1_0000_0001)
  (first, second) = (flown(ring(), [cruise(600)], 1), flown(ring(), [cruise(600)], other))
  expect first.particles() != second.particles()
}
