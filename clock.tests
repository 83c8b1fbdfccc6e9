// Seconds that are skipped, and the two limits that stop the clock.

import ./flakes { Gearbox }
import ./helpers { flown }
import ./model/counts { Whereabouts }
import ./model/design { Design }
import ./model/problem { Problem }
import ./model/samples { cruise, parked, ring, sample_gear }
import ./model/wear { Part }

test "a flake that wore loose in the last second of a flight still enters the oil, and settles" {
  design = Design { ..ring(), parts: [Part { ..sample_gear(), zone: 1 }] }
  gearbox = flown(design, [cruise(4), parked(82_800)])
  expect gearbox.report().parts[0].shed == Whereabouts { settled: 1 }
  expect gearbox.report().seconds == 82_804
}

test "the clock stops for good at max_particles" {
  var gearbox = Gearbox.new(Design { ..ring(), max_particles: 3 }, 1)
  for leg in [cruise(600), cruise(600), parked(600)] {
    expect gearbox.fly([leg]) fails Problem { fault: :too_many_particles, .. }
    expect gearbox.particles().size == 3 and gearbox.report().seconds == 13
  }
}

test "the clock stops for good at the largest time, whether it's flown to or skipped to" {
  var gearbox = flown(ring(), [parked(Int.max_value() - 100)])
  leg = each(cruise(101), parked(101), parked(Int.max_value()))
  for _ in 0..2 {
    expect gearbox.fly([leg]) fails Problem { fault: :clock_limit, .. }
    expect gearbox.report().seconds == Int.max_value()
  }

  expect flown(ring(), [parked(Int.max_value())]).report().seconds == Int.max_value()
}
