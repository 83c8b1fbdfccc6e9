// Seconds that are skipped, and the two limits that stop the clock.

import ./flakes { Gearbox }
import ./helpers { flown }
import ./model/counts { Tally, Whereabouts }
import ./model/design { Design }
import ./model/part { Part }
import ./model/problem { Problem }
import ./model/report { PlugReport }
import ./model/samples { cruise, parked, rig, rig_gear, ring, sample_gear }

test "a part that's at rest doesn't make a leg skip the wear of the one after it" {
  gear = rig_gear(1.0)
  report = flown(rig([Part { ..gear, rpm: 0.0 }, gear]), [cruise(1000)]).report()
  expect report.parts[0].damage_mm2 == 1.0 and report.parts[0].shed == Whereabouts {}
  expect report.parts[1].damage_mm2.is_near(11.0, 5.0e-7) and report.parts[1].failed_at == 900
  expect report.plugs[0].caught == [Tally { size_um: 1000, source: 1, count: 12 }]
  expect report.plugs[0].warning_times == [237]
}

test "a flake that wore loose in the last second of a flight still enters the oil, and settles" {
  design = Design { ..ring(), parts: [Part { ..sample_gear(), zone: 1 }] }
  gearbox = flown(design, [cruise(4), parked(82_800)])
  expect gearbox.report().parts[0].shed == Whereabouts { settled: 1 }
  expect gearbox.report().seconds == 82_804
}

test "the clock stops for good at max_particles" {
  var gearbox = Gearbox.new(Design { ..ring(), max_particles: 3 }, 1)
  for leg in [cruise(600), cruise(600), parked(600)] {
    expect gearbox.fly([leg]) fails Problem { fault: :too_many_particles, .. }
    expect gearbox.particles().size == 3 and gearbox.report().seconds == 13
  }
}

test "services work after the particle limit, but draining makes no room for more" {
  var gearbox = Gearbox.new(rig([rig_gear(1.0)], max_particles: 5), 1)
  expect gearbox.fly([cruise(1000)]) fails Problem { fault: :too_many_particles, .. }
  expect gearbox.report().seconds == 472

  gearbox.clean_plug(0)
  gearbox.change_oil()
  expect gearbox.report().parts[0].shed == Whereabouts { drained: 5 }
  expect gearbox.report().plugs
    == [PlugReport { is_warning: false, warning_times: [237], caught: [] }]

  expect gearbox.fly([cruise(1)]) fails Problem { fault: :too_many_particles, .. }
  expect gearbox.report().seconds == 472
}

test "the clock stops for good at the largest time, whether it's flown to or skipped to" {
  var gearbox = flown(ring(), [parked(Int.max_value() - 100)])
  leg = each(cruise(101), parked(101), parked(Int.max_value()))
  for _ in 0..2 {
    expect gearbox.fly([leg]) fails Problem { fault: :clock_limit, .. }
    expect gearbox.report().seconds == Int.max_value()
  }

  expect flown(ring(), [parked(Int.max_value())]).report().seconds == Int.max_value()
}

test "at the largest time, a pit still fails a gear, and only a leg of no seconds is flown" {
  var gearbox = flown(rig([rig_gear(1.0)]), [parked(Int.max_value())])
  gearbox.start_pit(0, 10.0)
  expect gearbox.report().parts[0].failed_at == Int.max_value()
  expect gearbox.fly([cruise(0)]) succeeds
  expect gearbox.fly([cruise(1)]) fails Problem { fault: :clock_limit, .. }
}
