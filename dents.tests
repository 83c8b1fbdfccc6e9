// Sheds flakes beside other parts, through the calls that C has.

import ./flakes { Gearbox }
import ./model/design { Design, Leg }
import ./model/problem { Problem }
import ./model/samples { cruise, flat, rig, rig_gear, rig_neighbor }
import ./model/wear { Part }

// Any other part's flake would dent either gear, but only the first sheds. On the rig, the plug
// takes each flake before it can come around again.
fn two_gears() -> List<Part> {
  [Part { ..rig_gear(1.0), dent_chance: flat(1.0), dent_factor: 0.5 }, rig_neighbor(1.0)]
}

test "a flake dents the gear beside the one that sheds it" {
  var gearbox = Gearbox.new(rig(two_gears()), 1)
  gearbox.fly([cruise(1000)])
  report = gearbox.report()
  expect report.parts[1].dents == 12 and report.parts[1].damage_mm2.is_near(4.712389, 5.0e-7)
  expect report.parts[1].failed_at == 237
  expect report.parts[0].dents == 0 and report.parts[0].failed_at == 900
  expect gearbox.particles().size == 12 and report.plugs[0].warning_times == [237]
}

test "the dent goes by the load in the second that the flake enters the oil, and not by the pump" {
  (leg, dents) = each(
    (cruise(1), 1),
    (Leg { ..cruise(1), pump: 0.0 }, 1),
    (Leg { ..cruise(1), torque: 0.0 }, 0),
    (Leg { ..cruise(1), speed: 0.0 }, 0),
  )

  var gearbox = Gearbox.new(rig(two_gears()), 1)
  gearbox.fly([cruise(79)])
  expect gearbox.particles().is_empty() and gearbox.report().parts[1].dents == 0

  gearbox.fly([leg])
  expect gearbox.particles().size == 1 and gearbox.report().parts[1].dents == dents
}

test "a second that the particle limit stops isn't flown, and its flakes dent nothing" {
  var design = rig(two_gears(), max_particles: 5)
  design.parts[0].wear = flat(1.0e5)  // That's a dozen flakes in each second.
  var gearbox = Gearbox.new(design, 1)
  expect gearbox.fly([cruise(10)]) fails Problem { fault: :too_many_particles, .. }
  expect gearbox.particles().size == 5 and gearbox.report().seconds == 1
  expect gearbox.report().parts[1].dents == 0
}
