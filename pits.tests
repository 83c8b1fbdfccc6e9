// Starts pits in gearboxes that have flown, through the call that C has.

import ./flakes { Gearbox }
import ./model/counts { Tally, Whereabouts }
import ./model/curve { Point }
import ./model/part { Part }
import ./model/problem { Problem }
import ./model/report { PartReport }
import ./model/samples { cruise, rig, rig_gear }

// The rig's gear, but it doesn't wear while it has no damage. From 1 mm² up it wears 0.01 mm² a
// second.
fn sound_gear() -> Part {
  wear: List<Point> = [Point { x: 0.0, y: 0.0 }, Point { x: 1.0, y: 100.0 }]
  Part { ..rig_gear(), wear }
}

fn has_damage(gearbox: Gearbox, part: Int, area_mm2: F64) -> Bool {
  gearbox.report().parts[part].damage_mm2.is_near(area_mm2, 5.0e-7)
}

fn flakes_from(source: Int, count: Int) -> Tally { Tally { size_um: 1000, source, count } }

test "a pit opens in a gear that has flown, which wears on from there" {
  var gearbox = Gearbox.new(rig([sound_gear()]), 1)
  gearbox.fly([cruise(500)])
  gearbox.start_pit(0, 1.0)
  expect gearbox.report().seconds == 500 and gearbox.particles().is_empty()
  expect gearbox.report().parts
    == [PartReport { damage_mm2: 1.0, failed_at: none, dents: 0, shed: Whereabouts {} }]

  gearbox.fly([cruise(1000)])
  report = gearbox.report()
  expect report.plugs[0].warning_times == [737] and report.plugs[0].caught == [flakes_from(0, 12)]
  expect report.parts[0].failed_at == 1400 and has_damage(gearbox, 0, 11.0)
}

test "a pit before the first flight is the same as initial damage" {
  var pitted = Gearbox.new(rig([sound_gear()]), 1)
  var made = Gearbox.new(rig([Part { ..sound_gear(), initial_mm2: 1.0 }]), 1)
  pitted.start_pit(0, 1.0)
  pitted.fly([cruise(1000)])
  made.fly([cruise(1000)])
  expect pitted.report().plugs[0].warning_times == [237]
  expect pitted.report().parts[0].failed_at == 900
  expect pitted.report() == made.report() and pitted.particles() == made.particles()
}

test "a second pit replaces the damage, and what was worn toward the next flake still counts" {
  var gearbox = Gearbox.new(rig([sound_gear()]), 1)
  gearbox.start_pit(0, 1.0)
  gearbox.fly([cruise(200)])
  expect has_damage(gearbox, 0, 3.0) and gearbox.report().plugs[0].caught == [flakes_from(0, 2)]

  particles = copy gearbox.particles()
  gearbox.start_pit(0, 8.0)
  expect gearbox.report().parts[0].damage_mm2 == 8.0
  expect particles.size == 2 and gearbox.particles() == particles

  gearbox.fly([cruise(300)])
  expect gearbox.report().plugs[0].warning_times == [237]
  expect gearbox.report().parts[0].failed_at == 400
}

test "a pit of the failure area fails the gear at once, and a later one keeps that time" {
  var gearbox = Gearbox.new(rig([sound_gear()]), 1)
  gearbox.fly([cruise(500)])
  gearbox.start_pit(0, 9.995)
  expect gearbox.report().parts[0].failed_at == 500

  gearbox.fly([cruise(100)])
  gearbox.start_pit(0, 20.0)
  expect gearbox.report().parts[0].damage_mm2 == 20.0
  expect gearbox.report().parts[0].failed_at == 500
}

test "a second gear pits while the first is shedding" {
  var gearbox = Gearbox.new(rig([sound_gear(), sound_gear()]), 1)
  gearbox.start_pit(0, 1.0)
  gearbox.fly([cruise(30)])
  gearbox.start_pit(1, 2.0)
  expect has_damage(gearbox, 0, 1.3) and has_damage(gearbox, 1, 2.0)

  gearbox.fly([cruise(1000)])
  report = gearbox.report()
  expect report.plugs[0].warning_times == [159]
  expect report.parts[0].failed_at == 900 and report.parts[1].failed_at == 830
  expect report.plugs[0].caught == [flakes_from(0, 13), flakes_from(1, 12)]
}

test "a bad part or area is refused, and changes nothing" {
  var gearbox = Gearbox.new(rig([sound_gear()]), 1)
  gearbox.fly([cruise(500)])
  var untouched = copy gearbox
  for index in [1, -1, Int.max_value(), Int.min_value()] {
    expect gearbox.start_pit(index, 1.0) fails Problem { fault: :no_such_part, index }
  }

  for area_mm2 in [-1.0, 2.0e9, F64.infinity(), F64.nan()] {
    expect gearbox.start_pit(0, area_mm2) fails Problem { fault: :part_pit_area, index: 0 }
  }

  expect gearbox.report() == untouched.report()
  gearbox.start_pit(0, 1.0)
  gearbox.fly([cruise(1000)])
  untouched.start_pit(0, 1.0)
  untouched.fly([cruise(1000)])
  expect gearbox.report() == untouched.report() and gearbox.particles() == untouched.particles()
}

test "a refusal says what's wrong, and names the part" {
  (part, area_mm2, message) = each(
    (2, F64.nan(), "part 2: the design has no such part"),
    (1, -1.0, "part 1: a pit's area_mm2 must be from 0 to 1e9"),
    (1, 1.0, "part 1: a pit's area_mm2 can't be less than the damage that the part already has"),
  )

  var gearbox = Gearbox.new(rig([sound_gear(), Part { ..sound_gear(), initial_mm2: 2.0 }]), 1)
  var said = ""
  gearbox.start_pit(part, area_mm2) catch problem { said = problem.message() }
  expect said == message
}

test "a pit never repairs a gear, even one that has failed, and one of its own damage is harmless" {
  var gearbox = Gearbox.new(rig([sound_gear()]), 1)
  gearbox.start_pit(0, 1.0)
  gearbox.fly([cruise(each(0, 200, 1000))])
  before = gearbox.report()
  damage_mm2 = before.parts[0].damage_mm2
  for area_mm2 in [0.0, damage_mm2 - 0.5, F64.from_bits(damage_mm2.bits() - 1)] {
    expect gearbox.start_pit(0, area_mm2) fails Problem { fault: :pit_below_damage, index: 0 }
  }

  gearbox.start_pit(0, damage_mm2)
  expect gearbox.report() == before
}

test "an undamaged gear takes any area from 0 to 1e9" {
  area_mm2 = each(0.0, 5.0e-324, 1.0e9)
  var gearbox = Gearbox.new(rig([sound_gear()]), 1)
  gearbox.start_pit(0, area_mm2)
  expect gearbox.report().parts[0].damage_mm2 == area_mm2
}

test "a pit opens after the particle limit has stopped the clock, which stays stopped" {
  var gearbox = Gearbox.new(rig([sound_gear(), sound_gear()], max_particles: 2), 1)
  gearbox.start_pit(0, 1.0)
  expect gearbox.fly([cruise(1000)]) fails Problem { fault: :too_many_particles, .. }

  gearbox.start_pit(each(0, 1), 10.0)
  pitted = gearbox.report()
  expect pitted.seconds == 236
  expect pitted.parts.count(part => part.damage_mm2 == 10.0 and part.failed_at == 236) == 1
  expect gearbox.fly([cruise(1)]) fails Problem { fault: :too_many_particles, .. }
  expect gearbox.report() == pitted
}
