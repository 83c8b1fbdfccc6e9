// Compares the flakes that come off a gear with what it has worn, through the calls that C has.

import math { pi }
import ./flakes { Gearbox }
import ./model/debris { Particle }
import ./model/design { Design }
import ./model/samples { cruise, flat, plug_a, rig }
import ./model/wear { FlakeSize, Part }

// The rig with plug A and a pit of 1 mm², so that its gear fails at 900 s at the usual rate.
fn rig_shedding(flakes: [FlakeSize], mm2_per_second: F64 = 0.01, seed: u64 = 1) -> Gearbox {
  gear = Part { ..rig().parts[0], initial_mm2: 1.0, wear: flat(mm2_per_second * 1.0e4), flakes }
  Gearbox.new(Design { ..rig(), parts: [gear], plugs: [plug_a()], max_particles: 1_000_000 }, seed)
}

fn row(size_um: Int, share: F64 = 1.0) -> FlakeSize { FlakeSize { size_um, share } }
fn disc_mm2(size_um: Int) -> F64 { pi * (F64(size_um) / 2000.0).powi(2) }
fn area_mm2(particles: [Particle]) -> F64 { particles.sum(each => disc_mm2(each.size_um)) }

test "a size that's listed many times sheds as if it were listed once" {
  var gearbox = rig_shedding(List.filled(each(1, 2, 20), row(1000)))
  gearbox.fly([cruise(1000)])
  expect gearbox.particles().map(particle => particle.size_um) == List.filled(12, 1000)
  expect gearbox.report().plugs[0].warning_times == [237]
  expect gearbox.report().parts[0].failed_at == 900
}

test "a histogram of sizes sheds about as soon as its middle size does" (seed: u64) {
  var gearbox = rig_shedding(List.filled_by(21, at => row(900 + 10 * at)), seed: seed)
  gearbox.fly([cruise(1000)])
  expect 9.039 < area_mm2(gearbox.particles()) <= 9.99
  expect gearbox.report().plugs[0].warning_times is [seconds] and seconds <= 287
  expect gearbox.report().parts[0].failed_at == 900
}

test "the demo's sizes add up to all that has worn, and each has its share" {
  shares = [(50, 1.0), (150, 4.0), (400, 35.0), (1000, 60.0)]
  var gearbox = rig_shedding(shares.map(((size_um, share)) => row(size_um, share))[..], 1.0)
  gearbox.fly([cruise(10_001)])
  expect 9999.2 < area_mm2(gearbox.particles()) <= 10_000.000_001
  for (size_um, share) in shares {
    shed_mm2 = area_mm2(gearbox.particles().filter(particle => particle.size_um == size_um))
    expect shed_mm2.is_near(share * 100.0, share * 10.0)
  }
}
