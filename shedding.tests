// Compares the flakes that come off a gear with what it has worn, through the calls that C has.

import math { pi }
import ./flakes { Gearbox }
import ./helpers { flown }
import ./model/debris { Particle }
import ./model/design { Design, Leg }
import ./model/part { FlakeSize, Part }
import ./model/samples { cruise, flat, rig, rig_gear, ring, sample_gear, starved }

// The rig with a pit of 1 mm², so that its gear fails at 900 s at the usual rate.
fn rig_shedding(flakes: [FlakeSize], mm2_per_second: F64 = 0.01, seed: u64 = 1) -> Gearbox {
  gear = Part { ..rig_gear(1.0), wear: flat(mm2_per_second * 1.0e4), flakes }
  Gearbox.new(rig([gear], max_particles: 1_000_000), seed)
}

fn row(size_um: Int, share: F64 = 1.0) -> FlakeSize { FlakeSize { size_um, share } }
fn disc_mm2(size_um: Int) -> F64 { pi * (F64(size_um) / 2000.0).powi(2) }
fn area_mm2(particles: [Particle]) -> F64 { particles.sum(each => disc_mm2(each.size_um)) }

test "a size that's listed many times sheds as if it were listed once" {
  var gearbox = rig_shedding(List.filled(each(1, 2, 20), row(1000)))
  gearbox.fly([cruise(1000)])
  expect gearbox.particles().map(particle => particle.size_um) == List.filled(12, 1000)
  expect gearbox.report().plugs[0].warning_times == [237]
  expect gearbox.report().parts[0].failed_at == 900
}

test "a histogram of sizes sheds about as soon as its middle size does" (seed: u64) {
  var gearbox = rig_shedding(List.filled_by(21, at => row(900 + 10 * at)), seed: seed)
  gearbox.fly([cruise(1000)])
  expect 9.039 < area_mm2(gearbox.particles()) <= 9.99
  expect gearbox.report().plugs[0].warning_times is [seconds] and seconds <= 287
  expect gearbox.report().parts[0].failed_at == 900
}

test "the demo's sizes add up to all that has worn, and each has its share" {
  shares = [(50, 1.0), (150, 4.0), (400, 35.0), (1000, 60.0)]
  var gearbox = rig_shedding(shares.map(((size_um, share)) => row(size_um, share))[..], 1.0)
  gearbox.fly([cruise(10_001)])
  expect 9999.2 < area_mm2(gearbox.particles()) <= 10_000.000_001
  for (size_um, share) in shares {
    shed_mm2 = area_mm2(gearbox.particles().filter(particle => particle.size_um == size_um))
    expect shed_mm2.is_near(share * 100.0, share * 10.0)
  }
}

test "a pit and the services leave a part's place in its order of sizes alone" (seed: u64) {
  var gearbox = rig_shedding([row(100, 1.0), row(200, 4.0)], seed: seed)
  gearbox.fly([cruise(10)])
  expect gearbox.particles().size == 5

  gearbox.start_pit(0, 5.0)
  gearbox.change_oil()
  gearbox.clean_plug(0)
  gearbox.fly([cruise(11)])
  expect gearbox.particles().map(particle => particle.size_um)
    == [200, 100, 200, 100, 100, 200, 100, 200, 200, 100]
}

test "a part that has failed goes on shedding" {
  part = Part { ..sample_gear(), failure_mm2: 0.095 }
  gearbox = flown(Design { ..ring(), parts: [part] }, [starved(600)])
  expect gearbox.report().parts[0].failed_at == 10 and gearbox.particles().size == 190
}

// Few sizes and many rows, so that sizes often repeat. The shares are whole, so they add exactly.
type Tens = Int where 10 <= it <= 50
type Share = Int where 1 <= it <= 1000
type Listing = List<(Tens, Share)> where 1 <= it.size <= 60

fn rows_of(listing: Listing) -> List<FlakeSize> {
  listing.map(((tens, share)) => row(tens * 10, F64(share)))
}

fn largest_mm2(rows: [FlakeSize]) -> F64 {
  disc_mm2(rows.map(each => each.size_um).max() else panic("a listing has a row"))
}

test "in every second, what has worn comes off as listed flakes, to within one of the largest" (
  listing: Listing,
  torque_percents: [u8; 40],
) {
  rows = rows_of(listing)
  var gearbox = rig_shedding(rows)
  for percent in torque_percents {
    worn_mm2 = gearbox.report().parts[0].damage_mm2 - 1.0
    gearbox.fly([Leg { ..cruise(1), torque: F64(percent) / 100.0 }])
    expect -1.0e-9 <= worn_mm2 - area_mm2(gearbox.particles()) < largest_mm2(rows)
  }

  expect gearbox.particles().all(particle => rows.any(each => each.size_um == particle.size_um))
}

test "rows in any order shed as one row for each size does, with its shares added" (
  listing: Listing,
) {
  rows = rows_of(listing)
  merged = List
    .filled_by(
      501,
      size_um => row(size_um, rows.filter(each => each.size_um == size_um).sum(each => each.share)),
    )
    .filter(each => each.share > 0.0)

  var listed = rig_shedding(rows), plain = rig_shedding(merged)
  listed.fly([cruise(300)])
  plain.fly([cruise(300)])
  expect listed.particles() == plain.particles() and listed.report() == plain.report()
}

// A listing that shed its small sizes first would pass the tests above, and still warn late.
test "early or late, the sizes up to any one have their share, to within a few large flakes" (
  listing: Listing,
) {
  rows = rows_of(listing)
  var gearbox = rig_shedding(rows, largest_mm2(rows))
  for seconds in [10, 20, 70, 200] {
    gearbox.fly([cruise(seconds)])
    worn_mm2 = F64(gearbox.report().seconds - 1) * largest_mm2(rows)
    for limit in rows {
      share = rows.filter(each => each.size_um <= limit.size_um).sum(each => each.share)
        / rows.sum(each => each.share)
      shed_mm2 = area_mm2(gearbox.particles().filter(each => each.size_um <= limit.size_um))
      expect shed_mm2.is_near(share * worn_mm2, 5.0 * largest_mm2(rows))
    }
  }
}
