import random
import ./circuit { Zone }
import ./samples { crowd, pipe, sample_oil, swept_zone, tolerance }

// A liter that's 10 cm deep, and at full pump is turned over every 10 seconds.
fn tank(pump: F64, celsius: F64 = 80.0) -> List<Current> {
  circuit = Circuit.new([Zone { ..swept_zone(), floor_cm2: 100.0 }], [pipe(0, 0, 6.0)])
  currents(circuit, sample_oil(), pump, celsius)
}

fn share_moved(take drift: Drift, in_zones: [Current], seconds: Int) -> F64 {
  var moved = 0
  for _ in 0..seconds { moved += drift.pass_second(in_zones).size }
  F64(moved) / F64(crowd)
}

fn floating_crowd(sinking_speed: F64) -> Drift {
  var drift = Drift.new(1), rng = random.new(1)
  for id in 0..crowd { drift.float(id, 0, sinking_speed, edit rng) }
  drift
}

fn resting_crowd(lift_chance: F64) -> Drift {
  var drift = Drift.new(1), rng = random.new(2)
  for id in 0..crowd { drift.rest(id, 0, lift_chance, edit rng) }
  drift
}

test "a steel flake sinks at its Stokes speed" {
  // 6800 kg/m³ × 9.81 m/s² × π × 200 µm × 20 µm / (32 × 0.001 Pa·s)
  expect sample_oil().sinking_speed(200, 7800.0).is_near(0.026196, 1.0e-6)
}

test "one turnover washes out 1 - 1/e of the particles" {
  expect share_moved(floating_crowd(0.0), tank(1.0), 10).is_near(0.632, tolerance)
  expect share_moved(floating_crowd(0.0), tank(0.5), 20).is_near(0.632, tolerance)
  expect share_moved(floating_crowd(0.0), tank(0.0), 20) == 0.0
}

test "particles settle more slowly in cold oil" {
  // At 10 cSt they sink the tank's depth in 10 seconds, and at 100 cSt a tenth of it.
  expect share_moved(floating_crowd(0.1), tank(0.0, 80.0), 10).is_near(0.632, tolerance)
  expect share_moved(floating_crowd(0.1), tank(0.0, 0.0), 10).is_near(0.095, tolerance)
}

test "flow and sinking compete for a particle" {
  expect tank(1.0)[0].chance_to_carry(0.3).is_near(0.25, 1.0e-9)
  expect tank(1.0)[0].chance_to_carry(0.0) == 1.0
  expect tank(0.0)[0].chance_to_carry(0.3) == 0.0
}

test "sludge lifts by its chance in each turnover" {
  expect share_moved(resting_crowd(0.3), tank(1.0), 10).is_near(0.3, tolerance)
  expect share_moved(resting_crowd(0.3), tank(1.0), 20).is_near(0.51, tolerance)
  expect share_moved(resting_crowd(0.3), tank(0.1), 100).is_near(0.3, tolerance)
  expect share_moved(resting_crowd(1.0), tank(1.0), 1) == 1.0
  expect share_moved(resting_crowd(0.0), tank(1.0), 100) == 0.0
}

test "still oil lifts nothing" {
  expect share_moved(resting_crowd(1.0), tank(0.0), 100) == 0.0
}

test "a second that could be skipped leaves a bed's count alone, even in flowing oil" {
  var drift = Drift.new(1)
  expect drift.is_still(tank(1.0))
  expect drift.pass_second(tank(1.0)).is_empty() and drift.beds[0].turnovers == 0.0
}

// From far below a real zone's turnovers in a second, to the most that the caller's limits allow.
type PowerOfTen = Int where -9 <= it <= 25

test "sludge lifts at the same rate, however much oil has been through its zone" (
  earlier: [PowerOfTen; 3],
) {
  var drift = Drift.new(1), rng = random.new(3)
  drift.rest(crowd, 0, 1.0e-40, edit rng)  // This one outlasts any flow.
  for power in earlier {
    flood = Current { turnovers_per_second: F64(10).pow(F64(power)), settling_per_speed: 0.0 }
    expect drift.pass_second([flood]).is_empty()
  }

  for id in 0..crowd { drift.rest(id, 0, 0.3, edit rng) }
  expect share_moved(drift, tank(1.0), 10).is_near(0.3, tolerance)
}

test "sludge that's waiting keeps its chance in each turnover, through any flow" {
  // It has an even chance of lifting in ten seconds of this flow.
  turnovers_per_second = F64(10).pow(F64(each(0..=25)))
  lift_chance = -(F64(0.5).ln() / (10.0 * turnovers_per_second)).expm1()
  flood = Current { turnovers_per_second, settling_per_speed: 0.0 }
  expect share_moved(resting_crowd(lift_chance), [flood], 10).is_near(0.5, tolerance)

  // Another that settles partway through makes no difference to it.
  var drift = resting_crowd(lift_chance), rng = random.new(3), lifted = 0
  for _ in 0..5 { lifted += drift.pass_second([flood]).size }
  drift.rest(crowd, 0, lift_chance, edit rng)
  expect (F64(lifted) / F64(crowd) + share_moved(drift, [flood], 5)).is_near(0.5, tolerance)
}
