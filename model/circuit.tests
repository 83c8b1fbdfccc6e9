import random
import ./problem { Fault, Problem }
import ./samples { flat, pipe, swept_zone }

fn two_zones() -> List<Zone> { [swept_zone(), swept_zone()] }

test "particles divide as the oil does, and none takes a dry passage" {
  passages = [pipe(0, 1, 0.0), pipe(0, 1, 1.0), pipe(1, 0, 4.0), pipe(0, 1, 3.0), pipe(0, 1, 0.0)]
  circuit = Circuit.new(two_zones(), passages)
  var rng = random.new(1), counts = [0; 5]
  for _ in 0..10_000 { counts[circuit.pick_outlet(0, edit rng)] += 1 }

  expect circuit.outflow_l_min(0) == 4.0
  expect counts[1] + counts[3] == 10_000
  expect (counts[1] - 2500).abs() < 175  // That's four standard deviations.
}

test "a zone's flows have to balance, give or take rounding" {
  _ = Circuit.new(two_zones(), [pipe(0, 1, 10.0), pipe(1, 0, 9.95)])

  expect Circuit.new(two_zones(), [
    pipe(0, 1, 10.0),
    pipe(1, 0, each(0.0, 9.8, 10.2)),
  ]) fails Problem { fault: :zone_balance, index: 0 }
}

test "a bad passage is refused" {
  (passage, fault) = each(
    (pipe(-1, 0, 1.0), Fault.passage_ends),
    (pipe(2, 0, 1.0), Fault.passage_ends),
    (pipe(1, -1, 1.0), Fault.passage_ends),
    (pipe(1, 2, 1.0), Fault.passage_ends),
    (pipe(1, 0, -1.0), Fault.passage_flow),
    (pipe(1, 0, F64.nan()), Fault.passage_flow),
  )

  expect Circuit.new(two_zones(), [pipe(0, 1, 1.0), passage]) fails Problem { fault, index: 1 }
}

test "a bad zone is refused" {
  (zone, fault) = each(
    (Zone { ..swept_zone(), volume_l: 0.0 }, Fault.zone_volume),
    (Zone { ..swept_zone(), floor_cm2: -1.0 }, Fault.zone_floor),
    (Zone { ..swept_zone(), lift: flat(1.5) }, Fault.zone_lift),
  )

  expect Circuit.new([swept_zone(), zone], []) fails Problem { fault, index: 1 }
}
