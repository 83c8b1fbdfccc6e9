import ./curve { Point, value_at }
import ./part { FlakeSize, Kind }
import ./samples { sample_gear }

fn worn(part: Part, seconds: Int, torque: F64 = 1.0, speed: F64 = 1.0) -> Surface {
  var surface = Surface.new(part)
  for now in 1..=seconds { surface.wear(part.duty(torque, speed), now) }
  surface
}

fn loose_flakes(take surface: Surface) -> List<Int> {
  var sizes = List<Int>()
  while surface.has_loose_flake() { sizes.push(surface.take_flake()) }
  sizes
}

test "damage grows with the load cycles, and with a power of the torque" {
  (kind, torque, speed, expected_mm2) = each(
    (Kind.gear(1), 1.0, 1.0, 1.0),
    (Kind.gear(3), 1.0, 1.0, 3.0),
    (Kind.bearing(13), 1.0, 1.0, 6.5),
    (Kind.gear(1), 2.0, 1.0, 8.0),
    (Kind.gear(1), 1.0, 0.5, 0.5),
    (Kind.gear(1), 0.0, 1.0, 0.0),
    (Kind.gear(1), 1.0, 0.0, 0.0),
  )

  expect worn(Part { ..sample_gear(), kind }, 100, torque, speed).damage_mm2
    .is_near(expected_mm2, 1.0e-9)
}

test "a rate in proportion to the damage grows it exponentially" {
  wear: List<Point> = [Point { x: 0.0, y: 0.0 }, Point { x: 100.0, y: 100.0 }]
  part = Part { ..sample_gear(), wear, initial_mm2: 1.0 }
  expect worn(part, 20_000).damage_mm2.is_near(F64(2).exp(), 0.001)
  expect worn(Part { ..part, initial_mm2: 0.0 }, 20_000).damage_mm2 == 0.0
}

test "a surface follows its curve through any jumps in its damage" (
  rates: [u8; 30],
  jumps: List<u8>,
) {
  // The curve has a point at each whole mm² from 1 to 30, and the damage goes by quarters.
  wear = List.filled_by(30, at => Point { x: F64(at + 1), y: F64(rates[at]) })
  var surface = Surface.new(Part { ..sample_gear(), wear }), quarters = 0
  for jump in jumps {
    quarters += jump % 20
    surface.raise_damage_to(F64(quarters) / 4.0, 0)
    (left, right) = (rates[(quarters / 4 - 1).clamp(0, 29)], rates[(quarters / 4).clamp(0, 29)])
    expected = F64(Int(left) * (4 - quarters % 4) + Int(right) * (quarters % 4)) / 4.0
    expect surface.growth_mm2(1.0) == expected and value_at(wear, surface.damage_mm2) == expected
  }
}

test "a part fails in the second that it reaches its limit, and goes on wearing" {
  part = Part { ..sample_gear(), failure_mm2: 0.095 }
  expect worn(part, 9).failed_at is none
  expect worn(part, 30).failed_at == 10 and worn(part, 30).damage_mm2.is_near(0.3, 1.0e-9)
  expect worn(Part { ..part, initial_mm2: 0.095 }, 5).failed_at == 0
}

test "the worn area is shared among the sizes" {
  flakes: List<FlakeSize> = [
    FlakeSize { size_um: 1000, share: 3.0 },
    FlakeSize { size_um: 100, share: 1.0 },
  ]
  sizes = loose_flakes(worn(Part { ..sample_gear(), flakes }, 1000))

  // That's 7.07 mm² in discs of 0.785 mm², and 2.62 mm² in discs of 0.00785 mm². The rest of the
  // 10 mm² is toward a large one.
  expect sizes.sorted() == List.filled(333, 100) + List.filled(9, 1000)
}

test "flakes take their sizes in steps of the golden ratio through the mix" {
  // These are equal in number, and the steps land on 0.62, 0.24, 0.85, 0.47, 0.09, 0.71 and so on.
  flakes: List<FlakeSize> = [
    FlakeSize { size_um: 200, share: 4.0 },
    FlakeSize { size_um: 100, share: 1.0 },
  ]
  expect loose_flakes(worn(Part { ..sample_gear(), flakes }, 20))
    == [200, 100, 200, 100, 100, 200, 100, 200, 200, 100]
}

test "with one size, a flake is loose just when the wear reaches its number times the area" (
  less_one: u16,
  share: u8,
) {
  size_um = Int(less_one) + 1
  flakes: List<FlakeSize> = [FlakeSize { size_um, share: F64(share) + 0.1 }]
  var surface = Surface.new(Part { ..sample_gear(), flakes })
  for number in 1..=100 {
    due_mm2 = F64(number) * flake_area_mm2(size_um)
    surface.worn_mm2 = F64.from_bits(due_mm2.bits() - 1)
    expect not surface.has_loose_flake()

    surface.worn_mm2 = due_mm2
    expect surface.take_flake() == size_um
  }
}

test "the damage at the start sheds nothing" {
  expect loose_flakes(Surface.new(Part { ..sample_gear(), initial_mm2: 9.0 })).is_empty()
}
