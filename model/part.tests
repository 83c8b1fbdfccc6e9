import ./problem { Fault, Problem }
import ./samples { flat, sample_gear }

test "a bad part is refused by its field" {
  good = sample_gear()
  good.check(4)

  (part, fault) = each(
    (Part { ..good, kind: :gear(0) }, Fault.part_kind),
    (Part { ..good, kind: :bearing(-1) }, Fault.part_kind),
    (Part { ..good, rpm: F64.nan() }, Fault.part_rpm),
    (Part { ..good, wear: flat(-1.0) }, Fault.part_wear),
    (Part { ..good, load_exponent: 0.0 }, Fault.part_load_exponent),
    (Part { ..good, load_exponent: 20.5 }, Fault.part_load_exponent),
    (Part { ..good, initial_mm2: -1.0 }, Fault.part_damage),
    (Part { ..good, failure_mm2: 0.0 }, Fault.part_damage),
    (Part { ..good, flakes: [] }, Fault.part_flakes),
    (Part { ..good, flakes: [FlakeSize { size_um: 0, share: 1.0 }] }, Fault.part_flakes),
    (Part { ..good, flakes: [FlakeSize { size_um: 9, share: 0.0 }] }, Fault.part_flakes),
    (Part { ..good, dent_chance: flat(1.1) }, Fault.part_dents),
    (Part { ..good, dent_factor: -1.0 }, Fault.part_dents),
  )

  expect part.check(4) fails Problem { fault, index: 4 }
}

expect Problem { fault: :part_rpm, index: 4 }.message() == "part 4: rpm must be from 0 to 1e9"
