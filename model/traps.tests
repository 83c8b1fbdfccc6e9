import ./samples { sure_plug }

test "a plug goes on warning with a hundred million of the largest flakes on it" {
  var fitted = FittedPlug.new(sure_plug(0))
  for now in 1..=100_000_000 { fitted.hold(1_000_000_000, now) }
  expect fitted.is_warning and fitted.warning_times == [1]
}

test "a chain goes on warning with a hundred million flakes that just miss the largest gap" {
  var fitted = FittedPlug.new(Plug { ..sure_plug(0), gap_um: 1_000_000_000 })
  for now in 1..=100_000_000 { fitted.hold(999_999_999, now) }
  expect fitted.is_warning and fitted.warning_times == [2]
}

type Gap = Int where 1 <= it <= 1_000_000_000
type Reach = Int where 1 <= it <= 100

// A Size goes up to 2^56, so a few hundred of these flakes add up to more than an Int holds.
test "however large its catch grows, a plug warns from the moment that it's bridged" (
  gap_um: Gap,
  reach_percent: Reach,
  sizes_um: List<Size>,
) {
  var fitted = FittedPlug.new(Plug { ..sure_plug(0), gap_um, reach_percent })
  var total_um = i128(0), times = List<Int>()
  for now, size_um in sizes_um + List.filled(200, Size(1 << 56)) {
    fitted.hold(size_um, now)
    total_um += size_um
    is_bridged = size_um >= gap_um or total_um * reach_percent / 100 >= gap_um
    if times.is_empty() and is_bridged { times.push(now) }
    expect fitted.warning_times == times and fitted.is_warning == not times.is_empty()
  }
}
