import ./samples { sure_plug }

test "a plug goes on warning with a hundred million of the largest flakes on it" {
  var fitted = FittedPlug.new(sure_plug(0))
  for now in 1..=100_000_000 { fitted.hold(1_000_000_000, now) }
  expect fitted.is_warning and fitted.warning_times == [1]
}
