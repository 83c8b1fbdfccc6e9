const hill: [Point; 3] = [
  Point { x: -2.0, y: 1.0 },
  Point { x: 2.0, y: 9.0 },
  Point { x: 4.0, y: 5.0 },
]

test "a curve is straight between its points" {
  expect [-2.0, -1.0, 2.0, 3.0, 4.0].map(x => value_at(hill, x)) == [1.0, 3.0, 9.0, 7.0, 5.0]
}

test "a curve is level beyond its ends" {
  expect value_at(hill, -50.0) == 1.0 and value_at(hill, 50.0) == 5.0
  expect value_at(hill[..1], each(-50.0, -2.0, 50.0)) == 1.0
}

test "a steep positive curve isn't rounded to zero" {
  cliff = [Point { x: -largest, y: largest }, Point { x: 1.0e-12, y: smallest }]
  expect value_at(cliff, 0.0) == smallest
}

test "a curve needs points that are in order and in range" {
  expect is_curve(hill, is_amount)
  expect not is_curve(hill, is_chance)
  expect not is_curve([], is_amount)
  expect not is_curve(hill.reversed(), is_amount)
  expect not is_curve([hill[0], hill[0]], is_amount)

  bad = each(F64.nan(), F64.infinity(), -2.0e9)
  expect not is_curve([Point { x: bad, y: 0.0 }], is_amount)
  expect not is_curve([Point { x: 0.0, y: bad }], is_amount)
}
