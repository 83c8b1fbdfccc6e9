// The caller's assumptions, such as how fast a spall grows, come as curves through a few points.

pub data Point { x: F64, y: F64 }

// The bounds on the caller's numbers. They're far outside any real gearbox, and keep every product
// and quotient in the model finite.
pub const largest = 1.0e9
pub const smallest = 1.0e-9

pub fn is_amount(number: F64) -> Bool { 0.0 <= number <= largest }
pub fn is_positive(number: F64) -> Bool { smallest <= number <= largest }
pub fn is_signed(number: F64) -> Bool { -largest <= number <= largest }
pub fn is_chance(number: F64) -> Bool { 0.0 <= number <= 1.0 }

// A curve has at least one point, and each is to the right of the one before.
pub fn is_curve(points: [Point], allows_y: fn(F64) -> Bool) -> Bool {
  not points.is_empty()
    and points.all(point => is_signed(point.x) and allows_y(point.y))
    and every i in 1..points.size { points[i - 1].x < points[i].x }
}

// Whether x lies just before point number `next`, or past the last one if that's the curve's size.
pub spec fn is_next(points: [Point], next: Int, x: F64) -> Bool {
  0 <= next <= points.size
    and (next == 0 or not (x < points[next - 1].x))
    and (next == points.size or x < points[next].x)
}

pub fn find_next_point(points: [Point], x: F64) -> Size {
  claim is_next(points, result, x)

  points.partition_point(point => not (x < point.x))
}

// A curve is straight between its points, and level beyond its ends.
pub fn value_at(points: [Point], x: F64) -> F64 {
  value_before(points, find_next_point(points, x), x)
}

// The same as value_at, for a caller that already has the next point.
pub fn value_before(points: [Point], next: Size, x: F64) -> F64 {
  require not points.is_empty()
  proved require is_next(points, next, x)

  if next == points.size { return points[next - 1].y }
  if next == 0 { return points[0].y }

  (left, right) = (points[next - 1], points[next])
  y = left.y + (right.y - left.y) * ((x - left.x) / (right.x - left.x))

  // Rounding could otherwise take a small positive value to zero, or a chance past one.
  y.clamp(min(left.y, right.y), max(left.y, right.y))
}
