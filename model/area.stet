// A flake is a disc, and its size is its diameter. Its area is worked out here in three ways, which
// are equal on paper but round differently. Using one in place of another can move a flake, a
// failure or a bypass to another second, and so change what a seed gives. Don't merge them.

import math { pi }

// The area of one flake.
pub fn flake_area_mm2(size_um: Int) -> F64 {
  size_mm = F64(size_um) / 1000.0
  pi / 4.0 * (size_mm * size_mm)
}

// The area of a part's flakes, from the sum of the squares of their sizes. It goes by a count of
// the largest flakes, so if that's the only size, n of them are exactly n times flake_area_mm2.
pub fn shed_area_mm2(um2: i128, largest_um: Size) -> F64 {
  F64(um2) / (F64(largest_um) * F64(largest_um)) * flake_area_mm2(largest_um)
}

// The area of a filter's catch, from the sum of the squares of its sizes.
pub fn load_mm2(catch_um2: Int) -> F64 { pi / 4.0 * (F64(catch_um2) / 1.0e6) }
