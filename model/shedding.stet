// The queue of a part's flakes: the size of each, and how much wear brings it off.

import ./area { flake_area_mm2, shed_area_mm2 }
import ./part { FlakeSize, is_listed }

// By number, this fraction of a part's flakes are of this size or smaller.
type Band { size_um: Size, fraction: F64 }

// Returns a band for each size, from the smallest up. The last one's fraction is exactly 1.
fn bands_of(flakes: [FlakeSize]) -> List<Band> {
  claim every band in result { is_listed(flakes, band.size_um) }

  var shares = Map<Int, F64>()
  for flake in flakes {
    invariant every size_um, _ in shares { is_listed(flakes, size_um) }

    shares.get_or_insert(flake.size_um, 0.0) += flake.share
  }

  var bands = List<Band>(), total = 0.0
  for size_um in shares.keys().sorted() {
    total += shares[size_um] / flake_area_mm2(size_um)
    bands.push(Band { size_um, fraction: total })
  }

  for edit band in bands { band.fraction /= total }
  bands
}

// Steps of the golden ratio cover the range from 0 to 1 evenly, however few are taken. So a young
// spall already sheds the listed mix, and similar mixes shed similar flakes.
const golden_step = 0.618_033_988_749_895

// A part's flakes come off one after another, each as soon as the wear covers it and all before it.
pub type Shedding {
  bands: List<Band>,
  largest_um: Size,
  // The sum of the squares of the sizes that have come off. A sum of their areas would drift.
  pub readonly shed_um2: i128 = 0,
  // The next flake is this far through the bands, from 0 to below 1.
  place: F64 = 0.0,
  pub readonly next_um: Size = 0,
  // The worn area at which the next flake comes off.
  pub readonly due_mm2: F64 = 0.0,
}

pub fn Shedding.new(flakes: [FlakeSize]) -> Shedding {
  bands = bands_of(flakes)
  var shedding = Shedding { largest_um: bands[bands.size - 1].size_um, bands }
  shedding.pick_next()
  shedding
}

// Counts the next flake as shed, and returns its size.
pub fn Shedding.take_next(edit self) -> Size {
  size_um = @next_um
  @shed_um2 += size_um * size_um
  @pick_next()
  size_um
}

fn Shedding.pick_next(edit self) {
  @place += golden_step
  if @place >= 1.0 { @place -= 1.0 }
  @next_um = @bands[@bands.partition_point(band => band.fraction <= @place)].size_um
  @due_mm2 = @area_mm2(@shed_um2 + @next_um * @next_um)
}

// The area of some of these flakes, from the sum of the squares of their sizes.
pub fn Shedding.area_mm2(self, um2: i128) -> F64 { shed_area_mm2(um2, @largest_um) }

// Whether the next flake is due at the area of itself and all those before it.
pub spec fn Shedding.is_due_in_full(self) -> Bool {
  um2 = i128.of(@shed_um2 + @next_um * @next_um) else return false
  identical(@due_mm2, @area_mm2(um2))
}

// Whether the next flake, and every one after it, has one of these sizes.
pub spec fn Shedding.has_listed_sizes(self, flakes: [FlakeSize]) -> Bool {
  is_listed(flakes, @next_um) and every band in @bands { is_listed(flakes, band.size_um) }
}
