// How a gear's or a bearing's surface is damaged, and when it sheds a flake.

import math { pi }
import ./curve {
  Point, is_amount, is_chance, is_curve, is_next, is_positive, next_point, value_before,
}
import ./problem { insist }

// A gear holds how many other gears it meshes with, and a bearing how many rollers it has.
pub type Kind = gear(Int) | bearing(Int)

// One size of flake that a part sheds. The worn area is divided in proportion to the shares, and
// rows of the same size act as one, with their shares added.
pub data FlakeSize { size_um: Int, share: F64 }

pub data Part {
  kind: Kind,
  // The zone whose oil washes it.
  zone: Int,
  density_kg_m3: F64,
  // A plug can't catch the flakes of a part that isn't, such as a bronze cage.
  is_magnetic: Bool,
  // At rated speed.
  rpm: F64,
  // x is the damage in mm², and y its growth in mm² per million load cycles at rated torque.
  wear: List<Point>,
  // Growth goes as the torque to this power.
  load_exponent: F64,
  // The damage at the start, which sheds nothing itself.
  initial_mm2: F64,
  // The damage at which the part counts as failed.
  failure_mm2: F64,
  flakes: List<FlakeSize>,
  // x is the size in µm of another part's particle, and y its chance of denting this one each time
  // that it's carried into the zone or shed there, while the gearbox is turning under load.
  dent_chance: List<Point>,
  // A dent's damage, as a multiple of the particle's area.
  dent_factor: F64,
}

const max_load_exponent = 20.0

pub fn Part.check(self, index: Int) {
  insist(is_positive(@kind.cycles_per_turn()), :part_kind, index)
  insist(is_amount(@rpm), :part_rpm, index)
  insist(is_curve(@wear, is_amount), :part_wear, index)
  insist(0.0 < @load_exponent <= max_load_exponent, :part_load_exponent, index)
  insist(is_amount(@initial_mm2) and is_positive(@failure_mm2), :part_damage, index)
  insist(not @flakes.is_empty() and @flakes.all(flake => flake.is_valid()), :part_flakes, index)
  insist(is_curve(@dent_chance, is_chance) and is_amount(@dent_factor), :part_dents, index)
}

pub spec fn is_listed(flakes: [FlakeSize], size_um: Int) -> Bool {
  flakes.any(flake => flake.size_um == size_um)
}

fn FlakeSize.is_valid(self) -> Bool { 1 <= @size_um <= 1_000_000_000 and is_positive(@share) }

// A tooth is loaded once by each mesh. A bearing's cage turns at about half the shaft's speed, so
// half of the rollers pass a spot on its race in each turn.
fn Kind.cycles_per_turn(self) -> F64 {
  match self {
    :gear(meshes) => F64(meshes)
    :bearing(rollers) => F64(rollers) / 2.0
  }
}

// Returns one second's wear, as millions of load cycles at rated torque. The torque and the speed
// are fractions of their rated values.
pub fn Part.duty(self, torque: F64, speed: F64) -> F64 {
  cycles = @rpm * speed / 60.0 * @kind.cycles_per_turn()
  cycles / 1.0e6 * torque.pow(@load_exponent)
}

// A flake is a disc, and its size is its diameter.
pub fn flake_area_mm2(size_um: Int) -> F64 {
  size_mm = F64(size_um) / 1000.0
  pi / 4.0 * (size_mm * size_mm)
}

// By number, this fraction of a part's flakes are of this size or smaller.
type Band { size_um: Size, fraction: F64 }

// Returns a band for each size, from the smallest up. The last one's fraction is exactly 1.
fn bands_of(flakes: [FlakeSize]) -> List<Band> {
  claim every band in result { is_listed(flakes, band.size_um) }

  var shares = Map<Int, F64>()
  for flake in flakes {
    invariant every size_um, _ in shares { is_listed(flakes, size_um) }

    shares.get_or_insert(flake.size_um, 0.0) += flake.share
  }

  var bands = List<Band>(), total = 0.0
  for size_um in shares.keys().sorted() {
    total += shares[size_um] / flake_area_mm2(size_um)
    bands.push(Band { size_um, fraction: total })
  }

  for edit band in bands { band.fraction /= total }
  bands
}

// Steps of the golden ratio cover the range from 0 to 1 evenly, however few are taken. So a young
// spall already sheds the listed mix, and similar mixes shed similar flakes.
const golden_step = 0.618_033_988_749_895

// A part's flakes come off one after another, each as soon as the wear covers it and all before it.
type Shedding {
  bands: List<Band>,
  largest_um: Size,
  // The sum of the squares of the sizes that have come off. A sum of their areas would drift.
  shed_um2: i128 = 0,
  // The next flake is this far through the bands, from 0 to below 1.
  place: F64 = 0.0,
  next_um: Size = 0,
  // The worn area at which the next flake comes off.
  due_mm2: F64 = 0.0,
}

fn Shedding.new(flakes: [FlakeSize]) -> Shedding {
  bands = bands_of(flakes)
  var shedding = Shedding { largest_um: bands[bands.size - 1].size_um, bands }
  shedding.advance()
  shedding
}

// Counts the next flake as shed, and picks the one after it.
fn Shedding.advance(edit self) {
  @shed_um2 += @next_um * @next_um
  @place += golden_step
  if @place >= 1.0 { @place -= 1.0 }
  @next_um = @bands[@bands.partition_point(band => band.fraction <= @place)].size_um
  @due_mm2 = @area_mm2(@shed_um2 + @next_um * @next_um)
}

// The area of some flakes, from the sum of the squares of their sizes. It goes by a count of the
// largest flakes, which is exact if that's the only size.
fn Shedding.area_mm2(self, um2: i128) -> F64 {
  F64(um2) / (F64(@largest_um) * F64(@largest_um)) * flake_area_mm2(@largest_um)
}

// Whether the next flake is due at the area of itself and all those before it.
spec fn Shedding.is_due_in_full(self) -> Bool {
  um2 = i128.of(@shed_um2 + @next_um * @next_um) else return false
  identical(@due_mm2, @area_mm2(um2))
}

pub type Surface {
  pub readonly part: Part,
  pub readonly damage_mm2: F64,
  pub readonly failed_at: Int?,
  pub readonly dents: Size = 0,
  // The damage that has grown under load, which is what turns into flakes.
  worn_mm2: F64 = 0.0,
  shedding: Shedding,
  // The wear curve's first point past the damage. It's kept so that no second has to search for it.
  next_point: Size,
}
  claim is_next(@part.wear, @next_point, @damage_mm2)
  // **What wears away is shed.** It's never more than has worn, and only in the listed sizes.
  claim @shedding.shed_um2 == 0 or @shedding.area_mm2(@shedding.shed_um2) <= @worn_mm2
  claim is_listed(@part.flakes, @shedding.next_um)
    and every band in @shedding.bands { is_listed(@part.flakes, band.size_um) }
  claim @shedding.is_due_in_full()
  claim @worn_mm2 >= 0.0
  claim @damage_mm2 >= 0.0
  claim (@failed_at is not none) == (@damage_mm2 >= @part.failure_mm2)
  // **No repair.**
  claim every method { @damage_mm2 >= old @damage_mm2 }

// Every part is still there, with at least the damage that it had.
pub spec fn keeps_damage(before: [Surface], after: [Surface]) -> Bool {
  after.size == before.size and every at, was in before { after[at].damage_mm2 >= was.damage_mm2 }
}

pub spec fn keeps_parts(before: [Surface], after: [Surface]) -> Bool {
  after.size == before.size and every at, was in before { identical(after[at].part, was.part) }
}

// Its damage is the pit's area, and if that makes it fail, it does so `now`. Its dents, and what it
// has worn and shed, are as they were.
pub spec fn is_pitted(before: Surface, after: Surface, area_mm2: F64, now: Int) -> Bool {
  fails_now = before.failed_at is none and area_mm2 >= before.part.failure_mm2
  identical(after.damage_mm2, area_mm2)
    and after.failed_at == (if fails_now { some(now) } else { before.failed_at })
    and after.dents == before.dents
    and identical(after.worn_mm2, before.worn_mm2)
    and identical(after.shedding, before.shedding)
}

pub fn Surface.new(part: Part) -> Surface {
  require part.initial_mm2 >= 0.0

  failed_at: Int? = if part.initial_mm2 >= part.failure_mm2 { 0 } else { none }
  Surface {
    part,
    damage_mm2: part.initial_mm2,
    failed_at,
    shedding: Shedding.new(part.flakes),
    next_point: next_point(part.wear, part.initial_mm2),
  }
}

fn Surface.growth_mm2(self, duty: F64) -> F64 {
  value_before(@part.wear, @next_point, @damage_mm2) * duty
}

// Whether a second at this duty would neither wear it nor take a flake off it.
pub fn Surface.is_still(self, duty: F64) -> Bool {
  not @has_loose_flake() and @growth_mm2(duty) == 0.0
}

// Wears the surface for the second that ends at `now`.
pub fn Surface.wear(edit self, duty: F64, now: Int) {
  growth_mm2 = @growth_mm2(duty)
  @add_damage(growth_mm2, now)
  @worn_mm2 += growth_mm2
}

// A dent takes off no metal, but it moves the surface along its wear curve.
pub fn Surface.dent(edit self, size_um: Size, now: Int) {
  @dents += 1
  @add_damage(flake_area_mm2(size_um) * @part.dent_factor, now)
}

fn Surface.add_damage(edit self, area_mm2: F64, now: Int) {
  require area_mm2 >= 0.0

  @raise_damage_to(@damage_mm2 + area_mm2, now)
}

// It sheds nothing for the new damage, and keeps what it has worn toward its next flakes.
pub fn Surface.raise_damage_to(edit self, damage_mm2: F64, now: Int) {
  proved require damage_mm2 >= @damage_mm2

  @damage_mm2 = damage_mm2
  if @next_point < @part.wear.size and not (damage_mm2 < @part.wear[@next_point].x) {
    @next_point = next_point(@part.wear, damage_mm2)
  }

  if @failed_at is none and @damage_mm2 >= @part.failure_mm2 { @failed_at = now }
}

pub spec fn Surface.shed_um2(self) -> Int { @shedding.shed_um2 }

// Whether all that `before` had worn has come off, but for less than one flake of a listed size.
pub spec fn has_shed_wear(before: Surface, after: Surface) -> Bool {
  is_listed(after.part.flakes, after.shedding.next_um)
    and not (before.worn_mm2 >= after.shedding.due_mm2)
}

pub fn Surface.has_loose_flake(self) -> Bool { @worn_mm2 >= @shedding.due_mm2 }

// Takes off a flake that has worn loose, and returns its size.
pub fn Surface.take_flake(edit self) -> Size {
  require @has_loose_flake()

  size_um = @shedding.next_um
  @shedding.advance()
  size_um
}
