// How a gear's or a bearing's surface is damaged, and when it sheds a flake.

import ./area { flake_area_mm2 }
import ./curve { find_next_point, is_next, value_before }
import ./part { Part, is_listed }
import ./shedding { Shedding }

pub type Surface {
  pub readonly part: Part,
  pub readonly damage_mm2: F64,
  pub readonly failed_at: Int?,
  pub readonly dents: Size = 0,
  // The damage that has grown under load, which is what turns into flakes.
  worn_mm2: F64 = 0.0,
  shedding: Shedding,
  // The wear curve's first point past the damage. It's kept so that no second has to search for it.
  next_point: Size,
}
  claim is_next(@part.wear, @next_point, @damage_mm2)
  // **What wears away is shed.** It's never more than has worn, and only in the listed sizes.
  claim @shedding.shed_um2 == 0 or @shedding.area_mm2(@shedding.shed_um2) <= @worn_mm2
  claim @shedding.has_listed_sizes(@part.flakes)
  claim @shedding.is_due_in_full()
  claim @worn_mm2 >= 0.0
  claim @damage_mm2 >= 0.0
  claim (@failed_at is not none) == (@damage_mm2 >= @part.failure_mm2)
  // **No repair.**
  claim every method { @damage_mm2 >= old @damage_mm2 }

// Every part is still there, with at least the damage that it had.
pub spec fn keeps_damage(before: [Surface], after: [Surface]) -> Bool {
  after.size == before.size and every at, was in before { after[at].damage_mm2 >= was.damage_mm2 }
}

pub spec fn keeps_parts(before: [Surface], after: [Surface]) -> Bool {
  after.size == before.size and every at, was in before { identical(after[at].part, was.part) }
}

// Its damage is the pit's area, and if that makes it fail, it does so `now`. Its dents, and what it
// has worn and shed, are as they were.
pub spec fn is_pitted(before: Surface, after: Surface, area_mm2: F64, now: Int) -> Bool {
  fails_now = before.failed_at is none and area_mm2 >= before.part.failure_mm2
  identical(after.damage_mm2, area_mm2)
    and after.failed_at == (if fails_now { some(now) } else { before.failed_at })
    and after.dents == before.dents
    and identical(after.worn_mm2, before.worn_mm2)
    and identical(after.shedding, before.shedding)
}

pub fn Surface.new(part: Part) -> Surface {
  require part.initial_mm2 >= 0.0

  failed_at: Int? = if part.initial_mm2 >= part.failure_mm2 { 0 } else { none }
  Surface {
    part,
    damage_mm2: part.initial_mm2,
    failed_at,
    shedding: Shedding.new(part.flakes),
    next_point: find_next_point(part.wear, part.initial_mm2),
  }
}

fn Surface.growth_mm2(self, duty: F64) -> F64 {
  value_before(@part.wear, @next_point, @damage_mm2) * duty
}

// Whether a second at this duty would neither wear it nor take a flake off it.
pub fn Surface.is_still(self, duty: F64) -> Bool {
  not @has_loose_flake() and @growth_mm2(duty) == 0.0
}

// Wears the surface for the second that ends at `now`.
pub fn Surface.wear(edit self, duty: F64, now: Int) {
  growth_mm2 = @growth_mm2(duty)
  @add_damage(growth_mm2, now)
  @worn_mm2 += growth_mm2
}

// A dent takes off no metal, but it moves the surface along its wear curve.
pub fn Surface.dent(edit self, size_um: Size, now: Int) {
  @dents += 1
  @add_damage(flake_area_mm2(size_um) * @part.dent_factor, now)
}

fn Surface.add_damage(edit self, area_mm2: F64, now: Int) {
  require area_mm2 >= 0.0

  @raise_damage_to(@damage_mm2 + area_mm2, now)
}

// It sheds nothing for the new damage, and keeps what it has worn toward its next flakes.
pub fn Surface.raise_damage_to(edit self, damage_mm2: F64, now: Int) {
  proved require damage_mm2 >= @damage_mm2

  @damage_mm2 = damage_mm2
  if @next_point < @part.wear.size and not (damage_mm2 < @part.wear[@next_point].x) {
    @next_point = find_next_point(@part.wear, damage_mm2)
  }

  if @failed_at is none and @damage_mm2 >= @part.failure_mm2 { @failed_at = now }
}

pub spec fn Surface.shed_um2(self) -> Int { @shedding.shed_um2 }

// Whether all that `before` had worn has come off, but for less than one flake of a listed size.
pub spec fn has_shed_wear(before: Surface, after: Surface) -> Bool {
  is_listed(after.part.flakes, after.shedding.next_um)
    and not (before.worn_mm2 >= after.shedding.due_mm2)
}

pub fn Surface.has_loose_flake(self) -> Bool { @worn_mm2 >= @shedding.due_mm2 }

// Takes off a flake that has worn loose, and returns its size.
pub fn Surface.take_flake(edit self) -> Size {
  require @has_loose_flake()

  @shedding.take_next()
}
