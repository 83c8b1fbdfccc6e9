// Magnetic plugs and filters, which catch particles as the oil carries them by.

import random { Rng }
import ./area { load_mm2 }
import ./curve { Point, is_chance, is_curve, is_positive, value_at }
import ./debris { Holder }
import ./problem { insist }

pub data Plug {
  passage: Int,
  // x is a magnetic particle's size in µm, and y its chance of being caught each time it passes.
  capture: List<Point>,
  gap_um: Int,
  // How much of each caught flake's size counts toward a chain across the gap. At 100 they lie end
  // to end. The plug warns while that chain is at least gap_um, or while one flake on it is at
  // least gap_um by itself, whatever the reach_percent.
  reach_percent: Int,
}

pub fn Plug.check(self, index: Int, passage_count: Int) {
  insist(0 <= @passage < passage_count, :plug_passage, index)
  insist(is_curve(@capture, is_chance), :plug_capture, index)
  insist(is_positive(F64(@gap_um)), :plug_gap, index)
  insist(1 <= @reach_percent <= 100, :plug_reach, index)
}

pub data Filter {
  passage: Int,
  // x is a particle's size in µm, and y its chance of being caught each time it passes.
  capture: List<Point>,
  // Once its catch has this much area, its bypass opens and it catches no more.
  capacity_mm2: F64,
}

pub fn Filter.check(self, index: Int, passage_count: Int) {
  insist(0 <= @passage < passage_count, :filter_passage, index)
  insist(is_curve(@capture, is_chance), :filter_capture, index)
  insist(is_positive(@capacity_mm2), :filter_capacity, index)
}

pub type FittedPlug {
  pub readonly plug: Plug,
  // The sum of the sizes of the particles on it. A plug never fills up, so an Int could overflow.
  pub readonly catch_um: i128 = 0,
  // The size of the largest particle on it, or 0 if it's clean.
  pub readonly largest_um: Size = 0,
  pub readonly is_warning: Bool = false,
  pub readonly warning_times: List<Int> = [],
}
  claim @plug.gap_um > 0 and @plug.reach_percent <= 100
  claim @largest_um <= @catch_um
  // **No false or missed warning.**
  claim @is_warning
    == (@largest_um >= @plug.gap_um or @catch_um * @plug.reach_percent >= @plug.gap_um * 100)

fn FittedPlug.new(plug: Plug) -> FittedPlug {
  require plug.gap_um > 0 and plug.reach_percent <= 100

  FittedPlug { plug }
}

fn FittedPlug.hold(edit self, size_um: Size, now: Int) {
  spec earlier = old @warning_times
  claim @warning_times
    == if @is_warning and not old @is_warning { earlier + [now] } else { earlier }

  @catch_um += size_um
  @largest_um = max(@largest_um, size_um)
  is_bridged = @largest_um >= @plug.gap_um or @catch_um * @plug.reach_percent >= @plug.gap_um * 100
  if is_bridged and not @is_warning { @warning_times.push(now) }
  @is_warning = is_bridged
}

fn FittedPlug.clean(edit self) { (@catch_um, @largest_um, @is_warning) = (0, 0, false) }

pub type FittedFilter {
  pub readonly filter: Filter,
  // The sum of the squares of the sizes of the particles in it. Unlike a sum of their areas, this
  // is exact, so it doesn't depend on the order in which they came.
  pub readonly catch_um2: Int = 0,
  pub readonly bypassed_at: Int? = none,
}
  claim @filter.capacity_mm2 > 0.0
  claim (@bypassed_at is not none) == (load_mm2(@catch_um2) >= @filter.capacity_mm2)

fn FittedFilter.new(filter: Filter) -> FittedFilter {
  require filter.capacity_mm2 > 0.0

  FittedFilter { filter }
}

fn FittedFilter.hold(edit self, size_um: Size, now: Int) {
  proved require @bypassed_at is none

  @catch_um2 += size_um * size_um
  if load_mm2(@catch_um2) >= @filter.capacity_mm2 { @bypassed_at = now }
}

fn FittedFilter.renew(edit self) { (@catch_um2, @bypassed_at) = (0, none) }

pub type Traps { pub readonly plugs: List<FittedPlug>, pub readonly filters: List<FittedFilter> }

pub fn Traps.new(plugs: [Plug], filters: [Filter]) -> Traps {
  Traps {
    plugs: plugs.map(plug => FittedPlug.new(plug)),
    filters: filters.map(filter => FittedFilter.new(filter)),
  }
}

// The same plugs and filters are fitted, whatever they hold.
pub spec fn keeps_fittings(before: Traps, after: Traps) -> Bool {
  after.plugs.size == before.plugs.size
    and after.filters.size == before.filters.size
    and every at, was in before.plugs { identical(after.plugs[at].plug, was.plug) }
    and every at, was in before.filters { identical(after.filters[at].filter, was.filter) }
}

pub spec fn Traps.has(self, holder: Holder) -> Bool {
  match holder {
    :plug(at) => at < @plugs.size
    :filter(at) => at < @filters.size
  }
}

pub spec fn Traps.passage_of(self, holder: Holder) -> Int {
  match holder {
    :plug(at) => @plugs[at].plug.passage
    :filter(at) => @filters[at].filter.passage
  }
}

// Decides what catches a particle in a passage, if anything does. It meets the passage's plugs and
// then its filters, each in the design's order.
pub fn Traps.pick_holder(
  self,
  passage: Size,
  size_um: Size,
  is_magnetic: Bool,
  edit rng: Rng,
) -> Holder? {
  claim if result is some(:plug(at)) {
    at < @plugs.size and @plugs[at].plug.passage == passage and is_magnetic
  }

  claim if result is some(:filter(at)) {
    at < @filters.size
      and @filters[at].filter.passage == passage
      and @filters[at].bypassed_at is none
  }

  for at, fitted in @plugs {
    if fitted.plug.passage != passage or not is_magnetic { continue }
    if rng.chance(value_at(fitted.plug.capture, F64(size_um))) { return :plug(at) }
  }

  for at, fitted in @filters {
    if fitted.filter.passage != passage or fitted.bypassed_at is not none { continue }
    if rng.chance(value_at(fitted.filter.capture, F64(size_um))) { return :filter(at) }
  }

  none
}

pub fn Traps.hold(edit self, holder: Holder, size_um: Size, now: Int) {
  proved require if holder is :filter(at) {
    at < @filters.size and @filters[at].bypassed_at is none
  }

  match holder {
    :plug(at) => @plugs[at].hold(size_um, now)
    :filter(at) => @filters[at].hold(size_um, now)
  }
}

// The holder is as good as new, but for a plug's earlier warning times. The others are unchanged.
pub spec fn empties(before: Traps, after: Traps, holder: Holder) -> Bool {
  after.plugs.size == before.plugs.size
    and after.filters.size == before.filters.size
    and every at, was in before.plugs {
      now = after.plugs[at]
      if holder == :plug(at) {
        not now.is_warning and now.warning_times == was.warning_times
      } else {
        identical(now, was)
      }
    }
    and every at, was in before.filters {
      now = after.filters[at]
      if holder == :filter(at) {
        now.catch_um2 == 0 and now.bypassed_at is none
      } else {
        identical(now, was)
      }
    }
}

pub fn Traps.empty(edit self, holder: Holder) {
  match holder {
    :plug(at) => @plugs[at].clean()
    :filter(at) => @filters[at].renew()
  }
}
