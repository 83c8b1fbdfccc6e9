// The places that hold oil, and the passages that carry it between them.

import random { Rng }
import ./curve { Point, is_amount, is_chance, is_curve, is_positive }
import ./problem { insist }

// A body of well-mixed oil, such as a sump, a gallery or the cavity around a bearing.
pub data Zone {
  volume_l: F64,
  // The area that particles can sink onto. With 0, nothing settles here.
  floor_cm2: F64,
  // x is a settled particle's size in µm, and y its chance of being lifted again while one volume
  // of oil flows through the zone.
  lift: List<Point>,
}

// Oil flows one way, between two zones that are named by their positions.
pub data Passage {
  from: Int,
  to: Int,
  // With the pump at its rated delivery. With 0, the passage is dry.
  flow_l_min: F64,
}

pub type Circuit {
  pub readonly zones: List<Zone>,
  pub readonly passages: List<Passage>,
  // For each zone, the passages by which oil leaves it.
  outlets: List<List<Size>>,
}
  claim every zone, outlets in @outlets {
    every at in outlets { is_outlet(@passages, at, zone) }
  }
  // No flowing passage is left out, however small its flow.
  claim every zone, outlets in @outlets {
    every at in 0..@passages.size {
      if is_outlet(@passages, at, zone) { outlets.has(at) }
    }
  }

pub spec fn is_outlet(passages: [Passage], at: Int, zone: Int) -> Bool {
  0 <= at < passages.size and passages[at].from == zone and passages[at].flow_l_min > 0.0
}

pub fn Circuit.new(zones: [Zone], passages: [Passage]) -> Circuit {
  claim if succeeds { identical(result.passages, passages) }

  for index, passage in passages { passage.check(index, zones.size) }
  for index, zone in zones { zone.check(index, passages) }

  var outlets = List<List<Size>>()
  for zone in 0..zones.size { outlets.push(find_outlets(passages, zone)) }
  Circuit { zones, passages, outlets }
}

pub spec fn has_new_flows(before: [Passage], after: [Passage], flows_l_min: [F64]) -> Bool {
  after.size == before.size == flows_l_min.size and every at, was in before {
    identical(after[at], Passage { ..was, flow_l_min: flows_l_min[at] })
  }
}

pub fn Circuit.with_flows(self, flows_l_min: [F64]) -> Circuit {
  insist(flows_l_min.size == @passages.size, :flow_count)
  passages =
    List.filled_by(@passages.size, at => Passage { ..@passages[at], flow_l_min: flows_l_min[at] })
  Circuit.new(@zones, passages)
}

fn Passage.check(self, index: Int, zone_count: Int) {
  insist(0 <= @from < zone_count and 0 <= @to < zone_count, :passage_ends, index)
  insist(is_amount(@flow_l_min), :passage_flow, index)
}

// This lets a caller give rounded flows, such as three jets of 3.33 from a line of 10.
const balance_tolerance = 0.01

fn Zone.check(self, index: Int, passages: [Passage]) {
  insist(is_positive(@volume_l), :zone_volume, index)
  insist(is_amount(@floor_cm2), :zone_floor, index)
  insist(is_curve(@lift, is_chance), :zone_lift, index)

  // Without this, a zone whose feed was left out would be flushed by oil that doesn't exist.
  inflow = passages.sum(passage => if passage.to == index { passage.flow_l_min } else { 0.0 })
  outflow = passages.sum(passage => if passage.from == index { passage.flow_l_min } else { 0.0 })
  insist((inflow - outflow).abs() <= balance_tolerance * max(inflow, outflow), :zone_balance, index)
}

fn find_outlets(passages: [Passage], zone: Int) -> List<Size> {
  claim every at in result { is_outlet(passages, at, zone) }
  claim every at in 0..passages.size {
    if is_outlet(passages, at, zone) { result.has(at) }
  }

  var outlets = List<Size>()
  for at, passage in passages {
    if passage.from == zone and passage.flow_l_min > 0.0 { outlets.push(at) }
  }

  outlets
}

pub fn Circuit.outflow_l_min(self, zone: Int) -> F64 {
  @outlets[zone].sum(at => @passages[at].flow_l_min)
}

// Picks the passage by which a particle leaves a zone, in proportion to the flows.
pub fn Circuit.pick_outlet(self, zone: Int, edit rng: Rng) -> Size {
  claim is_outlet(@passages, result, zone)

  last = @outlets[zone].last() else panic("only a zone with an outflow is left")
  var draw = rng.float() * @outflow_l_min(zone)
  for at in @outlets[zone] {
    draw -= @passages[at].flow_l_min
    if draw < 0.0 { return at }
  }

  last  // Rounding can leave a little of the draw over.
}
