// How a leg's seconds pass. Each is flown, until the machine is still and the rest can be skipped.

part of machine

// How often a leg looks for stillness, since looking in every second would slow the flying. A still
// second is the same whether it's flown or skipped, so this changes no result.
const seconds_per_look = 64

pub fn Machine.fly_leg(edit self, leg: Leg) {
  claim went_with_flow(old self, @debris.particles, most_passages(leg.seconds, leg.pump))
  claim records_times(old self, self, old @seconds + 1, @seconds)
  claim old @seconds <= @seconds
  claim if succeeds { @seconds == old @seconds + max(leg.seconds, 0) }
  claim if fails { @is_at_limit() }

  zone_currents = currents(@circuit, @oil, leg.pump, leg.oil_celsius)
  duties = @surfaces.map(surface => surface.part.duty(leg.torque, leg.speed))

  for done in 0..leg.seconds {
    // The seconds so far make one journey, which this second extends.
    invariant went_with_flow(old self, @debris.particles, most_passages(done, leg.pump))

    proof journey_goes_on(
      old self,
      self,
      most_passages(done, leg.pump),
      most_passages(1, leg.pump),
      most_passages(leg.seconds, leg.pump),
    )
    if done % seconds_per_look == 0 and @is_still(zone_currents, duties) {
      @advance_clock(leg.seconds - done)
      return
    }

    @fly_second(leg, zone_currents, duties)
  }
}

// Whether the rest of the leg would change nothing but the clock.
fn Machine.is_still(self, zone_currents: [Current], duties: [F64]) -> Bool {
  @drift.is_still(zone_currents) and every at, surface in @surfaces { surface.is_still(duties[at]) }
}

// Still seconds cost nothing, so a caller can really reach the end of the clock.
fn Machine.advance_clock(edit self, seconds: Int) {
  room = Int.max_value() - @seconds
  @seconds += min(seconds, room)
  insist(seconds <= room, :clock_limit)
}
