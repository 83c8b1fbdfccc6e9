// How a trial is flown: a new gearbox repeats a flight, with its services, until a part fails.
// trial.stet judges what happened.

import ./counts { Tally, is_tally }
import ./design { Design, Leg }
import ./machine { Machine }
import ./problem { insist }
import ./surface { Surface }
import ./times { records_times }
import ./traps { FittedPlug }

// After flight n, each service whose interval divides n is done, to all plugs or all filters. An
// interval of 0 means never.
pub data Schedule {
  flight: List<Leg>,
  max_flights: Int,
  flights_per_oil_change: Int = 0,
  flights_per_plug_cleaning: Int = 0,
  flights_per_new_filter: Int = 0,
}

pub fn Schedule.check(self) {
  for index, leg in @flight { leg.check(index) }
  insist(@flight.any(leg => leg.seconds > 0), :flight_seconds)
  insist(@max_flights >= 1, :max_flights)
  for interval in [@flights_per_oil_change, @flights_per_plug_cleaning, @flights_per_new_filter] {
    insist(interval >= 0, :service_interval)
  }
}

pub data Failure { seconds: Int, part: Int }

pub data Warning {
  seconds: Int,
  // Its position in the layout.
  plug: Int,
  // What was on that plug when the flight ended or was stopped, before any service. It's sorted
  // from the smallest size up, and then by source.
  caught: List<Tally>,
}

// What had happened by the end of a trial.
pub data Events {
  failure: Failure? = none,
  warning: Warning? = none,
  // Whether max_particles or the end of the clock stopped it.
  is_stopped: Bool = false,
  ended_at: Int = 0,
}

pub fn Schedule.run_trial(self, design: Design, seed: u64) -> Events {
  var machine = Machine.new(design, seed) catch _ { panic("a checked study has valid designs") }
  @fly(edit machine)
}

fn Schedule.fly(self, edit machine: Machine) -> Events {
  proved require machine.traps.plugs.all(fitted => fitted.warning_times.is_empty())

  // No later flight or service hides the first failure or warning, or puts another in its place.
  claim if @max_flights >= 1 { is_first_failure(result.failure, machine.surfaces) }
  claim is_first_warning(result.warning, machine.traps.plugs)
  claim result.ended_at == machine.seconds

  var events = Events {}
  for flight in 1..=@max_flights {
    invariant is_first_warning(events.warning, machine.traps.plugs)
    invariant if events.warning is some(warning) { warning.seconds <= machine.seconds }

    events.is_stopped = not fly_legs(edit machine, @flight)
    if events.warning is none { events.warning = first_warning(machine) }
    events.failure = first_failure(machine)
    if events.failure is not none or events.is_stopped or flight == @max_flights { break }
    @service(edit machine, flight)
  }

  events.ended_at = machine.seconds
  events
}

// Returns false if max_particles or the end of the clock stopped them. Nothing else fails a leg.
fn fly_legs(edit machine: Machine, legs: [Leg]) -> Bool {
  claim records_times(old machine, machine, old machine.seconds + 1, machine.seconds)
  claim old machine.seconds <= machine.seconds
  claim result or machine.is_at_limit()

  for leg in legs {
    machine.fly_leg(leg) catch _ { return false }
  }

  true
}

fn Schedule.service(self, edit machine: Machine, flight: Int) {
  claim machine.seconds == old machine.seconds
  claim machine.traps.plugs.size == old machine.traps.plugs.size
  claim every at, was in old machine.traps.plugs {
    machine.traps.plugs[at].warning_times == was.warning_times
  }

  if is_due(@flights_per_oil_change, flight) { machine.change_oil() }
  if is_due(@flights_per_plug_cleaning, flight) {
    for plug in 0..machine.traps.plugs.size { machine.empty(:plug(plug)) }
  }

  if is_due(@flights_per_new_filter, flight) {
    for filter in 0..machine.traps.filters.size { machine.empty(:filter(filter)) }
  }
}

fn is_due(interval: Int, flight: Int) -> Bool { interval > 0 and flight % interval == 0 }

spec fn is_first_failure(first: Failure?, surfaces: [Surface]) -> Bool {
  failure = first else return surfaces.all(surface => surface.failed_at is none)
  0 <= failure.part < surfaces.size
    and surfaces[failure.part].failed_at == failure.seconds
    and every part, surface in surfaces {
      if surface.failed_at is some(seconds) { (failure.seconds, failure.part) <= (seconds, part) }
    }
}

// A dented part can fail before the pitted one does.
fn first_failure(machine: Machine) -> Failure? {
  claim is_first_failure(result, machine.surfaces)

  var first: Failure? = none
  for part, surface in machine.surfaces {
    seconds = surface.failed_at else continue
    if first is some(earlier) and earlier.seconds <= seconds { continue }
    first = Failure { seconds, part }
  }

  first
}

spec fn is_first_warning(first: Warning?, plugs: [FittedPlug]) -> Bool {
  warning = first else return plugs.all(fitted => fitted.warning_times.is_empty())
  0 <= warning.plug < plugs.size
    and plugs[warning.plug].warning_times.first() == warning.seconds
    and every plug, fitted in plugs {
      if fitted.warning_times.first() is some(seconds) {
        (warning.seconds, warning.plug) <= (seconds, plug)
      }
    }
}

fn first_warning(machine: Machine) -> Warning? {
  claim is_first_warning(result, machine.traps.plugs)
  claim if result is some(warning) {
    is_tally(warning.caught, machine.debris.particles, :plug(warning.plug))
  }

  var first: Warning? = none
  for plug, fitted in machine.traps.plugs {
    seconds = fitted.warning_times.first() else continue
    if first is some(earlier) and earlier.seconds <= seconds { continue }
    first = Warning { seconds, plug, caught: machine.debris.caught_by(:plug(plug)) }
  }

  first
}
