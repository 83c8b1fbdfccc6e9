// Wears a simulated gearbox, and carries the particles through its oil passages, to show which
// damage reaches a magnetic plug and which hides in the filter.

import ./model/area { load_mm2 }
import ./model/circuit { has_new_flows }
import ./model/counts { is_tally, is_whereabouts }
import ./model/debris {
  Particle, catch_um, catch_um2, drains_catch, drains_oil, holds_flake, keeps_particles,
}
import ./model/design { Design, Leg }
import ./model/machine { Machine, changes_only_part, keeps_waits, takes_no_time }
import ./model/problem { Problem, StudyProblem, insist }
import ./model/report { Report, filter_reports, part_reports, plug_reports }
import ./model/study { Findings, Study }
import ./model/surface { is_pitted, keeps_damage }
import ./model/times { records_times }
import ./model/traps { empties }
import ./model/travel { journey_goes_on, most_passages, pumped_seconds, went_with_flow }

// The claims that hold for every call are on Machine, and each export repeats them. If they were
// on this type, flakes.h would call them unproved, as it does with any `claim every method`.

pub type Gearbox { machine: Machine }

// Makes a gearbox with clean oil, from a copy of the design. The seed decides every chance event.
export fn Gearbox.new(design: Design, seed: u64) -> Gearbox fails Problem {
  // It has just this design, with no particles, no warnings and only the initial damage.
  claim if succeeds { result.machine.is_new(design) }

  Gearbox { machine: Machine.new(design, seed) }
}

// Flies the legs in order. If any of them is invalid, none is flown. A `too_many_particles` or a
// `clock_limit` stops the clock partway, for good, and the results up to then can still be read.
export fn Gearbox.fly(edit self, legs: [Leg]) fails Problem {
  // **No particle is lost.**
  claim keeps_particles(old @particles(), @particles())

  // **No repair.**
  claim keeps_damage(old @machine.surfaces, @machine.surfaces)

  // **Only with the flow.** Every particle, even one that this call sheds, got where it is along
  // flowing passages, one at most for each second of pumping. None is drained, or let go once
  // caught.
  claim went_with_flow(old @machine, @particles(), pumped_seconds(legs))

  // Each warning, bypass or failure that begins gets one time, within this call. The earlier times
  // stay as they were.
  claim records_times(old @machine, @machine, old @machine.seconds + 1, @machine.seconds)

  // Valid legs are flown in full, unless max_particles or the end of the clock is reached. An
  // invalid one changes nothing.
  claim if not legs.all(leg => leg.is_valid()) {
    fails and identical(self, old self)
  } else if succeeds {
    @machine.seconds == old @machine.seconds + legs.sum(leg => leg.seconds)
  } else {
    @particles().size >= @machine.max_particles or @machine.seconds == Int.max_value()
  }

  for index, leg in legs { leg.check(index) }
  for done, leg in legs {
    // The legs so far make one journey, which this leg extends.
    invariant went_with_flow(old @machine, @particles(), pumped_seconds(legs[..done]))

    proof journey_goes_on(
      old @machine,
      @machine,
      pumped_seconds(legs[..done]),
      most_passages(leg.seconds, leg.pump),
      pumped_seconds(legs),
    )
    @machine.fly_leg(leg)
  }
}

// Drains the suspended particles with the old oil. Settled and caught ones stay where they are.
export fn Gearbox.change_oil(edit self) {
  // **No particle is lost.**
  claim keeps_particles(old @particles(), @particles())

  // **No repair.**
  claim identical(@machine.surfaces, old @machine.surfaces)
    and identical(@machine.traps, old @machine.traps)

  // It drains every suspended particle, and no other.
  claim drains_oil(old @particles(), @particles())

  // It takes no time, and strands no sludge.
  claim takes_no_time(old @machine, @machine)

  @machine.change_oil()
}

// Wipes a plug, which ends its warning. What was on it counts as drained.
export fn Gearbox.clean_plug(edit self, plug: Int) fails Problem {
  // **No particle is lost.**
  claim keeps_particles(old @particles(), @particles())

  // **No repair.**
  claim keeps_damage(old @machine.surfaces, @machine.surfaces)

  // It empties that plug, and leaves the other plugs, the filters and all other particles alone.
  claim if 0 <= plug < old @machine.traps.plugs.size {
    succeeds
      and drains_catch(old @particles(), @particles(), :plug(plug))
      and empties(old @machine.traps, @machine.traps, :plug(plug))
  } else {
    fails and identical(self, old self)
  }

  // It takes no time, changes no part, and strands no particle.
  claim takes_no_time(old @machine, @machine) and keeps_waits(old @machine, @machine)

  insist(0 <= plug < @machine.traps.plugs.size, :no_such_plug, plug)
  @machine.empty(:plug(plug))
}

// Fits a new filter, with its bypass closed. What was in the old one counts as drained.
export fn Gearbox.replace_filter(edit self, filter: Int) fails Problem {
  // **No particle is lost.**
  claim keeps_particles(old @particles(), @particles())

  // **No repair.**
  claim keeps_damage(old @machine.surfaces, @machine.surfaces)

  // It empties that filter, and leaves the other filters, the plugs and all other particles alone.
  claim if 0 <= filter < old @machine.traps.filters.size {
    succeeds
      and drains_catch(old @particles(), @particles(), :filter(filter))
      and empties(old @machine.traps, @machine.traps, :filter(filter))
  } else {
    fails and identical(self, old self)
  }

  // It takes no time, changes no part, and strands no particle.
  claim takes_no_time(old @machine, @machine) and keeps_waits(old @machine, @machine)

  insist(0 <= filter < @machine.traps.filters.size, :no_such_filter, filter)
  @machine.empty(:filter(filter))
}

// Gives every passage a new flow_l_min, as when a jet blocks and its oil goes another way. If the
// flows are refused, the old ones stay.
export fn Gearbox.set_flows(edit self, flows_l_min: [F64]) fails Problem {
  // **No particle is lost.**
  claim keeps_particles(old @particles(), @particles())

  // **No repair.**
  claim keeps_damage(old @machine.surfaces, @machine.surfaces)

  // Each passage keeps its ends and gets its own flow, and no particle moves.
  claim if succeeds {
    has_new_flows(old @machine.circuit.passages, @machine.circuit.passages, flows_l_min)
  } else {
    identical(self, old self)
  }

  claim @particles() == old @particles() and identical(@machine.traps, old @machine.traps)

  // It takes no time, changes no part, and strands no particle.
  claim takes_no_time(old @machine, @machine) and keeps_waits(old @machine, @machine)

  @machine.set_flows(flows_l_min)
}

// Makes a part's damage this area, from which it wears on by its own curve. The pit sheds nothing
// itself, and isn't a dent. An area below the part's present damage would repair it, and is
// refused.
export fn Gearbox.start_pit(edit self, part: Int, area_mm2: F64) fails Problem {
  // **No particle is lost.**
  claim keeps_particles(old @particles(), @particles())

  // **No repair.**
  claim keeps_damage(old @machine.surfaces, @machine.surfaces)

  // Any part of the design takes any area from its present damage up to 1e9, at any time. Anything
  // else is refused, and changes nothing.
  claim if 0 <= part < old @machine.surfaces.size
      and old @machine.surfaces[part].damage_mm2 <= area_mm2 <= 1.0e9 {
    succeeds
      and is_pitted(
        old @machine.surfaces[part],
        @machine.surfaces[part],
        area_mm2,
        @machine.seconds,
      )
  } else {
    fails and identical(self, old self)
  }

  // It takes no time, makes or moves no particle, and changes no other part, plug or filter.
  claim changes_only_part(old @machine, @machine, part)

  @machine.start_pit(part, area_mm2)
}

// The results so far. The report is the caller's, and later flying doesn't change it.
export fn Gearbox.report(self) -> Report {
  // **No false or missed warning.**
  claim result.plugs.size == @machine.traps.plugs.size
  claim every at, fitted in @machine.traps.plugs {
    result.plugs[at].is_warning
      == (holds_flake(@particles(), at, fitted.plug.gap_um)
        or catch_um(@particles(), at) * fitted.plug.reach_percent >= fitted.plug.gap_um * 100)
  }

  // **No false warning.** A catch that's too short for the gap, even laid end to end, never warns.
  claim every at, fitted in @machine.traps.plugs {
    if catch_um(@particles(), at) < fitted.plug.gap_um { not result.plugs[at].is_warning }
  }

  // **A true catch.** Each plug has its own catch, sorted by size and source, and its own times.
  claim every at, plug in result.plugs {
    is_tally(plug.caught, @particles(), :plug(at))
      and plug.warning_times == @machine.traps.plugs[at].warning_times
  }

  // **A true catch.** So has each filter. Its load is that catch's area, and it's bypassed if full.
  claim result.filters.size == @machine.traps.filters.size
  claim every at, fitted in @machine.traps.filters {
    filter = result.filters[at]
    is_tally(filter.caught, @particles(), :filter(at))
      and fitted.catch_um2 == catch_um2(@particles(), at)
      and identical(filter.load_mm2, load_mm2(fitted.catch_um2))
      and filter.bypassed_at == fitted.bypassed_at
      and (filter.bypassed_at is not none) == (filter.load_mm2 >= fitted.filter.capacity_mm2)
  }

  // Each part has its own results, and has failed just when its damage has reached its limit.
  claim result.parts.size == @machine.surfaces.size
  claim every at, surface in @machine.surfaces {
    part = result.parts[at]
    is_whereabouts(part.shed, @particles(), at)
      and (part.damage_mm2, part.dents, part.failed_at)
        == (surface.damage_mm2, surface.dents, surface.failed_at)
      and (part.failed_at is not none) == (part.damage_mm2 >= surface.part.failure_mm2)
  }

  claim result.seconds == @machine.seconds

  Report {
    seconds: @machine.seconds,
    parts: part_reports(@machine.surfaces, @machine.debris),
    plugs: plug_reports(@machine.traps, @machine.debris),
    filters: filter_reports(@machine.traps, @machine.debris),
  }
}

// Every particle, in the order that they were shed.
export fn Gearbox.particles(self) -> [Particle] {
  // The other calls' claims read the particles through this one, so it mustn't leave any out.
  claim result == @machine.debris.particles

  @machine.debris.particles
}

// Runs a trial for each layout, pit and seed, each on a new gearbox. A bad study is refused before
// anything is flown. The findings are the caller's.
export fn run_study(study: Study) -> Findings fails StudyProblem {
  // **Every trial once.** The records go by layout, pit and seed, and the summaries likewise.
  claim if succeeds {
    study.lists_trials(result.trials) and study.lists_summaries(result.summaries)
  }

  // **Each trial alone.** No other layout, pit or seed has any effect on it.
  claim if succeeds {
    every trial in result.trials { study.is_flown_alone(trial) }
  }

  // Each notice and outcome follows from that trial's own times.
  claim if succeeds {
    every trial in result.trials { trial.is_judged(study.needed_notice_seconds) }
  }

  // **No false notice.** A trial only gets credit for a warning that came before its failure.
  claim if succeeds {
    every trial in result.trials {
      if trial.outcome is :timely | :late or (trial.notice_seconds else 0) != 0 {
        trial.warning is some(warning)
          and trial.failure is some(failure)
          and warning.seconds < failure.seconds
      }
    }
  }

  // **Every trial once.** Each summary follows from its own trials, and counts one for each seed.
  claim if succeeds {
    every summary in result.summaries { study.summarizes(summary, result.trials) }
  }

  // Every layout is ranked once, by the summaries of all its pits.
  claim if succeeds { study.is_ranking(result.ranking, result.summaries) }

  study.check()
  study.run()
}
