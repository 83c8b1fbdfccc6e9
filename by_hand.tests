// Compares generated studies with a slow, plain model, which does as the team would by hand.

import sim
import ./flakes { Gearbox, run_study }
import ./model/design { Design }
import ./model/part { FlakeSize, Part }
import ./model/report { Report }
import ./model/samples { cruise, flat, idle, ring, sample_gear, sure_plug }
import ./model/schedule { Failure, Schedule, Warning }
import ./model/study { Findings, Layout, Pit, Study }
import ./model/summary { Notices, Summary }
import ./model/traps { Filter, Plug }
import ./model/trial { Outcome, Trial }

// Returns the report as each flight ended, and whether the particle limit stopped the last.
fn fly_by_hand(design: Design, seed: u64, schedule: Schedule) -> (List<Report>, Bool) {
  var gearbox = Gearbox.new(design, seed), reports = List<Report>()
  for n in 1..=schedule.max_flights {
    gearbox.fly(schedule.flight) catch _ { return (reports + [gearbox.report()], true) }
    reports.push(gearbox.report())
    if gearbox.report().parts.any(part => part.failed_at is not none) { break }

    for filter in 0..design.filters.size {
      if divides(schedule.flights_per_new_filter, n) { gearbox.replace_filter(filter) }
    }

    for plug in 0..design.plugs.size {
      if divides(schedule.flights_per_plug_cleaning, n) { gearbox.clean_plug(plug) }
    }

    if divides(schedule.flights_per_oil_change, n) { gearbox.change_oil() }
  }

  (reports, false)
}

fn divides(interval: Int, n: Int) -> Bool {
  any times in 1..=n { times * interval == n }
}

fn design_by_hand(study: Study, layout: Int, pit: Int) -> Design {
  var design = copy study.design
  design.plugs = study.layouts[layout].plugs
  design.parts[study.pits[pit].part].initial_mm2 = study.pits[pit].area_mm2
  design
}

fn trial_by_hand(study: Study, layout: Int, pit: Int, seed: u64) -> Trial {
  (reports, is_stopped) = fly_by_hand(design_by_hand(study, layout, pit), seed, study.schedule)

  var failures = List<(Int, Int)>(), warnings = List<(Int, Int)>()
  for at, part in reports[reports.size - 1].parts {
    if part.failed_at is some(time) { failures.push((time, at)) }
  }

  for at, plug in reports[reports.size - 1].plugs {
    for time in plug.warning_times { warnings.push((time, at)) }
  }

  failure = failures.sorted().first().map(((seconds, part)) => Failure { seconds, part })
  warning = warnings.sorted().first().map(((seconds, plug)) => {
    report =
      reports.first_where(each => each.seconds >= seconds) else panic("it warned in a flight")
    Warning { seconds, plug, caught: report.plugs[plug].caught }
  })

  notice_seconds = failure.map(failed => {
    if warning is some(warned) and warned.seconds < failed.seconds {
      failed.seconds - warned.seconds
    } else {
      0
    }
  })

  outcome: Outcome = match notice_seconds {
    some(notice) if notice >= study.needed_notice_seconds => :timely
    some(notice) if notice > 0 => :late
    some(_) => :missed
    none if is_stopped => :cut_short
    none if warning is not none => :warned_only
    none => :quiet
  }

  ended_at = reports[reports.size - 1].seconds
  Trial { layout, pit, seed, outcome, failure, warning, notice_seconds, ended_at }
}

fn was_warned_in_time(study: Study, trial: Trial) -> Bool {
  warning = trial.warning else return false
  trial.outcome is :cut_short | :warned_only
    and warning.seconds <= trial.ended_at - study.needed_notice_seconds
}

fn summary_by_hand(study: Study, all: [Trial], layout: Int, pit: Int) -> Summary {
  var summary = Summary { layout, pit }, notices = List<Int>()
  for trial in all.filter(trial => trial.layout == layout and trial.pit == pit) {
    if trial.notice_seconds is some(notice) { notices.push(notice) }
    if was_warned_in_time(study, trial) { summary.warned_in_time += 1 }
    match trial.outcome {
      :timely => summary.timely += 1
      :late => summary.late += 1
      :missed => summary.missed += 1
      :cut_short => summary.cut_short += 1
      :warned_only => summary.warned_only += 1
      :quiet => summary.quiet += 1
    }
  }

  if notices.is_empty() { return summary }

  // The least notice that has this share of them at or below it.
  [least, tenth_percentile, median, greatest] = [0, 10, 50, 100].map(
    percent => notices
        .filter(notice => notices.count(other => other <= notice) * 100 >= notices.size * percent)
        .min()
      else panic("the greatest has them all")
  ) else panic("there are four")
  Summary { ..summary, notices: Notices { least, tenth_percentile, median, greatest } }
}

fn study_by_hand(study: Study) -> Findings {
  var trials = List<Trial>(), summaries = List<Summary>(), keys = List<(Int, Int, Int, Int)>()
  for layout in 0..study.layouts.size {
    for pit in 0..study.pits.size {
      for n in 0..study.seed_count {
        trials.push(trial_by_hand(study, layout, pit, study.first_seed + u64(n)))
      }

      summaries.push(summary_by_hand(study, trials, layout, pit))
    }

    untimely = trials.count(
      trial => trial.layout == layout
        and trial.outcome != :timely
        and not was_warned_in_time(study, trial)
    )
    missed = trials.count(trial => trial.layout == layout and trial.outcome == :missed)
    keys.push((untimely, missed, study.layouts[layout].plugs.size, layout))
  }

  Findings { trials, summaries, ranking: keys.sorted().map(key => key.3) }
}

// Two gears dent each other, and fail within two minutes or so. The filters soon fill up.
fn denting_design(max_particles: Int) -> Design {
  gear = Part { ..sample_gear(), failure_mm2: 1.5, dent_chance: flat(0.3) }
  flakes: List<FlakeSize> = [FlakeSize { size_um: 150, share: 1.0 }]
  Design {
    ..ring(),
    parts: [gear, Part { ..gear, zone: 2, initial_mm2: 0.3, flakes }],
    filters: [1, 2].map(passage => Filter { passage, capture: flat(0.5), capacity_mm2: 0.04 }),
    max_particles,
  }
}

fn drawn_layout() -> Layout {
  plugs = List.filled_by(Sim.below(4), _ => Plug {
    ..sure_plug(Sim.below(3)),
    capture: flat(0.5),
    gap_um: 200 + 300 * Sim.below(4),
  })

  Layout { plugs }
}

fn drawn_study(first_seed: u64) -> Study {
  Study {
    design: denting_design(if Sim.below(3) == 0 { 1 + Sim.below(80) } else { 1000 }),
    layouts: List.filled_by(1 + Sim.below(3), _ => drawn_layout()),
    pits: List.filled_by(1 + Sim.below(3), _ => Pit {
      part: Sim.below(2),
      area_mm2: 0.3 * F64(Sim.below(7)),
    }),
    first_seed,
    seed_count: 1 + Sim.below(4),
    schedule: Schedule {
      flight: [cruise(5 + Sim.below(20)), idle(Sim.below(10))],
      max_flights: 1 + Sim.below(16),
      flights_per_oil_change: Sim.below(4),
      flights_per_plug_cleaning: Sim.below(4),
      flights_per_new_filter: Sim.below(4),
    },
    needed_notice_seconds: 1 + Sim.below(80),
  }
}

test "a study finds just what flying each gearbox by hand does" (first_seed: u32) {
  study = drawn_study(first_seed)
  expect run_study(study) == study_by_hand(study)
}

// Whether the crew had a warning, and then all the time that they need before anything failed. It
// doesn't go by the outcomes, or by how the trial came to end.
fn gave_notice(study: Study, trial: Trial) -> Bool {
  design = design_by_hand(study, trial.layout, trial.pit)
  (reports, _) = fly_by_hand(design, trial.seed, study.schedule)
  last = reports[reports.size - 1]
  last.plugs.any(plug => plug.warning_times.any(time => {
    safe_until = time + study.needed_notice_seconds
    safe_until <= last.seconds
      and last.parts.all(part => safe_until <= (part.failed_at else safe_until))
  }))
}

test "however its trials end, a layout is never ranked below one that gave notice less often" (
  first_seed: u32,
) {
  study = drawn_study(first_seed)
  findings = run_study(study)
  counts = findings.ranking.map(
    layout => findings.trials.count(trial => trial.layout == layout and gave_notice(study, trial))
  )
  expect counts.reversed().is_sorted()
}
