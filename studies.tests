// Runs whole studies, through the call that C has.

import ./flakes { run_study }
import ./helpers { flown }
import ./model/design { Design }
import ./model/part { Part }
import ./model/problem { Problem, StudyProblem }
import ./model/samples {
  cruise, flat, parked, pipe, rig, rig_gear, rig_neighbor, rig_plug, rig_study, rig_warning,
  swept_zone,
}
import ./model/schedule { Failure, Schedule, Warning }
import ./model/study { Layout, Pit, Study }
import ./model/summary { Notices, Summary }
import ./model/traps { Plug }
import ./model/trial { Outcome, Trial }

fn usual_trial() -> Trial {
  Trial {
    layout: 0,
    pit: 0,
    seed: 7,
    outcome: :timely,
    failure: Failure { seconds: 1000, part: 0 },
    warning: rig_warning(237),
    notice_seconds: 763,
    ended_at: 1000,
  }
}

fn unfailed(outcome: Outcome, first_warning: Warning?, ended_at: Int) -> Trial {
  Trial {
    ..usual_trial(),
    outcome,
    failure: none,
    warning: first_warning,
    notice_seconds: none,
    ended_at,
  }
}

test "each seed has a record, and the summary gives their notices" {
  findings = run_study(Study { ..rig_study(), seed_count: 3 })
  expect findings.trials == [u64(7), 8, 9].map(seed => Trial { ..usual_trial(), seed })

  notices = Notices { least: 763, tenth_percentile: 763, median: 763, greatest: 763 }
  expect findings.summaries == [Summary { layout: 0, pit: 0, timely: 3, notices }]
  expect findings.ranking == [0]
}

test "just the notice that's needed is timely" {
  (needed_notice_seconds, outcome) = each((763, Outcome.timely), (764, Outcome.late))
  expect run_study(Study { ..rig_study(), needed_notice_seconds }).trials
    == [Trial { ..usual_trial(), outcome }]
}

test "a warning at or after the failure is no notice" {
  pits = [7.62, 7.63, 7.7, 8.5].map(area_mm2 => Pit { part: 0, area_mm2 })
  trials = run_study(Study { ..rig_study(), pits }).trials
  expect trials.map(
    trial => (trial.pit, trial.failure?.seconds, trial.outcome, trial.notice_seconds)
  ) == [(0, 238, :late, 1), (1, 237, :missed, 0), (2, 230, :missed, 0), (3, 150, :missed, 0)]
  expect trials.map(trial => trial.warning)
    == [rig_warning(237), rig_warning(237), rig_warning(237), none]
}

test "cleaning a plug delays its warning, and leaves the record's catch alone" {
  (flights_per_plug_cleaning, trial) = each(
    (3, usual_trial()),
    (2, Trial { ..usual_trial(), warning: rig_warning(394), notice_seconds: 606 }),
    (1, Trial { ..usual_trial(), outcome: :missed, warning: none, notice_seconds: 0 }),
  )

  schedule = Schedule { ..rig_study().schedule, flights_per_plug_cleaning }
  expect run_study(Study { ..rig_study(), schedule }).trials == [trial]
}

test "a trial that runs out of flights has no notice" {
  (max_flights, trial) = each(
    (2, unfailed(:quiet, none, 200)),
    (9, unfailed(:warned_only, rig_warning(237), 900)),
    (10, usual_trial()),
  )
  findings =
    run_study(Study { ..rig_study(), schedule: Schedule { ..rig_study().schedule, max_flights } })
  expect findings.trials == [trial]
  expect (findings.summaries[0].notices is none) == (max_flights < 10)
}

test "the particle limit stops a trial, and not the study" {
  (max_particles, trial) =
    each((5, unfailed(:cut_short, rig_warning(237), 472)), (12, usual_trial()))
  study = Study { ..rig_study(), design: rig(max_particles: max_particles), seed_count: 3 }
  expect run_study(study).trials == [u64(7), 8, 9].map(seed => Trial { ..trial, seed })
}

test "layouts are ranked by the notice that's needed" {
  layouts: List<Layout> = [
    Layout { plugs: [Plug { ..rig_plug(), capture: flat(0.0) }, rig_plug()] },
    Layout { plugs: [rig_plug()] },
    Layout { plugs: [] },
    Layout { plugs: [Plug { ..rig_plug(), gap_um: 1000 }] },
  ]

  findings = run_study(Study { ..rig_study(), layouts })
  expect findings.trials.map(trial => trial.warning)
    == [rig_warning(237, plug: 1), rig_warning(237), none, rig_warning(80, flakes: 1)]
  expect findings.trials[2].outcome == :missed and findings.ranking == [1, 3, 0, 2]
  expect run_study(Study { ..rig_study(), layouts, needed_notice_seconds: 800 }).ranking
    == [3, 1, 0, 2]
}

test "the largest seed runs, and none past it" {
  study = Study { ..rig_study(), first_seed: u64.max_value() }
  expect run_study(study).trials == [Trial { ..usual_trial(), seed: u64.max_value() }]
  expect run_study(Study { ..study, seed_count: 2 }) fails StudyProblem {
    problem: Problem { fault: :seed_range, .. },
    layout: none,
  }
}

test "the design's own plugs are ignored" {
  plugs: List<Plug> = [Plug { ..rig_plug(), gap_um: each(0, 1000) }]
  expect run_study(Study { ..rig_study(), design: Design { ..rig(), plugs } }).trials
    == [usual_trial()]
}

// The pitted gear fails at 900 s. Layout 0 has no plug, 1 warns at 237 s, and 2 warns at 80 s.
fn short_study(needed_notice_seconds: Int, max_flights: Int, max_particles: Int = 1000) -> Study {
  Study {
    ..rig_study(),
    design: rig(max_particles: max_particles),
    layouts: [
      Layout { plugs: [] },
      Layout { plugs: [rig_plug()] },
      Layout { plugs: [Plug { ..rig_plug(), gap_um: 1000 }] },
    ],
    pits: [Pit { part: 0, area_mm2: 1.0 }],
    seed_count: 3,
    schedule: Schedule { ..rig_study().schedule, max_flights },
    needed_notice_seconds,
  }
}

test "a warning that has given the notice needed counts, though the flights run out" {
  (needed, warned_in_time, ranking) = each((563, [0, 3, 3], [1, 2, 0]), (564, [0, 0, 3], [2, 0, 1]))
  findings = run_study(short_study(needed, 8))
  for trial in findings.trials {
    expect (trial.outcome, trial.warning?.seconds) == match trial.layout {
      0 => (:quiet, none)
      1 => (:warned_only, 237)
      else => (:warned_only, 80)
    }
  }

  expect findings.trials.all(trial => trial.ended_at == 800)
  expect findings.summaries.map(summary => summary.warned_in_time) == warned_in_time
  expect findings.ranking == ranking
}

test "a warning that has given the notice needed counts, though the particle limit stops it" {
  (needed, ranking) = each((235, [1, 2, 0]), (236, [2, 0, 1]))
  findings = run_study(short_study(needed, 8, max_particles: 5))
  expect findings.trials.all(trial => trial.outcome == :cut_short and trial.ended_at == 472)
  expect findings.ranking == ranking
}

test "a trial with a failure is never warned in time, even if its flight ends long after" {
  study = short_study(563, 20)
  findings = run_study(study)
  expect findings.trials.all(trial => trial.ended_at == 900)
  expect findings.summaries.map(summary => (summary.timely, summary.warned_in_time))
    == [(0, 0), (3, 0), (3, 0)]

  schedule = Schedule { ..study.schedule, flight: [cruise(2000)] }
  late = run_study(Study { ..study, schedule, needed_notice_seconds: 850 })
  expect late.trials.all(trial => trial.ended_at == 2000)
  expect late.summaries.all(summary => summary.timely == 0 and summary.warned_in_time == 0)
}

// The short study, with just the rig's own plug.
fn one_plug_study(needed_notice_seconds: Int, max_flights: Int) -> Study {
  Study { ..short_study(needed_notice_seconds, max_flights), layouts: rig_study().layouts }
}

test "a timely trial and one that's warned in time count alike in the ranking, even in a tie" {
  // A plug in passage 0 shelters the neighbor, and one in passage 1 lets it be dented first.
  design = Design {
    ..rig([rig_gear(1.0), Part { ..rig_neighbor(1.9), zone: 1 }]),
    zones: [swept_zone(), swept_zone()],
    passages: [pipe(0, 1, 1.0e6), pipe(1, 0, 1.0e6)],
  }

  passages = each([0, 1], [1, 0])
  layouts = passages.map(passage => Layout { plugs: [Plug { ..rig_plug(), passage }] })
  findings = run_study(Study { ..short_study(100, 8), design, layouts })
  for trial in findings.trials {
    if passages[trial.layout] == 0 {
      expect trial.warning?.seconds == 237 and trial.failure is none and trial.ended_at == 800
    } else {
      expect trial.warning?.seconds == 238 and trial.failure == Failure { seconds: 394, part: 1 }
    }
  }

  expect findings.summaries.map(summary => (summary.warned_in_time, summary.timely))
    == passages.map(passage => if passage == 0 { (3, 0) } else { (0, 3) })
  expect findings.ranking == [0, 1]
}

test "a flake that both fails a part and bridges the plug gives no notice" {
  design = rig([rig_gear(1.0), rig_neighbor(1.0)])
  findings = run_study(Study { ..one_plug_study(1, 8), design })
  missed = Trial {
    ..usual_trial(),
    outcome: :missed,
    failure: Failure { seconds: 237, part: 1 },
    notice_seconds: 0,
    ended_at: 300,
  }

  expect findings.trials == [u64(7), 8, 9].map(seed => Trial { ..missed, seed })
  expect findings.summaries[0].warned_in_time == 0
}

test "a warning that was wiped off before the trial ended still counts" {
  (needed, warned_in_time) = each((163, 3), (164, 0))
  var study = one_plug_study(needed, 4)
  study.schedule.flights_per_plug_cleaning = 3
  findings = run_study(study)
  warned = unfailed(:warned_only, rig_warning(237), 400)
  expect findings.trials == [u64(7), 8, 9].map(seed => Trial { ..warned, seed })
  expect findings.summaries[0].warned_in_time == warned_in_time

  // A record doesn't show that the warning had ended, but the same flights by hand do.
  var gearbox = flown(rig([rig_gear(1.0)]), [cruise(300)])
  gearbox.clean_plug(0)
  gearbox.fly([cruise(100)])
  expect not gearbox.report().plugs[0].is_warning
}

test "time on the ground counts as notice" {
  schedule = Schedule { ..rig_study().schedule, flight: [cruise(100), parked(86_300)] }
  trial = run_study(Study { ..rig_study(), schedule }).trials[0]
  expect trial.notice_seconds == 7 * 86_400 + 63 and trial.ended_at == 10 * 86_400
}

test "the end of the clock cuts a trial short" {
  schedule = Schedule { ..rig_study().schedule, flight: [cruise(300), parked(Int.max_value())] }
  findings = run_study(Study { ..rig_study(), schedule })
  expect findings.trials == [unfailed(:cut_short, rig_warning(237), Int.max_value())]
  expect findings.summaries[0].warned_in_time == 1
}
