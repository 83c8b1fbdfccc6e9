import ./design { Leg }
import ./problem { Fault, Problem }
import ./samples { cruise, pipe, rig, rig_gear, rig_plug, rig_study, sure_filter }

fn scheduled(schedule: Schedule) -> Study { Study { ..rig_study(), schedule } }
fn flying(flight: List<Leg>) -> Study { scheduled(Schedule { ..rig_study().schedule, flight }) }
fn of_design(design: Design) -> Study { Study { ..rig_study(), design } }

fn with_pit(part: Int, area_mm2: F64) -> Study {
  Study { ..rig_study(), pits: rig_study().pits + [Pit { part, area_mm2 }] }
}

fn sized(layouts: Int, pits: Int, seed_count: Int) -> Study {
  Study {
    ..rig_study(),
    layouts: List.filled(layouts, Layout { plugs: [] }),
    pits: List.filled(pits, Pit { part: 0, area_mm2: 0.0 }),
    seed_count,
  }
}

test "a bad study is refused by its field, and the position of its item" {
  usual = rig_study().schedule
  (study, fault, index) = each(
    (sized(0, 1, 1), Fault.no_trials, 0),
    (sized(1, 0, 1), Fault.no_trials, 0),
    (sized(1, 1, 0), Fault.no_trials, 0),
    (sized(1, 1, Int.min_value()), Fault.no_trials, 0),
    (sized(1, 1, 1_000_001), Fault.too_many_trials, 0),
    (sized(3, 7, 47_620), Fault.too_many_trials, 0),
    (sized(1001, 1000, 1), Fault.too_many_trials, 0),
    (sized(4, 4, Int.max_value()), Fault.too_many_trials, 0),
    (Study { ..rig_study(), first_seed: u64.max_value(), seed_count: 2 }, Fault.seed_range, 0),
    (with_pit(5, 0.0), Fault.pit_part, 1),
    (with_pit(1, 0.0), Fault.pit_part, 1),
    (with_pit(-1, 0.0), Fault.pit_part, 1),
    (with_pit(0, -0.1), Fault.pit_area, 1),
    (with_pit(0, 1.1e9), Fault.pit_area, 1),
    (with_pit(0, F64.nan()), Fault.pit_area, 1),
    (of_design(Design { ..rig(), passages: [pipe(0, 1, 1.0)] }), Fault.passage_ends, 0),
    (of_design(Design { ..rig(), filters: [sure_filter(1)] }), Fault.filter_passage, 0),
    (of_design(rig(max_particles: 0)), Fault.max_particles, 0),
    (flying([cruise(100), cruise(-1)]), Fault.leg_seconds, 1),
    (flying([cruise(100), Leg { ..cruise(0), pump: -1.0 }]), Fault.leg_fractions, 1),
    (flying([]), Fault.flight_seconds, 0),
    (flying([cruise(0), cruise(0)]), Fault.flight_seconds, 0),
    (scheduled(Schedule { ..usual, max_flights: 0 }), Fault.max_flights, 0),
    (scheduled(Schedule { ..usual, flights_per_oil_change: -1 }), Fault.service_interval, 0),
    (scheduled(Schedule { ..usual, flights_per_plug_cleaning: -1 }), Fault.service_interval, 0),
    (scheduled(Schedule { ..usual, flights_per_new_filter: -1 }), Fault.service_interval, 0),
    (Study { ..rig_study(), needed_notice_seconds: 0 }, Fault.needed_notice, 0),
  )

  expect refusal(study) == StudyProblem { problem: Problem { fault, index } }
}

fn refusal(study: Study) -> StudyProblem? {
  study.check() catch problem { return problem }
  none
}

test "a study at each limit is accepted" {
  study = each(
    sized(1, 1, 1_000_000),
    sized(3, 7, 47_619),
    sized(1000, 1000, 1),
    Study { ..rig_study(), first_seed: u64.max_value() - 1, seed_count: 2 },
    with_pit(0, 1.0e9),
    flying([cruise(0), cruise(1)]),
    flying([cruise(Int.max_value()), cruise(Int.max_value())]),
    scheduled(Schedule { flight: [cruise(1)], max_flights: 1 }),
    Study { ..rig_study(), needed_notice_seconds: 1 },
  )

  expect study.check() succeeds
}

test "a refusal names the layout and the plug, or the pit" {
  bad = Layout { plugs: [rig_plug(), Plug { ..rig_plug(), gap_um: 0 }] }
  study = Study { ..rig_study(), layouts: rig_study().layouts + [Layout { plugs: [] }, bad] }
  expect refusal(study)
    == StudyProblem { problem: Problem { fault: :plug_gap, index: 1 }, layout: 2 }
  expect refusal(study)?.message() == "layout 2, plug 1: gap_um must be from 1 to 1e9"
  expect refusal(with_pit(5, 0.0))?.message() == "pit 1: part must be a part"
}

test "the design is refused only for what some trial takes from it" {
  design = Design {
    ..rig(),
    parts: [rig_gear(-1.0), rig_gear()],
    plugs: [Plug { ..rig_plug(), gap_um: 0 }],
  }

  expect Study { ..with_pit(0, 1.0), design }.check() succeeds
  expect refusal(Study { ..with_pit(1, 1.0), design })
    == StudyProblem { problem: Problem { fault: :part_damage, index: 0 } }
}
