import ./part { Part }
import ./samples { cruise, flat, pipe, rig, rig_gear, rig_plug, rig_warning, sure_filter }
import ./traps { Filter, Plug }

fn usual() -> Schedule { Schedule { flight: [cruise(100)], max_flights: 20 } }

fn events_of(design: Design, schedule: Schedule = usual()) -> Events {
  schedule.run_trial(design, 1)
}

test "a trial ends with the flight in which a part fails" {
  var machine = Machine.new(rig(), 1)
  events = Schedule { ..usual(), flight: [cruise(100), cruise(0), cruise(200)] }.fly(edit machine)
  expect events.failure == Failure { seconds: 1000, part: 0 } and machine.seconds == 1200
}

test "the first failure is the earliest, and a tie goes to the earlier part" {
  design = rig([rig_gear(9.6), rig_gear(9.7), rig_gear(9.7)])
  expect events_of(design).failure == Failure { seconds: 30, part: 1 }
}

test "a part that starts out failed still gets its flight" {
  events = events_of(rig([rig_gear(10.0)]), Schedule { ..usual(), flight: [cruise(300)] })
  expect events
    == Events { failure: Failure { seconds: 0, part: 0 }, warning: rig_warning(237), ended_at: 300 }
}

test "the first warning is the earliest, and a tie goes to the earlier plug" {
  // Each gear has a loop and a plug of its own, and they shed in the same seconds.
  var design = Design { ..rig(), zones: [], passages: [], parts: [], plugs: [] }
  for zone, gap_um in [1500, 1000, 1000] {
    design.zones.extend(rig().zones)
    design.passages.push(pipe(zone, zone, 1.0e6))
    design.parts.push(Part { ..rig_gear(), zone })
    design.plugs.push(Plug { ..rig_plug(), passage: zone, gap_um })
  }

  expect events_of(design, Schedule { ..usual(), flight: [cruise(400)] }).warning
    == Warning { seconds: 80, plug: 1, caught: [Tally { size_um: 1000, source: 1, count: 5 }] }
}

test "a stopped flight still gives its warning, with the catch at the stop" {
  schedule = Schedule { ..usual(), flight: [cruise(900)], flights_per_plug_cleaning: 1 }
  expect events_of(rig(max_particles: 4), schedule)
    == Events { warning: rig_warning(237, flakes: 4), is_stopped: true, ended_at: 393 }
}

test "a cleaning wipes every plug" {
  design = Design { ..rig(), plugs: [Plug { ..rig_plug(), capture: flat(0.0) }, rig_plug()] }
  schedule = Schedule { ..usual(), flights_per_plug_cleaning: 2 }
  expect events_of(design, schedule).warning == rig_warning(394, plug: 1)
}

test "each service is done after just the flights that its interval divides" {
  // Nothing catches a flake without the filters, and one flake fills each of them.
  filter = Filter { ..sure_filter(0), capacity_mm2: 0.5 }
  (filters, schedule, drained) = each(
    (0, Schedule { ..usual(), flights_per_oil_change: 4 }, 10),
    (0, Schedule { ..usual(), flights_per_oil_change: 7 }, 8),
    (2, Schedule { ..usual(), flights_per_new_filter: 4 }, 4),
    (2, Schedule { ..usual(), flights_per_new_filter: 7 }, 2),
    (2, usual(), 0),
  )

  var machine = Machine.new(Design { ..rig(), plugs: [], filters: List.filled(filters, filter) }, 1)
  _ = schedule.fly(edit machine)
  expect machine.debris.whereabouts[0].drained == drained
}
