import ./debris { State }

fn particles_of(rows: [(Size, Size, State)]) -> List<Particle> {
  rows.map(((size_um, source, state)) => Particle { source, size_um, state })
}

const on_plug = State.caught(:plug(0))

test "a catch is sorted by size and then by source, and has nothing from elsewhere" {
  particles = particles_of([
    (500, 0, on_plug),
    (100, 2, on_plug),
    (100, 1, State.caught(:plug(1))),
    (100, 1, State.caught(:filter(0))),
    (100, 1, on_plug),
    (500, 0, on_plug),
  ])

  expect tally(particles, :plug(0)).map(row => (row.size_um, row.source, row.count))
    == [(100, 1, 1), (100, 2, 1), (500, 0, 2)]

  expect tally(particles, :plug(2)).is_empty()
}

test "each state has its own count" {
  (state, expected) = each(
    (State.suspended(0), Whereabouts { suspended: 1 }),
    (State.settled(0), Whereabouts { settled: 1 }),
    (on_plug, Whereabouts { on_plugs: 1 }),
    (State.caught(:filter(0)), Whereabouts { in_filters: 1 }),
    (State.drained, Whereabouts { drained: 1 }),
  )

  expect whereabouts(particles_of([(100, 0, state), (100, 1, state)]), 1) == expected
}
