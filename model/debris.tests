import ./samples { pipe }

fn Debris.states(self) -> List<State> { @particles.map(particle => particle.state) }

test "a particle keeps its source and its size as it settles, lifts and travels" {
  var debris = Debris.new(8)
  id = debris.shed(7, 200, 3)
  debris.settle(id)
  expect debris.states() == [:settled(3)]

  debris.lift(id)
  debris.carry(id, pipe(3, 4, 1.0), 1.0)
  expect debris.particles == [Particle { source: 7, size_um: 200, state: :suspended(4) }]
}

test "draining the oil leaves the sludge" {
  var debris = Debris.new(8)
  for zone in 0..3 { _ = debris.shed(0, 200, zone) }
  debris.settle(1)
  debris.drain_oil()
  expect debris.states() == [:drained, :settled(1), :drained]
}

// Sheds each row's particle in zone 0, and takes it to its state.
fn debris_of(rows: [(Size, Size, State)]) -> Debris {
  var debris = Debris.new(3)
  for (size_um, source, state) in rows {
    id = debris.shed(source, size_um, 0)
    match state {
      :suspended(_) => {}
      :settled(_) => debris.settle(id)
      :caught(holder) => debris.trap(id, holder, pipe(0, 0, 1.0), 1.0)
      :drained => debris.drain_oil()
    }
  }

  debris
}

const on_plug = State.caught(:plug(0))

test "a catch is sorted by size and then by source, and has nothing from elsewhere" {
  debris = debris_of([
    (500, 0, on_plug),
    (100, 2, on_plug),
    (100, 1, State.caught(:plug(1))),
    (100, 1, State.caught(:filter(0))),
    (100, 1, on_plug),
    (500, 0, on_plug),
  ])

  expect debris.caught_by(:plug(0)).map(row => (row.size_um, row.source, row.count))
    == [(100, 1, 1), (100, 2, 1), (500, 0, 2)]

  expect debris.caught_by(:plug(2)).is_empty()
}

test "each state has its own count" {
  (state, expected) = each(
    (State.suspended(0), Whereabouts { suspended: 1 }),
    (State.settled(0), Whereabouts { settled: 1 }),
    (on_plug, Whereabouts { on_plugs: 1 }),
    (State.caught(:filter(0)), Whereabouts { in_filters: 1 }),
    (State.drained, Whereabouts { drained: 1 }),
  )

  expect debris_of([(100, 0, state), (100, 1, state)]).whereabouts[1] == expected
}
