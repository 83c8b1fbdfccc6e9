import ./samples { pipe }

fn Debris.states(self) -> List<State> { @particles.map(particle => particle.state) }

test "a particle keeps its source and its size as it settles, lifts and travels" {
  var debris = Debris.new()
  id = debris.shed(7, 200, 3)
  debris.settle(id)
  expect debris.states() == [:settled(3)]

  debris.lift(id)
  debris.carry(id, pipe(3, 4, 1.0), 1.0)
  expect debris.particles == [Particle { source: 7, size_um: 200, state: :suspended(4) }]
}

test "draining the oil leaves the sludge" {
  var debris = Debris.new()
  for zone in 0..3 { _ = debris.shed(0, 200, zone) }
  debris.settle(1)
  debris.drain_oil()
  expect debris.states() == [:drained, :settled(1), :drained]
}
