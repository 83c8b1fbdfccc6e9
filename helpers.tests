// Shorthand for the tests that make the calls that C has.

import ./flakes { Gearbox }
import ./model/debris { State }
import ./model/design { Design, Leg }

pub fn flown(design: Design, legs: [Leg], seed: u64 = 1) -> Gearbox {
  var gearbox = Gearbox.new(design, seed)
  gearbox.fly(legs)
  gearbox
}

pub fn count_in(gearbox: Gearbox, state: State) -> Int {
  gearbox.particles().count(particle => particle.state == state)
}
