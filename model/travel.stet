// Where the oil can take a particle, in words for the claims. None of this is compiled.

import ./circuit { is_outlet }
import ./debris { State }
import ./machine { Machine }

// What can happen to a particle in one second. It stays, settles or lifts in its zone, or else it
// enters a flowing passage out of that zone, and is caught there or comes out at the other end.
pub spec fn is_one_move(machine: Machine, was: State, now: State, pump: F64) -> Bool {
  passages = machine.circuit.passages
  was == now or match (was, now) {
    (:suspended(from), :settled(to)) | (:settled(from), :suspended(to)) => from == to
    (:suspended(from), :suspended(to)) => pump > 0.0
      and any at, passage in passages { is_outlet(passages, at, from) and passage.to == to }
    (:suspended(from), :caught(holder)) => pump > 0.0
      and machine.traps.has(holder)
      and is_outlet(passages, machine.traps.passage_of(holder), from)
    else => false
  }
}
