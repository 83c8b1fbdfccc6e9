// Tries the rules in NOTES.md on generated service lives, through the calls that C has.

import math { pi }
import ./flakes { Gearbox }
import ./model/circuit { Passage, Zone }
import ./model/curve { Point }
import ./model/debris { Particle, State }
import ./model/design { Design, Leg }
import ./model/drift { Oil }
import ./model/part { FlakeSize, Part }
import ./model/problem { Problem }
import ./model/report { Report }
import ./model/samples { cruise, flat, idle, pipe, ring, sample_gear, sure_filter, sure_plug }
import ./model/traps { Filter, Plug }

// The ring, with a relief passage from the gallery back to the sump.
fn busy_design() -> Design {
  Design {
    ..ring(),
    passages: ring().passages + [pipe(2, 1, 0.0)],
    parts: [
      Part { ..sample_gear(), failure_mm2: 0.5 },
      Part {
        ..sample_gear(),
        zone: 2,
        flakes: [FlakeSize { size_um: 100, share: 1.0 }],
        failure_mm2: 0.2,
      },
      Part { ..sample_gear(), zone: 1, is_magnetic: false, failure_mm2: 1.5 },
    ],
    plugs: [0, 1, 3].map(at => Plug {
      ..sure_plug(at),
      capture: flat(0.3),
      gap_um: 400,
      reach_percent: 80,
    }),
    filters: [
      Filter { passage: 1, capture: flat(0.5), capacity_mm2: 0.1 },
      Filter { passage: 2, capture: flat(0.2), capacity_mm2: 0.05 },
    ],
  }
}

table Routing | flows: [F64; 4] {
  usual       | [6.0, 6.0, 6.0, 0.0]
  divided     | [20.0, 60.0, 20.0, 40.0]
  jet_blocked | [0.0, 6.0, 0.0, 6.0]
  dry         | [0.0, 0.0, 0.0, 0.0]
}

table Running | torque: F64 | speed: F64 | pump: F64 {
  cruising    | 1.0         | 1.0        | 1.0
  starved     | 1.0         | 1.0        | 0.0
  idling      | 0.0         | 1.0        | 1.0
  parked      | 0.0         | 0.0        | 0.0
}

fn Running.leg(self, seconds: Int) -> Leg {
  Leg { ..cruise(seconds), torque: @torque, speed: @speed, pump: @pump }
}

type PartNumber = Int where 0 <= it < 3
type PlugNumber = Int where 0 <= it < 3
type FilterNumber = Int where 0 <= it < 2

type Step =
  | fly(u8, Running)
  | route(Routing)
  | change_oil
  | clean_plug(PlugNumber)
  | replace_filter(FilterNumber)
  // The pit is this many hundredths of a mm² more than the part's damage.
  | start_pit(PartNumber, u8)

// Looking at every particle in every second costs the square of a life's length.
type Life = List<Step> where it.size <= 40

fn perform(edit gearbox: Gearbox, step: Step) {
  match step {
    :fly(seconds, running) => gearbox.fly([running.leg(seconds)])
    :route(routing) => gearbox.set_flows(routing.flows)
    :change_oil => gearbox.change_oil()
    :clean_plug(plug) => gearbox.clean_plug(plug)
    :replace_filter(filter) => gearbox.replace_filter(filter)
    :start_pit(part, hundredths) =>
      gearbox.start_pit(part, gearbox.report().parts[part].damage_mm2 + F64(hundredths) / 100.0)
  }
}

fn second_by_second(steps: [Step]) -> List<Step> {
  steps.flat_map(step => match step {
    :fly(seconds, running) => List.filled(seconds, Step.fly(1, running))
    else => List.filled(1, step)
  })
}

fn is_possible_in_a_second(design: Design, flowing: [Passage], was: State, now: State) -> Bool {
  was == now or match (was, now) {
    (:suspended(from), :settled(to)) | (:settled(from), :suspended(to)) => from == to
    (:suspended(from), :suspended(to)) =>
      flowing.any(passage => passage.from == from and passage.to == to)
    (:suspended(from), :caught(holder)) => {
      passage = design.passages[
        match holder {
          :plug(at) => design.plugs[at].passage
          :filter(at) => design.filters[at].passage
        }
      ]
      passage.from == from and flowing.has(passage)
    }
    else => false
  }
}

test "in each second, a particle goes along one flowing passage at most" (steps: Life, seed: u64) {
  design = busy_design()
  var gearbox = Gearbox.new(design, seed), routing = Routing.usual
  for step in second_by_second(steps) {
    before = gearbox.particles().map(particle => particle.state)
    perform(edit gearbox, step)
    if step is :route(chosen) { routing = chosen }
    :fly(_, running) = step else continue

    flowing = [0, 1, 2, 3]
      .filter(at => routing.flows[at] > 0.0 and running.pump > 0.0)
      .map(at => design.passages[at])
    for id, particle in gearbox.particles() {
      was = before.get(id) else State.suspended(design.parts[particle.source].zone)
      expect is_possible_in_a_second(design, flowing, was, particle.state)
    }
  }
}

type ZoneNumber = Int where 0 <= it < 3

// Every part of the busy design is sure to be dented, and no passage leads back to its own zone.
test "a part is dented by each of the others' flakes that comes into its zone, by any way" (
  zones: [ZoneNumber; 3],
  steps: Life,
  seed: u64,
) {
  var design = busy_design()
  for at, edit part in design.parts { part.zone = zones[at] }

  var gearbox = Gearbox.new(design, seed), dents = [0; 3]
  for step in second_by_second(steps) {
    before = gearbox.particles().map(particle => particle.state)
    perform(edit gearbox, step)
    for id, particle in gearbox.particles() {
      was = before.get(id) else State.suspended(zones[particle.source])
      for at, zone in zones {
        if at == particle.source or step is :fly(_, :idling | :parked) { continue }
        if id >= before.size and zones[particle.source] == zone { dents[at] += 1 }
        if was is :suspended(from) and from != zone and particle.state == :suspended(zone) {
          dents[at] += 1
        }
      }
    }

    expect gearbox.report().parts.map(part => part.dents) == dents
  }
}

// The busy design's steel flakes are 100 and 200 µm, so these gaps are below, at and above each.
type Gap = Int where 99 <= it <= 101 or 199 <= it <= 201 or it == 400
type Reach = Int where 1 <= it <= 100

test "a plug warns just while one flake on it, or their chain, spans its gap" (
  drawn: [(Gap, Reach); 3],
  steps: Life,
  seed: u64,
) {
  // A drawn chain seldom just equals its gap. With the busy design's own plugs, 500 µm does.
  usual: [(Gap, Reach); 3] = [(400, 80); 3]
  fittings = each(drawn, usual)
  var design = busy_design()
  for at, edit plug in design.plugs { (plug.gap_um, plug.reach_percent) = fittings[at] }

  var gearbox = Gearbox.new(design, seed), was_bridged = [false; 3]
  var times = List.filled_by(3, _ => List<Int>())
  for step in second_by_second(steps) {
    perform(edit gearbox, step)
    report = gearbox.report()
    for at, plug in report.plugs {
      (gap_um, reach_percent) = fittings[at]
      chain_um = plug.caught.sum(row => row.size_um * row.count) * reach_percent / 100
      is_bridged = plug.caught.any(row => row.size_um >= gap_um) or chain_um >= gap_um
      if is_bridged and not was_bridged[at] { times[at].push(report.seconds) }
      was_bridged[at] = is_bridged
      expect plug.is_warning == is_bridged and plug.warning_times == times[at]
    }
  }
}

test "a filter's load is the area of its reported catch, and it's bypassed once that fills it" (
  steps: Life,
  seed: u64,
) {
  design = busy_design()
  var gearbox = Gearbox.new(design, seed), full_at = List<Int?>.filled(2, none)
  for step in second_by_second(steps) {
    perform(edit gearbox, step)
    report = gearbox.report()
    for at, filter in report.filters {
      area_mm2 = filter.caught.sum(row => F64(row.count) * pi * (F64(row.size_um) / 2000.0).powi(2))
      is_full = area_mm2 >= design.filters[at].capacity_mm2
      full_at[at] = if is_full { full_at[at] else report.seconds } else { none }
      expect filter.load_mm2.is_near(area_mm2, 1.0e-12) and filter.bypassed_at == full_at[at]
    }
  }
}

test "each part fails just when its reported damage reaches its own limit" (
  steps: Life,
  seed: u64,
) {
  design = busy_design()
  var gearbox = Gearbox.new(design, seed), failed_at = List<Int?>.filled(3, none)
  for step in second_by_second(steps) {
    perform(edit gearbox, step)
    report = gearbox.report()
    for at, part in report.parts {
      if part.damage_mm2 >= design.parts[at].failure_mm2 {
        failed_at[at] = failed_at[at] else report.seconds
      }

      expect part.failed_at == failed_at[at]
    }
  }
}

test "a service drains what's in that one thing, and nothing else" (steps: List<Step>, seed: u64) {
  var gearbox = Gearbox.new(busy_design(), seed)
  gearbox.fly([cruise(200)])
  for step in steps {
    before = copy gearbox.particles()
    perform(edit gearbox, step)
    if step is :fly(_, _) { continue }

    expect gearbox.particles() == before.map(was => {
      is_drained = match step {
        :change_oil => was.state is :suspended(_)
        :clean_plug(plug) => was.state == :caught(:plug(plug))
        :replace_filter(filter) => was.state == :caught(:filter(filter))
        :fly(_, _) | :route(_) | :start_pit(_, _) => false
      }

      Particle { ..was, state: if is_drained { :drained } else { was.state } }
    })
  }
}

test "a pit changes just its own part's damage and failure, and never repairs it" (
  steps: Life,
  part: PartNumber,
  hundredths: i8,
  seed: u64,
) {
  design = busy_design()
  var gearbox = Gearbox.new(design, seed)
  for step in steps { perform(edit gearbox, step) }

  particles = copy gearbox.particles()
  var expected = gearbox.report()
  area_mm2 = expected.parts[part].damage_mm2 + F64(hundredths) / 100.0
  if hundredths < 0 {
    expect gearbox.start_pit(part, area_mm2) fails Problem { index: part, .. }
  } else {
    gearbox.start_pit(part, area_mm2)
    expected.parts[part].damage_mm2 = area_mm2
    if area_mm2 >= design.parts[part].failure_mm2 {
      expected.parts[part].failed_at = expected.parts[part].failed_at else expected.seconds
    }
  }

  expect gearbox.report() == expected and gearbox.particles() == particles
}

test "pits before the first flight give just what initial damage does" (
  hundredths: [u8; 3],
  steps: Life,
  seed: u64,
) {
  // The wear has to depend on the damage, or the pits would make no difference to the particles.
  var design = busy_design()
  for edit part in design.parts {
    part.wear = [Point { x: 0.0, y: 0.0 }, Point { x: 2.0, y: 100.0 }]
  }

  var pitted = Gearbox.new(design, seed)
  for at, edit part in design.parts {
    part.initial_mm2 = F64(hundredths[at]) / 100.0
    pitted.start_pit(at, part.initial_mm2)
  }

  var made = Gearbox.new(design, seed)
  for step in [Step.fly(100, :cruising)] + steps {
    expect pitted.report() == made.report()
    perform(edit pitted, step)
    perform(edit made, step)
  }

  expect pitted.report() == made.report() and pitted.particles() == made.particles()
}

test "splitting the flying or parking into more calls changes nothing" (
  steps: List<Step>,
  seed: u64,
) {
  var whole = Gearbox.new(busy_design(), seed), split = Gearbox.new(busy_design(), seed)
  for step in steps { perform(edit whole, step) }
  for step in second_by_second(steps) { perform(edit split, step) }
  expect whole.particles() == split.particles() and whole.report() == split.report()
}

// Over thirty million years. Were its seconds flown one by one, a test would run out of time.
const age = 1_000_000_000_000_000

test "once nothing can wear or move, for whatever reason, an age passes at once" (
  steps: Life,
  routing: Routing,
  running: Running,
  is_sludge_stuck: Bool,
  seed: u64,
) {
  // The parts wear until their damage is 3 mm², and the last filter takes whatever reaches it.
  var design = Design { ..busy_design(), filters: busy_design().filters + [sure_filter(1)] }
  for edit part in design.parts {
    part.wear = [Point { x: 2.999, y: 100.0 }, Point { x: 3.0, y: 0.0 }]
  }

  if is_sludge_stuck { design.zones[1].lift = flat(0.0) }
  var gearbox = Gearbox.new(design, seed)
  for step in steps + [Step.route(routing)] { perform(edit gearbox, step) }

  var stepped = copy gearbox
  gearbox.fly([running.leg(age)])
  for _ in 0..10_000 { stepped.fly([running.leg(1)]) }
  expect gearbox.particles() == stepped.particles()
  expect gearbox.report()
    == Report { ..stepped.report(), seconds: stepped.report().seconds - 10_000 + age }
}

test "whatever was done to a gearbox, flowing oil clears it in the end" (steps: Life, seed: u64) {
  design = Design { ..busy_design(), filters: busy_design().filters + [sure_filter(1)] }
  var gearbox = Gearbox.new(design, seed)
  gearbox.fly([cruise(200)])
  for step in steps { perform(edit gearbox, step) }
  gearbox.set_flows(Routing.divided.flows)
  gearbox.fly([idle(3000)])
  expect gearbox.particles().all(particle => particle.state is :caught(_) | :drained)
}

type Count = Int where 0 <= it <= 20

// The oil goes around each loop of zones at one flow, so any mix of loops is in balance.
type Loop { stops: List<u8>, flow_l_min: u8 } where stops.size <= 10
type Loops = List<Loop> where it.size <= 5

test "a valid design of any shape is accepted, and wears" (
  loops: Loops,
  other_zones: Count,
  parts: Count,
  traps: Count,
) {
  zones = List.filled(1 + other_zones, ring().zones[1])
  passages = loops.flat_map(
    each => List.filled_by(
      each.stops.size,
      at => pipe(
        each.stops[at] % zones.size,
        each.stops[(at + 1) % each.stops.size] % zones.size,
        F64(each.flow_l_min),
      ),
    )
  )

  fitted = min(traps, passages.size)
  design = Design {
    ..ring(),
    zones,
    passages,
    parts: List.filled_by(parts, at => Part { ..sample_gear(), zone: at % zones.size }),
    plugs: List.filled_by(fitted, at => sure_plug(at)),
    filters: List.filled_by(fitted, at => sure_filter(passages.size - 1 - at)),
    max_particles: max(parts * 3, 1),  // Each part sheds three flakes in this flight.
  }

  var gearbox = Gearbox.new(design, 1)
  gearbox.set_flows(passages.map(passage => passage.flow_l_min * 2.0))
  gearbox.fly([cruise(12)])
  expect gearbox.particles().size == parts * 3
}

// A number at an end of its range, or an ordinary one.
table Extreme | amount: F64 | positive: F64 | chance: F64 | size_um: Int {
  least       | 0.0         | 1.0e-9        | 0.0         | 1
  tiny        | 5.0e-324    | 1.0e-9        | 5.0e-324    | 2
  ordinary    | 1.0         | 1.0           | 0.5         | 200
  most        | 1.0e9       | 1.0e9         | 1.0         | 1_000_000_000
}

type Mix = List<(Extreme, Extreme)> where 1 <= it.size <= 3

test "no mix of extreme numbers panics or overflows" (
  oil: [Extreme; 2],
  zone: [Extreme; 4],
  part: [Extreme; 5],
  flakes: Mix,
  leg: [Extreme; 3],
  trap: [Extreme; 4],
) {
  gear = Part {
    ..sample_gear(),
    kind: :gear(part[0].size_um),
    density_kg_m3: max(part[1].positive, oil[0].positive),
    rpm: part[2].amount,
    wear: flat(part[3].amount),
    load_exponent: 20.0,
    flakes: flakes.map(((size, share)) => FlakeSize {
      size_um: size.size_um,
      share: share.positive,
    }),
    dent_factor: part[4].amount,
  }

  design = Design {
    ..ring(),
    oil: Oil { density_kg_m3: oil[0].positive, viscosity: flat(oil[1].positive) },
    zones: [
      Zone { volume_l: zone[0].positive, floor_cm2: zone[1].amount, lift: flat(zone[2].chance) },
    ],
    passages: [pipe(0, 0, zone[3].amount)],
    parts: [gear, Part { ..sample_gear(), density_kg_m3: gear.density_kg_m3 }],
    plugs: [Plug { ..sure_plug(0), capture: flat(trap[0].chance), gap_um: trap[1].size_um }],
    filters: [Filter { passage: 0, capture: flat(trap[2].chance), capacity_mm2: trap[3].positive }],
    max_particles: 100,
  }

  wild = Leg { ..cruise(20), torque: leg[0].amount, speed: leg[1].amount, pump: leg[2].amount }
  var gearbox = Gearbox.new(design, 1)
  gearbox.fly([cruise(10), wild]) catch Problem { fault: :too_many_particles, .. } {
    expect gearbox.particles().size == 100
  }

  expect gearbox.report().parts.all(worn => worn.damage_mm2.is_finite())
}
