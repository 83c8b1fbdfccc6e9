# Metal Flakes in the Oil

A library for C programs. It wears a simulated gearbox and carries the particles through its oil
passages, to show which damage reaches a magnetic plug and which hides in the filter.

You supply gears, bearings, oil passages, plugs, filters and wear curves, and then fly the gearbox.
You get each plug's warning times and its catch, sorted by size and source. The results are only as
good as your curves: nothing here has been checked against a real gearbox.

## Build it
    stet release flakes.stet --lib c -o out
    cc -O2 -iquote out hosts/c/compare_plugs.c out/libflakes.a -o out/compare_plugs
    out/compare_plugs [SEEDS [FLIGHTS_PER_CLEANING]]

That caller studies six layouts of plugs in a made-up helicopter gearbox, and prints their timely
trials, median notices and ranking. By default it uses 20 seeds and never cleans a plug. That takes
about ten seconds, and [its output](hosts/c/compare_plugs.txt) begins:

    Seeds: 20. Notice needed: 10 hours. Flights between plug cleanings: never cleaned.

    Timely trials, by pitted part
    plugs                    input pinion  planet bearing    mast bearing     bronze cage
    input drain                        20               0               0               0
    mast drain                          0               0              20               0
    planet drain                        0               8              20               0
    pump inlet                         20               0               5               0
    after the filter                    0               0               0               0
    input and mast drains              20               0              20               0

## Call it
out/flakes.h describes the records and their units. Save this as first.c, and compile it with
`cc -iquote out -iquote hosts/c first.c out/libflakes.a`.

```c
#include "flakes.h"
#include "lists.h"
#include <stdio.h>

int main(void) {
  flakes_Zone zones[] = {{.volume_l = 5, .floor_cm2 = 300, .lift = CURVE({0, 0.01})}};
  flakes_Passage passages[] = {{.from = 0, .to = 0, .flow_l_min = 20}};
  flakes_Part parts[] = {{
      .kind = {.kind = flakes_Kind_gear, .gear = 1}, .zone = 0, .rpm = 6000,
      .density_kg_m3 = 7800, .is_magnetic = true, .failure_mm2 = 50,
      .wear = CURVE({0, 0.1}, {50, 5}), .load_exponent = 4,
      .flakes = SIZES({100, 1}, {500, 9}), .dent_chance = CURVE({0, 0})}};
  flakes_Plug plugs[] = {
      {.passage = 0, .capture = CURVE({0, 0.5}), .gap_um = 1500, .reach_percent = 60}};
  flakes_Design design = {
      .oil = {.density_kg_m3 = 980, .viscosity = CURVE({40, 25}, {100, 5})},
      .zones = LIST(zones), .passages = LIST(passages), .parts = LIST(parts),
      .plugs = LIST(plugs), .max_particles = 1000000};

  flakes_GearboxOrProblem made = flakes_Gearbox_new(&design, 1);
  if (made.kind != flakes_GearboxOrProblem_ok) return 1;

  flakes_Leg cruise = {.seconds = 50 * 3600, .torque = 1, .speed = 1, .pump = 1, .oil_celsius = 90};
  flakes_NothingOrProblem flown = flakes_Gearbox_fly(&made.ok, (flakes_LegSlice){&cruise, 1});
  if (flown.kind != flakes_NothingOrProblem_ok) return 1;

  flakes_Report report = flakes_Gearbox_report(&made.ok);
  flakes_PlugReport plug = report.plugs.data[0];
  if (plug.is_warning) printf("warned after %.1f hours\n", plug.warning_times.data[0] / 3600.0);

  flakes_drop_Report(&report);
  flakes_drop_Gearbox(&made.ok);
}
```

| `flakes_Gearbox_…` | What it does |
|-|-|
| `new` | Makes a gearbox from a design and a seed |
| `fly` | Runs it through legs, each with a torque, speed, pump delivery and oil temperature |
| `change_oil`, `clean_plug`, `replace_filter` | Drains the particles that are in that one thing |
| `set_flows` | Reroutes the oil, as when a jet blocks |
| `start_pit` | Makes a part's damage a given area, before, between or after flights. It refuses an area below the part's present damage, including its dents, since nothing repairs a part |
| `report` | Gives warning times, catches, damage, failure times and where each part's flakes are |
| `particles` | Lends every particle's source, size and state, until the gearbox next changes |

A bad number comes back as a `flakes_Problem`, which `flakes_Problem_message` puts in words. Free
each gearbox, report and message once, and use a gearbox on one thread at a time.

## Compare layouts
Plugs compete for the same flakes, and a few seeds mislead. So `flakes_run_study` flies a new
gearbox for each layout, pit and seed, up to a million trials in all.
[demo_study.h](hosts/c/demo_study.h) has a study, and [compare_plugs.c](hosts/c/compare_plugs.c)
shows the call.

A `flakes_Study` has a design (whose own plugs are ignored), layouts of plugs, pits, a range of
seeds, the notice that you need and a schedule. The schedule is one flight, the most flights to fly,
and the intervals for oil changes, plug cleanings and new filters. A trial ends with the flight in
which a part fails, with the last flight, or when `max_particles` stops it.

| Outcome | A part failed | When |
|-|-|-|
| `timely` | yes | The first warning came at least the needed notice before the first failure |
| `late` | yes | It came before the failure, but with less notice |
| `missed` | yes | No warning came before the failure, so the notice is 0 |
| `cut_short` | no | `max_particles` stopped the trial |
| `warned_only` | no | A plug warned, and the flights ran out |
| `quiet` | no | No plug warned, and the flights ran out |

Notice is clock time, and includes time on the ground.

A trial is also **warned in time** if no part failed, and its first warning came at least the needed
notice before the trial ended. It may be `warned_only` or `cut_short`. Such a trial doesn't show
that a failure would have followed.

The `flakes_Findings`, which you free with `flakes_drop_Findings`, have:
- `trials`: each trial's outcome, first failure, notice and first warning, with that plug's catch,
  and the time at which it ended (`ended_at`).
- `summaries`: for each layout and pit, the count of each outcome and of the trials that were
  `warned_in_time`, and the least, 10th percentile, median and greatest notice of the trials with a
  failure.
- `ranking`: the layouts by most trials that are timely or warned in time, then fewest missed,
  fewest plugs and your order.

A bad study is refused before anything is flown, with a `flakes_StudyProblem`.
`flakes_StudyProblem_message` puts it in words, as in "layout 2, plug 1: gap_um must be from 1 to
1e9". [NOTES.md](NOTES.md) has the exact rules.

A study runs on one core, and takes as long as flying its trials by hand: about 15 ms for each of
the demo's. It holds one gearbox at a time. A million records took 116 MB, before their catches.

## The model
- **Curves** are straight between their points, and level beyond their ends. A curve's length
  hardly affects the time that flying takes, and nor does the number of rows of flake sizes. Each
  new gearbox or trial checks and copies them once.
- **Wear.** Damage is an area, which grows by the part's curve with each load cycle. What wears away
  comes off as discs, a tenth as thick as they're wide.
- **Shedding.** A part's flakes come off one after another, each in the second after the worn area
  covers it and all those before it. So a part never sheds more than it has worn, and holds back
  less than one flake of its largest size.
- **Sizes.** Rows of the same size act as one, with their shares added. Each share of the area is
  turned into a share of the number of flakes, and these are laid from 0 to 1, smallest size first.
  Flake n has the size at the fractional part of n × 0.618…, the golden ratio less 1. That spreads
  the sizes evenly from the start, gives each its share over a long run, and doesn't use the seed.
- **Oil.** Each zone is well mixed. A particle either leaves with the flow or sinks at its Stokes
  speed, and flowing oil may lift it again.
- **Dents.** A particle that's carried into a zone, or shed there, may dent the other parts there if
  the torque and speed are above zero. That adds to their damage. It never dents its own part.
- **Pits** set a part's damage, at any time. Like initial damage, a pit sheds nothing itself.
- **Plugs** catch only magnetic flakes. One warns while a flake on it is at least as large as its
  gap, or while the sum of the sizes on it, times its `reach_percent`, is at least its gap.
- **Filters** catch any metal until they're full, and are then bypassed.
- **Time** goes in whole seconds, and a particle moves at most once in each. So a zone holds a
  particle up to a second longer than its flow alone would.
- **Time on the ground** is a leg like any other. Particles still settle, and the clock counts every
  second. Once nothing can wear or move, the rest of a leg costs next to nothing.

On one core, 5,000 hours of a gearbox with 50 parts and 2 million particles took 10 s and 84 MB.
Only suspended particles cost time, so a design with nothing to catch them is much slower. You can
take a report after every flight, since its cost doesn't grow with the particles. An oil change, a
cleaned plug or a new filter goes through them all, which took 3 to 6 ms at that size.

## What's proved
These hold for every design, seed and call that returns. The flakes.h from `stet release` lists the
claims beside each function, as proved. `stet build` proves nothing, so its header calls them all
unproved.

- **No particle is lost.** No call loses one, changes its source or size, or brings back a drained
  one. Its source is a part of your design, and its type gives it exactly one of the four states.
- **What wears away is shed.** Each particle has a size that its part lists, and a part's particles
  never add up to more than it has worn. After each second that's flown in full, what it had worn
  before that second and hasn't shed is less than one flake of a listed size.
- **Only with the flow.** After `fly`, a chain of flowing passages leads to each particle from where
  it was, or from its part's zone if it's new. The chain has at most one passage for each second
  that the pump ran, and a newly caught particle's chain ends with its plug's or filter's passage.
  Flying drains nothing, and lets go of nothing that's caught.
- **No false or missed warning.** A report says that a plug is warning exactly when one particle on
  it is at least as large as its gap, or the sizes of the particles on it, times its
  `reach_percent`, add up to its gap or more. They're all from magnetic parts. A catch that's too
  short for the gap, even laid end to end, never warns.
- **No repair.** No call lowers a part's damage, and an oil change leaves parts, plugs and filters
  as they were.
- **A true report.** Each plug and filter is listed with its own catch, sorted by size and source,
  with each particle counted once. A filter's load comes from just the particles in it, and it's
  bypassed exactly when that reaches its capacity. Each part is listed with its own damage, dents
  and counts of particles, and has failed exactly when its damage has reached its limit.
- **Times.** A warning, bypass or failure that begins during `fly` gets one time, within that call,
  and flying changes no earlier time. The clock moves on by the whole length of valid legs, unless
  `max_particles` is reached, or the clock's own end at 2^63 − 1 s.
- **Services.** `change_oil` drains all the suspended particles, and leaves the settled ones.
  `clean_plug` and `replace_filter` empty any one plug or filter of the design, and leave the others
  as they were. These calls drain nothing else. They and `set_flows` take no time, change no part,
  and don't restart any remaining particle's wait for its next move.
- **Pits.** `start_pit` sets any part's damage to any area from its present damage up to 1e9, and
  refuses anything else. If that makes the part fail, it fails at the present time, and an earlier
  failure keeps its time. Nothing else changes: not the clock, a particle, a plug, a filter or
  another part, nor the part's own dents or what it has worn toward its next flakes.
- **Your input.** A new gearbox holds an exact copy of your design, and `set_flows` gives each
  passage the flow that you gave. A call that refuses your input changes nothing.
- **Every trial once.** A study that isn't refused has one record for each layout, pit and seed, in
  that order. A record's failure, warning and end depend on no other layout, pit or seed in the
  study. The code that flies a trial picks its gearbox's first failure and first warning, with ties
  to the earlier part or plug, and takes the end from its clock.
- **No false notice.** A trial's notice and outcome follow from its own two times, and from whether
  it was stopped. A warning at or after the first failure gives no notice.
- **True summaries.** Each layout and pit has one summary, whose counts and four notices follow from
  its own records alone, and whose six outcomes add up to the seeds. It counts as warned in time
  just the trials with no failure whose warning came at least the needed notice before their end.
  The ranking lists each layout once, by most trials that are timely or warned in time, then fewest
  missed, fewest plugs and your order.

The proofs don't say that anything wears, dents or moves, so a gearbox that never wore would meet
them all. These are only tested:
- That parts wear and are dented, and that particles move and are caught, at the rates that your
  design and each leg give. rates.tests compares them with numbers that were worked out by hand.
- That what a part counts as worn is the damage that grew under load, the formula for its flakes'
  area, and that each size gets its share, however they're listed. shedding.tests tries drawn lists.
- That flowing oil never leaves a particle stranded, where its zone's `lift` lets it rise.
- That a time is the exact second within a longer call, and the formula for a catch's area.
- That a trial's gearbox is made, flown, serviced and stopped just as it would be by hand, and that
  its catch is from the flight in which the plug first warned. by_hand.tests compares studies with
  a plain model.
- That a gearbox pitted before its first flight flies just as one with that initial damage does.
- Which designs, flows and studies are accepted, and which fault a refusal names.
- That a seed repeats its results, however the flying or parking is split into calls, and that
  nothing would have happened in the seconds that a leg skips.
- The calls from C, that a report takes no longer with more particles, that long lists and time on
  the ground cost little, and a study's speed and memory.

Indexes and arithmetic are checked at run time. If such a check fails, or memory runs out, the C
program aborts, unless it made the call inside `flakes_TRY`.
