# Metal Flakes in the Oil

This library helps a gearbox team to choose places for the magnetic plugs that catch metal flakes
and warn of wear. It wears a simulated gearbox and carries the flakes through its oil passages, to
show which damage reaches a plug in time and which hides in the filter. You call it from C.

You describe the gears, bearings, oil passages, filters and wear curves, and the library compares
your layouts of plugs by how much notice each gives of a failure. The results are only as good as
your curves, since nothing here has been checked against a real gearbox.

## Run a study of plug layouts
Plugs compete for the same flakes, and a few runs of chance mislead. So a *study* runs one *trial*
for each layout, pit and seed. A *pit* is the initial damage that the trial gives to one part, in
place of the design's, and the *seed* decides every chance event. Each trial makes a new gearbox,
and repeats a flight until a part fails or the flights run out.

This study tries a plug in two places, and asks for 50 hours of notice. Save it as study.c.

```c
#include "flakes.h"
#include <inttypes.h>
#include <stdio.h>

// A list is its items, their count and a capacity of 0, which says that the memory is yours.
#define LIST(array) {(array), sizeof(array) / sizeof(array)[0], 0}
#define CURVE(...) LIST(((flakes_Point[]){__VA_ARGS__}))

int main(void) {
  // Oil drains from a gear's case (zone 0) to a sump (zone 1), and is pumped back through a filter.
  flakes_Zone zones[] = {{.volume_l = 1, .floor_cm2 = 50, .lift = CURVE({0, 0.01})},
                         {.volume_l = 10, .floor_cm2 = 2500, .lift = CURVE({0, 0})}};
  flakes_Passage passages[] = {{.from = 0, .to = 1, .flow_l_min = 20},
                               {.from = 1, .to = 0, .flow_l_min = 20}};
  flakes_Filter filters[] = {{.passage = 1, .capture = CURVE({0, 1}), .capacity_mm2 = 500}};
  flakes_FlakeSize sizes[] = {{.size_um = 100, .share = 1}, {.size_um = 500, .share = 9}};
  flakes_Part parts[] = {{
      .kind = {.kind = flakes_Kind_gear, .gear = 1}, .zone = 0, .rpm = 6000,
      .density_kg_m3 = 7800, .is_magnetic = true, .failure_mm2 = 50,
      .wear = CURVE({0, 0.1}, {50, 5}), .load_exponent = 4,
      .flakes = LIST(sizes), .dent_chance = CURVE({0, 0})}};

  // Each layout has one plug, in a different passage.
  const char *names[] = {"case drain", "pump inlet"};
  flakes_Plug drain[] = {{.passage = 0, .capture = CURVE({0, 0.5}), .gap_um = 1500,
                          .reach_percent = 60}};
  flakes_Plug inlet[] = {drain[0]};
  inlet[0].passage = 1;
  flakes_Layout layouts[] = {{LIST(drain)}, {LIST(inlet)}};

  flakes_Pit pits[] = {{.part = 0, .area_mm2 = 1}};
  flakes_Leg flight[] = {{.seconds = 3600, .torque = 1, .speed = 1, .pump = 1, .oil_celsius = 90}};
  flakes_Study study = {
      .design = {.oil = {.density_kg_m3 = 980, .viscosity = CURVE({40, 25}, {100, 5})},
                 .zones = LIST(zones), .passages = LIST(passages), .parts = LIST(parts),
                 .filters = LIST(filters), .max_particles = 1000000},
      .layouts = LIST(layouts), .pits = LIST(pits), .first_seed = 0, .seed_count = 20,
      .schedule = {.flight = LIST(flight), .max_flights = 1000, .flights_per_oil_change = 50},
      .needed_notice_seconds = 50 * 3600};

  flakes_FindingsOrStudyProblem result = flakes_run_study(&study);
  if (result.kind == flakes_FindingsOrStudyProblem_failed) {
    flakes_Text message = flakes_StudyProblem_message(&result.failed);
    fprintf(stderr, "%.*s\n", (int)message.size, message.data);
    flakes_drop_Text(&message);
    return 1;
  }

  for (size_t i = 0; i < result.ok.summaries.size; i++) {
    flakes_Summary summary = result.ok.summaries.data[i];
    printf("%s: %" PRId64 " timely, %" PRId64 " late, %" PRId64 " missed\n", names[summary.layout],
           summary.timely, summary.late, summary.missed);
  }
  printf("best: %s\n", names[result.ok.ranking.data[0]]);
  flakes_drop_Findings(&result.ok);
}
```

Build the library, and then compile and run the study.

    stet release flakes.stet --lib c -o out
    cc -iquote out study.c out/libflakes.a -o out/study
    out/study

It prints this:

```text
case drain: 20 timely, 0 late, 0 missed
pump inlet: 17 timely, 3 late, 0 missed
best: case drain
```

The plug at the pump inlet does worse, because most of the large flakes sink in the sump before they
reach it. The header, out/flakes.h, describes every record and its units.

### Read the findings
The `flakes_Findings` have three lists.
- `trials` gives each trial's outcome, first failure, notice and first warning, with that plug's
  catch, and the time at which it ended (`ended_at`).
- `summaries` gives, for each layout and pit, the count of each outcome and of the trials that were
  `warned_in_time`. It also has the least, 10th percentile, median and greatest notice of the trials
  with a failure.
- `ranking` orders the layouts by most trials that are timely or warned in time, then fewest missed,
  fewest plugs and your order. Timely and warned in time count alike, even in a tie.

A trial ends with the flight in which a part fails, or with the last flight. It's stopped sooner if
it would go over the design's `max_particles`, or past the clock's end at 2^63 − 1 s. Its notice is
the time from the first warning to the first failure, including any time on the ground.

| Outcome | A part failed | What happened |
|-|-|-|
| `timely` | yes | The first warning came at least the needed notice before the first failure. |
| `late` | yes | It came before the failure, but with less notice. |
| `missed` | yes | No warning came before the failure, so the notice is 0. |
| `cut_short` | no | `max_particles` or the clock's end stopped the trial. |
| `warned_only` | no | A plug warned, and the flights ran out. |
| `quiet` | no | No plug warned, and the flights ran out. |

A trial is also **warned in time** if no part failed, and its first warning came at least the needed
notice before the trial ended. It may be `warned_only` or `cut_short`. Such a trial doesn't show
that a failure would have followed.

A study may have up to a million trials, and it ignores the design's own plugs. Its schedule can
change the oil, clean the plugs and replace the filters, each at its own interval. A study with a
bad number is refused before anything is flown, with a message such as "layout 2, plug 1: gap_um
must be from 1 to 1e9". [NOTES.md](NOTES.md) has the finer rules.

### Try a larger study
The demo, [compare_plugs.c](hosts/c/compare_plugs.c), studies six layouts and four pits in a made-up
helicopter gearbox. It then flies one last trial by hand, to show where the flakes went.

    cc -O2 -iquote out hosts/c/compare_plugs.c out/libflakes.a -o out/compare_plugs
    out/compare_plugs [SEEDS [FLIGHTS_PER_CLEANING]]

By default it uses 20 seeds and never cleans a plug. That takes about ten seconds, and prints
[these tables](hosts/c/compare_plugs.txt).

## Fly one gearbox by hand
To see more than a study records, make a gearbox and fly it yourself, as
[fly_one.c](hosts/c/fly_one.c) does.

| `flakes_Gearbox_…` | What it does |
|-|-|
| `new` | It makes a gearbox from a design and a seed. |
| `fly` | It runs the gearbox through *legs*, each with a steady torque, speed, pump delivery and oil temperature. |
| `change_oil`, `clean_plug`, `replace_filter` | Each of these *services* drains the particles that are in that one thing. |
| `set_flows` | It reroutes the oil, as when a jet blocks. |
| `start_pit` | It makes a part's damage a given area, before, between or after flights. It refuses an area below the part's present damage, including its dents, since nothing repairs a part. |
| `report` | It gives warning times, catches, damage, failure times and where each part's flakes are. |
| `particles` | It lends you every particle's source, size and state, until the gearbox next changes. |

A bad measurement or position comes back as a `flakes_Problem`, which `flakes_Problem_message` puts
in words. Free each gearbox, report, set of findings and message once, with its `flakes_drop_…`
function, and use a gearbox on one thread at a time.

## The model
- **Curves** are straight between their points, and level beyond their ends. A curve's length
  hardly affects the time that flying takes, and nor does the number of rows of flake sizes. Each
  new gearbox or trial checks and copies them once.
- **Wear.** Damage is an area, which grows by the part's curve with each load cycle. What wears away
  comes off as discs, a tenth as thick as they're wide.
- **Shedding.** A part's flakes come off one after another, each in the second after the worn area
  covers it and all those before it. So a part never sheds more than it has worn, and holds back
  less than one flake of its largest size.
- **Sizes.** Rows of the same size act as one, with their shares added. Each share of the area is
  turned into a share of the number of flakes, and these are laid from 0 to 1, smallest size first.
  Flake n has the size at the fractional part of n × 0.618…, the golden ratio less 1. That spreads
  the sizes evenly from the start, gives each its share over a long run, and doesn't use the seed.
- **Oil.** Each zone is well mixed. A particle either leaves with the flow or sinks at its Stokes
  speed, and flowing oil may lift it again.
- **Dents.** A particle that's carried into a zone, or shed there, may dent the other parts there if
  the torque and speed are above zero. That adds to their damage. It never dents its own part.
- **Pits** set a part's damage, at any time. Like initial damage, a pit sheds nothing itself.
- **Plugs** catch only magnetic flakes. One warns while a flake on it is at least as large as its
  gap, or while the sum of the sizes on it, times its `reach_percent`, is at least its gap.
- **Filters** catch any metal until they're full, and are then bypassed.
- **Time** goes in whole seconds, and a particle moves at most once in each. So a zone with no floor
  holds a particle up to a second longer than its flow alone would.
- **Time on the ground** is a leg like any other. Particles still settle, and the clock counts every
  second. Once nothing can wear or move, the rest of a leg costs next to nothing.

## Speed
A study runs on one core, and is no slower than flying its trials by hand. Each of the demo's takes
about 20 ms. It holds one gearbox at a time, and a million records took 116 MB, before their
catches.

Flying 5,000 hours of a gearbox with 50 parts and 2 million particles took 10 s and 84 MB. Each
suspended particle costs time in every second, so a design with nothing to catch them is much
slower. You can take a report after every flight, since its cost doesn't grow with the particles.

## Known limits
- **Frequent services are slow,** because each service goes through every particle. With 2.1 million
  particles, cleaning six plugs after each of 5,000 flights took 143 s in place of 2.
- **Short legs are slow,** because each leg has a cost of its own. The demo's flight as 3,600 legs
  of a second takes about five times as long.
- **A zone with a floor can hold a flake much too long,** because settling and lifting each take a
  second at least. A zone of 0.4 L, with a floor of 80 cm², a `lift` of 1 and a flow of 4 L/min,
  holds a steel flake of 1,000 µm for 22 s on average, in place of 6.
- **Flows that differ by just 1% may be accepted or refused,** by rounding. A zone's flows in and
  out have to agree to within 1%, so stay clear of that edge.
- **A part's `kind` that's neither gear nor bearing aborts the caller.** It doesn't come back as a
  problem.
- **The demo's last trial never cleans its plug,** whatever interval you give. Only the demo's study
  follows that interval.

## What's proved
The library is written in Stet, whose compiler proves the rules below for every design, seed and
call that returns. The flakes.h from `stet release` lists these claims beside each function, as
proved. `stet build` proves nothing, so its header calls them all unproved.

- **No particle is lost.** No call loses one, changes its source or size, or brings back a drained
  one. Its source is a part of your design, and its type gives it exactly one of the four states.
- **What wears away is shed.** Each particle has a size that its part lists, and a part's particles
  never add up to more than it has worn. After each second that's flown in full, what it had worn
  before that second and hasn't shed is less than one flake of a listed size.
- **Only with the flow.** After `fly`, a chain of flowing passages leads to each particle from where
  it was, or from its part's zone if it's new. The chain has at most one passage for each second
  that the pump ran, and a newly caught particle's chain ends with its plug's or filter's passage.
  Flying drains nothing, and lets go of nothing that's caught.
- **No false or missed warning.** A report says that a plug is warning exactly when one particle on
  it is at least as large as its gap, or the sizes of the particles on it, times its
  `reach_percent`, add up to its gap or more. They're all from magnetic parts. A catch that's too
  short for the gap, even laid end to end, never warns.
- **No repair.** No call lowers a part's damage, and an oil change leaves parts, plugs and filters
  as they were.
- **A true report.** Each plug and filter is listed with its own catch, sorted by size and source,
  with each particle counted once. A filter's load comes from just the particles in it, and it's
  bypassed exactly when that reaches its capacity. Each part is listed with its own damage, dents
  and counts of particles, and has failed exactly when its damage has reached its limit.
- **Times.** A warning, bypass or failure that begins during `fly` gets one time, within that call,
  and flying changes no earlier time. The clock moves on by the whole length of valid legs, unless
  `max_particles` is reached, or the clock's own end at 2^63 − 1 s.
- **Services.** `change_oil` drains all the suspended particles, and leaves the settled ones.
  `clean_plug` and `replace_filter` empty any one plug or filter of the design, and leave the others
  as they were. These calls drain nothing else. They and `set_flows` take no time, change no part,
  and don't restart any remaining particle's wait for its next move.
- **Pits.** `start_pit` sets any part's damage to any area from its present damage up to 1e9, and
  refuses anything else. If that makes the part fail, it fails at the present time, and an earlier
  failure keeps its time. Nothing else changes: not the clock, a particle, a plug, a filter or
  another part, nor the part's own dents or what it has worn toward its next flakes.
- **Your input.** A new gearbox holds an exact copy of your design, and `set_flows` gives each
  passage the flow that you gave. A call that refuses your input changes nothing.
- **Every trial once.** A study that isn't refused has one record for each layout, pit and seed, in
  that order. A record's failure, warning and end depend on no other layout, pit or seed in the
  study. The code that flies a trial picks its gearbox's first failure and first warning, with ties
  to the earlier part or plug, and takes the end from its clock.
- **No false notice.** A trial's notice and outcome follow from its own two times, and from whether
  it was stopped. A warning at or after the first failure gives no notice.
- **True summaries.** Each layout and pit has one summary, whose counts and four notices follow from
  its own records alone, and whose six outcomes add up to the seeds. It counts as warned in time
  just the trials with no failure whose warning came at least the needed notice before their end.
  The ranking lists each layout once, by most trials that are timely or warned in time, then fewest
  missed, fewest plugs and your order.

## What's only tested
The proofs don't say that anything wears, dents or moves, so a gearbox that never wore would meet
them all. Tests alone check the following.
- Parts wear and are dented, and particles move and are caught, at the rates that your design and
  each leg give, within the limits above. rates.tests compares them with numbers that were worked
  out by hand.
- What a part counts as worn is the damage that grew under load, and each size gets its share,
  however the sizes are listed. shedding.tests tries generated lists.
- The formulas for the area of a part's flakes and of a filter's catch are right.
- Flowing oil never leaves a particle stranded, where its zone's `lift` lets it rise.
- A recorded time is the exact second, even within a longer call.
- A trial's gearbox is made, flown, serviced and stopped just as it would be by hand, and its catch
  is from the flight in which the plug first warned. by_hand.tests compares studies with a plain
  model.
- A gearbox that's pitted before its first flight flies just as one with that initial damage does.
- The right designs, flows and studies are accepted, and a refusal names the right fault.
- A seed repeats its results, however the flying or parking is split into calls, and nothing would
  have happened in the seconds that a leg skips.
- The calls work from C, and the study above prints what's shown.
- A report takes no longer with more particles, and long curves, many rows of sizes and time on the
  ground cost little. A study is no slower than its trials by hand, and keeps no finished trial's
  particles.

Indexes and arithmetic are checked at run time. If such a check fails, or memory runs out, the C
program aborts, unless it made the call inside `flakes_TRY`.

## Work on the library
flakes.stet has the calls that C sees, with their claims, and model/ has the code behind them. To
follow the simulation, start at model/machine_second.stet, which shows what one second does. To
follow a study, read study.stet, schedule.stet and trial.stet there.

The .tests files beside flakes.stet go through the calls that C has. Most cover one subject, and
rules.tests tries the rules in NOTES.md on generated service lives. Those in model/ test one module
each, and model/samples.tests has the gearboxes that they all share. The scripts in test/ run the C
programs in hosts/c. A change has to pass `stet prove --thorough` and then
`stet test --thorough --scripts`.
