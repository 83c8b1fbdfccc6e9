# Reviews

## 2027-01-09, at 6e1320f
I called the released library from C. These gave nothing wrong:
- 60,000 small random designs with extreme numbers, on four threads at once. None aborted or lost a
  particle. A pit before the first flight matched initial damage, whole flights matched flying a
  second at a time, and a study's first failure and warning matched flying by hand.
- The demo's output, the ticket's case 7, and flakes of 5 and 10 µm in the demo's gearbox.

I also changed one input at a time, and compared the answers and the times. That found the bugs
below. "The demo's study" is the one in compare_plugs.c, with 20 seeds and no plug cleanings.

### Bugs, worst first
**1. The more rows a part's flake sizes are listed in, the later it sheds. It can fail without
shedding at all.**
- Input: the ticket's rig, with 1 mm² of initial damage, flown for 1,000 s (case 2). Change only
  `flakes`, and give every row the same share.
- Right answer: about the same in each row below, and just the same for a size that's repeated. Each
  describes flakes of about 1,000 µm, and the gear wears away 10 mm², which is over 12 of them.
  README.md says that what wears away comes off as discs, and flakes.h that the worn area is divided
  in proportion to the shares. A measured histogram of sizes is ordinary input.
- What it did: the gear failed at 900 s each time, and no call gave a problem.

  | `flakes` | Flakes shed | Warning |
  |-|-|-|
  | 1,000 µm | 12 | 237 s |
  | 1,000 µm, listed twice | 12 | 316 s |
  | 900 to 1,100 µm, by 50 (5 rows) | 11 | 394 s |
  | 900 to 1,100 µm, by 10 (21 rows) | 0 | never |
  | 1,000 µm, listed 20 times | 0 | never |

- It changes a study's findings too. In the demo's study, list each row of `spall` 20 times, which
  is the very same mix. The input drain's median notice of a pitted pinion falls from 164.5 hours to
  99.2. Or spread each row over 21 sizes, from 10% below to 10% above. That notice is then 94.5
  hours, the pump inlet is timely for the mast bearing in 20 trials in place of 5, and it takes
  first place in the ranking.

**2. Time on the ground takes minutes to simulate, though nothing is happening.**
- Input: the demo's study, with one more leg after the flight: 23 hours with the torque, speed and
  pump at 0, and the oil at 20 °C. flakes.h offers "a night on the ground" as a leg.
- Right answer: about the time that the flying takes. Nothing wears on the ground, and nothing was
  still suspended when I looked after an hour. README.md says "Only suspended particles cost time".
- What it did: it took 312 s. It took 22 s without that leg, and 26 s with a leg of ten minutes. A
  year on the ground, with no particles at all, took 0.8 s for one gearbox.

**3. Cleaning the plugs after every flight turns seconds into minutes.**
- Input: a study of one trial, on the demo's gearbox and flight, for 5,000 flights with an oil
  change every 50. The pinion wears at a level 0.4, fails at 10,000 mm² and sheds only 15 µm flakes,
  which makes 2.1 million particles. `max_particles` is 5 million, and the demo's plug is in
  passages 0, 1, 3, 4, 5 and 6. Change `flights_per_plug_cleaning` from 0 to 1.
- Right answer: a few seconds either way, since a cleaning takes off just one flight's catch.
  README.md gives the cost of one service at this size, but an ordinary schedule has 30,000 of them.
- What it did: it took 161 s with the cleanings, and 2.4 s without.

**4. A zone with a floor can hold a flake far more than a second too long.** This is minor, beside
notices of hours.
- Input: one zone of 0.4 L, with a floor of 80 cm² and a `lift` of 1, and a passage back to itself
  of 4 L/min, whose plug catches everything. Shed 10,000 steel flakes of 1,000 µm into the demo's
  oil at 80 °C.
- Right answer: a mean stay of 6 to 7 s. The flow alone takes 6 s, whatever settles is sure to be
  lifted, and README.md says that whole seconds add "up to a second". With the flow and the floor
  both a hundredth as large, the stay was 611 s, which scales to 6.1 s.
- What it did: the mean stay was 22.2 s. With no floor it was 6.5 s.

### For the owner to decide
- **Should time on the ground count as notice?** It does today, as NOTES.md's rule implies. Take the
  flight and night of bug 2, a plug in the planet drain and a pitted planet bearing. Eight of 20
  trials are timely for 10 hours of notice, but five of those had less than 10 hours of flying left.
  Seed 5 is given 48.4 hours of notice, and had 2.4 hours of flying.
- **The refusal of a pit below the present damage is easy to meet.** This is the open question in
  NOTES.md, and it affects the ticket's "second part pitting while the first is shedding". In the
  demo's gearbox with a plug at the pump inlet, pit the mast bearing by 1 mm², and fly 150 flights
  with no services. A pit of 1 mm² in the planet bearing was then refused for 16 of seeds 0 to 19,
  since dents had already started it wearing. A caller that gives up on a refusal keeps just the
  four least damaged gearboxes.

## 2027-01-09, at 37f766a
A second review of the same code, which looked where the first didn't. The four bugs above are still
open. I called the released library from C, and these gave nothing wrong:
- 3,000 random oil networks of 20,000 flakes each, against the chances worked out in a separate
  model. They had changing legs and flows, stopped pumps, dry passages, sludge and services. The
  counts in every zone, plug and filter agreed to within sampling error.
- A study of a million seeds, in which each trial was a coin toss. Nearby seeds were unrelated.
- One study shared by four threads, a gearbox handed from thread to thread, and a caller with other
  floating-point modes. Each gave the same results. The header also compiles as C++.
- A study inside `flakes_TRY`, under 143 memory limits. It returned or stopped each time, and the
  sanitizers found nothing.
- The demo's study with the largest `max_flights` and `max_particles`, with no filter, with a small
  one, and with slow wear in the sound parts.

### Bugs, worst first
**5. A wear curve given as a long table turns seconds into minutes.**
- Input: the demo's study. List each part's `wear` as the very same curve, with a point at every
  0.01 mm² from 0 to its `failure_mm2`. That's 3,001 to 8,001 points, as a C program might tabulate
  from a growth law or a bench test. Nothing limits a curve's length.
- Right answer: the same findings, in about the same time. The gearbox, the flying and the particles
  are the same, and README.md says "Only suspended particles cost time".
- What it did: every failure and warning came at the same second, but the study took over 20 times
  as long.

  | Points in each `wear` | Time |
  |-|-|
  | 3, as in the demo | 13 s |
  | 301 to 801, every 0.1 mm² | 56 s |
  | 3,001 to 8,001, every 0.01 mm² | 305 s |

- Likewise, but less so, the same flight as 3,600 legs of a second, as a flight recorder would give
  it, took 70 s.

**6. Flows that differ by just 1% are accepted or refused according to their scale.** This is minor,
since the refusal is plain to see.
- Input: two zones, with one passage of 10 L/min from the first to the second, and three of 3.3 back.
- Right answer: accepted. The flows are 10 and 9.9, and NOTES.md says that they "need only agree to
  within 1%", "since measured flows are rounded".
- What it did: it refused them with "zone 0: the flows in and out must agree to within 1%". It also
  refused three of 0.33 for 1, and of 6.6 for 20. It accepted three of 33 for 100, and of 9.9 for 30.

### For the owner to decide
- **Should a study rank layouts when many of its trials ended before a failure?** It does, by the
  rule in NOTES.md, in which an early warning counts for nothing until a part fails. Give the demo's
  study 200 flights at most, in place of 1,000. "Input and mast drains" falls from first place to
  last, though it warned in all 40 trials of a pitted pinion or mast bearing. It's then below "after
  the filter", which gave no notice in any trial. A `max_particles` of 400 gives that ranking too.
  The summaries count those trials as `warned_only` or `cut_short`, but the ranking shows no sign.
- **Should a flake be able to dent a neighbor in the zone where it's shed?** NOTES.md says that it
  can't until it comes around again, which a good filter prevents. So the nearest part is the safest.
  In the demo, a pitted mast bearing gives the planet bearing downstream 21 to 39 dents in 230
  flights, over seeds 0 to 19. Move the planet bearing into the mast's own zone, and it gets none.
  With a plug at the pump inlet, the first failure then comes at 327 hours in place of a mean of
  256, and 17 of 20 trials are timely in place of 5.
- **Should the demo's last trial follow its cleaning interval?** `compare_plugs 1 1` begins "Flights
  between plug cleanings: 1", and ends by listing 16 flakes "On the plug". That last trial never
  cleans its plug, and doesn't say so. Cleaned after each earlier flight, the plug has none.
