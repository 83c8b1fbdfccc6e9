# Reviews

## 2027-01-09, at 6e1320f
I called the released library from C. These gave nothing wrong:
- 60,000 small random designs with extreme numbers, on four threads at once. None aborted or lost a
  particle. A pit before the first flight matched initial damage, whole flights matched flying a
  second at a time, and a study's first failure and warning matched flying by hand.
- The demo's output, the ticket's case 7, and flakes of 5 and 10 µm in the demo's gearbox.

I also changed one input at a time, and compared the answers and the times. That found the bugs
below. "The demo's study" is the one in compare_plugs.c, with 20 seeds and no plug cleanings.

### Bugs, worst first
**1. The more rows a part's flake sizes are listed in, the later it sheds. It can fail without
shedding at all.**
- Input: the ticket's rig, with 1 mm² of initial damage, flown for 1,000 s (case 2). Change only
  `flakes`, and give every row the same share.
- Right answer: about the same in each row below, and just the same for a size that's repeated. Each
  describes flakes of about 1,000 µm, and the gear wears away 10 mm², which is over 12 of them.
  README.md says that what wears away comes off as discs, and flakes.h that the worn area is divided
  in proportion to the shares. A measured histogram of sizes is ordinary input.
- What it did: the gear failed at 900 s each time, and no call gave a problem.

  | `flakes` | Flakes shed | Warning |
  |-|-|-|
  | 1,000 µm | 12 | 237 s |
  | 1,000 µm, listed twice | 12 | 316 s |
  | 900 to 1,100 µm, by 50 (5 rows) | 11 | 394 s |
  | 900 to 1,100 µm, by 10 (21 rows) | 0 | never |
  | 1,000 µm, listed 20 times | 0 | never |

- It changes a study's findings too. In the demo's study, list each row of `spall` 20 times, which
  is the very same mix. The input drain's median notice of a pitted pinion falls from 164.5 hours to
  99.2. Or spread each row over 21 sizes, from 10% below to 10% above. That notice is then 94.5
  hours, the pump inlet is timely for the mast bearing in 20 trials in place of 5, and it takes
  first place in the ranking.

**2. Time on the ground takes minutes to simulate, though nothing is happening.**
- Input: the demo's study, with one more leg after the flight: 23 hours with the torque, speed and
  pump at 0, and the oil at 20 °C. flakes.h offers "a night on the ground" as a leg.
- Right answer: about the time that the flying takes. Nothing wears on the ground, and nothing was
  still suspended when I looked after an hour. README.md says "Only suspended particles cost time".
- What it did: it took 312 s. It took 22 s without that leg, and 26 s with a leg of ten minutes. A
  year on the ground, with no particles at all, took 0.8 s for one gearbox.

**3. Cleaning the plugs after every flight turns seconds into minutes.**
- Input: a study of one trial, on the demo's gearbox and flight, for 5,000 flights with an oil
  change every 50. The pinion wears at a level 0.4, fails at 10,000 mm² and sheds only 15 µm flakes,
  which makes 2.1 million particles. `max_particles` is 5 million, and the demo's plug is in
  passages 0, 1, 3, 4, 5 and 6. Change `flights_per_plug_cleaning` from 0 to 1.
- Right answer: a few seconds either way, since a cleaning takes off just one flight's catch.
  README.md gives the cost of one service at this size, but an ordinary schedule has 30,000 of them.
- What it did: it took 161 s with the cleanings, and 2.4 s without.

**4. A zone with a floor can hold a flake far more than a second too long.** This is minor, beside
notices of hours.
- Input: one zone of 0.4 L, with a floor of 80 cm² and a `lift` of 1, and a passage back to itself
  of 4 L/min, whose plug catches everything. Shed 10,000 steel flakes of 1,000 µm into the demo's
  oil at 80 °C.
- Right answer: a mean stay of 6 to 7 s. The flow alone takes 6 s, whatever settles is sure to be
  lifted, and README.md says that whole seconds add "up to a second". With the flow and the floor
  both a hundredth as large, the stay was 611 s, which scales to 6.1 s.
- What it did: the mean stay was 22.2 s. With no floor it was 6.5 s.

### For the owner to decide
- **Should time on the ground count as notice?** It does today, as NOTES.md's rule implies. Take the
  flight and night of bug 2, a plug in the planet drain and a pitted planet bearing. Eight of 20
  trials are timely for 10 hours of notice, but five of those had less than 10 hours of flying left.
  Seed 5 is given 48.4 hours of notice, and had 2.4 hours of flying.
- **The refusal of a pit below the present damage is easy to meet.** This is the open question in
  NOTES.md, and it affects the ticket's "second part pitting while the first is shedding". In the
  demo's gearbox with a plug at the pump inlet, pit the mast bearing by 1 mm², and fly 150 flights
  with no services. A pit of 1 mm² in the planet bearing was then refused for 16 of seeds 0 to 19,
  since dents had already started it wearing. A caller that gives up on a refusal keeps just the
  four least damaged gearboxes.
