# Notes

## Open questions
- **Should a timely trial beat one that's only warned in time, in a tie?** The ticket ranks by the
  two together, "and then as today". For now that means fewest missed next, so the two count alike.

## Rules that always hold
1. Every particle has one source, and is always suspended, settled, caught or drained. None is lost
   or counted twice.
2. Particles travel only along passages with flowing oil.
3. A plug warns when one flake on it spans its gap or its chain of flakes does, and at no other
   time. One flake spans it if it's at least as large as the gap, whatever the `reach_percent`. The
   chain does if the sum of the sizes, times `reach_percent`, is at least the gap. Only what's on
   that plug now counts, and never what's elsewhere or was wiped off.
4. Changing the oil never repairs damage, and neither does anything else.
5. A reported catch is just what that plug or filter holds, sorted by size and then by source. A
   filter's load is the area of its catch.
6. The same design, seed and flying give the same results, however the flying or parking is split
   into calls.
7. A service drains what's in that one plug, filter or fill of oil, and nothing else. It takes no
   time, and changes no part.
8. Each trial of a study gives exactly what flying and servicing that gearbox by hand would,
   whatever else is in the study.
9. Every trial is counted once, under one outcome, and each summary follows from its own trials
   alone.
10. A warning at or after the first failure never counts as notice.
11. Starting a pit takes no time, makes or moves no particle, and changes no other part, nor any
    plug or filter.
12. Pitting an undamaged part before the first flight gives exactly the results of a design with
    that initial damage.
13. What wears away comes off as flakes, however the sizes are listed. Once a second's flakes have
    come off, the area worn before that second but not yet shed is less than one flake of the part's
    largest size, unless the particle limit stopped them. A part never sheds more than it has worn.
14. A warning that has already given the notice needed counts in the ranking, even if the trial ends
    before a failure.

## Other rules
- Flakes smaller than the gap bridge it as a chain, in which even the largest counts only for the
  plug's `reach_percent` of its size. The team sets that from a bench test.
- An oil change drains only the suspended particles. Sludge stays where it settled, and plugs and
  filters keep their catch until they're serviced themselves.
- What's wiped off a plug, or thrown away with a filter, counts as drained.
- A zone's flows in and out need only agree to within 1%, in the design and in `set_flows`, since
  measured flows are rounded. A flowing passage that's part of no loop is still accepted.
- The caller's measurements may be at most 1e9, and a load exponent at most 20, so that nothing
  overflows. A part can't be less dense than the oil.
- A call that's refused for bad input changes nothing.
- If a flake would go over the design's `max_particles`, `fly` fails and the clock stops for good.
  The results up to then can still be read. The flakes that still fitted in that unfinished second
  are in the oil, and have neither moved nor dented anything.
- The clock ends at 2^63 − 1 s, which only skipped seconds can reach. A leg that would go past that
  is flown up to it, and `fly` then fails with `clock_limit`. In a study, that stops the trial as
  the particle limit does.
- A flake enters the oil in the second after it wears loose. Dents, pits and initial damage shed
  nothing.
- A part is dented only while the torque and the speed are above zero, and only by another part's
  particle that enters its zone. A flake enters its own part's zone in the second that it enters the
  oil, whether or not the pump runs.
- A part that has failed goes on wearing and shedding.
- In one passage, a particle meets the plugs before the filters, each in the design's order.
- A plug or a filter never lets go of a particle until it's serviced. A plug never fills up.
- A warning gets one time, the second in which it begins, whether one flake or the chain begins it.
  Cleaning the plug ends the warning and keeps its earlier warning times.

## Starting a pit
- `start_pit` makes a part's damage the given area, and the part wears on from there by its own
  curve. The pit isn't a dent, and what the part has worn toward its next flakes still counts.
- If the area is at least the part's failure area, the part has failed at the gearbox's present
  time. A part that had already failed keeps its time.
- It works any number of times, on any parts, even after the particle limit has stopped the clock,
  which stays stopped.
- It's refused for a part that the design doesn't have, then for an area that isn't from 0 to 1e9,
  and then for one below the part's present damage. The refusal names the part. An area equal to
  the damage is accepted, and changes nothing.

## Studies
- There's one trial for each layout, pit and seed, and the records come in that order. The design's
  own plugs are ignored, even bad ones. A pit replaces one part's initial damage, and the other
  parts keep theirs.
- After flight n, each service whose interval divides n is done, to all plugs or all filters. An
  interval of 0 means never.
- A trial ends with the flight in which any part has failed, with the last flight, or when the
  particle limit stops it, which doesn't stop the study. A part that starts out failed has failed at
  0 s, and the first flight is still flown.
- A record has the first failure and the first warning, even one that follows the failure. Ties go
  to the earlier part or plug. The warning has its plug's catch as that flight ends or is stopped,
  before any service.
- If a part failed, the notice is the failure's time less the warning's, or 0 if no warning came
  earlier. The trial is then timely (at least the notice needed), late (above 0) or missed, even if
  the particle limit stopped it. Otherwise it's cut short if the limit did, or else warned only or
  quiet.
- A summary's least, 10th percentile, median and greatest notice cover just the trials with a
  failure, misses included. Of n notices in rising order, percentile p is number n × p / 100,
  rounded up, counting from 1.
- Layouts are ranked over all pits: most trials that are timely or warned in time, then fewest
  missed, fewest plugs, and the order given.
- Before anything is flown, a study is refused if any trial's gearbox or flight would be. So a bad
  `initial_mm2` in the design passes only if every pit replaces it. It's also refused for no
  layouts, pits or seeds, seeds past the largest, over a million trials, a pit on no part, a flight
  of no seconds, a negative interval, and most flights or needed notice below 1. The refusal names
  the layout and plug, or the pit, at fault.
- A study is no slower than the same trials by hand, and keeps no finished trial's particles.
