# Notes

## Rules that always hold
1. Every particle has one source, and is always suspended, settled, caught or drained. None is lost
   or counted twice.
2. Particles travel only along passages with flowing oil.
3. A plug warns when one flake on it spans its gap or its chain of flakes does, and at no other
   time. One flake spans it if it's at least as large as the gap. In a chain, even the largest
   counts only for the plug's `reach_percent` of its size, which the team sets from a bench test.
   Only what's on that plug now counts, and never what's elsewhere or was wiped off.
4. Changing the oil never repairs damage, and neither does anything else.
5. What wears away comes off as flakes, however the sizes are listed, and a part never sheds more
   than it has worn. Once a second's flakes have come off, the area worn before that second but not
   yet shed is less than one flake of the part's largest size, unless the particle limit stopped
   them.
6. A reported catch is just what that plug or filter holds, sorted by size and then by source. A
   filter's load is the area of its catch.
7. The same design, seed and flying give the same results, however the flying or parking is split
   into calls.
8. A service drains what's in that one plug, filter or fill of oil, and nothing else. It takes no
   time, and changes no part.
9. Starting a pit takes no time, makes or moves no particle, and changes no other part, nor any plug
   or filter. On an undamaged part before the first flight, it gives exactly the results of a design
   with that initial damage.
10. Each trial of a study gives exactly what flying and servicing that gearbox by hand would,
    whatever else is in the study.
11. Every trial is counted once, under one outcome, and each summary follows from its own trials
    alone.
12. A warning at or after the first failure never counts as notice. One that has already given the
    notice needed counts in the ranking, even if the trial ends before a failure. There it counts
    just as a timely trial does, even in a tie.

## Other rules
These are the ones that neither SPEC.md nor README.md gives.

### Input
- The caller's measurements may be at most 1e9, and a load exponent at most 20, so that nothing
  overflows. A part can't be less dense than the oil.
- `set_flows` checks flows just as a design does. A flowing passage that's part of no loop is
  accepted, so long as every zone is in balance.
- `start_pit` is refused for a part that the design doesn't have, then for an area that isn't from 0
  to 1e9, and then for one below the part's present damage. The refusal names the part.

### Flying
- A part that has failed goes on wearing and shedding.
- A dent sheds nothing itself. A flake can dent its part's neighbors in the second that it enters
  the oil, whether or not the pump runs.
- In one passage, a particle meets the plugs before the filters, each in the design's order.
- A plug never fills up. Cleaning it ends its warning, and keeps its earlier warning times.
- If a flake would go over the design's `max_particles`, `fly` fails with `too_many_particles`. The
  flakes that still fitted in that unfinished second are in the oil, and have neither moved nor
  dented anything.
- A leg that would go past the clock's end is flown up to it, and `fly` then fails with
  `clock_limit`.
- Either limit stops the clock for good. The results can still be read, and services and pits still
  work. A study goes on to its next trial.

### Studies
- A part that starts out failed has failed at 0 s, and the first flight is still flown.
- After flight n, each service whose interval divides n is done, to all plugs or all filters. An
  interval of 0 means never.
- A record has the first warning even if it follows the failure. The warning has its plug's catch as
  that flight ends or is stopped, before any service.
- A summary's notices include the misses. Of n notices in rising order, percentile p is number
  n × p / 100, rounded up, counting from 1.
- A study is refused if any trial's gearbox or flight would be. So a bad plug in the design itself
  passes, and a bad `initial_mm2` passes only if every pit replaces it. It's also refused for no
  layouts, pits or seeds, seeds past the largest, a pit on no part, a flight of no seconds, a
  negative interval, and most flights or needed notice below 1. The refusal names the layout and
  plug, or the pit, at fault.
