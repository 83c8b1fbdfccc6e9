# Notes

## Open questions
None.

## Rules that always hold
1. Every particle has one source, and is always suspended, settled, caught or drained. None is lost
   or counted twice.
2. Particles travel only along passages with flowing oil.
3. A plug warns when one flake on it spans its gap or its chain of flakes does, and at no other
   time. One flake spans it if it's at least as large as the gap, whatever the `reach_percent`. The
   chain does if the sum of the sizes, times `reach_percent`, is at least the gap. Only what's on
   that plug now counts, and never what's elsewhere or was wiped off.
4. Changing the oil never repairs damage, and neither does anything else.
5. A reported catch is just what that plug or filter holds, sorted by size and then by source. A
   filter's load is the area of its catch.
6. The same design, seed and flying give the same results, however the flying is split into calls.
7. A service drains what's in that one plug, filter or fill of oil, and nothing else. It takes no
   time, and changes no part.

## Other rules
- Flakes smaller than the gap bridge it as a chain, in which even the largest counts only for the
  plug's `reach_percent` of its size. The team sets that from a bench test.
- An oil change drains only the suspended particles. Sludge stays where it settled, and plugs and
  filters keep their catch until they're serviced themselves.
- What's wiped off a plug, or thrown away with a filter, counts as drained.
- A zone's flows in and out need only agree to within 1%, in the design and in `set_flows`, since
  measured flows are rounded. A flowing passage that's part of no loop is still accepted.
- The caller's measurements may be at most 1e9, and a load exponent at most 20, so that nothing
  overflows. A part can't be less dense than the oil.
- A call that's refused for bad input changes nothing.
- If a flake would go over the design's `max_particles`, `fly` fails and the clock stops for good.
  The results up to then can still be read.
- A flake enters the oil in the second after it wears loose. Dents and initial damage shed nothing.
- A part is dented only while the torque and the speed are above zero, and only by a particle that
  enters its zone, so not at once by one that a neighbor sheds there.
- A part that has failed goes on wearing and shedding.
- In one passage, a particle meets the plugs before the filters, each in the design's order.
- A plug or a filter never lets go of a particle until it's serviced. A plug never fills up.
- A warning gets one time, the second in which it begins, whether one flake or the chain begins it.
  Cleaning the plug ends the warning and keeps its earlier warning times.
