# Notes

## Open questions
- **When can a catch bridge a gap?** SPEC.md doesn't say. Here the caught flakes lie in a chain, and
  each adds the plug's `reach_percent` of its size. At 100 they lie end to end, which gives the
  earliest warning that the catch allows. The team should set it from a bench test.
- **What does an oil change take out?** Here, only the suspended particles. Sludge stays where it
  settled, and plugs and filters keep their catch until they're serviced themselves.
- **What is a particle that was wiped off a plug, or thrown away with a filter?** SPEC.md has four
  states, so it counts as drained.

## Rules that always hold
1. Every particle has one source, and is always suspended, settled, caught or drained. None is lost
   or counted twice.
2. Particles travel only along passages with flowing oil.
3. A plug warns only when its catch can bridge its gap, and then it does warn.
4. Changing the oil never repairs damage, and neither does anything else.
5. A reported catch is just what that plug or filter holds, sorted by size and then by source.
6. The same design, seed and flying give the same results, however the flying is split into calls.
