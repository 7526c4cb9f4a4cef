# Notes

## Open questions
- **Should a voice that listeners know be protected from recasting?** The brief says to recast the
  part that needs less rerecording, and a released episode can't be rerecorded. So only takes in
  unreleased episodes count, and released lines just break a tie. A long-running character with
  nothing recorded ahead therefore gives way to a newcomer with one take.
- **Who gets a recast part?** The brief doesn't say. The service picks another of the serial's
  actors, or leaves the part open to claim if none suits.
- **What if three or more of one actor's parts meet?** The brief only covers two. Parts are kept in
  order of most rerecording, and one is recast only if it meets a part that was kept. That follows
  the brief for each pair, but isn't always the smallest total.

## Rules that must always hold
1. No actor plays two characters in the same scene.
2. A released episode never changes.
3. Within an episode, each character has one voice.
4. An episode is ready, and can be released, only when every line has exactly one accepted take of
   its current wording.
5. A new script takes a part from its actor only if it meets another part that they keep, and that
   one would need at least as much rerecording.
6. Only editors change scripts, judge takes and release. An actor sees only the serials that they
   were hired for, and records only their own parts.
