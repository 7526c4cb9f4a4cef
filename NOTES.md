# Notes

## Rules that must always hold

### Casting
1. No actor plays two characters in the same scene. A meeting in a released episode keeps them apart
   for good.
2. A new script takes a part from its actor only if it meets another part that they keep, and that
   one is locked or would need at least as much rerecording.
3. A locked part keeps its actor until an editor unlocks it or dismisses that actor. So it can't be
   opened or assigned to someone else, and an open part can't be locked.
4. An upgrade never costs a character their actor, lock, meetings or takes. There is one exception:
   where old data has two parts that differ only in their apostrophes, a script means the plain one,
   so submitting an episode again moves the other's lines to it.

### Scripts and takes
5. A preview changes nothing, and says just what submitting that script would do.
6. No new title, line or reference is blank: it gets 400, and any other is stored exactly as it's
   sent. A text is blank if it holds nothing but white space, control characters and the invisible
   marks that a speaker's name ignores. Blank text that's already saved can still be recorded,
   accepted and released, but its script has to be mended before it's submitted again.
7. A take is saved as pending, just as it was reported. After that only its verdict changes, until
   its episode is released or withdrawn.
8. An actor can always report a take of a line of theirs that still needs recording.
9. Accepting an episode's takes never accepts one that's rejected. It changes nothing but verdicts,
   and only in the episode, and any character, that it names. It's saved whole or not at all, and a
   refusal changes nothing.

### Releases
10. An episode is ready, and can be released, only when every line has exactly one accepted take of
    its current wording.
11. Within an episode, each character has one voice.
12. A release is the draft that it replaces, with that episode's accepted takes and the voices of
    that moment. It never changes.
13. No new release plays one reference for two different wordings. A refused release changes
    nothing.

### Access
14. Only editors change or preview scripts, lock, unlock and assign parts, judge takes and release.
    An actor learns nothing of a serial that they weren't hired for, and records only their own
    parts.
15. Only an account's holder, with its password, or an admin changes that password. Afterwards
    neither the replaced password nor an earlier token gets in, even after a restart. The change
    touches nothing in any serial, and tells the caller nothing of one.
16. After logging out everywhere, none of that account's earlier tokens gets in, even after a
    restart. No password, serial or other account changes.

## Other rules

These are the ones that neither SPEC.md nor README.md gives.

### Accounts
- A new account sees nothing until an editor hires it. Accounts can't be renamed or deleted.
- A new password has to be one that `POST /join` would take for that name. The account keeps its id
  and role, and a refusal changes no password and ends no session.
- Wrong guesses at an old password are slowed after five, as at login. After ten, the account gets
  one try every 30 seconds, and any other gets 429. Logging out everywhere doesn't reset that.

### Characters
- A new name is stored in lower case, with plain apostrophes. Extra spaces, invisible marks and the
  style of an apostrophe don't make a different character, but a missing space or accent does. A
  name that an earlier build saved with another style, as in `ng´ang´a`, keeps that spelling in
  replies and in new scripts.
- A name has to fit in a path, so it can't have a slash, or a `.` or `..` that's set off by a
  backslash or a semicolon.
- Characters meet if both speak in one scene. A narrator is a character like any other.
- A character has one actor across all of a serial's unreleased episodes, so a recast reaches them
  all.
- A character who is written out and comes back still has their actor, and any lock. Meanwhile the
  part isn't listed, and can't be shown, claimed, opened, locked or assigned.
- An actor's languages don't limit what they claim, or what an editor assigns to them.

### Recasting
- Released lines aren't part of the rerecording, and only break a tie: the actor keeps the part
  heard in more released episodes, then the one with more unreleased lines, then the one that speaks
  first.
- Three or more parts that meet are settled pair by pair, even where that isn't the smallest total.
  Locked parts are kept first, and then the rest, each in order of most rerecording. One is recast
  only if it meets one that was kept.
- A script that puts two locked parts of one actor in a scene gets 409 `locked_parts_meet`, which
  names one such pair. Every other refusal comes first, apart from the serial's limits.
- The service picks a recast part's stand-in without asking them, or leaves it open if none suits. A
  stand-in speaks every language of the part's unreleased lines, and plays nobody that it meets. The
  one heard most in the part comes first, then the one with the fewest parts, then by name as it's
  spelled, so capitals come first.
- Withdrawing or correcting a script doesn't undo its recast. An editor can assign the part to its
  former actor.
- An assignment's lost lines are the part's rerecording, or none if it was open or stays with its
  actor.

### Scripts
- Of two editors' versions of a script, the later replaces the earlier.
- A preview reserves nothing, so a change that comes after it can alter what the script does. It
  leaves its `idempotency-key` unused. It writes nothing, so it can't foresee a full disk.

### Takes
- A line keeps its takes as long as it keeps its id, even if it moves. Its wording is its speaker,
  its language and its exact text, and a report of any other gets 409 `wording_changed`.
- A take of an old wording or by a former actor is kept but doesn't count. It counts again if that
  wording and actor return.
- Reporting the same take again returns the first, unless that was rejected.
- Accepting an episode's takes leaves the other pending ones pending, and they can still be accepted
  one at a time. Its refusals come in this order: 401 or 403, then 400 for a stray query name or
  body, whatever the content type, and then the episode's own. Last, any `?character=` that has no
  line in the episode gets 404, even one that no script could have, which gets 400 in a path.

### Releases
- Episodes may be released in any order. A release keeps only the accepted takes.
- An episode in which two wordings have one reference can be `ready`, but releasing it gets 409
  `shared_reference`, which names one such pair of lines. Every other refusal of the caller or the
  episode comes first. Lines of one wording may share a reference, and so may two episodes.

### Limits
- A serial has at most 200 actors, 100 unreleased episodes, and 100,000 appearances of a character
  in a scene, which is about ten years at 25 a day. Episodes are numbered 1 to 10,000.
- A script has at most 1 MiB, 1,000 lines and 100 characters. A line has at most 2,000 bytes, a
  title 200, a speaker 60 and a reference 500.
- Once a line has 50 takes, its actor may only add one if they have no pending or accepted take of
  its wording.
- Accepting an episode gets 413 if the lines that it would change hold over 256 MiB of takes, which
  is about twice what 1,000 lines of 50 takes can.
- Hired actors have no rate limit, since an editor can dismiss one.
