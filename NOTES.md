# Notes

## Rules that must always hold
1. No actor plays two characters in the same scene. A meeting in a released episode keeps them apart
   for good.
2. A release is the draft that it replaces, with that episode's accepted takes and the voices of
   that moment. It never changes.
3. Within an episode, each character has one voice.
4. An episode is ready, and can be released, only when every line has exactly one accepted take of
   its current wording.
5. A new script takes a part from its actor only if it meets another part that they keep, and that
   one is locked or would need at least as much rerecording.
6. Only editors change or preview scripts, lock, unlock and assign parts, judge takes and release.
   An actor learns nothing of a serial that they weren't hired for, and records only their own
   parts.
7. A take is saved as pending, just as it was reported. After that only its verdict changes, until
   its episode is released or withdrawn.
8. An actor can always report a take of a line of theirs that still needs recording.
9. No new title, line or reference is blank. A text is blank if it holds nothing but white space,
   control characters and the invisible marks that a speaker's name ignores.
10. Only an account's holder, with its password, or an admin changes that password. Afterwards
    neither the replaced password nor an earlier token gets in, even after a restart.
11. A change of password changes nothing in any serial, and tells the caller nothing of one.
12. A locked part keeps its actor until an editor unlocks it or dismisses that actor.
13. A preview changes nothing, and says just what submitting that script would do.
14. Accepting an episode's takes never accepts one that's rejected. It changes nothing but verdicts,
    and only in the episode, and any character, that it names. It's saved whole or not at all, and a
    refusal changes nothing.
15. An upgrade never costs a character their actor, lock, meetings or takes. There is one
    exception: where old data has two parts that differ only in their apostrophes, a script means
    the plain one, so submitting an episode again moves the other's lines to it.
16. No new release plays one reference for two different wordings. A refused release changes
    nothing.
17. After logging out everywhere, none of that account's earlier tokens gets in, even after a
    restart. No password, serial or other account changes.

## Other rules
- Anyone may sign up, and sees nothing until an editor hires their account by name. Accounts can't
  be renamed or deleted.
- An account keeps its id and role when its password changes. A new password has to be one that
  `POST /join` would take for that name. A refusal changes no password and ends no session.
- Wrong guesses at an old password are slowed after five, as at login. After ten, the account gets
  one try every 30 seconds, and any other gets 429. Logging out everywhere isn't held up by that
  limit, and doesn't reset it.
- A character has one actor across all of a serial's unreleased episodes, so a recast reaches them
  all. A character who is written out and comes back still has their actor, and any lock.
  Meanwhile the part isn't listed, and can't be opened, locked or assigned. It can be unlocked for
  as long as it has an actor.
- Characters meet if both speak in one scene. A narrator is a character like any other.
- Speakers' names are stored in lower case. Extra spaces, invisible marks and the style of an
  apostrophe don't make a different character, but a missing space or accent does. A name has to fit
  in a path, so it can't have a slash, or a `.` or `..` that's set off by a backslash or a
  semicolon.
- A new name is stored with plain apostrophes. One that an earlier build saved with another style,
  as in `ng´ang´a`, keeps that spelling in replies and in new scripts, however it's typed.
- A line keeps its takes as long as it keeps its id, even if it moves. Its wording is its speaker,
  its language and its exact text.
- A title, a line's text or a reference is stored exactly as it's sent, or gets 400 if it's blank.
- Blank text that's already saved stays, and such a line can be recorded as it's worded. Its script
  can only be submitted again once it's mended. A take's invisible text that isn't the script's gets
  409 `wording_changed`, like any other wording.
- Blank text that's already saved doesn't hold up a release. An old take with a blank reference can
  be accepted and released, as can an old script with a blank title or line.
- A take of an old wording or by a former actor is kept but doesn't count. It counts again if that
  wording and actor return.
- Accepting a take sends the line's earlier accepted take back to pending.
- Accepting an episode's takes accepts one for each line that's `in_review`: its newest pending take
  that counts. Its spares stay pending, as do takes of an old wording or by a former actor. An
  accepted take that counts stays, even against a later retake, which can be accepted on its own.
- There, any `?character=` that has no line in the episode gets 404, even one that no script could
  have, which gets 400 in a path.
- Any other query name there gets 400, as does any body but an empty one or an empty JSON object,
  whatever its content type. That comes after a 401 or a 403, and before the episode is looked up.
- Reporting the same take again returns the first, unless that was rejected.
- A part's rerecording is its unreleased lines that have an accepted or pending take, leaving out
  those that the new script rewords. Released lines don't count, and only break a tie: the actor
  keeps the part heard in more released episodes, then the one with more unreleased lines, then the
  one that speaks first.
- Three or more parts that meet are settled pair by pair, even where that isn't the smallest total.
  Locked parts are kept first, and then the rest, each in order of most rerecording. One is recast
  only if it meets one that was kept.
- A script that puts two locked parts of one actor in a scene gets 409 `locked_parts_meet`, which
  names one such pair. Every other refusal comes first, apart from the serial's limits.
- An open part can't be locked, and a locked one can't be opened or assigned to someone else.
  Dismissing an actor opens and unlocks all their parts.
- An editor may assign a part to any of the serial's actors who plays nobody that it meets, whatever
  their languages. That locks nothing and moves no other part. Its lost lines are the part's
  rerecording, or none if it was open or stays with its actor.
- `no_longer_ready` lists, in rising order, the unreleased episodes that were ready before a script
  or an assignment and aren't after it. That may include the script's own.
- A preview reserves nothing, so a change that comes after it can alter what the script does. It
  leaves its `idempotency-key` unused. It writes nothing, so it can't foresee a full disk.
- The service picks a recast part's stand-in without asking them, or leaves it open if none suits.
- A stand-in speaks every language of the part's unreleased lines, and plays nobody that it meets.
  The one heard most in the part comes first, then the one with the fewest parts, then by name as
  it's spelled, so capitals come first. An actor's languages don't limit what they claim for
  themselves.
- Withdrawing or correcting a script doesn't undo its recast. An editor can assign the part to its
  former actor.
- Of two editors' versions of a script, the later replaces the earlier.
- Episodes are numbered 1 to 10,000, and may be released in any order. A release keeps only the
  accepted takes.
- An episode in which two wordings have exactly the same reference can be `ready`, but releasing it
  gets 409 `shared_reference`, which names one such pair of lines. Every other refusal of the caller
  or the episode comes first. Lines of one wording may share a reference, and so may two episodes.
- A script has at most 1 MiB, 1,000 lines and 100 characters. A line has at most 2,000 bytes, a
  title 200, a speaker 60 and a reference 500.
- Once a line has 50 takes, its actor may only add one if they have no pending or accepted take of
  its wording.
- Accepting an episode gets 413 if the lines that it would change hold over 256 MiB of takes, which
  is about twice what 1,000 lines of 50 takes can.
- A serial has at most 200 actors, 100 unreleased episodes, and 100,000 appearances of a character
  in a scene, which is about ten years at 25 a day.
- Hired actors have no rate limit, since an editor can dismiss one.
