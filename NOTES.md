# Notes

## Open questions
- **Should blank text that's already saved hold up a release?** It doesn't: an old take with a blank
  reference can still be accepted and released, as can an old script with a blank title or line. An
  editor can reject the take or mend the script first. The alternative is not to count such a take.

## Rules that must always hold
1. No actor plays two characters in the same scene. A meeting in a released episode keeps them apart
   for good.
2. A release is the draft that it replaces, with that episode's accepted takes and the voices of
   that moment. It never changes.
3. Within an episode, each character has one voice.
4. An episode is ready, and can be released, only when every line has exactly one accepted take of
   its current wording.
5. A new script takes a part from its actor only if it meets another part that they keep, and that
   one would need at least as much rerecording.
6. Only editors change scripts, judge takes and release. An actor learns nothing of a serial that
   they weren't hired for, and records only their own parts.
7. A take is saved as pending, just as it was reported. After that only its verdict changes, until
   its episode is released or withdrawn.
8. An actor can always report a take of a line of theirs that still needs recording.
9. No new title, line or reference is blank. A text is blank if it holds nothing but white space,
   control characters and the invisible marks that a speaker's name ignores.
10. Only an account's holder, with its password, or an admin changes that password. Afterwards
    neither the replaced password nor an earlier token gets in, even after a restart.
11. A change of password changes nothing in any serial, and tells the caller nothing of one.

## Other rules
- Anyone may sign up, and sees nothing until an editor hires their account by name. Accounts can't
  be renamed or deleted.
- An account keeps its id and role when its password changes. A new password has to be one that
  `POST /join` would take for that name. A refusal changes no password and ends no session.
- Wrong guesses at an old password are slowed after five, as at login. After ten, the account gets
  one try every 30 seconds, and any other gets 429.
- A character has one actor across all of a serial's unreleased episodes, so a recast reaches them
  all. A character who is written out and comes back still has their actor. Meanwhile the part isn't
  listed, and can't be opened.
- Characters meet if both speak in one scene. A narrator is a character like any other.
- Speakers' names are stored in lower case. Spacing, invisible marks and the style of an apostrophe
  don't make a different character. A name has to fit in a path, so it can't have a slash, or a `.`
  or `..` that's set off by a backslash or a semicolon.
- A line keeps its takes as long as it keeps its id, even if it moves. Its wording is its speaker,
  its language and its exact text.
- A title, a line's text or a reference is stored exactly as it's sent, or gets 400 if it's blank.
- Blank text that's already saved stays, and such a line can be recorded as it's worded. Its script
  can only be submitted again once it's mended. A take's invisible text that isn't the script's gets
  409 `wording_changed`, like any other wording.
- A take of an old wording or by a former actor is kept but doesn't count. It counts again if that
  wording and actor return.
- Accepting a take sends the line's earlier accepted take back to pending.
- Reporting the same take again returns the first, unless that was rejected.
- A part's rerecording is its unreleased lines that have an accepted or pending take, leaving out
  those that the new script rewords. Released lines don't count, and only break a tie: the actor
  keeps the part heard in more released episodes, then the one with more unreleased lines, then the
  one that speaks first.
- Three or more parts that meet are settled pair by pair, even where that isn't the smallest total.
  They're kept in order of most rerecording, and one is recast only if it meets one that was kept.
- The service picks a recast part's stand-in without asking them, or leaves it open if none suits.
- A stand-in speaks every language of the part's unreleased lines, and plays nobody that it meets.
  The one heard most in the part comes first, then the one with the fewest parts, then by name. An
  actor's languages don't limit what they claim for themselves.
- Withdrawing or correcting a script doesn't undo its recast. An editor can open the part for its
  former actor to claim.
- Of two editors' versions of a script, the later replaces the earlier.
- Episodes are numbered 1 to 10,000, and may be released in any order. A release keeps only the
  accepted takes.
- A script has at most 1 MiB, 1,000 lines and 100 characters. A line has at most 2,000 bytes, a
  title 200, a speaker 60 and a reference 500.
- Once a line has 50 takes, its actor may only add one if they have no pending or accepted take of
  its wording.
- A serial has at most 200 actors, 100 unreleased episodes, and 100,000 appearances of a character
  in a scene, which is about ten years at 25 a day.
- Hired actors have no rate limit, since an editor can dismiss one.
