# Reviews

## 2027-01-08, at eb1def7

### Bugs

1. **Someone who signs up with an email address can't be hired, or made an editor.**
   - Input: `POST /join` with `{"name": "juma@example.com", "password": "a long password"}`. The
     admin starts a serial, and sends `POST /serials/:serial/actors` with
     `{"name": "juma@example.com", "languages": ["sw"]}`, and then `PUT /editors/juma%40example.com`.
   - Right answer: 200 and 204. NOTES.md says that anyone may sign up, and that an editor hires their
     account by name. If such names aren't wanted, it's the sign-up that has to refuse them.
   - What it did: joining and logging in got 200, and the admin could set the account's password.
     But hiring got 404 "nobody has that name", and appointing got 404. So did `juma@home`. The
     sign-up's reply says `"unconfirmed": true`, but no route confirms or renames an account.

### For the owner to decide

Each of these was seen. None breaks a written rule, but each could hurt a user.

- **A slip in naming the character accepts everyone's takes.** With Bibi's and Juma's takes pending,
  `POST /episodes/1/accept` accepted both when given `?Character=Bibi`, `?charcter=Bibi` or the body
  `{"character": "Bibi"}`. Should those get 400?
- **Accepting an episode can pick a take that nobody heard.** If an actor reports take 2 after the
  editor has listened to take 1, take 2 is accepted. If they send a rejected take again, with the
  same reference, it's a new take, so the rejected recording is accepted and can be released.
- **A retake of an accepted line goes unnoticed.** Accepting lists nothing and says `ready`, and the
  job shows no line in review. This is the open question in NOTES.md.
- **Two spellings of a name can be released in two voices.** `Wanjikũ` in one scene and `Wanjiku` in
  the next went to two actors, and the episode was released with no warning.
- **Withdrawing an episode deletes its takes for good,** even if the same script is submitted again.
  And a script that's sent from an out-of-date copy replaces a newer one with no warning.
- **A thief who changes the admin's password can't be shut out.** A second admin got 403 for
  removing them, and the thief went on to withdraw an episode.
- **A reference of just U+2800, the blank Braille cell, can be released.** It shows nothing, but
  isn't blank by rule 9.

### What was tried, with no other bug found

- 50,000 random steps through the built server, compared with a new model of NOTES.md: scripts,
  previews, 428 recasts with their ties and stand-ins, locks, assignments, dismissals, takes,
  verdicts, accepting and releasing, with 20 kills and restarts.
- Odd names of speakers and accounts, odd text, numbers and query strings, and README.md's example.
- A stranger on every route under a serial, the list of 12,000 serials, and repeated idempotency
  keys, also from a dismissed actor and a removed editor.
- 200 races of two claims, and of two accepts with a release and a verdict or a script. Four changes
  of one password at once.
- 100 unreleased episodes of 1,000 lines, with 198,000 takes, and 4,000 released episodes, up to the
  limit on appearances. No request that was timed took over 0.2 s. Killing the server as it accepted
  the largest episode left all of its lines accepted, or none.
- A second server on the same data is refused, and a linked data folder works. A data file that's
  cut short is refused after a clean stop. After a kill, the server logs the cut and starts without
  the missing writes.

### What's called proved

In a scratch copy, `stet prove` still passed with three slips, each in a helper that claims share
with the code: `would_double` ignoring whether the character is in the scene, `has_character`
wanting them in every scene of an episode, and `line_read` ignoring the language that was sent.
README.md now says that those jobs are only tested.

## 2027-01-08, at f09c6a2

This looked where the review above didn't. The code hasn't changed since, so that one's bug stands.

### Bugs

1. **After an upgrade, a character with `` ` `` or `´` for an apostrophe splits in two, and loses
   their actor, lock and accepted takes.** It needs data that was saved before e698c6b, whose message
   foresees the respelling, though neither NOTES.md nor README.md allows for it.
   - Input: on a build of 7006d95, episode 1 has `Ng´ang´a` and `Juma` in one scene, and episodes 2
     and 3 each have a line for `Ng´ang´a`. amina plays him, and baraka plays Juma. Every line has an
     accepted take, and episode 1 is released. Start today's build on that data, and lock `ng´ang´a`.
     Submit episode 4 with a line for `Ng´ang´a`, typed as before, and have baraka claim that name.
     Then send the body of `GET /episodes/2` back to `PUT /episodes/2`.
   - Right answer: he's still amina's, so baraka gets 409 `already_cast`, and episode 2 stays ready.
     NOTES.md says that the style of an apostrophe doesn't make a different character, that a locked
     part keeps its actor (rule 12), and that a released meeting keeps two parts apart (rule 1).
   - What it did: episode 4 got 201 with an empty `recast`, and a second, open part `ng'ang'a`.
     baraka's claim got 200, though he plays Juma. Episode 3 was then released in amina's voice, and
     episode 4 in baraka's. The unchanged episode 2 got `no_longer_ready` [2]. Even with the new part
     assigned to amina, accepting her take again got 409 `take_outdated`, and the line was
     `to_record`. ``Ng`ang`a`` did the same. Before any new script, that name also got 404 from
     `GET /characters/:name` and `?character=`, unless it was sent in lower case.

### For the owner to decide

Each of these was seen. None plainly breaks a written rule, but each could hurt a user.

- **A thief with just the admin's token can stop the admin from changing their password.** The thief
  sent about 30 wrong guesses a second to `POST /password`, and so took the account's one try every
  30 seconds. For three minutes, all 57 of the admin's tries with the right password got 429, and
  the stolen token still worked. Nobody else can set an admin's password.
- **One recording can be released for two lines.** Two actors each reported `takes/1.wav` for their
  own line of one scene. Both were accepted in one call, and released with no warning.
- **A missing space makes a second character.** `Askari 2` and `Askari2` went to two actors, and
  `Bi. Asha` and `Bi.Asha` are two parts. NOTES.md says that spacing doesn't make a different
  character. Does that mean only extra spaces?
- **A tie between stand-ins goes to a name with a capital.** `Zawadi` was picked before `baraka`,
  though `baraka` was picked before `zuri`. NOTES.md says "by name", and case is otherwise ignored.
- **A password reset under a used idempotency key looks done.** With the key of an earlier reset, a
  reset of another account got 409 `already_done`, which says that the key was used, but not that
  it was for another request.

### What was tried, with no other bug found

- Opening data from builds of 7006d95 and a828594 after a kill: tokens, scripts, takes, jobs,
  releases, a blank title and a repeated idempotency key. The old builds refuse the upgraded data.
- Writes whose last byte was held back while their caller was demoted, dismissed or logged out, or
  their password was changed or reset. Each was refused.
- 3,600 previews and 3,600 scripts over the limit, each with a recast, racing 3,600 takes and as many
  reads, and then a kill. No recast showed or was saved, and no take was lost.
- 13,640 accepted names that mix combining marks, odd cases, apostrophes and escapes. Each was one
  character whether composed or not, could be sent back, and was found by path and by query.
- Accepting, releasing and withdrawing 1,000 lines of 50 takes, 49 of them of a 2,000-byte wording.
  The jobs of 100 full episodes with 600,000 takes, half by a former actor. A cast at the limit on
  appearances, with 200 actors, 4,000 voiced parts, 97 recasts in one script and 60 callers at once.
  No single request that was timed took over 0.7 s.
- A limit on file size, and one on memory. Writes were refused, reads and withdrawals went on, and
  all that was acknowledged outlasted a kill.
- An admin demoting themselves, an `ADMIN_NAME` that a stranger already has, odd passwords at
  sign-up against a change and a reset, repeated JSON keys and query names, and unknown methods.
