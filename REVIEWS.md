# Reviews

## 2027-01-08, at eb1def7

### Bugs

1. **Someone who signs up with an email address can't be hired, or made an editor.**
   - Input: `POST /join` with `{"name": "juma@example.com", "password": "a long password"}`. The
     admin starts a serial, and sends `POST /serials/:serial/actors` with
     `{"name": "juma@example.com", "languages": ["sw"]}`, and then `PUT /editors/juma%40example.com`.
   - Right answer: 200 and 204. NOTES.md says that anyone may sign up, and that an editor hires their
     account by name. If such names aren't wanted, it's the sign-up that has to refuse them.
   - What it did: joining and logging in got 200, and the admin could set the account's password.
     But hiring got 404 "nobody has that name", and appointing got 404. So did `juma@home`. The
     sign-up's reply says `"unconfirmed": true`, but no route confirms or renames an account.

### For the owner to decide

Each of these was seen. None breaks a written rule, but each could hurt a user.

- **A slip in naming the character accepts everyone's takes.** With Bibi's and Juma's takes pending,
  `POST /episodes/1/accept` accepted both when given `?Character=Bibi`, `?charcter=Bibi` or the body
  `{"character": "Bibi"}`. Should those get 400?
- **Accepting an episode can pick a take that nobody heard.** If an actor reports take 2 after the
  editor has listened to take 1, take 2 is accepted. If they send a rejected take again, with the
  same reference, it's a new take, so the rejected recording is accepted and can be released.
- **A retake of an accepted line goes unnoticed.** Accepting lists nothing and says `ready`, and the
  job shows no line in review. This is the open question in NOTES.md.
- **Two spellings of a name can be released in two voices.** `Wanjikũ` in one scene and `Wanjiku` in
  the next went to two actors, and the episode was released with no warning.
- **Withdrawing an episode deletes its takes for good,** even if the same script is submitted again.
  And a script that's sent from an out-of-date copy replaces a newer one with no warning.
- **A thief who changes the admin's password can't be shut out.** A second admin got 403 for
  removing them, and the thief went on to withdraw an episode.
- **A reference of just U+2800, the blank Braille cell, can be released.** It shows nothing, but
  isn't blank by rule 9.

### What was tried, with no other bug found

- 50,000 random steps through the built server, compared with a new model of NOTES.md: scripts,
  previews, 428 recasts with their ties and stand-ins, locks, assignments, dismissals, takes,
  verdicts, accepting and releasing, with 20 kills and restarts.
- Odd names of speakers and accounts, odd text, numbers and query strings, and README.md's example.
- A stranger on every route under a serial, the list of 12,000 serials, and repeated idempotency
  keys, also from a dismissed actor and a removed editor.
- 200 races of two claims, and of two accepts with a release and a verdict or a script. Four changes
  of one password at once.
- 100 unreleased episodes of 1,000 lines, with 198,000 takes, and 4,000 released episodes, up to the
  limit on appearances. No request that was timed took over 0.2 s. Killing the server as it accepted
  the largest episode left all of its lines accepted, or none.
- A second server on the same data is refused, and a linked data folder works. A data file that's
  cut short is refused after a clean stop. After a kill, the server logs the cut and starts without
  the missing writes.

### What's called proved

In a scratch copy, `stet prove` still passed with three slips, each in a helper that claims share
with the code: `would_double` ignoring whether the character is in the scene, `has_character`
wanting them in every scene of an episode, and `line_read` ignoring the language that was sent.
README.md now says that those jobs are only tested.
