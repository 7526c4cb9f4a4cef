# Voices for a Serial

This is an HTTP service for a publisher who adds audio to serial fiction. Editors submit scripts in
English or Swahili, and the service splits them into recording jobs. Voice actors claim characters,
and report a recording, or *take*, of each line. Editors accept the takes and release the episode,
and the service returns its playlist.

One actor may play several parts. When a script brings two of them together, the one that needs less
rerecording goes to another actor. An editor can preview that, lock a part to its actor, or choose
who gets it. NOTES.md has the rules that must always hold, and the choices made where SPEC.md is
silent.

## Its three promises

1. **No actor plays two characters in the same scene.** The service knows who meets whom. It refuses
   a claim or an assignment that would give an actor both, and it recasts one of them when a new
   script brings them together.
2. **A released episode never changes, and within an episode each character has one voice.** A
   release keeps its own copy of the playlist, which no later edit or recast reaches. Until then,
   a playlist only has the takes of whoever now plays each character.
3. **An episode is ready only when every line has exactly one accepted take of its current
   wording.** Each take keeps the wording that was read, and readiness is worked out from the takes
   whenever it's needed. Only a ready episode can be released.

The compiler proves all three, within the limits given under
[Where the proofs stop](#where-the-proofs-stop). One to know from the start is that a name that's
misspelled in a script is a second character, who can get a second voice.

## Running it

Build the server, and start it with the name and password of its admin, who is the first editor:

    stet build
    ADMIN_NAME=admin ADMIN_PASSWORD='a long password' tmp/main

It listens on `HOST` and `PORT` (127.0.0.1:8080), and keeps its data in the folder `DATA` (data/).
`ADMIN_PASSWORD` is only the admin's first password, so a restart never resets it. In another shell,
take one episode from script to release:

```sh
call() { curl -s -X "$2" "127.0.0.1:8080$3" -H "Authorization: Bearer $1" ${4:+--json "$4"}; echo; }
field() { python3 -c "import json, sys; print(json.load(sys.stdin)['$1'])"; }
sign_in() { curl -s "127.0.0.1:8080/$1" -d "name=$2&password=a+long+password" | field token; }

editor=$(sign_in login admin)
amina=$(sign_in join amina)
serial=/serials/$(call "$editor" POST /serials '{"title": "Mji wa Siri"}' | field id)
call "$editor" POST "$serial/actors" '{"name": "amina", "languages": ["en", "sw"]}'

line='{"id": "l1", "speaker": "Bibi", "language": "sw", "text": "Hodi!"}'
call "$editor" PUT "$serial/episodes/1" '{"title": "Mgeni", "scenes": [{"lines": ['"$line"']}]}'
call "$amina" PUT "$serial/characters/bibi/actor"
call "$amina" GET "$serial/jobs?mine=true"
call "$amina" POST "$serial/episodes/1/takes" '{"line": '"$line"', "reference": "takes/hodi.wav"}'
call "$editor" PUT "$serial/episodes/1/takes/l1/1" '{"verdict": "accepted"}'
call "$editor" POST "$serial/episodes/1/release"
call "$amina" GET "$serial/episodes/1/playlist"
```

`stet prove` runs the proofs, and `stet test --scripts` runs the tests. AGENTS.md says where things
are in the code.

## Routes

A caller signs in by sending their token as `Authorization: Bearer TOKEN`.

| Route | Who | What it does |
|-|-|-|
| `POST /join`, `POST /login` | anyone | Takes `{name, password}`, and returns an `id` and a bearer `token` |
| `POST /logout` | signed in | Ends the session |
| `POST /logout/all` | signed in | Ends all of the account's sessions, including this one |
| `POST /password` | signed in | Takes `{old_password, new_password}`, ends the account's sessions, and replies as a login does |
| `PUT /accounts/:name/password` | admin | Sets an actor's or editor's password, from `{password}`, and ends their sessions |
| `PUT`, `DELETE /editors/:name` | admin | Appoints or removes an editor |
| `POST /serials` | editor | Starts a serial, from `{title}` |
| `GET /serials` | signed in | Lists those that the caller may see. Pass a page's `next` as `?from=` |
| `GET /healthz` | anyone | Says that the server is up |

The rest are under `/serials/:serial`. Editors and the serial's actors may call any `GET`.

| Route | Who | What it does |
|-|-|-|
| `GET /actors` | | Lists the actors' ids, names and languages |
| `POST /actors` | editor | Hires an account, from `{name, languages}` |
| `DELETE /actors/:id` | editor | Dismisses an actor, and opens and unlocks their parts |
| `GET /characters` | | Lists each character's actor, and whether the part is `locked` |
| `GET /characters/:name` | | Shows the same of one character, and whom they meet |
| `PUT /characters/:name/actor` | actor | Claims an open part |
| `DELETE /characters/:name/actor` | its actor, editor | Opens the part, unless it's locked |
| `PUT`, `DELETE /characters/:name/lock` | editor | Locks the part to its actor, or unlocks it |
| `POST /characters/:name/assign` | editor | Gives the part to `{actor}`, an id. Returns its `from`, `to`, `recorded_lines_lost` and `no_longer_ready` |
| `GET /jobs` | | Lists a job for each character in each unreleased episode. `?mine=true` narrows it |
| `GET /episodes` | | Lists each episode as `recording`, `ready` or `released` |
| `PUT /episodes/:n` | editor | Submits or replaces a script, and returns the parts that were `recast` and the episodes that are `no_longer_ready` |
| `POST /episodes/:n/preview` | editor | Takes a script, saves nothing, and returns the body or the refusal that submitting it would |
| `GET /episodes/:n` | | Shows the script |
| `DELETE /episodes/:n` | editor | Withdraws an unreleased episode, and its takes |
| `GET /episodes/:n/jobs/:name` | | Shows a character's lines, each `to_record`, `in_review` or `accepted` |
| `POST /episodes/:n/takes` | its actor | Reports a take, from the `line` as it was read and a `reference` |
| `GET /episodes/:n/takes/:line` | | Lists a line's takes |
| `PUT /episodes/:n/takes/:line/:number` | editor | Sets the `verdict` to `accepted`, `rejected` or `pending` |
| `POST /episodes/:n/accept` | editor | Accepts the newest pending take that counts, for each line that's `in_review`. `?character=NAME` narrows it. Any other query name gets 400, as does a body that's neither empty nor `{}`. Returns those `accepted`, as `{line, number}`, and the episode's `status` |
| `GET /episodes/:n/playlist` | | Shows the tracks in order. One that's still missing has a null `reference` |
| `POST /episodes/:n/release` | editor | Releases a ready episode, unless two wordings in it have one reference, and returns its playlist |

A refusal is `{"error": CODE, "message": …}`. The codes of a 409 include `already_cast`,
`shares_scene`, `locked`, `not_cast`, `locked_parts_meet`, `wording_changed`, `take_outdated`,
`not_ready`, `shared_reference` and `released`. A write that's retried with the same
`idempotency-key` header is done once, apart from `POST /logout/all`, which is done each time.

## What's proved, and what's only tested

A *proof* covers every input, while a test covers only those that it tries. In short:

- The rules on saved data are proved for every route, including any that's added later. They cover
  meetings, recasts, locks, takes and releases.
- For today's routes, proofs also cover what a playlist holds, that an actor is shown nothing of
  another serial, and most of what casting, reporting, judging, accepting and releasing do.
- Who may change what, and a serial's limits, are checked on every change, but aren't proved.
- Signing in and out, the matching of names, the choice of a stand-in, the jobs and most other
  lists, and reading and writing HTTP are only tested.

The rest of this section gives the details. In it, a *draft* is an episode that isn't released yet.
A take *counts* if it's of its line's current wording, by the actor who now plays the speaker.

### Proved for every route

- No actor has two characters who share a scene, in an unreleased episode or a released one. A
  withdrawn episode's scenes no longer count.
- A new script takes a part from its actor only if it puts the part in a scene with another that
  they keep, and that one is locked or has at least as many lines to rerecord. A part's lines to
  rerecord are its unreleased lines, as worded with the new script in place, of which that actor
  has an accepted or pending take.
- No request takes a locked part from its actor, unless it dismisses them. An open part is never
  locked. Submitting, withdrawing or releasing a script changes no lock.
- A new take is pending, and is the caller's reading of their own line as it's now worded. After
  that only its verdict changes, and it's only removed along with its draft. A line never has two
  accepted takes.
- No request edits or removes a released episode, or gives it a new script.
- A new release has the title, lines and scenes of the draft that it replaces. Each line has that
  episode's own accepted take of its wording, by whoever plays its speaker at that moment.
- In a new release, two lines with exactly the same reference have the same speaker, language and
  text. The service can't tell if two references lead to one recording.
- No new serial or script has a blank title, no new script has a blank line, and no new take has a
  blank reference. Which characters count as blank is only tested, on each one in Unicode. A release
  may still copy blank text that's older than this rule.

### Proved of today's routes

These are about casting:

- Claiming a part gives it to the caller, and never takes it from another actor. Only its actor or
  an editor opens a part. Neither changes a lock, or any other part's voice.
- Locking succeeds just when the part is found in a script and has an actor. For unlocking, either
  is enough. Each sets that part's lock, and changes no other lock and no voice.
- An assignment succeeds just when the part is found in a script, the actor is hired, and either
  it's theirs already, or it's unlocked and isn't found to meet a part of theirs. It gives them the
  part, and changes no other voice, no lock and no take. Its reply has the true former actor and
  number of lines lost.
- A script's `recast` lists just the parts that left their actors, with the true former actor, new
  actor and number of lines lost.
- `no_longer_ready` lists just the episodes that were ready before the script or the assignment and
  aren't after it, in rising order.

These are about takes:

- Reporting a take succeeds just when the line is unreleased, is the actor's, has that wording and
  has room, which a line that still needs recording always has. It saves the wording, actor and
  reference that it's given, or finds the same take and changes nothing.
- A verdict succeeds on any take of a draft's line, except that only a take that counts can be
  accepted. Accepting sends the line's other accepted take back to pending. Nothing else changes.
- Accepting an episode's takes succeeds just when it's a draft, and any character that's named has a
  line in it. It changes nothing but verdicts, and only on that episode's and that character's
  lines. It rejects no take, and a rejected take stays rejected. Its `status` is the whole
  episode's. A refusal changes nothing.
- On each of those lines it accepts the newest pending take that counts, as a verdict would. It
  leaves a line alone if there's none, or if a take that counts is accepted already. `accepted`
  lists just the takes that it accepted, in the script's order. This relies on no two lines having
  the same id, which is proved of every script that's submitted.

These are about playlists and releases:

- A draft's playlist has every line once, in the script's order, with its speaker's actor. A line
  has a recording just when it has exactly one accepted take that counts, and the recording is that
  take's. A released episode's playlist is the one that was saved. Editors and the serial's actors
  are never refused the playlist of an episode that exists.
- A draft is shown as ready just when every line has a recording. Its release succeeds just when
  it's ready and no two wordings in its playlist have one reference. In a release each character has
  one voice, and no two in a scene share one. Releasing leaves other episodes' scripts and takes
  alone, and a refusal changes nothing.

These are about access:

- Under `/serials/:serial`, the twelve routes that actors may call give the same 404 to anyone who's
  neither hired nor an editor, whatever the serial holds and whether or not it exists. What they
  give anyone else doesn't depend on any other serial. `GET /serials` lists no serial that an actor
  isn't hired for.
- `PUT /accounts/:name/password` sets no password unless its caller is an admin.

### Where the proofs stop

- They trust the store's library, and say nothing of a request that panics.
- Those of today's routes are about the functions that the handlers call. Signing in, keeping others
  out of the editors' routes, passing on the caller and what they sent (such as a take's line), and
  writing the JSON are only tested. So is what the store does next with a change that "succeeds",
  which it may still refuse, as when the disk is full.
- Finding a part in the scripts is only tested. So is that a claim or an assignment gets
  `shares_scene` only if the parts really meet. That it's refused when they do meet is proved.
- The first promise is proved to hold in an empty store and after each change. That would not cover
  data that another program wrote.
- They take two names to be two characters. A name that's misspelled in a script is a second part,
  and can get a second voice.
- They wouldn't stop a new route for editors from changing a lock, a verdict or an unlocked part's
  voice, or removing a draft.
- The proof of privacy covers the routes that are listed in src/privacy.stet, and says nothing of
  how long a reply takes. For `GET /serials`, it leaves out the cursor and which page a serial is
  on.

### Checked on every change

Every change is checked before it's saved: only editors change scripts, locks, verdicts and
releases, an actor changes only their own parts and takes, only hired actors have parts, and a
serial stays within its limits. The proved rules on the saved data are checked then too, apart from
which of two parts is kept when neither is locked, the forgetting of withdrawn scenes, and shared
references, which are checked as a release is made.

### Only tested

- Of what's shown, the tests alone cover the jobs, the lists of characters and takes, whom a
  character meets, the pages of `GET /serials`, a released episode's script, and that the list of
  episodes leaves none out.
- In casting, they cover the matching of names, including those in older data, the breaking of ties,
  the choice of a stand-in, that a fair claim is granted, and what hiring and dismissing do.
- They check that a valid script is accepted and read as it was sent, and that submitting or
  withdrawing one leaves the other drafts in place.
- They check that a preview saves nothing, and gets the same reply or refusal as a submission. It
  runs the same function under the same checks, and the store then discards the change.
- They check which code each refusal has, which pair `locked_parts_meet` or `shared_reference`
  names, and that accepting refuses a stray query name or body.
- The accounts library does most of replacing a password. The tests check that its holder needs the
  old one, which new ones are refused, that the old password and tokens stop working, and that no
  serial is changed or shown.
- They check that logging out ends just that session, and that logging out everywhere ends just that
  account's tokens, for good, and changes no password or serial.

The tests compare the server with a plain model, including its jobs, playlists, recasts, locks,
assignments and accepted takes, and compare an actor's replies with and without another serial. They
also cover racing requests, crashes and disk faults, that an episode's takes are accepted whole or
not at all despite those, and the largest serial through the built server. Older names are tested on
data from a stand-in for the old build, which spells them as that did.

## Looking after accounts

An account's name may be an email address, but nothing checks whose address it is. Anyone can sign
up with one that's free, so ask the person before you hire or appoint it.

### If a token is stolen

Call `POST /logout/all` with any of the account's tokens, or log in for a new one first. It needs no
password, and ends them all, including the caller's. Then log in and change the password. A thief's
wrong guesses at `POST /password` never hold up logging out, but the change may get 429 for up to 30
seconds after their last one.

### If a password leaks

Its holder replaces it with `POST /password`. If an actor or editor has forgotten theirs, or a thief
changed it first, an admin sets another with `PUT /accounts/:name/password`. Both take JSON. The
admin can then sign in as that person, until they change it themselves.

An admin can't be removed, and nobody else can set their password, not even another admin. If the
first is lost, start another by restarting on the same data with a name that no account has:

    ADMIN_NAME=admin2 ADMIN_PASSWORD='another long one' tmp/main

That doesn't shut out whoever holds the first admin's password.

## Names in older data

Early builds took `Ng´ang´a` and `Ng'ang'a` for two names. If a serial was saved with just one of
them, he stays one character, in any case or style of apostrophe.

If it already has two such parts, even if one is written out but still has an actor, they aren't
merged, and can have two voices. A path, a query or a take then finds the oddly spelled one only by
its exact name in `GET /characters`. Any other spelling means the one with plain apostrophes. So
does every spelling in a script, so resubmitting an episode moves the odd one's lines to the plain
one, and they need new takes.
