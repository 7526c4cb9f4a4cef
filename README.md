# Voices for a Serial

An HTTP service that splits serial fiction into recording jobs for voice actors. Editors submit
scripts in English or Swahili, actors claim characters and report a recording for each line, and
the service returns each episode's playlist. One actor may play several parts. When a script brings
two of them together, the one that needs less rerecording goes to another actor. NOTES.md has the
rules, and the choices made where SPEC.md is silent.

## Running it

    stet build
    ADMIN_NAME=admin ADMIN_PASSWORD='a long password' tmp/main

It listens on `HOST` and `PORT` (127.0.0.1:8080), and keeps its data in the folder `DATA` (data/).
The admin is the first editor. In another shell, take one episode from script to release:

```sh
call() { curl -s -X "$2" "127.0.0.1:8080$3" -H "Authorization: Bearer $1" ${4:+--json "$4"}; echo; }
field() { python3 -c "import json, sys; print(json.load(sys.stdin)['$1'])"; }
sign_in() { curl -s "127.0.0.1:8080/$1" -d "name=$2&password=a+long+password" | field token; }

editor=$(sign_in login admin)
amina=$(sign_in join amina)
serial=/serials/$(call "$editor" POST /serials '{"title": "Mji wa Siri"}' | field id)
call "$editor" POST "$serial/actors" '{"name": "amina", "languages": ["en", "sw"]}'

line='{"id": "l1", "speaker": "Bibi", "language": "sw", "text": "Hodi!"}'
call "$editor" PUT "$serial/episodes/1" '{"title": "Mgeni", "scenes": [{"lines": ['"$line"']}]}'
call "$amina" PUT "$serial/characters/bibi/actor"
call "$amina" GET "$serial/jobs?mine=true"
call "$amina" POST "$serial/episodes/1/takes" '{"line": '"$line"', "reference": "takes/hodi.wav"}'
call "$editor" PUT "$serial/episodes/1/takes/l1/1" '{"verdict": "accepted"}'
call "$editor" POST "$serial/episodes/1/release"
call "$amina" GET "$serial/episodes/1/playlist"
```

## Routes

| Route | Who | What it does |
|-|-|-|
| `POST /join`, `POST /login` | anyone | Takes `{name, password}`, and returns an `id` and a bearer `token` |
| `POST /logout` | signed in | Ends the session |
| `PUT`, `DELETE /editors/:name` | admin | Appoints or removes an editor |
| `POST /serials` | editor | Starts a serial, from `{title}` |
| `GET /serials` | signed in | Lists those that the caller may see. Pass a page's `next` as `?from=` |
| `GET /healthz` | anyone | Says that the server is up |

The rest are under `/serials/:serial`. Editors and the serial's actors may call any `GET`.

| Route | Who | What it does |
|-|-|-|
| `GET /actors` | | Lists the actors' ids, names and languages |
| `POST /actors` | editor | Hires an account, from `{name, languages}` |
| `DELETE /actors/:id` | editor | Dismisses an actor, and opens their parts |
| `GET /characters` | | Lists each character's actor |
| `GET /characters/:name` | | Shows a character's actor, and whom they meet |
| `PUT /characters/:name/actor` | actor | Claims an open part |
| `DELETE /characters/:name/actor` | its actor, editor | Opens the part |
| `GET /jobs` | | Lists a job for each character in each unreleased episode. `?mine=true` narrows it |
| `GET /episodes` | | Lists each episode as `recording`, `ready` or `released` |
| `PUT /episodes/:n` | editor | Submits or replaces a script, and returns the parts that were `recast` |
| `GET /episodes/:n` | | Shows the script |
| `DELETE /episodes/:n` | editor | Withdraws an unreleased episode, and its takes |
| `GET /episodes/:n/jobs/:name` | | Shows a character's lines, each `to_record`, `in_review` or `accepted` |
| `POST /episodes/:n/takes` | its actor | Reports a take, from the `line` as it was read and a `reference` |
| `GET /episodes/:n/takes/:line` | | Lists a line's takes |
| `PUT /episodes/:n/takes/:line/:number` | editor | Sets the `verdict` to `accepted`, `rejected` or `pending` |
| `GET /episodes/:n/playlist` | | Shows the tracks in order. One that's still missing has a null `reference` |
| `POST /episodes/:n/release` | editor | Releases a ready episode, and returns its playlist |

A refusal is `{"error": CODE, "message": …}`. The codes of a 409 include `already_cast`,
`shares_scene`, `wording_changed`, `take_outdated`, `not_ready` and `released`. A write that's retried
with the same `idempotency-key` header is done once.

## What's proved

- No request leaves an actor with two characters in one scene of an unreleased episode.
- No request edits or removes a released episode, or gives it a new script.
- A playlist has every line once, in the script's order, with its speaker's actor. A line has a
  recording just when it has exactly one accepted take of its current wording by that actor, and
  then it has that take's.
- A release succeeds just when every line has such a take. In it, each character has one voice, and
  no two in a scene share one. That its script's cast is apart is also checked on every release.
- A new scene takes a part from its actor only if it meets another that the actor keeps, and that
  one has at least as many recorded lines. Counting those lines is only tested.

The proofs trust the store's library. Fetching the right script, cast and takes for a playlist or a
release, and writing the reply, are only tested.

## What's checked at run time, or only tested

Every change is checked before it's saved: only editors change scripts, verdicts and releases, an
actor changes only their own parts and takes, and only hired actors have parts.

Who may read what, the jobs, the breaking of ties, the choice of a stand-in and the matching of
names are only tested. The tests include a plain model, racing requests, crashes and disk faults,
and the largest serial through the built server.
