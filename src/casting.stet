// The routes for seeing, claiming, giving up, locking and assigning parts.
import error
import json { Json }
import server/http { Request, Response, SignedIn, Staff }
import server/verbs { Verbs }
import ./access
import ./cast { Cast, Refusal }
import ./names { ActorId, Character, Speaker }
import ./readiness
import ./recasting
import ./rerecording { rerecording }
import ./spelling { find_part, find_part_to_unlock, name_in_request }
import ./state { database, State }

pub fn add_routes(edit router: http.Router<Text>) {
  router.read("GET /serials/:serial/characters", list)
  router.read("GET /serials/:serial/characters/:character", show)
  router.write("PUT /serials/:serial/characters/:character/actor", claim_part)
  router.write("DELETE /serials/:serial/characters/:character/actor", open_part)
  router.write("PUT /serials/:serial/characters/:character/lock", lock)
  router.write("DELETE /serials/:serial/characters/:character/lock", unlock)

  // Like a script, an assignment may read every unreleased line.
  router.with(http.Options { cpu: 5s }, group => {
    group.write("POST /serials/:serial/characters/:character/assign", assign)
  })
}

pub data ListedPart { character: Character, actor: ActorId?, locked: Bool }
pub ListedPart is Json { writes_null = true }
pub data PartList is Json { characters: List<ListedPart> }

fn list(caller: SignedIn<Text>, request: Request, serial: Str) -> PartList {
  database.read(request, state => list_reply(state, caller, serial))
}

pub fn list_reply(state: State, caller: SignedIn<Text>, serial: Str) -> PartList {
  _ = access.enter(state, caller, serial)
  parts_in(state.cast_of(serial))
}

fn parts_in(cast: Cast) -> PartList {
  PartList {
    characters: cast.characters().map(character => ListedPart {
      character,
      actor: cast.voices.get(character),
      locked: cast.locks.has(character),
    }),
  }
}

pub data CharacterView {
  character: Character,
  actor: ActorId?,
  meets: List<Character>,
  locked: Bool,
}

pub CharacterView is Json { writes_null = true }

fn show(
  caller: SignedIn<Text>,
  request: Request,
  serial: Str,
  character: Speaker,
) -> CharacterView {
  database.read(request, state => show_reply(state, caller, serial, character))
}

pub fn show_reply(
  state: State,
  caller: SignedIn<Text>,
  serial: Str,
  character: Speaker,
) -> CharacterView {
  _ = access.enter(state, caller, serial)
  cast = state.cast_of(serial)
  name = find_part(cast, character)
  CharacterView {
    character: name,
    actor: cast.voices.get(name),
    meets: cast.met_by(name),
    locked: cast.locks.has(name),
  }
}

pub data Claimed is Json { character: Character, actor: ActorId }

fn claim_part(
  caller: SignedIn<Text>,
  request: Request,
  serial: Str,
  character: Speaker,
) -> Response {
  database.write(request, caller, (state, _) => {
    http.json_of(200, claim_reply(edit state, caller, serial, character))
  })
}

pub fn claim_reply(
  edit state: State,
  caller: SignedIn<Text>,
  serial: Str,
  character: Speaker,
) -> Claimed {
  // Not even an editor takes a part from another actor by claiming it.
  claim if succeeds {
    result.character == name_in_request((old state).cast_of(serial), character)
      and state.cast_of(serial).voices.get(result.character) == caller.id
      and ((old state).cast_of(serial).voices.get(result.character) else caller.id) == caller.id
      and keeps_other_voices(old state, state, serial, result.character)
  }

  _ = access.enter(state, caller, serial)
  access.check_hired(state, serial, caller.id)
  name = find_part(state.cast_of(serial), character)
  state.edit_cast(serial, cast => cast.claim_part(name, caller.id)) catch reason {
    fail refusal(reason)
  }

  Claimed { character: name, actor: caller.id }
}

fn refusal(reason: Refusal, player: Literal = "you play") -> error.Error {
  match reason {
    :already_cast => error.conflict("another actor has this part", code: "already_cast")
    :shares_scene =>
      error.conflict("{player} someone who meets this character", code: "shares_scene")
    :locked => error.conflict("the part is locked to its actor", code: "locked")
    :not_cast => error.conflict("the part has no actor", code: "not_cast")
  }
}

fn open_part(
  caller: SignedIn<Text>,
  request: Request,
  serial: Str,
  character: Speaker,
) -> Response {
  database.write(request, caller, (state, _) => {
    open_reply(edit state, caller, serial, character)
  })
}

pub fn open_reply(
  edit state: State,
  caller: SignedIn<Text>,
  serial: Str,
  character: Speaker,
) -> Response {
  spec part = name_in_request((old state).cast_of(serial), character)
  claim if succeeds {
    not state.cast_of(serial).voices.has(part)
      and (caller.role >= 1 or (old state).cast_of(serial).voices.get(part) == caller.id)
      and keeps_other_voices(old state, state, serial, part)
  }

  _ = access.enter(state, caller, serial)
  name = find_part(state.cast_of(serial), character)
  if not access.is_editor(caller) { access.check_plays(state, serial, caller.id, name) }
  state.edit_cast(serial, cast => cast.vacate(name)) catch reason { fail refusal(reason) }
  prove not state.cast_of(serial).voices.has(name)  // Without this, the search is a long one.
  http.empty(204)
}

fn lock(editor: Staff<Text>, request: Request, serial: Str, character: Speaker) -> Response {
  database.write(request, editor, (state, _) => {
    save_lock(edit state, serial, character)
    http.empty(204)
  })
}

fn save_lock(edit state: State, serial: Str, character: Speaker) {
  spec was = (old state).cast_of(serial)
  spec part = name_in_request(was, character)
  claim succeeds == (was.has_character(part) and was.voices.has(part))
  claim if succeeds {
    state.cast_of(serial).locks.has(part) and changes_only_lock(old state, state, serial, part)
  }

  name = find_part(state.cast_of(serial), character)
  state.edit_cast(serial, cast => cast.lock(name)) catch reason { fail refusal(reason) }
}

fn unlock(editor: Staff<Text>, request: Request, serial: Str, character: Speaker) -> Response {
  database.write(request, editor, (state, _) => {
    save_unlock(edit state, serial, character)
    http.empty(204)
  })
}

fn save_unlock(edit state: State, serial: Str, character: Speaker) {
  // This doesn't call `find_part_to_unlock`, or a slip there would change the claims too.
  spec was = (old state).cast_of(serial)
  spec part = if was.voices.has(character) { character } else { name_in_request(was, character) }
  claim succeeds == (was.has_character(part) or was.voices.has(part))
  claim if succeeds {
    not state.cast_of(serial).locks.has(part) and changes_only_lock(old state, state, serial, part)
  }

  name = find_part_to_unlock(state.cast_of(serial), character)
  state.edit_cast(serial, cast => cast.unlock(name))
}

spec fn changes_only_lock(was: State, now: State, serial: Text, part: Character) -> Bool {
  now.casts.differs_only_at(was.casts, serial)
    and now.cast_of(serial).voices == was.cast_of(serial).voices
    and every other: Character {
      other == part or now.cast_of(serial).locks.has(other) == was.cast_of(serial).locks.has(other)
    }
}

data Choice is Json { actor: ActorId }

// If `from` is none, the part was open.
data Assigned {
  character: Character,
  from: ActorId?,
  to: ActorId,
  recorded_lines_lost: Int,
  no_longer_ready: List<Int>,
}

Assigned is Json { writes_null = true }

fn assign(
  editor: Staff<Text>,
  request: Request,
  serial: Str,
  character: Speaker,
  choice: Choice,
) -> Response {
  database.write(request, editor, (state, _) => {
    http.json_of(200, save_assignment(edit state, serial, character, choice.actor))
  })
}

fn save_assignment(edit state: State, serial: Str, character: Speaker, to: ActorId) -> Assigned {
  spec was = (old state).cast_of(serial)
  spec part = name_in_request(was, character)
  claim succeeds
    == (was.has_character(part)
      and (old state).actors.row((serial, to)) is not none
      and (was.voices.get(part) == to or not (was.locks.has(part) or was.would_double(to, part))))
  claim if succeeds {
    state.cast_of(serial).voices.get(part) == to
      and keeps_other_voices(old state, state, serial, part)
      and identical(state, State { ..old state, casts: state.casts })
  }

  claim if succeeds {
    result.character == part and result.from == was.voices.get(part) and result.to == to
  }

  claim if succeeds {
    result.recorded_lines_lost
      == if was.voices.get(part) is some(actor) and actor != to {
        rerecording(old state, serial, part, actor)
      } else {
        0
      }
  }

  claim if succeeds {
    readiness.lists_set_back(result.no_longer_ready, old state, state, serial)
  }

  name = find_part(state.cast_of(serial), character)
  if not state.actors.has((serial, to)) { fail error.not_found("the serial has no such actor") }

  from = state.cast_of(serial).voices.get(name)
  is_taken = from is some(actor) and actor != to
  recorded_lines_lost = if is_taken { recasting.recorded_lines(state, serial, name) } else { 0 }
  before = copy state
  state.edit_cast(serial, cast => cast.assign(name, to)) catch reason {
    fail refusal(reason, player: "that actor plays")
  }

  prove keeps_other_voices(old state, state, serial, name)  // This shortens the search.
  no_longer_ready = readiness.no_longer_ready(before, state, serial)
  Assigned { character: name, from, to, recorded_lines_lost, no_longer_ready }
}

// No other part's voice has changed, and nor has any lock.
spec fn keeps_other_voices(was: State, now: State, serial: Text, part: Character) -> Bool {
  now.casts.differs_only_at(was.casts, serial)
    and now.cast_of(serial).locks == was.cast_of(serial).locks
    and every other: Character {
      other == part
        or now.cast_of(serial).voices.get(other) == was.cast_of(serial).voices.get(other)
    }
}
