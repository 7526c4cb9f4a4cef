// The routes for seeing, claiming and giving up parts.
import error
import json { Json }
import server/http { Request, Response, SignedIn }
import server/verbs { Verbs }
import ./access
import ./cast { Cast, Refusal }
import ./names { ActorId, Character, character_named, Speaker }
import ./state { database }

pub fn add_routes(edit router: http.Router<Text>) {
  router.read("GET /serials/:serial/characters", list)
  router.read("GET /serials/:serial/characters/:character", show)
  router.write("PUT /serials/:serial/characters/:character/actor", claim_part)
  router.write("DELETE /serials/:serial/characters/:character/actor", open_part)
}

data PartView { character: Character, actor: ActorId? }
PartView is Json { writes_null = true }
data PartList is Json { characters: List<PartView> }

fn list(caller: SignedIn<Text>, request: Request, serial: Str) -> PartList {
  database.read(request, state => {
    _ = access.enter(state, caller, serial)
    cast = state.cast_of(serial)
    PartList {
      characters: cast.characters()
        .map(character => PartView { character, actor: cast.voices.get(character) }),
    }
  })
}

data CharacterView { character: Character, actor: ActorId?, meets: List<Character> }
CharacterView is Json { writes_null = true }

fn show(
  caller: SignedIn<Text>,
  request: Request,
  serial: Str,
  character: Speaker,
) -> CharacterView {
  database.read(request, state => {
    _ = access.enter(state, caller, serial)
    cast = state.cast_of(serial)
    name = find_character(cast, character)
    CharacterView { character: name, actor: cast.voices.get(name), meets: cast.met_by(name) }
  })
}

fn find_character(cast: Cast, typed: Speaker) -> Character {
  name = character_named(typed)
  if not cast.has_character(name) { fail error.not_found() }
  name
}

fn claim_part(
  caller: SignedIn<Text>,
  request: Request,
  serial: Str,
  character: Speaker,
) -> Response {
  database.write(request, caller, (state, tx) => {
    _ = access.enter(state, caller, serial)
    access.check_hired(state, serial, tx.user_id)
    name = find_character(state.cast_of(serial), character)
    state.edit_cast(serial, cast => cast.assign(name, tx.user_id)) catch reason {
      fail refusal(reason)
    }

    http.json_of(200, PartView { character: name, actor: tx.user_id })
  })
}

fn refusal(reason: Refusal) -> error.Error {
  match reason {
    :already_cast => error.conflict("another actor has this part", code: "already_cast")
    :shares_scene =>
      error.conflict("you play someone who meets this character", code: "shares_scene")
  }
}

fn open_part(
  caller: SignedIn<Text>,
  request: Request,
  serial: Str,
  character: Speaker,
) -> Response {
  database.write(request, caller, (state, tx) => {
    _ = access.enter(state, caller, serial)
    name = find_character(state.cast_of(serial), character)
    if not access.is_editor(caller) { access.check_plays(state, serial, tx.user_id, name) }
    state.edit_cast(serial, cast => cast.vacate(name))
    http.empty(204)
  })
}
