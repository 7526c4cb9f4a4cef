// Who plays whom in one serial, and which characters meet.
import server/store
import ./clashes { Clash, find_clashes, is_fair, is_lost, Stakes }
import ./names { ActorId, Character }

// The characters who speak in one scene.
pub type Ensemble = List<Character>

// A character who has no voice is open for an actor to claim.
pub type Voices = Map<Character, ActorId>

// The parts that an editor has locked to their actors.
pub type Locks = Set<Character>

// `scenes` has every episode, by number. Released ones stay, since characters who have met once are
// likely to meet again.
pub type Cast {
  pub readonly voices: Voices = Map(),
  pub readonly scenes: Map<Int, Frozen<List<Ensemble>>> = Map(),
  pub readonly locks: Locks = Set(),
}
  // No actor plays two characters in the same scene.
  claim every _, episode in @scenes { is_apart(@voices, episode) }

  // An open part is never locked.
  claim every part in @locks { @voices.has(part) }

pub Cast is store.Row, Equal

pub fn Cast.new() -> Cast { Cast {} }

pub fn is_apart(voices: Voices, scenes: [Ensemble]) -> Bool {
  scenes.all(scene => {
    scene.all(one => { scene.all(other => not is_doubled(voices, one, other)) })
  })
}

pub data SavedCast {
  voices: Voices,
  scenes: Map<Int, Frozen<List<Ensemble>>>,
  locks: Locks = Set(),
}

// The store tests each Cast that it saves or loads. This has it make one pass over each scene,
// where the claim on Cast would try every pair.
pub Cast is StandIn {
  fn stand_in(self) -> SavedCast {
    SavedCast { voices: @voices, scenes: @scenes, locks: @locks }
  }

  fn from_stand_in(take saved: SavedCast) -> Cast? {
    SavedCast { voices, scenes, locks } = take saved
    if not locks.all(part => voices.has(part)) { return none }
    if not scenes.all((_, episode) => episode.all(scene => is_scene_apart(voices, scene))) {
      return none
    }

    Cast { voices, scenes, locks }
  }
}

fn is_scene_apart(voices: Voices, scene: Ensemble) -> Bool {
  claim result == every one in scene {
    every other in scene { not is_doubled(voices, one, other) }
  }

  var parts = Map<ActorId, Character>()
  for done, character in scene {
    invariant every earlier in scene[..done] {
      if voices.get(earlier) is some(voice) { parts.get(voice) == earlier }
    }

    invariant every voice, part in parts { scene.has(part) and voices.get(part) == voice }

    actor = voices.get(character) else continue
    if parts.get(actor) is some(other) and other != character { return false }
    parts[actor] = character
  }

  true
}

// Whether these are two characters with one actor.
pub fn is_doubled(voices: Voices, one: Character, other: Character) -> Bool {
  one != other and voices.has(one) and voices.get(one) == voices.get(other)
}

pub fn Cast.plays(self, actor: Str, character: Str) -> Bool {
  @voices.get(character) is some(voice) and voice == actor
}

// Everyone who speaks in the serial, in order of name.
pub fn Cast.characters(self) -> List<Character> { @speakers().keys().sorted() }

pub fn Cast.speakers(self) -> Set<Character> {
  var found = Set<Character>()
  for _, episode in @scenes {
    for scene in episode { found.extend(scene) }
  }

  found
}

// The other characters who share a scene with this one, in order of name.
pub fn Cast.met_by(self, character: Character) -> List<Character> {
  var found = Set<Character>()
  for _, episode in @scenes {
    for scene in episode {
      if scene.has(character) { found.extend(scene) }
    }
  }

  found.keys().filter(other => other != character).sorted()
}

pub fn Cast.has_character(self, character: Character) -> Bool {
  @scenes.any((_, episode) => episode.any(scene => scene.has(character)))
}

// Whether the actor plays someone else in one of this character's scenes.
pub fn Cast.would_double(self, actor: ActorId, character: Character) -> Bool {
  @scenes.any((_, episode) => episode.any(scene => {
    scene.has(character) and scene.any(other => other != character and @plays(actor, other))
  }))
}

// The number of speakers in every scene, added up.
pub fn Cast.appearance_count(self) -> Int {
  var count = 0
  for _, episode in @scenes { count += episode.sum(scene => scene.size) }
  count
}

pub type Refusal = already_cast | shares_scene | locked | not_cast

// Gives an open part to an actor. It does nothing if the part is theirs already.
pub fn Cast.claim_part(edit self, character: Character, actor: ActorId) {
  claim if succeeds { @plays(actor, character) }
  claim succeeds
    == ((old self).plays(actor, character)
      or not ((old @voices).has(character) or (old self).would_double(actor, character)))
  claim if fails { identical(self, old self) }
  claim every other: Character {
    other == character or @voices.get(other) == (old @voices).get(other)
  }

  claim identical(@scenes, old @scenes) and identical(@locks, old @locks)

  if @plays(actor, character) { return }
  if @voices.has(character) { fail Refusal.already_cast }
  if @would_double(actor, character) { fail Refusal.shares_scene }
  @voices[character] = actor
}

// Gives a part to an actor, whether it's open or someone else's.
pub fn Cast.assign(edit self, character: Character, actor: ActorId) {
  claim if succeeds { @plays(actor, character) }
  claim succeeds
    == ((old self).plays(actor, character)
      or not ((old @locks).has(character) or (old self).would_double(actor, character)))

  if @plays(actor, character) { return }
  if @locks.has(character) { fail Refusal.locked }
  if @would_double(actor, character) { fail Refusal.shares_scene }
  @voices[character] = actor
}

pub fn Cast.vacate(edit self, character: Character) {
  claim succeeds == not (old @locks).has(character)
  claim if succeeds { not @voices.has(character) }

  if @locks.has(character) { fail Refusal.locked }
  @voices.swap_remove(character)
}

// Opens and unlocks every part that the actor has.
pub fn Cast.vacate_parts_of(edit self, actor: Str) {
  claim every part: Character {
    if (old self).plays(actor, part) {
      not @voices.has(part) and not @locks.has(part)
    } else {
      @voices.get(part) == (old @voices).get(part) and @locks.has(part) == (old @locks).has(part)
    }
  }

  @locks.retain(part => @voices.get(part) != actor)
  @voices.retain((_, voice) => voice != actor)
}

pub fn Cast.lock(edit self, character: Character) {
  if not @voices.has(character) { fail Refusal.not_cast }
  @locks.add(character)
}

pub fn Cast.unlock(edit self, character: Character) { @locks.swap_remove(character) }

pub data LockedPartsMeet { one: Character, other: Character }

// Adds an episode's scenes, or replaces them. Where they bring an actor's parts together, it opens
// the one that isn't locked, or else the one with less at stake.
pub fn Cast.set_scenes(
  edit self,
  episode: Int,
  scenes: List<Ensemble>,
  stakes: Stakes = Map(),
) -> ignorable List<Clash> {
  claim succeeds == every scene in scenes {
    every one in scene {
      every other in scene {
        not (is_doubled(old @voices, one, other) and @locks.has(one) and @locks.has(other))
      }
    }
  }

  claim identical(@locks, old @locks)
  claim if fails { identical(self, old self) }
  claim if succeeds {
    @scenes.get(episode) is some(saved) and saved.value == scenes
  }

  claim every other: Int {
    other == episode or @scenes.get(other) == (old @scenes).get(other)
  }

  claim if succeeds {
    result.all_distinct(clash => clash.lost) and every clash in result {
      is_fair(clash, old @voices, @locks, scenes, stakes) and @voices.has(clash.kept)
    }
  }

  claim if succeeds {
    every part: Character {
      if (any clash in result { clash.lost == part }) {
        not @voices.has(part)
      } else {
        @voices.get(part) == (old @voices).get(part)
      }
    }
  }

  clashes = find_clashes(@voices, @locks, scenes, stakes)

  // A locked part only loses to another that's locked.
  if clashes.first_where(clash => @locks.has(clash.lost)) is some(clash) {
    fail LockedPartsMeet { one: clash.kept, other: clash.lost }
  }

  @voices.retain((part, _) => not is_lost(clashes, part))
  @scenes[episode] = Frozen.of(scenes)
  clashes
}

pub fn Cast.remove_scenes(edit self, episode: Int) { @scenes.swap_remove(episode) }
