// The stored data. rules.stet has the rules that every change to it follows.
import error
import server/saved_state { Tx }
import server/store
import ./cast { Cast, Ensemble, Voices }
import ./names { ActorId, Character, Language }
import ./playlist { EpisodeTakes }
import ./release { Release }
import ./rules
import ./script { Script }
import ./takes { Takes }

// A member's role, which includes the lower ones. Signing up gives the lowest.
pub const actor_role = 0
pub const editor_role = 1
pub const admin_role = 2

// An old serial's title may be blank, so as a `Title` it wouldn't load.
pub data Serial { title: Text }

// Someone who is hired for a serial.
pub data Actor { name: Text, languages: List<Language> }

// `credits` finds the episodes in which an actor played a character.
pub data ReleaseIndexes { credits: store.Index<(Text, Character, ActorId)> }

pub ReleaseIndexes is store.Indexes<(Text, Int), Frozen<Release>> {
  fn add_keys(edit self, key: (Text, Int), release: Frozen<Release>) {
    var credited = Set<Character>()
    for track in release.tracks {
      if track.actor is some(actor) and credited.add(track.line.speaker) {
        @credits.add((key.0, track.line.speaker, actor))
      }
    }
  }
}

// Every key begins with the id of a serial.
pub type State {
  pub serials: store.Table<Text, Serial> = store.Table(),
  pub actors: store.Table<(Text, Text), Actor> = store.Table(),  // by member id
  pub casts: store.Table<Text, Frozen<Cast>> = store.Table(),

  // The episodes that aren't released yet, by number.
  pub drafts: store.Table<(Text, Int), Frozen<Script>> = store.Table(),

  // The takes for those episodes, by number and line id.
  pub takes: store.Table<(Text, Int, Text), Frozen<Takes>> = store.Table(),

  // By number. An episode moves here from `drafts`.
  pub releases: store.Table<(Text, Int), Frozen<Release>, store.InMemory, ReleaseIndexes> =
    store.Table(),
}

pub State is store.Tables

pub const database = saved_state.Database<State>.new()

pub State is saved_state.Stored {
  keeps_members = true
  fn rules(before: State, after: State, edit tx: Tx) {
    rules.enforce(before, after, edit tx)

    is_final = after.releases.all_old_rows(before.releases, _ => false)
    kept_final = tx.keeps_rule("a released episode never changes", is_final)
    proved require kept_final

    not_both = after.drafts.all_changes(before.drafts, (key, _, _) => not after.is_both(key))
      and after.releases.all_changes(before.releases, (key, _, _) => not after.is_both(key))
    kept_not_both = tx.keeps_rule("a released episode has no draft", not_both)
    proved require kept_not_both

    is_faithful = rules.releases_only_ready_drafts(before, after, tx.now)
    kept_faithful = tx.keeps_rule("a release is its draft, with its accepted takes", is_faithful)
    proved require kept_faithful

    kept_old_takes =
      tx.keeps_rule("a take stays as it was reported", rules.keeps_old_takes(before, after))
    proved require kept_old_takes

    are_own = rules.adds_only_own_takes(before, after, tx.user_id)
    kept_own = tx.keeps_rule("a new take is pending, current and the caller's", are_own)
    proved require kept_own

    kept_visible = tx.keeps_rule("no new text is blank", rules.adds_no_blank_text(before, after))
    proved require kept_visible

    spares_others = rules.recasts_only_on_meeting(before, after)
    kept_others =
      tx.keeps_rule("a script only recasts parts that it brings together", spares_others)
    proved require kept_others

    kept_locked =
      tx.keeps_rule("a locked part keeps its actor", rules.keeps_locked_parts(before, after))
    proved require kept_locked

    kept_locks = tx.keeps_rule("a script changes no lock", rules.scripts_keep_locks(before, after))
    proved require kept_locks

    if not tx.skips_proof {
      proved require rules.releases_no_shared_reference(before, after)
      proved require rules.recasts_only_cheaper_parts(before, after)
      proved require if before.casts_know_drafts() { after.casts_know_drafts() }
      proved require if before.casts_know_drafts() and before.casts_know_releases() {
        after.casts_know_releases()
      }

      proved require if before.casts_know_only_episodes() { after.casts_know_only_episodes() }
    }
  }
}

fn State.is_both(self, key: (Text, Int)) -> Bool { @drafts.has(key) and @releases.has(key) }

// Each unreleased script's scenes are in its serial's Cast, whose own claim keeps their actors
// apart.
spec fn State.casts_know_drafts(self) -> Bool {
  every serial: Text {
    every episode: Int {
      if @drafts.row((serial, episode)) is some(script) {
        @casts.row(serial) is some(cast)
          and cast.scenes.get(episode) is some(scenes)
          and scenes.value == script.ensembles()
      }
    }
  }
}

// So are each released episode's, for good.
spec fn State.casts_know_releases(self) -> Bool {
  every serial: Text {
    every episode: Int {
      if @releases.row((serial, episode)) is some(release) {
        @casts.row(serial) is some(cast)
          and cast.scenes.get(episode) is some(scenes)
          and has_every_speaker(scenes, release)
      }
    }
  }
}

spec fn has_every_speaker(scenes: [Ensemble], release: Release) -> Bool {
  every track in release.tracks {
    1 <= track.scene <= scenes.size and scenes[track.scene - 1].has(track.line.speaker)
  }
}

// A withdrawn episode's meetings keep nobody apart.
spec fn State.casts_know_only_episodes(self) -> Bool {
  every serial: Text {
    every episode: Int {
      if @casts.row(serial) is some(cast) and cast.scenes.has(episode) {
        @drafts.row((serial, episode)) is not none or @releases.row((serial, episode)) is not none
      }
    }
  }
}

pub proof fn new_state_is_valid() {
  claim State {}.casts_know_drafts() and State {}.casts_know_releases()
  claim State {}.casts_know_only_episodes()
}

// No actor now plays two characters who speak in one scene, whether or not its episode has been
// released.
pub proof fn nobody_answers_themselves(state: State, serial: Text, episode: Int) {
  require state.casts_know_drafts(), state.casts_know_releases()

  spec voices = state.cast_of(serial).voices
  claim if state.drafts.row((serial, episode)) is some(script) {
    every scene in script.scenes {
      every one in scene.lines {
        every other in scene.lines { are_distinct(voices, one.speaker, other.speaker) }
      }
    }
  }

  claim if state.releases.row((serial, episode)) is some(release) {
    every one in release.tracks {
      every other in release.tracks {
        one.scene != other.scene or are_distinct(voices, one.line.speaker, other.line.speaker)
      }
    }
  }
}

// If these are two characters, no actor has both.
spec fn are_distinct(voices: Voices, one: Character, other: Character) -> Bool {
  if one != other and voices.get(one) is some(actor) { voices.get(other) != actor }
}

// A serial's cast is empty until it has a script.
pub fn State.cast_of(self, serial: Str) -> Frozen<Cast> {
  claim if @casts.row(serial) is some(cast) {
    identical(result, cast)
  } else {
    result.voices.is_empty() and result.scenes.is_empty()
  }

  @casts.get(serial) else Frozen.of(Cast.new())
}

pub fn State.edit_cast<E>(edit self, serial: Str, make_edit: fn(edit Cast) fails E) fails E {
  var cast = copy @cast_of(serial).value
  make_edit(edit cast)
  @casts.put(serial, Frozen.of(cast))
}

pub fn State.check_unreleased(self, serial: Str, episode: Int) {
  if @releases.has((serial, episode)) {
    fail error.conflict("the episode has been released", code: "released")
  }
}

pub fn State.draft(self, serial: Str, episode: Int) -> Frozen<Script> {
  @check_unreleased(serial, episode)
  error.found(@drafts.get((serial, episode)))
}

pub type DraftRow = ((Text, Int), Frozen<Script>)
pub type TakesRow = ((Text, Int, Text), Frozen<Takes>)

// These list one serial's rows, in the order of their keys.
pub fn State.actors_of(self, serial: Str) -> List<((Text, Text), Actor)> {
  spec wanted = @actors.entries().filter(row => row.0.0 == serial)
  claim identical(result, wanted)

  rows = @actors.all().under(serial).to_list()
  proof same_members_sorted(rows, wanted, (a, b) => a.0 < b.0)
  rows
}

pub fn State.releases_of(self, serial: Str) -> List<((Text, Int), Frozen<Release>)> {
  spec wanted = @releases.entries().filter(row => row.0.0 == serial)
  claim identical(result, wanted)

  rows = @releases.all().under(serial).to_list()
  proof same_members_sorted(rows, wanted, (a, b) => a.0 < b.0)
  rows
}

pub fn State.drafts_of(self, serial: Str) -> List<DraftRow> {
  spec wanted = @drafts.entries().filter(row => row.0.0 == serial)
  claim identical(result, wanted)

  rows = @drafts.all().under(serial).to_list()
  proof same_members_sorted(rows, wanted, (a, b) => a.0 < b.0)
  rows
}

pub spec fn State.take_rows(self, serial: Text, episode: Int) -> [TakesRow] {
  @takes.entries().filter(row => row.0.0 == serial and row.0.1 == episode)
}

pub fn State.takes_in(self, serial: Str, episode: Int) -> List<TakesRow> {
  spec wanted = @take_rows(serial, episode)
  claim identical(result, wanted)

  rows = @takes.all().under((serial, episode)).to_list()
  prove every row in rows {
    row.0.0 == serial and row.0.1 == episode and identical(@takes.row(row.0), some(row.1))
  }

  prove every row in rows {
    any other in wanted { identical(row, other) }
  }

  prove every row in wanted {
    any other in rows { identical(row, other) }
  }

  proof same_members_sorted(rows, wanted, (a, b) => a.0 < b.0)
  rows
}

pub fn State.takes_of(self, serial: Str, episode: Int, line: Str) -> Frozen<Takes> {
  claim result.list
    == if @takes.row((serial, episode, line)) is some(takes) { takes.list } else { [] }

  @takes.get((serial, episode, line)) else Frozen.of(Takes())
}

pub fn State.episode_takes(self, serial: Str, episode: Int) -> EpisodeTakes {
  claim every line: Text { result.get(line) == @takes.row((serial, episode, line)) }
  claim identical(result, by_line(@take_rows(serial, episode)))

  by_line(@takes_in(serial, episode))
}

pub fn by_line(rows: [TakesRow]) -> EpisodeTakes {
  Map.of(rows, (((_, _, line), takes)) => (line, takes))
}

// The number of released episodes in which the actor played the character.
pub fn State.times_heard(self, serial: Str, character: Str, actor: Str) -> Int {
  @releases.count_by(it => it.credits, (serial, character, actor))
}

// Removes an unreleased episode's script and its takes.
pub fn State.remove_draft(edit self, serial: Str, episode: Int) {
  @drafts.remove((serial, episode))
  _ = @takes.remove_range(:under((serial, episode)))
}
