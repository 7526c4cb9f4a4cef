// The stored tables. queries.stet reads and edits them, and rules.stet has the rules that every
// change to them follows. Both are parts of this module, since only it can give State its methods.
part queries, rules

import error
import server/saved_state { Tx }
import server/store
import ./cast { Cast, Voices }
import ./meetings { casts_know_drafts, casts_know_only_episodes, casts_know_releases }
import ./names { ActorId, Character, Language, shows_nothing }
import ./playlist { EpisodeTakes, Track }
import ./release { Release, shares_no_reference }
import ./rerecording { gives_way }
import ./script { Script }
import ./takes { Take, Takes }

// A member's role, which includes the lower ones. Signing up gives the lowest. Claims write the
// bare numbers on purpose, so that a slip in one of these can't change a claim along with the code.
pub const actor_role = 0
pub const editor_role = 1
pub const admin_role = 2

// An old serial's title may be blank, so as a `Title` it wouldn't load.
pub data Serial { title: Text }

// Someone who is hired for a serial.
pub data Actor { name: Text, languages: List<Language> }

// `credits` finds the episodes in which an actor played a character.
pub data ReleaseIndexes { credits: store.Index<(Text, Character, ActorId)> }

pub ReleaseIndexes is store.Indexes<(Text, Int), Frozen<Release>> {
  fn add_keys(edit self, key: (Text, Int), release: Frozen<Release>) {
    var credited = Set<Character>()
    for track in release.tracks {
      if track.actor is some(actor) and credited.add(track.line.speaker) {
        @credits.add((key.0, track.line.speaker, actor))
      }
    }
  }
}

// Every key begins with the id of a serial.
pub type State {
  pub serials: store.Table<Text, Serial> = store.Table(),
  pub actors: store.Table<(Text, Text), Actor> = store.Table(),  // by member id
  pub casts: store.Table<Text, Frozen<Cast>> = store.Table(),

  // The episodes that aren't released yet, by number.
  pub drafts: store.Table<(Text, Int), Frozen<Script>> = store.Table(),

  // The takes for those episodes, by number and line id.
  pub takes: store.Table<(Text, Int, Text), Frozen<Takes>> = store.Table(),

  // By number. An episode moves here from `drafts`.
  pub releases: store.Table<(Text, Int), Frozen<Release>, store.InMemory, ReleaseIndexes> =
    store.Table(),
}

pub State is store.Tables

pub const database = saved_state.Database<State>.new()
