// The stored tables. queries.stet reads and edits them.
part queries

import error
import server/saved_state { Tx }
import server/store
import ./cast { Cast }
import ./meetings { casts_know_drafts, casts_know_only_episodes, casts_know_releases }
import ./names { ActorId, Character, Language }
import ./playlist { EpisodeTakes }
import ./release { Release }
import ./rules
import ./script { Script }
import ./takes { Takes }

// A member's role, which includes the lower ones. Signing up gives the lowest.
pub const actor_role = 0
pub const editor_role = 1
pub const admin_role = 2

// An old serial's title may be blank, so as a `Title` it wouldn't load.
pub data Serial { title: Text }

// Someone who is hired for a serial.
pub data Actor { name: Text, languages: List<Language> }

// `credits` finds the episodes in which an actor played a character.
pub data ReleaseIndexes { credits: store.Index<(Text, Character, ActorId)> }

pub ReleaseIndexes is store.Indexes<(Text, Int), Frozen<Release>> {
  fn add_keys(edit self, key: (Text, Int), release: Frozen<Release>) {
    var credited = Set<Character>()
    for track in release.tracks {
      if track.actor is some(actor) and credited.add(track.line.speaker) {
        @credits.add((key.0, track.line.speaker, actor))
      }
    }
  }
}

// Every key begins with the id of a serial.
pub type State {
  pub serials: store.Table<Text, Serial> = store.Table(),
  pub actors: store.Table<(Text, Text), Actor> = store.Table(),  // by member id
  pub casts: store.Table<Text, Frozen<Cast>> = store.Table(),

  // The episodes that aren't released yet, by number.
  pub drafts: store.Table<(Text, Int), Frozen<Script>> = store.Table(),

  // The takes for those episodes, by number and line id.
  pub takes: store.Table<(Text, Int, Text), Frozen<Takes>> = store.Table(),

  // By number. An episode moves here from `drafts`.
  pub releases: store.Table<(Text, Int), Frozen<Release>, store.InMemory, ReleaseIndexes> =
    store.Table(),
}

pub State is store.Tables

pub const database = saved_state.Database<State>.new()

pub State is saved_state.Stored {
  keeps_members = true
  fn rules(before: State, after: State, edit tx: Tx) {
    rules.enforce(before, after, edit tx)

    is_final = after.releases.all_old_rows(before.releases, _ => false)
    kept_final = tx.keeps_rule("a released episode never changes", is_final)
    proved require kept_final

    not_both = after.drafts.all_changes(before.drafts, (key, _, _) => not after.is_both(key))
      and after.releases.all_changes(before.releases, (key, _, _) => not after.is_both(key))
    kept_not_both = tx.keeps_rule("a released episode has no draft", not_both)
    proved require kept_not_both

    is_faithful = rules.releases_only_ready_drafts(before, after, tx.now)
    kept_faithful = tx.keeps_rule("a release is its draft, with its accepted takes", is_faithful)
    proved require kept_faithful

    kept_old_takes =
      tx.keeps_rule("a take stays as it was reported", rules.keeps_old_takes(before, after))
    proved require kept_old_takes

    are_own = rules.adds_only_own_takes(before, after, tx.user_id)
    kept_own = tx.keeps_rule("a new take is pending, current and the caller's", are_own)
    proved require kept_own

    kept_visible = tx.keeps_rule("no new text is blank", rules.adds_no_blank_text(before, after))
    proved require kept_visible

    spares_others = rules.recasts_only_on_meeting(before, after)
    kept_others =
      tx.keeps_rule("a script only recasts parts that it brings together", spares_others)
    proved require kept_others

    kept_locked =
      tx.keeps_rule("a locked part keeps its actor", rules.keeps_locked_parts(before, after))
    proved require kept_locked

    kept_locks = tx.keeps_rule("a script changes no lock", rules.scripts_keep_locks(before, after))
    proved require kept_locks

    if not tx.skips_proof {
      proved require rules.releases_no_shared_reference(before, after)
      proved require rules.recasts_only_cheaper_parts(before, after)
      proved require if casts_know_drafts(before) { casts_know_drafts(after) }
      proved require if casts_know_drafts(before) and casts_know_releases(before) {
        casts_know_releases(after)
      }

      proved require if casts_know_only_episodes(before) { casts_know_only_episodes(after) }
    }
  }
}

fn State.is_both(self, key: (Text, Int)) -> Bool { @drafts.has(key) and @releases.has(key) }
