// Proves that an actor's replies don't depend on any serial that they weren't hired for. Nothing
// calls this code. It covers each handler's `_reply` function, so keep a route's logic in there.
// serials.stet has the claim on `GET /serials`.
import error
import server/http { Response, SignedIn }
import ./casting { CharacterView, Claimed, PartList }
import ./episodes
import ./jobs { Job, JobList, Wanted }
import ./names { ActorId, Speaker }
import ./publishing { EpisodeList, PlaylistView }
import ./recording { TakeView }
import ./reporting { NewTake, TakeList }
import ./script { Script }
import ./serials { ActorList }
import ./state { State }

// Every route under /serials/:serial that an actor may call. Add a case for each new one.
pub type Call =
  | list_actors
  | list_parts
  | show_part(character: Speaker)
  | claim_part(character: Speaker)
  | open_part(character: Speaker)
  | list_episodes
  | show_script(episode: Int)
  | show_playlist(episode: Int)
  | list_jobs(wanted: Wanted)
  | show_job(episode: Int, character: Speaker)
  | list_takes(episode: Int, line: Text)
  | report_take(actor: ActorId, episode: Int, new: NewTake)

type Outcome =
  | actors(ActorList)
  | parts(PartList)
  | part(CharacterView)
  | claimed(Claimed)
  | opened(Response)
  | episodes(EpisodeList)
  | script(Script)
  | playlist(PlaylistView)
  | jobs(JobList)
  | job(Job)
  | takes(TakeList)
  | reported(TakeView)
  | refused(error.Error)

fn outcome_of(edit state: State, caller: SignedIn<Text>, serial: Str, call: Call) -> Outcome {
  reply_to(edit state, caller, serial, call) catch refusal { :refused(refusal) }
}

fn reply_to(edit state: State, caller: SignedIn<Text>, serial: Str, call: Call) -> Outcome {
  match call {
    :list_actors => :actors(serials.actors_reply(state, caller, serial))
    :list_parts => :parts(casting.list_reply(state, caller, serial))
    :show_part(name) => :part(casting.show_reply(state, caller, serial, name))
    :claim_part(name) => :claimed(casting.claim_reply(edit state, caller, serial, name))
    :open_part(name) => :opened(casting.open_reply(edit state, caller, serial, name))
    :list_episodes => :episodes(publishing.list_reply(state, caller, serial))
    :show_script(episode) => :script(episodes.show_reply(state, caller, serial, episode))
    :show_playlist(episode) => :playlist(publishing.playlist_reply(state, caller, serial, episode))
    :list_jobs(wanted) => :jobs(jobs.list_reply(state, caller, serial, wanted))
    :show_job(episode, name) => :job(jobs.show_reply(state, caller, serial, episode, name))
    :list_takes(episode, line) => :takes(reporting.list_reply(state, caller, serial, episode, line))
    :report_take(actor, episode, new) =>
      :reported(reporting.report_reply(edit state, caller, actor, serial, episode, new))
  }
}

// This doesn't call access.stet, or a mistake there would change the rule along with the code.
spec fn is_outsider(state: State, caller: SignedIn<Text>, serial: Text) -> Bool {
  caller.role < 1 and state.actors.row((serial, caller.id)) is none
}

// Someone who isn't hired gets the same 404, whatever the serial holds and whether or not it
// exists.
pub fn outsider_is_refused(
  edit state: State,
  caller: SignedIn<Text>,
  serial: Text,
  call: Call,
) -> ProofOnly<Bool> fails nothing {
  claim result

  outcome = outcome_of(edit state, caller, serial, call)
  not_found = Outcome.refused(error.not_found())
  proof_only(if is_outsider(old state, caller, serial) { identical(outcome, not_found) })
}

// The two have the same rows for this serial, and may differ in any way for the others.
spec fn agree_on(one: State, other: State, serial: Text) -> Bool {
  identical(one.serials.row(serial), other.serials.row(serial))
    and identical(one.casts.row(serial), other.casts.row(serial))
    and (every key: (Text, Text) {
      if key.0 == serial { identical(one.actors.row(key), other.actors.row(key)) }
    })
    and (every key: (Text, Int) {
      if key.0 == serial { identical(one.drafts.row(key), other.drafts.row(key)) }
    })
    and (every key: (Text, Int) {
      if key.0 == serial { identical(one.releases.row(key), other.releases.row(key)) }
    })
    and (every key: (Text, Int, Text) {
      if key.0 == serial { identical(one.takes.row(key), other.takes.row(key)) }
    })
}

// A reply under one serial, or a refusal, doesn't depend on any other serial.
pub fn other_serials_change_no_reply(
  edit one: State,
  edit other: State,
  caller: SignedIn<Text>,
  serial: Text,
  call: Call,
) -> ProofOnly<Bool> fails nothing {
  proved require agree_on(one, other, serial)
  claim result

  proof lists_agree(one, other, serial)

  // The replies are made from these, and from single rows.
  prove identical(one.cast_of(serial), other.cast_of(serial))
  prove identical(one.releases_of(serial), other.releases_of(serial))
  prove if call is :show_playlist(episode) | :show_job(episode, _) {
    identical(one.episode_takes(serial, episode), other.episode_takes(serial, episode))
  }

  prove identical(publishing.draft_views(one, serial), publishing.draft_views(other, serial))
  prove identical(jobs.summaries_by_episode(one, serial), jobs.summaries_by_episode(other, serial))
  first = outcome_of(edit one, caller, serial, call)
  second = outcome_of(edit other, caller, serial, call)

  // One search over all the routes is too long, so each has a step.
  prove if call is :list_actors { identical(first, second) }
  prove if call is :list_parts { identical(first, second) }
  prove if call is :show_part(_) { identical(first, second) }
  prove if call is :claim_part(_) { identical(first, second) }
  prove if call is :open_part(_) { identical(first, second) }
  prove if call is :list_episodes { identical(first, second) }
  prove if call is :show_script(_) { identical(first, second) }
  prove if call is :show_playlist(_) { identical(first, second) }
  prove if call is :list_jobs(_) { identical(first, second) }
  prove if call is :show_job(_, _) { identical(first, second) }
  prove if call is :list_takes(_, _) { identical(first, second) }
  prove if call is :report_take(_, _, _) { identical(first, second) }
  proof_only(identical(first, second))
}

proof fn lists_agree(one: State, other: State, serial: Text) {
  require agree_on(one, other, serial)
  claim identical(
    one.actors.entries().filter(row => row.0.0 == serial),
    other.actors.entries().filter(row => row.0.0 == serial),
  )
  claim identical(
    one.drafts.entries().filter(row => row.0.0 == serial),
    other.drafts.entries().filter(row => row.0.0 == serial),
  )
  claim identical(
    one.releases.entries().filter(row => row.0.0 == serial),
    other.releases.entries().filter(row => row.0.0 == serial),
  )
  claim every episode: Int {
    identical(one.take_rows(serial, episode), other.take_rows(serial, episode))
  } by {
    takes_agree(one, other, serial, episode)
  }

  same_members_sorted(
    one.actors.entries().filter(row => row.0.0 == serial),
    other.actors.entries().filter(row => row.0.0 == serial),
    (a, b) => a.0 < b.0,
  )
  same_members_sorted(
    one.drafts.entries().filter(row => row.0.0 == serial),
    other.drafts.entries().filter(row => row.0.0 == serial),
    (a, b) => a.0 < b.0,
  )
  same_members_sorted(
    one.releases.entries().filter(row => row.0.0 == serial),
    other.releases.entries().filter(row => row.0.0 == serial),
    (a, b) => a.0 < b.0,
  )
}

proof fn takes_agree(one: State, other: State, serial: Text, episode: Int) {
  require agree_on(one, other, serial)

  spec ours = one.take_rows(serial, episode)
  spec theirs = other.take_rows(serial, episode)
  claim identical(ours, theirs)

  prove every row in ours { identical(other.takes.row(row.0), some(row.1)) }
  prove every row in theirs { identical(one.takes.row(row.0), some(row.1)) }
  prove every row in ours {
    any same in theirs { identical(row, same) }
  }

  prove every row in theirs {
    any same in ours { identical(row, same) }
  }

  same_members_sorted(ours, theirs, (a, b) => a.0 < b.0)
}
