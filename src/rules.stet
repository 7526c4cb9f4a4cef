// The rules that every change follows, whichever route made it. `State.rules` lists them all.
//
// - A rule that's *checked* is tested before each change is saved. If it's broken, nothing is.
// - A rule that's *proved* can't be broken by any route, or `stet prove` fails.
//
// A rule about a single row is a claim on its type instead, as in cast.stet and takes.stet.
part of state

pub State is saved_state.Stored {
  keeps_members = true
  fn rules(before: State, after: State, edit tx: Tx) {
    // A new table won't compile until it's listed here. Give it a rule too.
    State { serials: _, actors: _, casts: _, drafts: _, takes: _, releases: _ } = after

    // Only checked.
    enforce_permissions(before, after, edit tx)
    enforce_casting(before, after, edit tx)
    enforce_quotas(before, after, edit tx)

    // Checked and proved. `keeps_rule` checks a rule, and Stet asks for its proof by a second line,
    // which requires the answer by name. A helper with both lines would hide the rules' names from
    // `stet review`, and have every failed proof point at one line.
    var kept = tx.keeps_rule("a released episode never changes", keeps_releases(before, after))
    proved require kept

    kept = tx.keeps_rule("a released episode has no draft", is_draft_or_release(before, after))
    proved require kept

    is_faithful = releases_only_ready_drafts(before, after, tx.now)
    kept = tx.keeps_rule("a release is its draft, with its accepted takes", is_faithful)
    proved require kept

    kept = tx.keeps_rule("a take stays as it was reported", keeps_old_takes(before, after))
    proved require kept

    are_own = adds_only_own_takes(before, after, tx.user_id)
    kept = tx.keeps_rule("a new take is pending, current and the caller's", are_own)
    proved require kept

    kept = tx.keeps_rule("no new text is blank", adds_no_blank_text(before, after))
    proved require kept

    spares_others = recasts_only_on_meeting(before, after)
    kept = tx.keeps_rule("a script only recasts parts that it brings together", spares_others)
    proved require kept

    kept = tx.keeps_rule("a locked part keeps its actor", keeps_locked_parts(before, after))
    proved require kept

    kept = tx.keeps_rule("a script changes no lock", scripts_keep_locks(before, after))
    proved require kept

    // Only proved, since checking these would be too slow. The `if` leaves out the tests that break
    // a rule on purpose, as `keeps_rule` does by itself. It leaves out no route, since package.stet
    // lets nobody call `skip_proof`.
    if not tx.skips_proof {
      proved require releases_no_shared_reference(before, after)
      proved require recasts_only_cheaper_parts(before, after)

      // meetings.stet shows that these keep an actor's characters apart.
      proved require if casts_know_drafts(before) { casts_know_drafts(after) }
      proved require if casts_know_drafts(before) and casts_know_releases(before) {
        casts_know_releases(after)
      }

      proved require if casts_know_only_episodes(before) { casts_know_only_episodes(after) }
    }
  }
}

fn enforce_permissions(before: State, after: State, edit tx: Tx) {
  by_editor = tx.role >= editor_role
  only_editors = after.serials.all_changes(before.serials, (_, _, _) => by_editor)
    and after.actors.all_changes(before.actors, (_, _, _) => by_editor)
    and after.drafts.all_changes(before.drafts, (_, _, _) => by_editor)
    and after.releases.all_changes(before.releases, (_, _, _) => by_editor)
  tx.guard_rule("only an editor changes a serial", only_editors)

  only_own_parts = by_editor or after.casts.all_changes(before.casts, (serial, _, _) => {
    (was, now) = (before.cast_of(serial), after.cast_of(serial))
    parts_of_others(was.voices, tx.user_id) == parts_of_others(now.voices, tx.user_id)
  })

  tx.guard_rule("an actor claims and gives up only their own parts", only_own_parts)

  same_locks = by_editor or after.casts.all_changes(before.casts, (serial, _, _) => {
    after.cast_of(serial).locks == before.cast_of(serial).locks
  })

  tx.guard_rule("only an editor locks or unlocks a part", same_locks)

  only_own_takes = by_editor
    or after.takes.all_changes(before.takes, ((serial, episode, line), _, _) => {
      (was, now) = (before.takes_of(serial, episode, line), after.takes_of(serial, episode, line))
      added = now.list.last() else return false
      now.list[..now.list.size - 1] == was.list
        and added.verdict is :pending
        and added.actor == tx.user_id
        and after.cast_of(serial).plays(tx.user_id, added.line.speaker)
    })

  tx.guard_rule("an actor only adds takes of their own parts", only_own_takes)
}

fn parts_of_others(voices: Voices, actor: Str) -> Voices {
  var others = copy voices
  others.retain((_, voice) => voice != actor)
  others
}

fn enforce_casting(before: State, after: State, edit tx: Tx) {
  // A Cast keeps apart the characters in the scenes that it knows of, so it has to know them all.
  knows_new_scenes = after.drafts.all_changes(before.drafts, ((serial, episode), _, draft) => {
    draft is not some(script)
      or after.cast_of(serial).scenes.get(episode) == Frozen.of(script.ensembles())
  })

  // A release removes its draft too, but its scenes have to stay.
  keeps_old_scenes = after.casts.all_changes(before.casts, (serial, _, _) => {
    now = after.cast_of(serial)
    before.cast_of(serial).scenes.all((episode, scenes) => {
      key = (serial, episode)
      now.scenes.get(episode) == scenes
        or (after.drafts.get(key) != before.drafts.get(key) and not after.releases.has(key))
    })
  })

  tx.guard_rule("the cast knows every scene", knows_new_scenes and keeps_old_scenes)

  only_hired = after.casts.all_changes(before.casts, (serial, _, _) => is_all_hired(after, serial))
    and after.actors.all_changes(before.actors, ((serial, _), _, _) => is_all_hired(after, serial))
  tx.guard_rule("only a serial's actors have its parts", only_hired)
}

fn is_all_hired(state: State, serial: Str) -> Bool {
  state.cast_of(serial).voices.all((_, actor) => state.actors.has((serial, actor)))
}

// A request may break one of these, and then gets 409 with its message.
fn enforce_quotas(before: State, after: State, edit tx: Tx) {
  few_actors = after.actors.all_changes(before.actors, ((serial, _), _, _) => {
    after.actors.count_under(serial) <= 200
  })

  tx.guard_rule(
    "a serial has at most 200 actors",
    few_actors,
    message: "The serial has too many actors.",
  )

  few_drafts = after.drafts.all_changes(before.drafts, ((serial, _), _, _) => {
    after.drafts.count_under(serial) <= 100
  })

  tx.guard_rule(
    "a serial has at most 100 drafts",
    few_drafts,
    message: "The serial has too many unreleased episodes.",
  )

  small_cast = after.casts.all_changes(before.casts, (serial, _, _) => {
    after.cast_of(serial).appearance_count() <= 100_000
  })

  tx.guard_rule(
    "a serial has at most 100,000 appearances",
    small_cast,
    message: "The serial is too long.",
  )
}

fn keeps_releases(before: State, after: State) -> Bool {
  after.releases.all_old_rows(before.releases, _ => false)
}

fn is_draft_or_release(before: State, after: State) -> Bool {
  after.drafts.all_changes(before.drafts, (key, _, _) => not after.is_both(key))
    and after.releases.all_changes(before.releases, (key, _, _) => not after.is_both(key))
}

fn State.is_both(self, key: (Text, Int)) -> Bool { @drafts.has(key) and @releases.has(key) }

fn releases_only_ready_drafts(before: State, after: State, now: Moment) -> Bool {
  after.releases.all_changes(before.releases, ((serial, episode), _, new_row) => {
    release = new_row else return true
    is_release_of(release, before, serial, episode)
      and release.at == now
      and after.cast_of(serial).voices == before.cast_of(serial).voices
  })
}

// Whether the release is this episode's draft, line for line, with the episode's own accepted takes
// in the cast's voices. It calls nothing in playlist.stet, or a slip there would change it too.
pub fn is_release_of(release: Release, state: State, serial: Str, episode: Int) -> Bool {
  script = state.drafts.get((serial, episode)) else return false
  cast = state.cast_of(serial)
  release.title == script.title
    and release.tracks.map(track => track.line) == script.lines()
    and release.tracks.all(track => {
      is_in_its_scene(track, script)
        and track.actor == cast.voices.get(track.line.speaker)
        and state.takes.get((serial, episode, track.line.id)) is some(takes)
        and plays_accepted_take(track, takes)
    })
}

fn is_in_its_scene(track: Track, script: Script) -> Bool {
  1 <= track.scene <= script.scenes.size and script.scenes[track.scene - 1].lines.has(track.line)
}

// A line never has a second accepted take, by the claim on Takes.
fn plays_accepted_take(track: Track, takes: Takes) -> Bool {
  takes.list.any(one => {
    one.verdict is :accepted
      and one.line == track.line
      and track.actor == one.actor
      and track.reference == one.reference
  })
}

// Only a take's verdict ever changes, and it's only removed along with its episode's draft.
fn keeps_old_takes(before: State, after: State) -> Bool {
  after.takes.all_changes(before.takes, ((serial, episode, _), old_row, new_row) => {
    was = old_row else return true
    now = new_row else return not after.drafts.has((serial, episode))
    was.list.size <= now.list.size
      and every at, one in was.list { Take { ..now.list[at], verdict: one.verdict } == one }
  })
}

// A new take is pending, and is the caller's own reading of a line of theirs as it's now worded.
fn adds_only_own_takes(before: State, after: State, caller: Str) -> Bool {
  after.takes.all_changes(before.takes, ((serial, episode, id), old_row, new_row) => {
    now = new_row else return true
    old_count = old_row?.list.size else 0
    every at in old_count..now.list.size {
      now.list[at].verdict is :pending
        and now.list[at].actor == caller
        and after.cast_of(serial).plays(caller, now.list[at].line.speaker)
        and after.drafts.get((serial, episode)) is some(script)
        and script.line(id) == now.list[at].line
    }
  })
}

// Rows that are older than this rule may hold blank text, so it only looks at what's new. A take's
// line and a release are copies of what's saved already, by their own rules.
fn adds_no_blank_text(before: State, after: State) -> Bool {
  after.serials.all_new_values(
    before.serials,
    serial => serial.title,
    title => not shows_nothing(title),
  )
    and after.drafts.all_changes(before.drafts, (_, _, draft) => {
      script = draft else return true
      script.has_no_blank_text()
    })
    and after.takes.all_changes(before.takes, (_, old_row, new_row) => {
      now = new_row else return true
      old_count = old_row?.list.size else 0
      every at in old_count..now.list.size { not shows_nothing(now.list[at].reference) }
    })
}

// A change to an episode's script leaves every part as it is, unless the new script has it meet
// another that its actor keeps.
fn recasts_only_on_meeting(before: State, after: State) -> Bool {
  after.drafts.all_changes(before.drafts, ((serial, _), _, draft) => {
    (was, now) = (before.cast_of(serial), after.cast_of(serial))
    script = draft else return now.voices == was.voices
    spares_other_parts(was, now, script)
  })
}

pub fn spares_other_parts(was: Cast, now: Cast, script: Script) -> Bool {
  now.voices.all((part, _) => was.voices.has(part)) and was.voices.all((part, actor) => {
    now.plays(actor, part) or script.scenes.any(scene => {
      scene.has_speaker(part) and scene.lines.any(line => {
        was.plays(actor, line.speaker) and now.plays(actor, line.speaker)
      })
    })
  })
}

// A part that was locked still has its actor, unless this change dismisses them. So unlocking a
// part and moving it take two changes.
fn keeps_locked_parts(before: State, after: State) -> Bool {
  after.casts.all_changes(before.casts, (serial, _, _) => {
    (was, now) = (before.cast_of(serial), after.cast_of(serial))
    was.voices.all((part, actor) => {
      not was.locks.has(part)
        or now.plays(actor, part)
        or (before.actors.has((serial, actor)) and not after.actors.has((serial, actor)))
    })
  })
}

// Saving, withdrawing or releasing a script neither locks a part nor unlocks one.
fn scripts_keep_locks(before: State, after: State) -> Bool {
  after.drafts.all_changes(before.drafts, ((serial, _), _, _) => {
    after.cast_of(serial).locks == before.cast_of(serial).locks
  })
}

// A release that's older than this rule may break it. It's only proved, since checking it would
// mean comparing every pair of lines.
spec fn releases_no_shared_reference(before: State, after: State) -> Bool {
  every key: (Text, Int) {
    if before.releases.row(key) is none and after.releases.row(key) is some(release) {
      shares_no_reference(release.tracks)
    }
  }
}

// This is `recasts_only_on_meeting`, with the locks and the rerecording compared. It's only proved,
// since checking it would mean counting every unreleased line a second time.
spec fn recasts_only_cheaper_parts(before: State, after: State) -> Bool {
  every serial: Text {
    every episode: Int {
      if after.drafts.row((serial, episode)) is some(script)
          and before.drafts.row((serial, episode)) != script {
        every part: Character {
          after.cast_of(serial).voices.get(part) == before.cast_of(serial).voices.get(part)
            or any kept: Character { gives_way(before, after, serial, script, part, kept) }
        }
      }
    }
  }
}
