// These tests break each rule on purpose. The routes never do, so nothing else would notice if a
// rule were weakened or removed.
import server/saved_state
import ./cast { Cast }
import ./clients { line, script_of }
import ./release { Release }
import ./script { Script }
import ./state { Actor, actor_role, Serial }
import ./takes { Takes, Verdict }

// Returns the name of the rule that this edit breaks, or "" if it breaks none.
fn broken_rule(before: State, user_id: Str, role: Int, make_edit: fn(edit State)) -> Text {
  var after = copy before, tx = saved_state.fake_tx(user_id, Moment.epoch(), role)
  make_edit(edit after)
  saved_state.run_rules(before, after, edit tx)
  tx.broken_rule?.text() else ""
}

fn add_serial(edit state: State) { state.serials.put("s", Serial { title: "Siri" }) }

test "only an editor changes a serial" {
  expect broken_rule(State {}, "ed", editor_role, add_serial) == ""
  expect broken_rule(State {}, "amina", actor_role, add_serial) == "only an editor changes a serial"
}

fn add_actors(edit state: State, count: Int) {
  for i in 0..count {
    state.actors.put(("s", "{i}"), Actor { name: "{i}", languages: [:sw] })
  }
}

test "only an editor hires, and at most 200 actors" {
  expect broken_rule(State {}, "ed", editor_role, state => add_actors(edit state, 200)) == ""
  expect broken_rule(State {}, "ed", editor_role, state => add_actors(edit state, 201))
    == "The serial has too many actors."
  expect broken_rule(State {}, "0", actor_role, state => add_actors(edit state, 1))
    == "only an editor changes a serial"
}

fn add_draft(edit state: State, number: Int, short: Str) {
  state.drafts.put(("s", number), Frozen.of(script_of(short)))
  state.edit_cast("s", cast => cast.set_scenes(number, script_of(short).ensembles()))
}

fn add_drafts(edit state: State, count: Int) {
  for number in 1..=count { add_draft(edit state, number, "a juma Hodi") }
}

test "only an editor submits a script, and at most 100 wait for release" {
  expect broken_rule(State {}, "ed", editor_role, state => add_drafts(edit state, 100)) == ""
  expect broken_rule(State {}, "ed", editor_role, state => add_drafts(edit state, 101))
    == "The serial has too many unreleased episodes."
  expect broken_rule(State {}, "amina", actor_role, state => add_drafts(edit state, 1))
    == "only an editor changes a serial"
}

// Actor "0" plays Juma, and Zawadi is open.
fn in_production() -> State {
  var state = State {}
  add_actors(edit state, 2)
  add_draft(edit state, 1, "a juma Hodi, b zawadi Karibu")
  state.edit_cast("s", cast => cast.claim_part("juma", "0"))
  state
}

fn broken_by_editor(make_edit: fn(edit State)) -> Text {
  broken_rule(in_production(), "ed", editor_role, make_edit)
}

fn broken_by_actor(id: Str, make_edit: fn(edit State)) -> Text {
  broken_rule(in_production(), id, actor_role, make_edit)
}

test "an actor claims and gives up only their own parts" {
  rule = "an actor claims and gives up only their own parts"
  for (id, broken) in [("1", ""), ("0", rule)] {
    expect broken_by_actor(
      id,
      state => state.edit_cast("s", cast => cast.claim_part("zawadi", "1")),
    ) == broken
  }

  for (id, broken) in [("0", ""), ("1", rule)] {
    expect broken_by_actor(id, state => state.edit_cast("s", cast => cast.vacate("juma"))) == broken
  }
}

fn add_take(edit state: State, short: Str, actor: Str, verdict: Verdict) {
  var takes = Takes()
  takes.judge(takes.report(line(short), actor, "1.wav"), verdict)
  state.takes.put(("s", 1, line(short).id), Frozen.of(takes))
}

test "an actor only adds takes of their own parts" {
  rule = "an actor only adds takes of their own parts"
  expect broken_by_actor("0", state => add_take(edit state, "a juma Hodi", "0", :pending)) == ""
  expect broken_by_actor("0", state => add_take(edit state, "a juma Hodi", "0", :accepted)) == rule
  expect broken_by_actor("0", state => add_take(edit state, "a juma Hodi", "1", :pending)) == rule
  expect broken_by_actor("1", state => add_take(edit state, "a juma Hodi", "1", :pending)) == rule

  var recorded = in_production()
  add_take(edit recorded, "a juma Hodi", "0", :rejected)
  expect broken_rule(recorded, "0", actor_role, state => state.takes.remove(("s", 1, "a"))) == rule
  expect broken_rule(
    recorded,
    "0",
    actor_role,
    state => add_take(edit state, "a juma Hodi", "0", :pending),
  ) == rule
}

test "an actor can't accept even their own take" {
  var recorded = in_production()
  add_take(edit recorded, "a juma Hodi", "0", :pending)
  expect broken_rule(
    recorded,
    "0",
    actor_role,
    state => add_take(edit state, "a juma Hodi", "0", :accepted),
  ) == "an actor only adds takes of their own parts"
}

test "even an editor only adds a pending take of their own line, as it's now worded" {
  rule = "a new take is pending, current and the caller's"
  for (short, actor, verdict, broken) in [
    ("a juma Hodi", "0", Verdict.pending, ""),
    ("a juma Hodi", "0", Verdict.accepted, rule),
    ("a juma Hodi", "1", Verdict.pending, rule),
    ("a juma Jambo", "0", Verdict.pending, rule),
    ("b zawadi Karibu", "0", Verdict.pending, rule),
    ("z juma Hodi", "0", Verdict.pending, rule),
  ] {
    expect broken_rule(in_production(), "0", editor_role, state => {
      add_take(edit state, short, actor, verdict)
    }) == broken
  }
}

test "a take stays as it was reported, until its draft goes" {
  rule = "a take stays as it was reported"
  var recorded = in_production()
  add_take(edit recorded, "a juma Hodi", "0", :pending)
  for (short, actor, broken) in [
    ("a juma Hodi", "0", ""),
    ("a juma Jambo", "0", rule),
    ("a juma Hodi", "1", rule),
  ] {
    expect broken_rule(recorded, "ed", editor_role, state => {
      add_take(edit state, short, actor, :accepted)
    }) == broken
  }

  key = ("s", 1, "a")
  expect broken_rule(recorded, "ed", editor_role, state => state.takes.remove(key)) == rule
  expect broken_rule(recorded, "ed", editor_role, state => state.takes.put(key, Frozen.of(Takes())))
    == rule
  expect broken_rule(recorded, "ed", editor_role, state => state.remove_draft("s", 1)) == ""
}

test "no new title, line or reference is blank" {
  for (text, broken) in [("\u{200b}.", ""), ("\u{200b}", "no new text is blank")] {
    expect broken_by_editor(state => state.serials.put("t", Serial { title: text })) == broken
    expect broken_by_editor(
      state => add_draft(edit state, 2, "a juma Hodi | b juma Haya, c juma {text}")
    ) == broken
    expect broken_by_editor(state => {
      state.drafts.put(("s", 1), Frozen.of(Script { ..state.draft("s", 1).value, title: text }))
    }) == broken

    var takes = Takes()
    _ = takes.report(line("a juma Hodi"), "0", text)
    expect broken_by_actor("0", state => state.takes.put(("s", 1, "a"), Frozen.of(takes))) == broken
  }
}

test "a blank reference that's already saved blocks neither a verdict nor another take" {
  var before = in_production()
  record(edit before, 1, "a juma Hodi", "\u{200b}")
  var takes = copy before.takes_of("s", 1, "a").value
  takes.judge(0, :rejected)
  _ = takes.report(line("a juma Hodi"), "0", "2.wav")
  expect broken_rule(before, "0", editor_role, state => {
    state.takes.put(("s", 1, "a"), Frozen.of(takes))
  }) == ""
}

test "the cast knows every scene" {
  rule = "the cast knows every scene"
  expect broken_by_editor(state => state.drafts.put(("s", 1), Frozen.of(script_of("a bibi Hodi"))))
    == rule
  expect broken_by_editor(state => state.edit_cast("s", cast => cast.remove_scenes(1))) == rule
}

// Actor "0" plays Juma and Bibi, who haven't met, and Zawadi is open. Returns the rule that's
// broken if episode 2 is given this script, and the cast is then edited.
fn broken_by_script(short: Str, make_edit: fn(edit Cast)) -> Text {
  var before = in_production()
  before.edit_cast("s", cast => cast.claim_part("bibi", "0"))
  broken_rule(before, "ed", editor_role, state => {
    add_draft(edit state, 2, short)
    state.edit_cast("s", cast => make_edit(edit cast))
  })
}

test "a script only recasts parts that it brings together" {
  rule = "a script only recasts parts that it brings together"
  (meeting, parted) = ("a juma Hodi, b bibi Karibu", "a juma Hodi | b bibi Karibu")
  expect broken_by_script(meeting, _ => {}) == ""
  expect broken_by_script(meeting, cast => cast.claim_part("bibi", "1")) == ""
  expect broken_by_script(meeting, cast => cast.vacate("juma")) == rule
  expect broken_by_script(parted, _ => {}) == ""
  expect broken_by_script(parted, cast => cast.vacate("bibi")) == rule
  expect broken_by_script(parted, cast => cast.claim_part("zawadi", "1")) == rule

  expect broken_by_editor(state => {
    state.remove_draft("s", 1)
    state.edit_cast("s", cast => cast.vacate("juma"))
  }) == rule
}

fn with_juma_locked() -> State {
  var state = in_production()
  state.edit_cast("s", cast => cast.lock("juma"))
  state
}

test "only an editor locks or unlocks a part" {
  for (role, broken) in [
    (editor_role, ""),
    (actor_role, "only an editor locks or unlocks a part"),
  ] {
    expect broken_rule(
      in_production(),
      "0",
      role,
      state => state.edit_cast("s", cast => cast.lock("juma")),
    ) == broken
    expect broken_rule(
      with_juma_locked(),
      "0",
      role,
      state => state.edit_cast("s", cast => cast.unlock("juma")),
    ) == broken
  }
}

fn broken_with_lock(make_edit: fn(edit State)) -> Text {
  broken_rule(with_juma_locked(), "ed", editor_role, make_edit)
}

test "a locked part keeps its actor, unless they're dismissed" {
  rule = "a locked part keeps its actor"
  expect broken_with_lock(state => state.edit_cast("s", cast => {
    cast.unlock("juma")
    cast.assign("juma", "1")
    cast.lock("juma")
  })) == rule

  for (dismissed, broken) in [("0", ""), ("1", rule)] {
    expect broken_with_lock(state => {
      state.actors.remove(("s", dismissed))
      state.edit_cast("s", cast => cast.vacate_parts_of("0"))
    }) == broken
  }
}

test "a script changes no lock" {
  expect broken_with_lock(state => add_draft(edit state, 2, "a juma Hodi")) == ""
  expect broken_with_lock(state => {
    state.remove_draft("s", 1)
    state.edit_cast("s", cast => cast.unlock("juma"))
  }) == "a script changes no lock"

  expect broken_by_script("a juma Hodi", cast => cast.lock("juma")) == "a script changes no lock"
}

test "only a serial's actors have its parts" {
  rule = "only a serial's actors have its parts"
  expect broken_by_editor(state => state.actors.remove(("s", "1"))) == ""
  expect broken_by_editor(state => state.actors.remove(("s", "0"))) == rule
  expect broken_by_editor(state => state.edit_cast("s", cast => cast.claim_part("zawadi", "2")))
    == rule
}

const two_scenes = "a juma Hodi, b zawadi Karibu | c juma Asante"

// Gives every line of the script an accepted take by its speaker's actor.
fn record(edit state: State, number: Int, short: Str, reference: Str) {
  for one in script_of(short).lines() {
    var takes = Takes()
    takes.judge(takes.report(one, state.cast_of("s").voices[one.speaker], reference), :accepted)
    state.takes.put(("s", number, one.id), Frozen.of(takes))
  }
}

// Episodes 1 and 2 are ready, and differ only in their recordings.
fn ready() -> State {
  var state = in_production()
  state.edit_cast("s", cast => cast.claim_part("zawadi", "1"))
  for number in 1..=2 {
    add_draft(edit state, number, two_scenes)
    record(edit state, number, "a juma Hodi", "{number}.wav")
    record(edit state, number, "b zawadi Karibu", "{number}b.wav")
    record(edit state, number, "c juma Asante", "{number}c.wav")
  }

  state
}

fn release_of(state: State, number: Int, at: Moment = Moment.epoch()) -> Release {
  Release(state.draft("s", number), state.cast_of("s").voices, state.episode_takes("s", number), at)
}

fn put_release(edit state: State, number: Int, release: Release) {
  state.remove_draft("s", number)
  state.releases.put(("s", number), Frozen.of(release))
}

fn release_first(edit state: State) { put_release(edit state, 1, release_of(ready(), 1)) }

test "only an editor releases an episode, and then it never changes" {
  expect broken_rule(ready(), "ed", editor_role, state => release_first(edit state)) == ""
  expect broken_rule(ready(), "0", actor_role, state => release_first(edit state))
    == "only an editor changes a serial"
  expect broken_rule(ready(), "ed", editor_role, state => {
    state.releases.put(("s", 1), Frozen.of(release_of(ready(), 1)))
  }) == "a released episode has no draft"

  var released = ready()
  release_first(edit released)
  rule = "a released episode never changes"
  expect broken_rule(released, "ed", editor_role, state => {
    put_release(edit state, 1, release_of(ready(), 2))
  }) == rule

  expect broken_rule(released, "ed", editor_role, state => state.releases.remove(("s", 1))) == rule
  expect broken_rule(released, "ed", editor_role, state => add_draft(edit state, 1, two_scenes))
    == "a released episode has no draft"
}

test "a released episode's scenes stay in the cast, from the change that releases it" {
  var released = ready()
  release_first(edit released)
  for before in [ready(), released] {
    for scenes in [none, some(script_of("a juma Hodi | b zawadi Karibu").ensembles())] {
      expect broken_rule(before, "ed", editor_role, state => {
        release_first(edit state)
        state.edit_cast("s", cast => {
          if scenes is some(others) { cast.set_scenes(1, others) } else { cast.remove_scenes(1) }
        })
      }) == "the cast knows every scene"
    }
  }
}

const faithful = "a release is its draft, with its accepted takes"

fn broken_by_release(before: State, number: Int, release: Release) -> Text {
  broken_rule(before, "ed", editor_role, state => put_release(edit state, number, release))
}

test "a release has its own draft's title, lines and scenes, and the time of its change" {
  expect broken_by_release(ready(), 3, release_of(ready(), 1)) == faithful
  expect broken_by_release(ready(), 1, release_of(ready(), 1, Moment.epoch() + 1s)) == faithful

  for script in [
    Script { ..script_of(two_scenes), title: "Pwani" },
    script_of("a juma Hodi, b zawadi Karibu"),
    script_of("b zawadi Karibu, a juma Hodi | c juma Asante"),
    script_of("a juma Hodi | b zawadi Karibu, c juma Asante"),
  ] {
    var other = ready()
    other.drafts.put(("s", 1), Frozen.of(script))
    expect broken_by_release(ready(), 1, release_of(other, 1)) == faithful
  }
}

test "a release has its own episode's accepted takes, in the voices of that moment" {
  release = release_of(ready(), 1)
  expect broken_by_release(ready(), 2, release) == faithful

  for (short, actor, verdict, broken) in [
    ("a juma Hodi", "0", Verdict.accepted, ""),
    ("a juma Hodi", "0", Verdict.pending, faithful),
    ("a juma Jambo", "0", Verdict.accepted, faithful),
    ("a juma Hodi", "1", Verdict.accepted, faithful),
  ] {
    var before = ready()
    add_take(edit before, short, actor, verdict)
    expect broken_by_release(before, 1, release) == broken
  }

  var opened = ready()
  opened.edit_cast("s", cast => cast.vacate("juma"))
  expect broken_by_release(opened, 1, release) == faithful
  expect broken_rule(ready(), "ed", editor_role, state => {
    release_first(edit state)
    state.edit_cast("s", cast => cast.vacate("juma"))
  }) == faithful
}

test "a serial has at most 100,000 appearances" {
  for (count, broken) in [(99_998, ""), (99_999, "The serial is too long.")] {
    scenes = List.filled<List<Text>>(count, ["bibi"])
    expect broken_by_editor(state => state.edit_cast("s", cast => cast.set_scenes(2, scenes)))
      == broken
  }
}
