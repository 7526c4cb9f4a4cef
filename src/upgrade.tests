// Scenes that open data in which a name was saved as commit 7006d95 spelled it.
import json
import random
import unicode
import server/http { Request, Response, Staff }
import server/members
import server/saved_state
import server/scenarios { kill, Reply, start }
import server/verbs { Verbs }
import ./accounts
import ./cast { Cast }
import ./casting
import ./clients { expect_conflict, script_of, Studio }
import ./fixtures { admin_settings, Troupe }
import ./judging
import ./main
import ./publishing
import ./recasting { Recast }
import ./reporting
import ./script { Script }
import ./serials
import ./spelling { character_named, name_in_request }
import ./state { admin_role, database, editor_role }

with scenarios

// `character_named` as it was at 7006d95. Saved names are spelled this way, so never update it.
fn old_spelling(typed: Str) -> Text {
  var plain = ""
  for char in typed.chars {
    if unicode.is_default_ignorable(char) { continue }
    plain.push_char(if char is '’' | '‘' | 'ʼ' { '\'' } else { char })
  }

  unicode.name_key(unicode.words(plain).join(" "))
}

fn old_submit(
  editor: Staff<Text>,
  request: Request,
  serial: Str,
  episode: Int,
  sent: Script,
) -> Response {
  var script = copy sent
  for edit scene in script.scenes {
    for edit line in scene.lines { line.speaker = old_spelling(line.speaker) }
  }

  database.write(request, editor, (state, _) => {
    _ = recasting.save_script(edit state, serial, episode, script) catch _ {
      panic("nothing is locked")
    }

    http.empty(201)
  })
}

fn add_old_routes(edit router: http.Router<Text>) {
  router.write("PUT /serials/:serial/episodes/:episode", old_submit)
  accounts.add_routes(edit router)
  serials.add_routes(edit router)
  casting.add_routes(edit router)
  reporting.add_routes(edit router)
  judging.add_routes(edit router)
  publishing.add_routes(edit router)
}

// The stand-in for the old build has today's other routes, which find a name as it's stored.
fn old_build() {
  with saved_state.Store = database.open() {
    members.add_admin_from_env("ADMIN_NAME", "ADMIN_PASSWORD", database, role: admin_role)
    http.serve(
      "127.0.0.1",
      scenarios.port,
      http.Config { staff_role: editor_role },
      request => members.identify_caller(request, database.members()),
      http.coded_errors,
      add_old_routes,
      store: database.upkeep(),
    )
  }
}

fn either_build() -> u8 {
  if Env.get("BUILD") != "old" { return main.main() }
  old_build() catch _ { return 1 }
  0
}

fn with_old_build(scene: fn(Troupe)) {
  scenarios.run(either_build, settings: admin_settings + ["BUILD=old"], () => scene(Troupe()))
}

fn upgrade() { start(["BUILD=new"]) }

// Amina's part meets Baraka's Juma in episode 1, which is released. Episodes 2 and 3 are ready.
fn Troupe.save_episodes(self, typed: Str) {
  name = old_spelling(typed)
  _ = @studio.submit(1, "n {typed} Hodi, j Juma Karibu")
  for episode in 2..=3 { _ = @studio.submit(episode, "n {typed} Hodi") }
  _ = @studio.claim_part(@amina, name)
  _ = @studio.claim_part(@baraka, "juma")
  for episode in 1..=3 { @studio.record(@amina, episode, "n {name} Hodi") }
  @studio.record(@baraka, 1, "j juma Karibu")
  expect @studio.release(1).status() == 201
}

fn expect_no_setback(reply: Reply) {
  expect reply.status() == 200
  expect reply.json_at("recast") == "[]" and reply.json_at("no_longer_ready") == "[]"
}

test "a character with an old spelling keeps his actor, lock and takes" {
  typed = each("Ng´ang´a", "Ng`ang`a")
  with_old_build(troupe => {
    Troupe { studio, amina, baraka } = troupe
    troupe.save_episodes(typed)
    playlist = studio.playlist(1).body
    upgrade()
    for name in ["Ng´ang´a", "NG'ANG'A", "ng`ang`a"] { expect studio.actor_of(name) == amina.id }

    expect studio.lock("Ng´ang´a").status() == 204
    expect studio.submit(4, "n Ng´ang´a Kesho").status() == 201
    expect studio.editor.get("{studio.path}/characters").int_at("characters.size") == 2
    part = studio.editor.get(studio.part("Ng´ang´a"))
    expect part.text_at("actor") == amina.id and part.json_at("locked") == "true"
    expect_conflict(studio.claim_part(baraka, "Ng´ang´a"), "already_cast")
    expect studio.report(amina, 4, "n Ng´ang´a Kesho", "kesho.wav").status() == 201

    script = studio.editor.get(studio.episode(2)).body
    expect_no_setback(studio.editor.put(studio.episode(2), script))
    expect_no_setback(studio.submit(2, "n Ng’ang’a Hodi"))

    kill()
    start([])
    expect studio.release(2).status() == 201 and studio.heard(2) == "released: amina/Hodi"
    expect studio.playlist(1).body == playlist
    expect studio.editor.get(studio.episode(1)).body
      == json.encode(script_of("n {old_spelling(typed)} Hodi, j juma Karibu"))
  })
}

test "a character with an old spelling keeps his meetings, and his stake in a recast" {
  with_old_build(troupe => {
    Troupe { studio, amina, baraka } = troupe
    troupe.save_episodes("Ng´ang´a")
    upgrade()
    expect studio.editor.delete("{studio.part("Ng'ang'a")}/actor").status() == 204
    expect_conflict(studio.claim_part(baraka, "Ng'ang'a"), "shares_scene")
    expect studio.claim_part(amina, "Ng'ang'a").status() == 200

    _ = studio.submit(4, "b Bibi Hodi")
    _ = studio.claim_part(amina, "Bibi")
    meeting = "n Ng'ang'a Hodi, b Bibi Karibu"
    for reply in [studio.preview(5, meeting), studio.submit(5, meeting)] {
      recasts = json.decode<List<Recast>>(reply.json_at("recast"))
      expect recasts.map(one => (one.character, one.to else "", one.recorded_lines_lost))
        == [("bibi", baraka.id, 0)]
    }

    for episode in 2..=3 { expect studio.heard(episode) == "ready: amina/Hodi" }
  })
}

test "a character who's in no script and has no actor gets his old takes back when he returns" {
  with_old_build(troupe => {
    Troupe { studio, amina, .. } = troupe
    _ = studio.submit(1, "n Ng´ang´a Hodi")
    _ = studio.claim_part(amina, "ng´ang´a")
    studio.record(amina, 1, "n ng´ang´a Hodi")
    expect amina.client.delete("{studio.part("ng´ang´a")}/actor").status() == 204
    _ = studio.submit(1, "j Juma Karibu")
    upgrade()

    for episode in [2, 1] { _ = studio.submit(episode, "n Ng'ang'a Hodi") }
    expect studio.claim_part(amina, "Ng'ang'a").status() == 200
    expect studio.heard(1) == "ready: amina/Hodi"
  })
}

test "two parts that were saved with one name stay apart" {
  with_old_build(troupe => {
    Troupe { studio, amina, baraka } = troupe
    _ = studio.submit(1, "a Ng´ang´a Hodi, b Ng'ang'a Karibu")
    _ = studio.claim_part(amina, "ng´ang´a")
    _ = studio.claim_part(baraka, "ng'ang'a")
    studio.record(amina, 1, "a ng´ang´a Hodi")
    studio.record(baraka, 1, "b ng'ang'a Karibu")
    upgrade()

    expect studio.actor_of("ng´ang´a") == amina.id
    for name in ["ng'ang'a", "Ng´ang´a", "ng`ang`a"] { expect studio.actor_of(name) == baraka.id }
    expect studio.release(1).status() == 201
    expect studio.heard(1) == "released: amina/Hodi baraka/Karibu"

    // In a script, even the stored spelling means the part with plain apostrophes.
    _ = studio.submit(2, "a ng´ang´a Hodi")
    expect studio.playlist(2).text_at("tracks.0.actor") == baraka.id
    expect studio.editor.get("{studio.path}/characters").int_at("characters.size") == 2
  })
}

test "of two parts with one name, one that's written out is unlocked only by its exact name" {
  with_old_build(troupe => {
    Troupe { studio, amina, baraka } = troupe
    for (episode, name, actor) in [(1, "ng´ang´a", amina), (2, "ng'ang'a", baraka)] {
      _ = studio.submit(episode, "n {name} Hodi")
      _ = studio.claim_part(actor, name)
    }

    upgrade()
    for name in ["ng´ang´a", "ng'ang'a"] { expect studio.lock(name).status() == 204 }
    expect studio.editor.delete(studio.episode(1)).status() == 204

    expect studio.unlock("ng´ang´a").status() == 204
    expect studio.characters() == ["ng'ang'a"]
    expect studio.actor_of("ng'ang'a") == baraka.id and studio.is_locked("ng'ang'a")
    expect studio.unlock("Ng´ang´a").status() == 204
    expect not studio.is_locked("ng'ang'a")
  })
}

// This fails if `character_named` changes in any way that leaves a saved name behind.
test "a saved name is found however it's now spelled, whichever letter or sign it holds" {
  set_time_limit(120s)
  for code in 0..0x2_0000 {
    typed = "A{Char.of(u32(code)) else continue}b"
    (stored, name) = (old_spelling(typed), character_named(typed))
    if stored == name { continue }
    var cast = Cast()
    cast.set_scenes(1, [[stored]])
    expect name_in_request(cast, typed) == stored and name_in_request(cast, name) == stored
  }
}

const old_styles: List<Text> = ["Ng´ang´a", "NG`ANG`A", "Ngʻang’a", "ng′ang′a"]

fn any_style(edit rng: random.Rng) -> Text {
  styles = old_styles + old_styles.map(typed => old_spelling(typed)) + ["Ng'ang'a", "NG’ANG’A"]
  styles[rng.below(styles.size)]
}

// Makes one call, and returns its reply with the name in today's spelling. A seed picks the call.
fn Troupe.step(self, seed: u64, stored: Str) -> Text {
  var rng = random.new(seed)
  (name, episode) = (any_style(edit rng), 1 + rng.below(2))
  actor = if rng.below(4) == 0 { @baraka } else { @amina }
  parting = if rng.below(2) == 0 { "," } else { "|" }
  script = "n {name} Hodi {parting} b Bibi Karibu | m {any_style(edit rng)} Haya"
  reply = match rng.below(22) {
    0..=1 => @studio.submit(episode, "n {name} Hodi")
    2..=4 => @studio.submit(episode, "b Bibi Karibu")
    5 => @studio.submit(episode, script)
    6 => @studio.preview(episode, script)
    7 => @studio.editor.delete(@studio.episode(episode))
    8..=9 => @studio.claim_part(actor, name)
    10 => @studio.claim_part(actor, "Bibi")
    11..=12 => @studio.editor.delete("{@studio.part(name)}/actor")
    13 => @studio.assign(name, actor)
    14 => @studio.lock(name)
    15 => @studio.unlock(name)
    16..=17 => @studio.report(actor, episode, "n {name} Hodi", "{rng.below(2)}.wav")
    18 => @studio.accept_for(episode, name)
    19 => @studio.editor.get(@studio.part(name))
    20 => @studio.editor.get("{@studio.episode(episode)}/jobs/{name.percent_encode()}")
    else => return "{@studio.release(episode).status()}"  // Its body has the time.
  }

  jobs = @studio.editor.get("{@studio.path}/jobs").body
  "{reply.status()} {reply.body} {jobs}".replace(stored, "ng'ang'a")
}

test "a serial with an old spelling answers every call as one with today's does" (seed: u64) {
  set_time_limit(120s)
  with_old_build(troupe => {
    var rng = random.new(seed)
    stored = old_spelling(old_styles[rng.below(old_styles.size)])
    twin = Troupe { ..troupe, studio: Studio() }
    for actor in [twin.amina, twin.baraka] { twin.studio.take_on(actor) }
    for (studio, name) in [(troupe.studio, stored[..]), (twin.studio, "ng'ang'a")] {
      _ = studio.submit(1, "n {name} Hodi")
      _ = studio.claim_part(troupe.amina, name)
      studio.record(troupe.amina, 1, "n {name} Hodi")
    }

    upgrade()
    for _ in 0..40 {
      call = u64(rng.below(1 << 32))
      expect troupe.step(call, stored) == twin.step(call, stored)
    }
  })
}
