// The people who call the server in scenes, and what several files expect of its replies.
import json
import server/scenarios { Reply, TestClient, anonymous, as_user }
import ./playlist { Track }
import ./script { Line, Scene, Script }

pub data Person { id: Text, client: TestClient }

fn sign_in_by(path: Str, name: Str) -> Person {
  reply = anonymous().post(path, "name={name}&password={name}+password", :form)
  Person { id: reply.text_at("id"), client: as_user(name).with_login(reply) }
}

pub fn sign_up(name: Str) -> Person { sign_in_by("/join", name) }

pub fn log_in(name: Str) -> Person { sign_in_by("/login", name) }

pub fn appoint(name: Str) -> Person {
  editor = sign_up(name)
  expect log_in("admin").client.put("/editors/{name}", "").status() == 204
  editor
}

pub fn try_login(name: Str, password: Str) -> Reply {
  anonymous().post("/login", json.object().put("name", name).put("password", password).finish())
}

pub fn token_status(client: TestClient) -> Int { client.get("/serials").status() }

pub fn change_password(client: TestClient, from: Str, to: Str) -> Reply {
  client.post("/password", json.object().put("old_password", from).put("new_password", to).finish())
}

pub fn reset_password(client: TestClient, name: Str, password: Str) -> Reply {
  body = json.object().put("password", password).finish()
  client.put("/accounts/{name.percent_encode()}/password", body)
}

// An editor at work on one serial, which is at `path`.
pub data Studio { editor: TestClient, path: Text }

pub fn Studio.new(title: Str = "Mji wa Siri") -> Studio {
  editor = log_in("admin").client
  id = editor.post("/serials", "\{\"title\":\"{title}\"}").text_at("id")
  Studio { editor, path: "/serials/{id}" }
}

pub fn Studio.hire(self, name: Str, languages: Str = `["en","sw"]`) -> Person {
  actor = sign_up(name)
  @take_on(actor, languages)
  actor
}

// Hires someone who has an account already.
pub fn Studio.take_on(self, actor: Person, languages: Str = `["en","sw"]`) {
  body = "\{\"name\":\"{actor.client.name}\",\"languages\":{languages}}"
  expect @editor.post("{@path}/actors", body).text_at("id") == actor.id
}

// Reads a line that's written as "id speaker text". It's in Swahili, unless "en" follows.
pub fn line(short: Str) -> Line {
  words = short.words().list()
  [id, speaker, text, ..] = words else panic("a line has at least three words")
  Line { id, speaker, language: if words.get(3) == "en" { :en } else { :sw }, text }
}

// Reads a script whose scenes are parted by "|", and whose lines are parted by commas.
pub fn script_of(short: Str) -> Script {
  scenes = short.split('|').map(scene => Scene { lines: scene.split(',').map(line) })
  Script { title: "Siri", scenes }
}

pub fn Studio.episode(self, number: Int) -> Text { "{@path}/episodes/{number}" }

pub fn Studio.submit(self, number: Int, short: Str) -> Reply {
  @editor.put(@episode(number), json.encode(script_of(short)))
}

pub fn Studio.preview(self, number: Int, short: Str) -> Reply {
  @editor.post("{@episode(number)}/preview", json.encode(script_of(short)))
}

// Previews a script and then submits it, and returns the refusal that both get.
pub fn refusal_of(studio: Studio, episode: Int, body: Str) -> Reply {
  preview = studio.editor.post("{studio.episode(episode)}/preview", body)
  submitted = studio.editor.put(studio.episode(episode), body)
  expect preview.status() == submitted.status() and preview.body == submitted.body
  preview
}

pub fn Studio.part(self, character: Str) -> Text {
  "{@path}/characters/{character.percent_encode()}"
}

pub fn Studio.claim_part(self, actor: Person, character: Str) -> Reply {
  actor.client.put("{@part(character)}/actor", "")
}

pub fn Studio.lock(self, character: Str) -> Reply { @editor.put("{@part(character)}/lock", "") }

pub fn Studio.unlock(self, character: Str) -> Reply { @editor.delete("{@part(character)}/lock") }

pub fn Studio.assign(self, character: Str, actor: Person) -> Reply {
  @editor.post("{@part(character)}/assign", json.object().put("actor", actor.id).finish())
}

pub fn Studio.actor_of(self, character: Str) -> Text? {
  json.decode<Text?>(@editor.get(@part(character)).json_at("actor"))
}

// The names that `GET /characters` lists.
pub fn Studio.characters(self) -> List<Text> {
  listed = @editor.get("{@path}/characters")
  List.filled_by(listed.int_at("characters.size"), i => listed.text_at("characters.{i}.character"))
}

pub fn Studio.is_locked(self, character: Str) -> Bool {
  json.decode<Bool>(@editor.get(@part(character)).json_at("locked"))
}

pub fn Studio.report(self, actor: Person, episode: Int, short: Str, reference: Str) -> Reply {
  body = json.object().put("line", line(short)).put("reference", reference).finish()
  actor.client.post("{@episode(episode)}/takes", body)
}

// `which` is a line's id and a take's number, as in "a/1".
pub fn Studio.judge(self, episode: Int, which: Str, verdict: Str) -> Reply {
  @editor.put("{@episode(episode)}/takes/{which}", json.object().put("verdict", verdict).finish())
}

pub fn Studio.accept(self, episode: Int) -> Reply { @editor.post("{@episode(episode)}/accept", "") }

pub fn Studio.accept_for(self, episode: Int, character: Str) -> Reply {
  @editor.post("{@episode(episode)}/accept?character={character.percent_encode()}", "")
}

// Reports a take and accepts it. By default its reference is the actor's name and the line's text.
pub fn Studio.record(self, actor: Person, episode: Int, short: Str, reference: Text? = none) {
  usual = "{actor.client.name}/{line(short).text}"
  number = @report(actor, episode, short, reference else usual).int_at("number")
  expect @judge(episode, "{line(short).id}/{number}", "accepted").status() == 200
}

pub fn Studio.playlist(self, episode: Int) -> Reply { @editor.get("{@episode(episode)}/playlist") }

// The playlist's status and then its references, with "-" for one that's missing.
pub fn Studio.heard(self, episode: Int) -> Text {
  playlist = @playlist(episode)
  tracks = json.decode<List<Track>>(playlist.json_at("tracks"))
  "{playlist.text_at("status")}: {tracks.map(track => track.reference else "-").join(" ")}"
}

pub fn Studio.release(self, episode: Int) -> Reply {
  @editor.post("{@episode(episode)}/release", "")
}

pub fn expect_conflict(reply: Reply, code: Str) {
  expect reply.status() == 409 and reply.text_at("error") == code
}

pub fn expect_bad_field(reply: Reply, field: Str) {
  expect reply.status() == 400
  expect reply.text_at("error") == "bad_request" and reply.text_at("field") == field
}

pub fn expect_script_reply(reply: Reply, status: Int, episode: Int, recast: Str, set_back: Str) {
  expect reply.status() == status
  expect reply.body == "\{\"episode\":{episode},\"recast\":{recast},\"no_longer_ready\":{set_back}}"
}
