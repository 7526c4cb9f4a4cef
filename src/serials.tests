// Scenes about starting and listing serials, and hiring their actors.
import json
import server/scenarios { anonymous, TestClient }
import ./clients { log_in, sign_up, Studio }
import ./fixtures { with_server }

with scenarios

test "only an editor starts a serial" {
  with_server(() => {
    (admin, body) = (log_in("admin").client, `{"title":"Mji wa Siri"}`)
    expect admin.post("/serials", body).text_at("title") == "Mji wa Siri"
    expect admin.post("/serials", `{"title":" "}`).status() == 400
    expect sign_up("amina").client.post("/serials", body).status() == 403
    expect anonymous().post("/serials", body).status() == 401
  })
}

test "an actor sees a serial only while they're hired for it" {
  with_server(() => {
    (studio, other) = (Studio("Mji wa Siri"), Studio("Pwani"))
    amina = studio.hire("amina", `["sw","sw"]`)
    expect studio.editor.get("/serials").int_at("serials.size") == 2
    seen = amina.client.get("/serials")
    expect seen.int_at("serials.size") == 1 and seen.text_at("serials.0.title") == "Mji wa Siri"
    expect amina.client.get("{studio.path}/actors").json_at("actors.0.languages") == `["sw"]`
    expect amina.client.get("{other.path}/actors").status() == 404

    expect studio.editor.delete("{studio.path}/actors/{amina.id}").status() == 204
    expect amina.client.get("{studio.path}/actors").status() == 404
    expect amina.client.get("/serials").int_at("serials.size") == 0
  })
}

// The titles on each page of the caller's serials.
fn pages_of(client: TestClient, limit: Int) -> List<Text> {
  var pages = List<Text>(), from = ""
  loop {
    page = client.get("/serials?limit={limit}&from={from.percent_encode()}")
    titles = List.filled_by(page.int_at("serials.size"), i => page.text_at("serials.{i}.title"))
    pages.push(titles.join(" "))
    from = json.decode<Text?>(page.json_at("next")) else return pages
    expect pages.size < 10
  }
}

test "the pages of serials have each that the caller may see, and no trace of the others" {
  with_server(() => {
    amina = sign_up("amina")
    studios = ["a", "b", "c", "d", "e", "f", "g"].map(title => Studio(title))
    for at in [1, 4, 5] { studios[at].take_on(amina) }
    editor = studios[0].editor
    expect pages_of(editor, 3) == ["a b c", "d e f", "g"]
    expect pages_of(amina.client, 1) == ["b", "e", "f"]
    expect pages_of(amina.client, 2) == ["b e", "f"]
    expect pages_of(amina.client, 3) == ["b e f"]
    expect pages_of(sign_up("stranger").client, 1) == [""]

    // A cursor doesn't name a serial that was skipped, and someone else's opens none.
    first = amina.client.get("/serials?limit=1")
    for at in [0, 2, 3, 6] {
      expect not first.contains(studios[at].path.trim_prefix("/serials/"))
    }

    borrowed = editor.get("/serials?limit=3").text_at("next").percent_encode()
    rest = amina.client.get("/serials?from={borrowed}")
    expect rest.int_at("serials.size") == 2 and rest.text_at("serials.0.title") == "e"

    for limit in [0, 201] { expect editor.get("/serials?limit={limit}").status() == 400 }
  })
}
