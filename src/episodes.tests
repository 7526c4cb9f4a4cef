// Scenes about submitting, previewing and withdrawing a script. recasting.tests has its recasts.
import json
import server/scenarios { power_loss, start, stored_rows }
import ./clients {
  expect_bad_field, expect_conflict, expect_script_reply, refusal_of, script_of, sign_up, Studio,
}
import ./fixtures { meeting, parted, Troupe, with_doubled_parts, with_server, with_troupe }

with scenarios

test "an editor submits, revises and withdraws a script" {
  with_server(() => {
    studio = Studio()
    amina = studio.hire("amina").client
    expect studio.submit(1, "a JUMA Hodi, b Zawadi Karibu | c Juma Asante").status() == 201
    expect amina.get(studio.episode(1)).body
      == json.encode(script_of("a juma Hodi, b zawadi Karibu | c juma Asante"))
    expect studio.submit(1, "a Juma Jambo").status() == 200
    expect amina.get(studio.episode(1)).body == json.encode(script_of("a juma Jambo"))
    expect sign_up("stranger").client.get(studio.episode(1)).status() == 404

    expect amina.delete(studio.episode(1)).status() == 403
    expect studio.editor.delete(studio.episode(1)).status() == 204
    expect amina.get(studio.episode(1)).status() == 404
  })
}

test "a bad script is refused" {
  with_server(() => {
    studio = Studio()
    good = json.encode(script_of("a Juma Hodi"))
    for bad in [
      good.replace(`"sw"`, `"fr"`),
      good.replace("Hodi", " "),
      good.replace("Juma", ""),
      `{"title":"Siri","scenes":[]}`,
      `{"title":"Siri","scenes":[{"lines":[]}]}`,
    ] {
      expect studio.editor.put(studio.episode(1), bad).status() == 400
    }

    expect studio.submit(1, "a Juma Hodi | a Juma Hodi").text_at("error") == "repeated_line_id"
    expect studio.editor.put(studio.episode(0), good).status() == 404
    expect studio.editor.put("/serials/none/episodes/1", good).status() == 404
    expect studio.editor.get(studio.episode(1)).status() == 404
  })
}

// The JSON of a script of one line, in which each text has this many letters.
fn sized_script(title: Int, speaker: Int, text: Int) -> Text {
  script = script_of("l1 {"a".repeat(speaker)} {"a".repeat(text)}")
  json.encode(Script { ..script, title: "a".repeat(title) })
}

test "an episode's number, a title, a speaker, a line and a reference may each reach their limit" {
  with_troupe(troupe => {
    Troupe { studio, amina, .. } = troupe
    (editor, last) = (studio.editor, studio.episode(10_000))
    expect editor.put(last, sized_script(200, 60, 2_000)).status() == 201
    expect editor.put(studio.episode(10_001), sized_script(200, 60, 2_000)).status() == 404
    expect_bad_field(editor.put(last, sized_script(201, 60, 2_000)), "title")
    expect_bad_field(editor.put(last, sized_script(200, 61, 2_000)), "scenes[0].lines[0].speaker")
    expect_bad_field(editor.put(last, sized_script(200, 60, 2_001)), "scenes[0].lines[0].text")

    speaker = "a".repeat(60)
    expect studio.claim_part(amina, speaker).status() == 200
    longest = "l1 {speaker} {"a".repeat(2_000)}"
    expect_bad_field(studio.report(amina, 10_000, longest, "a".repeat(501)), "reference")
    expect studio.report(amina, 10_000, longest, "a".repeat(500)).status() == 201
  })
}

test "a line or a title that shows nothing is refused" {
  with_server(() => {
    studio = Studio()
    (editor, good) = (studio.editor, json.encode(script_of("l1 Bibi Hodi")))
    for text in ["\u{200b}", " \u{feff}\u{2060} ", "\u{ad}", "\u{0}"] {
      reply = editor.put(studio.episode(2), good.replace(`"Hodi"`, json.quote(text)))
      expect_bad_field(reply, "scenes[0].lines[0].text")
    }

    expect_bad_field(editor.put(studio.episode(2), good.replace("Siri", "\u{200b}")), "title")
    expect_bad_field(editor.post("/serials", `{"title":"\u200b"}`), "title")
    expect editor.get(studio.episode(2)).status() == 404
  })
}

test "a line that shows anything is kept just as it was sent" {
  with_server(() => {
    (studio, short) = (Studio(), "a bibi Ho\u{200b}di, b bibi …")
    expect studio.submit(2, short).status() == 201
    expect studio.editor.get(studio.episode(2)).body == json.encode(script_of(short))
  })
}

test "a preview says what a script would do, and saves nothing" {
  with_doubled_parts(troupe => {
    studio = troupe.studio
    rows = stored_rows()
    preview = studio.preview(2, meeting)
    expect_script_reply(preview, 200, 2, troupe.recast("bibi", "juma", 1), "[1]")
    troupe.expect_untouched()
    expect_script_reply(studio.preview(1, parted), 200, 1, "[]", "[]")
    reworded = parted.replace("Hodi", "Jambo")
    expect_script_reply(studio.preview(1, reworded), 200, 1, "[]", "[1]")

    expect stored_rows() == rows
    power_loss()
    start([])
    troupe.expect_untouched()

    submitted = studio.submit(2, meeting)
    expect submitted.status() == 201 and submitted.body == preview.body
  })
}

test "a preview leaves its idempotency key for the script itself" {
  with_doubled_parts(troupe => {
    studio = troupe.studio
    keyed = Studio { ..studio, editor: studio.editor.with_header("idempotency-key", "k") }
    expect keyed.preview(2, meeting).int_at("recast.size") == 1
    _ = studio.editor.delete("{studio.part("bibi")}/actor")
    expect keyed.preview(2, meeting).int_at("recast.size") == 0
    expect keyed.submit(2, meeting).status() == 201
  })
}

test "a preview gets the refusal that submitting the script would" {
  with_doubled_parts(troupe => {
    (studio, good) = (troupe.studio, json.encode(script_of(meeting)))
    repeated = refusal_of(studio, 2, json.encode(script_of("a Bibi Hodi | a Juma Hodi")))
    expect repeated.status() == 400 and repeated.text_at("error") == "repeated_line_id"
    expect refusal_of(studio, 2, good.replace("Habari", " ")).status() == 400
    expect refusal_of(studio, 2, good + " ".repeat(1 << 20)).status() == 413
    expect refusal_of(studio, 0, good).status() == 404
    expect refusal_of(Studio { ..studio, path: "/serials/none" }, 2, good).status() == 404

    _ = studio.release(1)
    expect_conflict(refusal_of(studio, 1, good), "released")

    for episode in 2..=101 { expect studio.submit(episode, "a Bibi Hodi").status() == 201 }
    too_many = refusal_of(studio, 102, good)
    expect too_many.status() == 409
    expect too_many.text_at("message") == "The serial has too many unreleased episodes."
    expect studio.preview(101, meeting).status() == 200
  })
}
