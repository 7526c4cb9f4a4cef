// Scenes about recording jobs.
import server/scenarios
import ./clients { Studio }
import ./fixtures { with_server }

with scenarios

test "each episode is split into a job for each character" {
  with_server(() => {
    studio = Studio()
    amina = studio.hire("amina")
    _ = studio.submit(1, "a Juma Hodi, b Zawadi Karibu | c Juma Asante, d Juma Kwaheri")
    _ = studio.submit(2, "a Juma Kesho")
    _ = studio.claim_part(amina, "juma")
    studio.record(amina, 1, "a Juma Hodi")
    _ = studio.report(amina, 1, "c Juma Asante", "1.wav")

    all = amina.client.get("{studio.path}/jobs")
    expect all.int_at("jobs.size") == 3
    expect all.json_at("jobs.1")
      == `{"episode":1,"character":"zawadi","actor":null,"to_record":1,"in_review":0,"accepted":0}`
    mine = amina.client.get("{studio.path}/jobs?mine=true")
    expect mine.int_at("jobs.size") == 2 and mine.int_at("jobs.1.episode") == 2
    expect mine.json_at("jobs.0").ends_with(`"to_record":1,"in_review":1,"accepted":1}`)

    job = amina.client.get("{studio.episode(1)}/jobs/Juma")
    expect job.text_at("actor") == amina.id and job.int_at("lines.size") == 3
    expect job.json_at("lines.2")
      == `{"scene":2,"line":{"id":"d","speaker":"juma","language":"sw","text":"Kwaheri"},`
        + `"progress":"to_record"}`
    expect amina.client.get("{studio.episode(2)}/jobs/Zawadi").status() == 404
  })
}
