// Scenes about appointing and removing editors.
import server/scenarios
import ./clients { log_in, sign_up, Studio }
import ./fixtures { with_server }

with scenarios

test "only the admin appoints and removes editors" {
  with_server(() => {
    (admin, wanjiru) = (log_in("admin").client, sign_up("wanjiru").client)
    _ = sign_up("amina")
    expect wanjiru.put("/editors/wanjiru", "").status() == 403
    expect admin.put("/editors/nobody", "").status() == 404
    expect admin.put("/editors/wanjiru", "").status() == 204
    expect wanjiru.post("/serials", `{"title":"Siri"}`).status() == 201
    expect wanjiru.put("/editors/amina", "").status() == 403
    expect admin.delete("/editors/admin").status() == 403
    expect admin.delete("/editors/wanjiru").status() == 204
    expect wanjiru.post("/serials", `{"title":"Siri"}`).status() == 403
  })
}

test "an account that's named by an email address is hired and appointed like any other" {
  with_server(() => {
    (studio, juma) = (Studio(), sign_up("juma@example.com"))
    (admin, hire) = (studio.editor, `{"name":"JUMA@example.com","languages":["sw"]}`)
    expect admin.post("{studio.path}/actors", hire).text_at("id") == juma.id
    expect juma.client.get("/serials").int_at("serials.size") == 1
    expect admin.post("{studio.path}/actors", hire.replace("JUMA", "nobody")).status() == 404

    expect admin.put("/editors/juma%40example.com", "").status() == 204
    expect juma.client.post("/serials", `{"title":"Siri"}`).status() == 201
    expect admin.delete("/editors/juma%40example.com").status() == 204
    expect juma.client.post("/serials", `{"title":"Siri"}`).status() == 403
  })
}
