// Starting a game. invitations.tests and leavers.tests have the scenes on joining and leaving one.
import server/scenarios
import ./committee { sign_up, with_server }

with scenarios

test "a game needs a name, and lasts 15 years unless it asks for 1 to 40" {
  with_server(() => {
    ann = sign_up("ann")
    expect ann.post("/games", `{"name":"Millbrook"}`).int_at("years") == 15
    expect ann.post("/games", `{"name":"Millbrook","years":40}`).int_at("years") == 40
    for body in [`{"name":""}`, `{"name":"M","years":0}`, `{"name":"M","years":41}`] {
      expect ann.post("/games", body).status() == 400
    }
  })
}

test "a game's name may have 80 characters, however many bytes they take" {
  with_server(() => {
    (ann, name) = (sign_up("ann"), "é".repeat(80))
    created = ann.post("/games", json.object().put("name", name).finish())
    expect created.status() == 201
    expect ann.get("/games/{created.text_at("id")}").text_at("name") == name
    expect ann.post("/games", json.object().put("name", "{name}é").finish()).status() == 400
  })
}
