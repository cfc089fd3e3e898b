// Steps that the scenes share. A scene runs the real server on a simulated network, disk and clock.
import json
import server/scenarios { Reply, TestClient, anonymous, as_user }
import ./main

pub fn with_server(scenario: fn()) { scenarios.run(main.main, scenario) }

pub fn sign_up(name: Str) -> TestClient {
  as_user(name).with_login(anonymous().post("/join", "name={name}&password={name}+password", :form))
}

pub fn log_in(name: Str) -> TestClient {
  as_user(name)
    .with_login(anonymous().post("/login", "name={name}&password={name}+password", :form))
}

pub fn join(client: TestClient, game: Reply) -> Reply {
  client.post("/games/join", json.object().put("invitation", game.text_at("invitation")).finish())
}

// Starts a game whose chair is the first of these people, and returns its path.
pub fn start_game(people: [TestClient], years: Int = 3) -> Text {
  game =
    people[0].post("/games", json.object().put("name", "Millbrook").put("years", years).finish())
  for person in people[1..] { expect join(person, game).status() == 201 }
  "/games/{game.text_at("id")}"
}

pub fn end_year(chair: TestClient, game: Str, year: Int) -> Reply {
  chair.post("{game}/years/{year}/end", "")
}
