// Steps that the scenes share. A scene runs the real server on a simulated network, disk and clock.
import json
import server/scenarios { Reply, TestClient, anonymous, as_user }
import ./main

pub fn with_server(scenario: fn()) { scenarios.run(main.main, scenario) }

// Everyone has this password, so that a search can replay one person's request as another.
pub const password = "a long password"
pub const password_body = json.object().put("password", password).finish()

pub fn sign_up(name: Str) -> TestClient {
  as_user(name).with_login(
    anonymous().post("/join", "name={name}&password={password.percent_encode()}", :form)
  )
}

pub fn log_in(name: Str) -> TestClient {
  as_user(name).with_login(
    anonymous().post("/login", "name={name}&password={password.percent_encode()}", :form)
  )
}

pub fn join(client: TestClient, game: Reply) -> Reply {
  client.post("/games/join", json.object().put("invitation", game.text_at("invitation")).finish())
}

// Starts a game whose chair is the first of these people, and returns its path.
pub fn start_game(people: [TestClient], years: Int) -> Text {
  game =
    people[0].post("/games", json.object().put("name", "Millbrook").put("years", years).finish())
  for person in people[1..] { expect join(person, game).status() == 201 }
  "/games/{game.text_at("id")}"
}

pub fn end_year(chair: TestClient, game: Str, year: Int) -> Reply {
  chair.post("{game}/years/{year}/end", "")
}

pub fn leave(member: TestClient, game: Str) { expect member.delete("{game}/me").status() == 204 }

pub fn delete_account(member: TestClient) {
  expect member.call("DELETE", "/me", password_body).status() == 204
}

pub fn order(member: TestClient, game: Str, year: Int, kind: Str, site: Str) {
  orders = json.object().put("kind", kind).put("site", site).finish()
  expect member.put("{game}/years/{year}/plan", "\{\"orders\":[{orders}]}").status() == 200
}

// Ann starts a game of this many years, and Bo joins it.
pub fn ann_and_bo(years: Int) -> (TestClient, TestClient, Text) {
  (ann, bo) = (sign_up("ann"), sign_up("bo"))
  (ann, bo, start_game([ann, bo], years))
}

pub fn try_plans(member: TestClient, game: Str, plans: [(Int, Str)], years: Int? = none) -> Reply {
  length = if years is some(count) { "\"years\":{count}," } else { "" }
  by_year = plans.map(((year, plan)) => "\"{year}\":{plan}").join(",")
  member.post("{game}/trial", "\{{length}\"plans\":\{{by_year}}}")
}

// Ann and Bo have played two of their game's years. In the first, she ordered a portable and he an
// extension.
pub fn two_years_in(years: Int) -> (TestClient, TestClient, Text) {
  (ann, bo, game) = ann_and_bo(years)
  order(ann, game, 1, "portable", "B3")
  order(bo, game, 1, "extension", "F3")
  for year in 1..=2 { expect end_year(ann, game, year).status() == 204 }
  (ann, bo, game)
}
