// Steps that the scenes share. A scene runs the real server on a simulated network, disk and clock.
// A step such as `join` expects to succeed, while `ask_to_join` returns whatever the reply is.
import json
import server/scenarios { Reply, TestClient, anonymous, as_user, served_routes }
import ./main

pub fn with_server(scenario: fn()) { scenarios.run(main.main, scenario) }

// Everyone has this password, so that a search can replay one person's request as another.
pub const password = "a long password"
pub const password_body = json.object().put("password", password).finish()

pub fn sign_up(name: Str) -> TestClient {
  as_user(name).with_login(
    anonymous().post("/join", "name={name}&password={password.percent_encode()}", :form)
  )
}

pub fn log_in(name: Str) -> TestClient {
  as_user(name).with_login(
    anonymous().post("/login", "name={name}&password={password.percent_encode()}", :form)
  )
}

pub fn delete_account(member: TestClient) {
  expect member.call("DELETE", "/me", password_body).status() == 204
}

// Starts a game whose chair is the first of these people, and returns its path.
pub fn start_game(people: [TestClient], years: Int) -> Text {
  game =
    people[0].post("/games", json.object().put("name", "Millbrook").put("years", years).finish())
  for person in people[1..] { join(person, game) }
  "/games/{game.text_at("id")}"
}

// `game` is any reply that shows the invitation.
pub fn ask_to_join(client: TestClient, game: Reply) -> Reply {
  client.post("/games/join", json.object().put("invitation", game.text_at("invitation")).finish())
}

pub fn join(client: TestClient, game: Reply) { expect ask_to_join(client, game).status() == 201 }

pub fn leave(member: TestClient, game: Str) { expect member.delete("{game}/me").status() == 204 }

pub const extension_plan = `{"orders":[{"kind":"extension","site":"F3"}]}`

// The shortest plan that has all three parts.
pub const one_of_each =
  `{"redraw":{"D3":"F3"},"transfers":["D3"],"orders":[{"kind":"extension","site":"F3"}]}`

pub const full_plan = `{"redraw":{"D3":"F3","D4":"F3"},"transfers":["D3","D4"],"orders":[{"kind":"school","site":"I4","area":"nearest"},{"kind":"extension","site":"F3"}]}`

pub fn ask_to_save(member: TestClient, game: Str, year: Int, plan: Str) -> Reply {
  member.put("{game}/years/{year}/plan", plan)
}

pub fn save_plan(member: TestClient, game: Str, year: Int, plan: Str) {
  expect ask_to_save(member, game, year, plan).status() == 200
}

// Saves a plan that has just this order.
pub fn order(member: TestClient, game: Str, year: Int, kind: Str, site: Str) {
  orders = json.object().put("kind", kind).put("site", site).finish()
  save_plan(member, game, year, "\{\"orders\":[{orders}]}")
}

pub fn try_plans(member: TestClient, game: Str, plans: [(Int, Str)], years: Int? = none) -> Reply {
  length = if years is some(count) { "\"years\":{count}," } else { "" }
  by_year = plans.map(((year, plan)) => "\"{year}\":{plan}").join(",")
  member.post("{game}/trial", "\{{length}\"plans\":\{{by_year}}}")
}

pub fn ask_to_end_year(member: TestClient, game: Str, year: Int) -> Reply {
  member.post("{game}/years/{year}/end", "")
}

pub fn end_year(chair: TestClient, game: Str, year: Int) {
  expect ask_to_end_year(chair, game, year).status() == 204
}

// Ends each year from the open one to this one.
pub fn play_through(chair: TestClient, game: Str, last_year: Int) {
  open_year = chair.get(game).int_at("open_year")
  expect open_year <= last_year
  for year in open_year..=last_year { end_year(chair, game, year) }
}

// Ann starts a game of this many years, and Bo joins it.
pub fn ann_and_bo(years: Int) -> (TestClient, TestClient, Text) {
  (ann, bo) = (sign_up("ann"), sign_up("bo"))
  (ann, bo, start_game([ann, bo], years))
}

// Ann and Bo have played two of their game's years. In the first, she ordered a portable and he an
// extension.
pub fn two_years_in(years: Int) -> (TestClient, TestClient, Text) {
  (ann, bo, game) = ann_and_bo(years)
  order(ann, game, 1, "portable", "B3")
  order(bo, game, 1, "extension", "F3")
  play_through(ann, game, 2)
  (ann, bo, game)
}

// Fills in one of the server's routes.
pub fn path_in(game: Str, route: Str, year: Int, member: Str = "ann") -> Text {
  route.replace("/games/:id", game).replace(":member", member).replace(":year", "{year}")
}

// The path of every GET route, for Ann, Bo and the first years, and for some that don't exist.
pub fn every_get(game: Str) -> List<Text> {
  var paths = List<Text>()
  for (method, route) in served_routes() {
    if method != "GET" { continue }
    for member in ["ann", "bo", "nobody"] {
      for year in 0..=4 { paths.push_unique(path_in(game, route, year, member)) }
    }
  }

  expect not paths.any(path => path.contains(":"))  // A new kind of input needs values here.
  paths
}
