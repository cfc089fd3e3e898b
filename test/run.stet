// Plays the largest game through the built server: 30 members for 40 years, each of whom builds all
// that every block can hold. Each year one of them tries the next ten. Then it kills the server,
// checks that the game is still there, and has everyone leave it.
import exec
import json { Json }
import settings
import unix
import web

const member_count = 30
const years = 40
const password = "a long password"

data Login is Json { name: Text, password: Text }
data Joined is Json { token: Text }
data Game is Json { id: Text, invitation: Text }
data Order { kind: Text, site: Text, area: Text? = none }
data Plan is Json { transfers: List<Text>, orders: List<Order> }
data School { places: Int, pupils: Int }
data Town is Json { year: Int, schools: List<School> }
data Trial is Json { plans: Map<Text, Plan> }
data Outlook is Json { years: List<Town> }
data Block { children_by_age: List<Int> }
data Census is Json { blocks: List<Block> }

const blocks = List.filled_by(80, i => "{Char(u8('A' + i % 10))}{i / 10 + 1}")

// Starts the server, and waits until it says that it's ready.
fn start() -> exec.Child {
  program = settings.program("PROGRAM") else panic("PROGRAM isn't set")
  options = exec.Start { output: :pipe, error: :inherit, overrides: exec.any_environment() }
  :started(server) = exec.start(program, options) else panic("the server didn't start")
  if Exec.stream(server, :output)?.next() is none { panic("the server didn't start") }
  server
}

fn sign_up(name: Str) -> web.Client {
  url = settings.url("URL") else panic("URL isn't set")
  var api = web.Client { site: web.site(url) }
  token = api.post_json<Joined>("/join", json.encode(Login { name, password })).token
  api.auth = web.bearer_from_secret(copy token, url)
  api
}

fn largest_plan(year: Int) -> Plan {
  var orders = List<Order>()
  for site in blocks {
    has_school = site is "B3" | "F3" | "B6" | "F6"
    if year == 1 and not has_school { orders.push(Order { kind: "school", site, area: "nearest" }) }
    if year == 4 { orders.grow_by(2, Order { kind: "extension", site }) }
    if year % 5 == 4 { orders.grow_by(4, Order { kind: "portable", site }) }
  }

  Plan { transfers: blocks, orders }
}

fn try_out(member: web.Client, id: Str, open_year: Int) {
  coming = List.filled_by(min(10, years - open_year + 1), i => open_year + i)
  trial = Trial { plans: Map.of(coming, year => ("{year}", largest_plan(year))) }
  began = Clock.monotonic()
  outlook = member.post_json<Outlook>("/games/{id}/trial", json.encode(trial))
  if open_year == years - 9 { Console.print("a trial took {Clock.monotonic() - began}") }

  if outlook.years.map(town => town.year) != coming { panic("a trial has the wrong years") }
  last = outlook.years[coming.size - 1]
  if last.schools.size != 80 or last.schools.any(school => school.places != 700) {
    panic("a trial's last year isn't fully built")
  }
}

fn play(members: [web.Client], id: Str) {
  for year in 1..=years {
    plan = web.Request { method: "PUT", body: :json(json.encode(largest_plan(year))) }
    for member in members { _ = member.request("/games/{id}/years/{year}/plan", plan) }
    _ = members[0].get("/games/{id}/forecast")
    try_out(members[0], id, year)

    began = Clock.monotonic()
    _ = members[0].request("/games/{id}/years/{year}/end", web.Request { method: "POST" })
    if year >= years - 1 {
      Console.print("year {year} took {Clock.monotonic() - began}")
    }
  }
}

fn check_last_year(member: web.Client, id: Str) {
  town = member.get_json<Town>("/games/{id}/towns/member29")
  if town.year != years or town.schools.size != 80 { panic("the town isn't finished") }
  if town.schools.any(school => school.places != 700) { panic("a school has the wrong places") }

  census = member.get_json<Census>("/games/{id}/census")
  school_age = census.blocks.sum(block => block.children_by_age[5..].sum())
  if town.schools.sum(school => school.pupils) != school_age { panic("the pupils don't add up") }

  _ = member.get("/games/{id}/towns/member29/map")
}

fn join(member: web.Client, game: Game) {
  _ = member.post_json<Game>(
    "/games/join",
    json.object().put("invitation", game.invitation).finish(),
  )
}

fn leave(member: web.Client, id: Str) {
  _ = member.request("/games/{id}/me", web.Request { method: "DELETE" })
}

fn delete_account(member: web.Client) {
  body = json.object().put("password", password).finish()
  _ = member.request("/me", web.Request { method: "DELETE", body: :json(body) })
}

fn check_report(member: web.Client, id: Str, report: [u8]) {
  if member.get("/games/{id}/years/{years}/report").body != report { panic("the report changed") }
}

// The chair leaves and comes back by a new invitation, and is then the last to go. One of the
// leavers deletes their account.
fn disband(members: [web.Client], id: Str, report: [u8]) {
  leave(members[0], id)
  join(members[0], members[1].post_json<Game>("/games/{id}/invitation", "\{}"))
  for member in members[1..] { leave(member, id) }
  check_report(members[0], id, report)
  delete_account(members[1])
  _ = members[0].request("/games/{id}/me?delete_game=true", web.Request { method: "DELETE" })
}

fn main() {
  var server = start()
  members = List.filled_by(member_count, i => sign_up("member{i}"))
  game = members[0].post_json<Game>(
    "/games",
    json.object().put("name", "Millbrook").put("years", years).finish(),
  )
  for member in members[1..] { join(member, game) }

  play(members, game.id)
  report = members[0].get("/games/{game.id}/years/{years}/report").body

  _ = exec.stop(server, :kill, 0s)
  server = start()
  check_last_year(members[0], game.id)
  check_report(members[0], game.id, report)
  disband(members, game.id, report)

  // On Windows, :term is a kill.
  stopped = exec.stop(server, :term, 10s)
  if stopped is not :exited(0) and Process.system() is not :windows {
    panic("the server didn't stop cleanly")
  }
}
