// These tests send requests to every route, including any that's added later. The scenes on each
// subject are in that subject's own file.
import json
import server/access_test { Customer }
import server/request_search
import server/scenarios
import ./committee {
  delete_account, end_year, extension_plan, full_plan, join, one_of_each, password_body, save_plan,
  sign_up, with_server,
}

// A customer is a committee. The tests start more games for it, so its leaver has to leave them
// all.
fn set_up_customer(name: Str) -> Customer {
  (chair, member, leaver) = (sign_up(name), sign_up("{name}_member"), sign_up("{name}_leaver"))
  created = chair.post("/games", json.object().put("name", name).finish())
  for person in [member, leaver] { join(person, created) }
  game = "/games/{created.text_at("id")}"
  for path in ["towns/{name}", "towns/{name}/map"] {
    expect member.get("{game}/{path}").status() == 200
  }

  end_year(chair, game, 1)
  expect member.get("{game}/years/1/report").status() == 200
  save_plan(member, game, 2, full_plan)
  expect member.get("{game}/years/2/plan").status() == 200
  for plans in ["\"2\":{one_of_each}", "\"2\":{full_plan},\"3\":{extension_plan}"] {
    expect member.post("{game}/trial", "\{\"plans\":\{{plans}}}").status() == 200
  }

  delete_account(sign_up("{name}_deleted"))
  deletion = leaver.new_request("DELETE", "/me", password_body)
  Customer { people: [chair, member], leavers: [(leaver, deletion)] }
}

test "each route keeps committees apart" with scenarios {
  set_time_limit(5m)
  access_test.run(with_server, set_up_customer, [
    :shared_input("POST /games/join", "invitation"),
    // Blocks look like ids, but are the same in every game. "" stands for a list's unnamed items.
    :shared_input("PUT /games/:id/years/:year/plan", "site"),
    :shared_input("PUT /games/:id/years/:year/plan", ""),
  ])
}

test "no sequence of requests breaks a rule" (seed: request_search.Seed) with scenarios {
  set_time_limit(3m)  // The server makes it wait after each few wrong passwords.

  // A trial has no change to find, since it never saves.
  request_search.run(with_server, seed, set_up_customer, except: ["POST /games/:id/trial"])
}
