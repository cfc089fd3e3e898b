// These tests run the real server on a simulated network, disk and clock.
import json
import tasks
import server/access_test { Customer }
import server/request_search
import server/scenarios { Reply, TestClient, anonymous, as_user, day, kill, start, wait }
import server/two_worlds
import ./committee {
  ann_and_bo, ask_to_end_year, ask_to_join, ask_to_save, delete_account, end_year, extension_plan,
  full_plan, join, leave, password_body, play_through, save_plan, sign_up, start_game, with_server,
}

test "a game needs a name, and lasts 15 years unless it asks for 1 to 40" with scenarios {
  with_server(() => {
    ann = sign_up("ann")
    expect ann.post("/games", `{"name":"Millbrook"}`).int_at("years") == 15
    expect ann.post("/games", `{"name":"Millbrook","years":40}`).int_at("years") == 40
    for body in [`{"name":""}`, `{"name":"M","years":0}`, `{"name":"M","years":41}`] {
      expect ann.post("/games", body).status() == 400
    }
  })
}

test "only those who were invited see a game, and only until they leave" with scenarios {
  with_server(() => {
    (ann, bo, cy) = (sign_up("ann"), sign_up("bo"), sign_up("cy"))
    game = start_game([ann, bo], years: 3)
    expect bo.get(game).json_at("members") == `["ann","bo"]`
    expect bo.get("/games").int_at("games.size") == 1

    expect cy.get(game).status() == 404 and cy.get("/games").int_at("games.size") == 0
    expect cy.post("/games/join", `{"invitation":"a guess"}`).status() == 404

    leave(ann, game)
    expect ann.get(game).status() == 404
    expect bo.get(game).json_at("members") == `["bo"]`
  })
}

test "people who join at the same moment each get one seat" with scenarios {
  with_server(() => {
    (ann, bo, cy) = (sign_up("ann"), sign_up("bo"), sign_up("cy"))
    game = start_game([ann], years: 3)
    invited = ann.get(game)
    statuses =
      simulate(only: [], () => tasks.map([bo, bo, cy], who => ask_to_join(who, invited).status()))
    expect statuses.sorted() == [201, 201, 409]
    expect ann.get(game).int_at("members.size") == 3
  })
}

test "everyone starts with the same town, whose schools hold the census's children" with scenarios {
  with_server(() => {
    (ann, bo, game) = ann_and_bo(years: 3)
    town = ann.get("{game}/towns/ann")
    expect town.body == ann.get("{game}/towns/bo").body
    expect town.text_at("schools.0.site") == "B3" and town.int_at("schools.0.places") == 400
    expect ann.get("{game}/towns/cy").status() == 404
    expect_everyone_counted(ann.get("{game}/census"), town)
  })
}

fn expect_everyone_counted(census: Reply, town: Reply) {
  schools = json.parse(town.body).at("schools").decode<List<json.Tree>>()
  blocks = json.parse(census.body).at("blocks").decode<List<json.Tree>>()
  for grade in 0..6 {
    expect schools.sum(school => school.at("grades").item(grade).int())
      == blocks.sum(block => block.at("children_by_age").item(grade + 5).int())
  }
}

test "a plan replaces the last one, survives a crash, and changes nothing yet" with scenarios {
  with_server(() => {
    ann = sign_up("ann")
    game = start_game([ann], years: 3)
    (plan, town) = ("{game}/years/1/plan", ann.get("{game}/towns/ann").body)
    save_plan(ann, game, 1, extension_plan)
    save_plan(ann, game, 1, `{"redraw":{"D3":"F3"},"transfers":["D3"]}`)

    kill()
    start([])
    expect ann.get(plan).body == `{"redraw":{"D3":"F3"},"transfers":["D3"],"orders":[]}`
    expect ann.get("{game}/towns/ann").body == town
  })
}

test "a refused plan names the blocks at fault, and leaves the saved one alone" with scenarios {
  with_server(() => {
    ann = sign_up("ann")
    game = start_game([ann], years: 3)
    plan = "{game}/years/1/plan"
    saved = ann.put(plan, extension_plan).body

    for (body, code, blocks) in [
      (`{"redraw":{"J1":"B3","J2":"B3"}}`, "cut_off", `["J1","J2"]`),
      (`{"redraw":{"A1":"A2"}}`, "no_school", `["A2"]`),
      (`{"redraw":{"B3":"F3"}}`, "holds_school", `["B3"]`),
      (`{"orders":[{"kind":"portable","site":"A1"}]}`, "no_school", `["A1"]`),
      (`{"orders":[{"kind":"school","site":"B3"}]}`, "site_is_full", `["B3"]`),
    ] {
      reply = ann.put(plan, body)
      expect reply.status() == 422 and reply.text_at("error") == code
      expect reply.json_at("blocks") == blocks
    }

    for body in [`{"redraw":{"K1":"B3"}}`, `{"transfers":["A9"]}`, `{"order":[]}`] {
      expect ann.put(plan, body).status() == 400
    }

    expect sign_up("stranger").put(plan, extension_plan).status() == 404
    expect ask_to_save(ann, game, 2, "\{}").status() == 409
    expect ann.get(plan).body == saved
  })
}

// A plan with all three parts. A longer one makes more requests than one simulation can hold.
const one_of_each =
  `{"redraw":{"D3":"F3"},"transfers":["D3"],"orders":[{"kind":"extension","site":"F3"}]}`

test "the rest of the committee can't tell that Ann has a plan" with scenarios {
  set_time_limit(10m)  // It tries every number in a census in every part of every path.
  two_worlds.run(with_server, worlds => {
    (ann, bo) = (sign_up("ann"), sign_up("bo"))

    // A longer forecast has more numbers than one simulation can try. This one still shows all
    // three parts of a plan, in its areas, its cost and who is moved. privacy.tests has a
    // three-year game.
    game = start_game([ann, bo], years: 1)
    _ = worlds.secretly(owner: ann, outsiders: [bo], () => ask_to_save(ann, game, 1, one_of_each))
    worlds.also_get(["{game}/years/1/plan", "{game}/towns/ann"])
  })
}

// A guest isn't in the test above, since so many refusals are more than one simulation can hold.
test "a guest gets the same refusal from every read, whether or not Ann has a plan" with scenarios {
  with_server(() => {
    ann = sign_up("ann")
    game = start_game([ann], years: 3)
    end_year(ann, game, 1)
    pages = [
      "", "/census", "/forecast", "/towns/ann", "/towns/ann/map", "/years/1/report",
      "/years/2/plan",
    ]
    paths = pages.map(page => "{game}{page}") + ["/games"]
    before = paths.map(path => anonymous().get(path).body)

    save_plan(ann, game, 2, extension_plan)
    for i, path in paths {
      reply = anonymous().get(path)
      expect ann.get(path).status() == 200 and reply.status() == 401 and reply.body == before[i]
    }
  })
}

test "each town follows its own plan, through the same births and arrivals" with scenarios {
  with_server(() => {
    (ann, bo, game) = ann_and_bo(years: 3)
    save_plan(bo, game, 1, full_plan)

    for year, places in [400, 400, 500] {
      end_year(ann, game, year + 1)
      (census, anns, bos) =
        (ann.get("{game}/census"), ann.get("{game}/towns/ann"), ann.get("{game}/towns/bo"))
      expect census.int_at("year") == year + 1
      for town in [anns, bos] { expect_everyone_counted(census, town) }
      expect bos.text_at("schools.1.site") == "F3" and bos.int_at("schools.1.places") == places
      expect bos.int_at("projects.size") == 2 and anns.int_at("projects.size") == 0
      expect bos.int_at("schools.1.pupils") > anns.int_at("schools.1.pupils")
    }

    expect bo.get(game).json_at("open_year") == "null"
    expect ask_to_end_year(ann, game, 4).status() == 409
    expect ask_to_save(bo, game, 4, extension_plan).status() == 409
  })
}

test "a forecast uses the caller's own plan, and knows all but those who arrive" with scenarios {
  with_server(() => {
    (ann, bo, game) = ann_and_bo(years: 3)
    anns_before = ann.get("{game}/forecast").body
    save_plan(bo, game, 1, full_plan)
    expect ann.get("{game}/forecast").body == anns_before

    forecast = bo.get("{game}/forecast")
    expect forecast.int_at("years.2.schools.1.places") == 500
    expect ann.get("{game}/forecast").int_at("years.2.schools.1.places") == 400

    end_year(ann, game, 1)
    town = bo.get("{game}/towns/bo")
    missed = List.filled_by(
      4,
      i => town.int_at("schools.{i}.pupils") - forecast.int_at("years.0.schools.{i}.known"),
    )
    expect missed.all(count => count >= 0)
    expect 0 < missed.sum() <= bo.get("{game}/census").int_at("arrivals")
  })
}

test "a forecast stops where the game does" with scenarios {
  with_server(() => {
    ann = sign_up("ann")
    game = start_game([ann], years: 2)
    for played in 0..=2 {
      if played > 0 { end_year(ann, game, played) }
      expect ann.get("{game}/forecast").int_at("years.size") == 2 - played
    }
  })
}

test "the map shows each block, the schools, and what is being built" with scenarios {
  with_server(() => {
    ann = sign_up("ann")
    game = "/games/{ann.post("/games", `{"name":"<b>Mill</b>"}`).text_at("id")}"
    expect ann.get("{game}/towns/ann/map").body.count("<line") == 18
    save_plan(ann, game, 1, full_plan)
    end_year(ann, game, 1)

    map = ann.get("{game}/towns/ann/map").body
    expect map.count(`class="block"`) == 80 and map.count(`class="roll"`) == 4
    expect map.contains("{ann.get("{game}/towns/ann").int_at("schools.0.pupils")}/400")
    expect map.contains("extension, yr 3") and not map.contains("<b>")
  })
}

test "a town can be found whatever its member is called" with scenarios {
  with_server(() => {
    name = each("Zoë Ng", "a/b@example.com", "a/b", "..", "50%?")
    login = anonymous()
      .post("/join", json.object().put("name", name).put("password", "a long password").finish())
    expect login.status() == if name.contains("/") or name == ".." { 400 } else { 200 }
    if login.status() == 400 { return }

    member = as_user("member").with_login(login)
    town = "{start_game([member], years: 3)}/towns/{name.percent_encode()}"
    expect member.get(town).status() == 200 and member.get("{town}/map").status() == 200
  })
}

test "a report compares the towns, and stays the same as later years are played" with scenarios {
  with_server(() => {
    (ann, bo, game) = ann_and_bo(years: 3)
    save_plan(bo, game, 1, full_plan)
    expect ann.get("{game}/years/1/report").status() == 404
    end_year(ann, game, 1)
    first = ann.get("{game}/years/1/report")
    expect first.text_at("towns.1.member") == "bo"
    expect first.json_at("towns.0.so_far") == first.json_at("untended.so_far")
    expect first.int_at("towns.0.so_far.moved") == 0 and first.int_at("towns.1.so_far.moved") > 0
    expect first.int_at("towns.0.ranks.cost") == 1 and first.int_at("towns.1.ranks.cost") == 2

    end_year(ann, game, 2)
    second = bo.get("{game}/years/2/report")
    expect second.int_at("towns.1.this_year.cost") == 1_200_000
    expect second.int_at("towns.1.so_far.cost") == 9_000_000 + 2 * 1_200_000
    expect second.int_at("towns.1.this_year.moved") == 0
    expect bo.get("{game}/years/1/report").body == first.body
    for year in [-1, 0, 3] { expect bo.get("{game}/years/{year}/report").status() == 404 }
  })
}

test "a year is played each week, until the game is over" with scenarios {
  with_server(() => {
    ann = sign_up("ann")
    game = start_game([ann], years: 3)
    expect ann.get(game).text_at("open_until").starts_with("2027-03-08T09:00")
    wait(day * 7 - 1m)
    save_plan(ann, game, 1, extension_plan)

    wait(2m)
    expect ask_to_save(ann, game, 1, "\{}").status() == 409
    expect ann.get("{game}/towns/ann").int_at("projects.size") == 1
    expect ann.get(game).text_at("open_until").starts_with("2027-03-15T09:00")

    wait(day * 21)
    expect ann.get("{game}/towns/ann").int_at("year") == 3
    expect ann.get(game).json_at("open_until") == "null"
  })
}

test "an outage of weeks costs the committee just one year" with scenarios {
  with_server(() => {
    ann = sign_up("ann")
    game = start_game([ann], years: 3)
    kill()
    wait(day * 22)
    start([])
    wait(1h)
    expect ann.get(game).int_at("open_year") == 2
    expect ann.get(game).text_at("open_until").starts_with("2027-03-29T09:00")
  })
}

test "whatever fails at the deadline, the year is played once" with scenarios {
  with_server(() => {
    ann = sign_up("ann")
    game = start_game([ann], years: 3)
    save_plan(ann, game, 1, extension_plan)
    wait(day * 7 - 2s)
    simulate(() => wait(4s))

    wait(1h)
    town = ann.get("{game}/towns/ann")
    expect town.int_at("year") == 1 and town.int_at("projects.size") == 1
  })
}

test "only the chair ends a year, and the chair passes on when they leave" with scenarios {
  with_server(() => {
    (ann, bo, game) = ann_and_bo(years: 3)
    expect ask_to_end_year(bo, game, 1).status() == 403
    leave(ann, game)
    end_year(bo, game, 1)
  })
}

test "someone who joins late gets the town of a member who did nothing" with scenarios {
  with_server(() => {
    (ann, bo) = (sign_up("ann"), sign_up("bo"))
    game = start_game([ann], years: 3)
    play_through(ann, game, 2)
    expect ask_to_join(bo, ann.get(game)).int_at("open_year") == 3
    expect bo.get("{game}/towns/bo").body == bo.get("{game}/towns/ann").body
  })
}

test "a plan that races the year's end is played or refused, and the year ends once"
    with scenarios {
  with_server(() => {
    (ann, bo, game) = ann_and_bo(years: 3)
    statuses = simulate(only: [], () => tasks.map_index(3, i => {
      if i == 0 {
        ask_to_save(bo, game, 1, extension_plan).status()
      } else {
        ask_to_end_year(ann, game, 1).status()
      }
    }))

    expect statuses[0] is 200 | 409 and statuses[1..].sorted() == [204, 409]
    expect bo.get("{game}/towns/bo").int_at("projects.size")
      == if statuses[0] == 200 { 1 } else { 0 }
    expect bo.get("{game}/years/2/plan").int_at("orders.size") == 0
  })
}

test "whatever fails, an acknowledged plan is played, and the year is played once for everyone"
    with scenarios {
  with_server(() => {
    (ann, bo, game) = ann_and_bo(years: 3)
    (saved, ended) =
      simulate(() => (ask_to_save(bo, game, 1, extension_plan), ask_to_end_year(ann, game, 1)))

    if ended.end is :status(204) { expect ann.get(game).int_at("open_year") == 2 }
    _ = ask_to_end_year(ann, game, 1)  // A chair who got no reply tries again.
    for name in ["ann", "bo"] { expect ann.get("{game}/towns/{name}").int_at("year") == 1 }
    if saved.end is :status(200) {
      expect bo.get("{game}/towns/bo").int_at("projects.size") == 1
    }
  })
}

// A customer is a committee. The tests start more games for it, so its leaver has to leave them
// all.
fn set_up_customer(name: Str) -> Customer {
  (chair, member, leaver) = (sign_up(name), sign_up("{name}_member"), sign_up("{name}_leaver"))
  created = chair.post("/games", json.object().put("name", name).finish())
  for person in [member, leaver] { join(person, created) }
  game = "/games/{created.text_at("id")}"
  for path in ["towns/{name}", "towns/{name}/map"] {
    expect member.get("{game}/{path}").status() == 200
  }

  end_year(chair, game, 1)
  expect member.get("{game}/years/1/report").status() == 200
  save_plan(member, game, 2, full_plan)
  expect member.get("{game}/years/2/plan").status() == 200
  for plans in ["\"2\":{one_of_each}", "\"2\":{full_plan},\"3\":{extension_plan}"] {
    expect member.post("{game}/trial", "\{\"plans\":\{{plans}}}").status() == 200
  }

  delete_account(sign_up("{name}_visitor"))
  deletion = leaver.new_request("DELETE", "/me", password_body)
  Customer { people: [chair, member], leavers: [(leaver, deletion)] }
}

test "each route keeps committees apart" with scenarios {
  set_time_limit(5m)
  access_test.run(with_server, set_up_customer, [
    :shared_input("POST /games/join", "invitation"),
    // Blocks look like ids, but are the same in every game. "" stands for a list's unnamed items.
    :shared_input("PUT /games/:id/years/:year/plan", "site"),
    :shared_input("PUT /games/:id/years/:year/plan", ""),
  ])
}

test "no sequence of requests breaks a rule" (seed: request_search.Seed) with scenarios {
  set_time_limit(3m)  // The server makes it wait after each few wrong passwords.

  // A trial has no change to find, since it never saves.
  request_search.run(with_server, seed, set_up_customer, except: ["POST /games/:id/trial"])
}

test "an old session needs the password to delete the account" with scenarios {
  with_server(() => {
    ann = sign_up("ann")
    wait(day)
    expect ann.delete("/me").status() == 403
    expect ann.call("DELETE", "/me", password_body).status() == 204
  })
}
