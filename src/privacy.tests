// These cover what the proofs leave out: a route that they don't know of, a write's reply, and the
// caller that a handler passes on.
import json
import server/scenarios { Reply, TestClient, anonymous, kill, served_routes, start, stored_rows }
import server/two_worlds
import ./committee {
  ann_and_bo, ask_to_end_year, ask_to_join, ask_to_save, end_year, every_get, extension_plan, leave,
  one_of_each, order, path_in, save_plan, sign_up, start_game, two_years_in, with_server,
}

with scenarios

test "the proofs know of every GET route" {
  with_server(() => {
    gets = served_routes().filter(((method, _)) => method == "GET").map(((_, path)) => path)

    // Before you add a route here, give it a case in `Query`.
    expect gets.sorted() == [
      "/games", "/games/:id", "/games/:id/census", "/games/:id/forecast",
      "/games/:id/towns/:member", "/games/:id/towns/:member/map", "/games/:id/years/:year/plan",
      "/games/:id/years/:year/report", "/healthz",
    ]
  })
}

test "to a leaver or a stranger, every route answers as if the game didn't exist" {
  played = each(2, 4)  // Of four.
  with_server(() => {
    (ann, bo, game) = two_years_in(years: 4)
    for year in 3..=played { end_year(ann, game, year) }
    leave(bo, game)
    (seen_by_ann, nowhere) = (ann.get(game).body, "/games/{"0".repeat(32)}")
    routes = served_routes().filter(((_, route)) => route.starts_with("/games/:id"))

    for outsider in [bo, sign_up("di")] {
      expect outsider.get("/games").json_at("games") == "[]"
      for (method, route) in routes {
        body = if method == "PUT" { "\{}" } else { "" }
        for year in [played, played + 1] {
          reply = outsider.call(method, path_in(game, route, year), body)
          expect reply.status() == 404
          expect reply.body == outsider.call(method, path_in(nowhere, route, year), body).body
        }
      }
    }

    expect routes.size >= 12 and ann.get("/games").json_at("games.size") == "1"
    expect ann.get(game).body == seen_by_ann
  })
}

test "the rest of the committee can't tell that Ann has a plan" {
  set_time_limit(10m)  // It tries every number in a census in every part of every path.
  two_worlds.run(with_server, worlds => {
    (ann, bo) = (sign_up("ann"), sign_up("bo"))

    // A longer game or plan has more numbers than one simulation can try. This forecast still shows
    // all three parts of a plan, in its areas, its cost and who is moved.
    game = start_game([ann, bo], years: 1)
    _ = worlds.secretly(owner: ann, outsiders: [bo], () => ask_to_save(ann, game, 1, one_of_each))
    worlds.also_get(["{game}/years/1/plan", "{game}/towns/ann"])
  })
}

// A guest isn't in the test above, since so many refusals are more than one simulation can hold.
test "a guest gets the same refusal from every read, whether or not Ann has a plan" {
  with_server(() => {
    ann = sign_up("ann")
    game = start_game([ann], years: 3)
    end_year(ann, game, 1)
    pages = [
      "", "/census", "/forecast", "/towns/ann", "/towns/ann/map", "/years/1/report",
      "/years/2/plan",
    ]
    paths = pages.map(page => "{game}{page}") + ["/games"]
    before = paths.map(path => anonymous().get(path).body)

    save_plan(ann, game, 2, extension_plan)
    for i, path in paths {
      reply = anonymous().get(path)
      expect ann.get(path).status() == 200 and reply.status() == 401 and reply.body == before[i]
    }
  })
}

// It has all three parts, and each kind of order.
const secret_plan = `{"redraw":{"D3":"F3"},"transfers":["D3"],"orders":[{"kind":"portable","site":"B3"},{"kind":"extension","site":"F3"},{"kind":"school","site":"I4","area":"nearest"}]}`

// Among these are trials that would be refused, or would work, only on top of the secret plan.
fn some_trials(open_year: Int) -> List<Text> {
  plans = [
    "\{}",
    secret_plan,
    `{"transfers":["D3"]}`,
    `{"redraw":{"C3":"F3"}}`,
    `{"orders":[{"kind":"school","site":"I4"}]}`,
  ]

  ["\{}", `{"years":1}`, `{"years":0}`] + plans.flat_map(plan => {
    List.filled_by(2, later => "\{\"plans\":\{\"{open_year + later}\":{plan}}}")
  })
}

// All of a reply but its date.
fn lasting_parts(reply: Reply) -> (Int, List<Text>, Text) {
  headers =
    reply.header_text.lines().filter(line => not line.starts_with("date:")).map(line => Text(line))
  (reply.status(), headers, reply.body)
}

fn all_shown_to(viewer: TestClient, game: Str, open_year: Int) -> List<(Int, List<Text>, Text)> {
  replies = every_get(game).map(path => viewer.get(path))
    + some_trials(open_year).map(body => viewer.post("{game}/trial", body))
  replies.map(lasting_parts)
}

// The two-worlds test above can only hold a one-year game, so this one lists its requests.
test "in each year of three, no GET or trial tells anyone else that Ann has a plan" {
  (year, bo_has_plan) = (each(1..=3), each(false, true))
  with_server(() => {
    (ann, bo, game) = ann_and_bo(years: 3)
    for played in 1..year { end_year(ann, game, played) }
    if bo_has_plan { order(bo, game, year, "portable", "F6") }
    others = [bo, sign_up("stranger"), anonymous()]
    anns_without = all_shown_to(ann, game, year)
    without = others.map(viewer => all_shown_to(viewer, game, year))
    expect bo.post("{game}/trial", "\{}").int_at("years.size") == 4 - year

    // The server starts afresh and Ann looks first, so a cache would give her away and not hide it.
    kill()
    start([])
    save_plan(ann, game, year, secret_plan)
    expect all_shown_to(ann, game, year) != anns_without
    for i, viewer in others {
      for at, shown in all_shown_to(viewer, game, year) { expect shown == without[i][at] }
    }
  })
}

fn stored_seeds() -> List<Int> {
  stored_rows("worlds").map(row => json.parse(row.value).at("population").at("seed").int())
}

test "each game has a seed of its own, which no write's reply shows" {
  with_server(() => {
    (ann, bo) = (sign_up("ann"), sign_up("bo"))
    created = ann.post("/games", `{"name":"Millbrook"}`)
    game = "/games/{created.text_at("id")}"
    replies = [
      created,
      ask_to_join(bo, created),
      ask_to_save(bo, game, 1, `{"transfers":["D3"]}`),
      ask_to_save(bo, game, 1, `{"redraw":{"J1":"B3"}}`),
      ask_to_end_year(ann, game, 1),
      ann.post("{game}/invitation", ""),
      bo.delete("{game}/me"),
      ann.post("/games", `{"name":"Millbrook"}`),
    ]

    expect replies.map(reply => reply.status()) == [201, 201, 200, 422, 204, 200, 204, 201]
    seeds = stored_seeds()
    expect seeds.size == 2 and seeds[0] != seeds[1]
    for seed in seeds {
      expect seed > 1 << 40  // A small one could be found by trying them all against the census.
      expect not replies.any(reply => reply.contains("{seed}") or reply.contains(seed.hex(1)))
    }
  })
}
