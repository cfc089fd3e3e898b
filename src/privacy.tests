// These cover what the proofs leave out: a route that they don't know of, a write's reply, and the
// caller that a handler passes on.
import json
import server/scenarios { served_routes, stored_rows }
import ./committee { end_year, join, leave, sign_up, two_years_in, with_server }

with scenarios

test "the proofs know of every GET route" {
  with_server(() => {
    gets = served_routes().filter(((method, _)) => method == "GET").map(((_, path)) => path)

    // Before you add a route here, give it a case in `Get`.
    expect gets.sorted() == [
      "/games", "/games/:id", "/games/:id/census", "/games/:id/forecast",
      "/games/:id/towns/:member", "/games/:id/towns/:member/map", "/games/:id/years/:year/plan",
      "/games/:id/years/:year/report", "/healthz",
    ]
  })
}

fn path_in(game: Str, route: Str, year: Int) -> Text {
  route.replace("/games/:id", game).replace(":member", "ann").replace(":year", "{year}")
}

test "to a leaver or a stranger, every route answers as if the game didn't exist" {
  played = each(2, 4)  // Of four.
  with_server(() => {
    (ann, bo, game) = two_years_in()
    for year in 3..=played { expect end_year(ann, game, year).status() == 204 }
    leave(bo, game)
    (seen_by_ann, nowhere) = (ann.get(game).body, "/games/{"0".repeat(32)}")
    routes = served_routes().filter(((_, route)) => route.starts_with("/games/:id"))

    for outsider in [bo, sign_up("di")] {
      expect outsider.get("/games").json_at("games") == "[]"
      for (method, route) in routes {
        body = if method == "PUT" { "\{}" } else { "" }
        for year in [played, played + 1] {
          reply = outsider.call(method, path_in(game, route, year), body)
          expect reply.status() == 404
          expect reply.body == outsider.call(method, path_in(nowhere, route, year), body).body
        }
      }
    }

    expect routes.size >= 12 and ann.get("/games").json_at("games.size") == "1"
    expect ann.get(game).body == seen_by_ann
  })
}

fn stored_seeds() -> List<Int> {
  stored_rows("worlds").map(row => json.parse(row.value).at("population").at("seed").int())
}

test "each game has a seed of its own, which no write's reply shows" {
  with_server(() => {
    (ann, bo) = (sign_up("ann"), sign_up("bo"))
    created = ann.post("/games", `{"name":"Millbrook"}`)
    game = "/games/{created.text_at("id")}"
    replies = [
      created,
      join(bo, created),
      bo.put("{game}/years/1/plan", `{"transfers":["D3"]}`),
      bo.put("{game}/years/1/plan", `{"redraw":{"J1":"B3"}}`),
      end_year(ann, game, 1),
      ann.post("{game}/invitation", ""),
      bo.delete("{game}/me"),
      ann.post("/games", `{"name":"Millbrook"}`),
    ]

    expect replies.map(reply => reply.status()) == [201, 201, 200, 422, 204, 200, 204, 201]
    seeds = stored_seeds()
    expect seeds.size == 2 and seeds[0] != seeds[1]
    for seed in seeds {
      expect seed > 1 << 40  // A small one could be found by trying them all against the census.
      expect not replies.any(reply => reply.contains("{seed}") or reply.contains(seed.hex(1)))
    }
  })
}
