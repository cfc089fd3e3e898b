// Joining a game by its invitation, and how that's drawn and replaced.
import codec
import tasks
import server/scenarios { kill, start }
import ./committee {
  ann_and_bo, ask_to_join, join, leave, sign_up, start_game, two_years_in, with_server,
}

with scenarios

test "only those who were invited see a game, and only until they leave" {
  with_server(() => {
    (ann, bo, cy) = (sign_up("ann"), sign_up("bo"), sign_up("cy"))
    game = start_game([ann, bo], years: 3)
    expect bo.get(game).json_at("members") == `["ann","bo"]`
    expect bo.get("/games").int_at("games.size") == 1

    expect cy.get(game).status() == 404 and cy.get("/games").int_at("games.size") == 0
    expect cy.post("/games/join", `{"invitation":"a guess"}`).status() == 404

    leave(ann, game)
    expect ann.get(game).status() == 404
    expect bo.get(game).json_at("members") == `["bo"]`
  })
}

test "a member can't join their own game" {
  with_server(() => {
    ann = sign_up("ann")
    refusal = ask_to_join(ann, ann.get(start_game([ann], years: 15)))
    expect refusal.status() == 409 and refusal.text_at("error") == "already_joined"
  })
}

test "people who join at the same moment each get one seat" {
  with_server(() => {
    (ann, bo, cy) = (sign_up("ann"), sign_up("bo"), sign_up("cy"))
    game = start_game([ann], years: 3)
    invited = ann.get(game)
    statuses =
      simulate(only: [], () => tasks.map([bo, bo, cy], who => ask_to_join(who, invited).status()))
    expect statuses.sorted() == [201, 201, 409]
    expect ann.get(game).int_at("members.size") == 3
  })
}

// If any digit were fixed, a counter or a copy of another, there would be fewer to try.
fn expect_drawn_at_random(invitations: [Text]) {
  for invitation in invitations {
    expect invitation.size == 32 and codec.from_hex(invitation) is not none
  }

  columns = List.filled_by(32, at => invitations.map(invitation => invitation[at]))
  expect columns.all(digits => Set.of(digits).size >= 6) and Set.of(columns).size == 32
}

test "every invitation is 32 hexadecimal digits drawn at random, and no two are alike" {
  with_server(() => {
    ann = sign_up("ann")
    games = List.filled_by(20, _ => start_game([ann], years: 3))
    firsts = games.map(game => ann.get(game).text_at("invitation"))
    replacements =
      List.filled_by(20, _ => ann.post("{games[0]}/invitation", "").text_at("invitation"))
    expect_drawn_at_random(firsts)
    expect_drawn_at_random(replacements)
    expect Set.of(firsts + replacements).size == 40
  })
}

test "only the chair replaces the invitation, and then the old one works for nobody" {
  years = each(2, 4)
  with_server(() => {
    (ann, bo, game) = two_years_in(years)
    (di, first, town) = (sign_up("di"), ann.get(game), bo.get("{game}/towns/bo").body)
    refusal = bo.post("{game}/invitation", "")
    expect refusal.status() == 403 and refusal.text_at("error") == "not_chair"
    expect di.post("{game}/invitation", "").status() == 404
    leave(bo, game)
    expect bo.post("{game}/invitation", "").status() == 404
    expect ann.get(game).text_at("invitation") == first.text_at("invitation")

    second = ann.post("{game}/invitation", "")
    expect second.status() == 200 and second.text_at("invitation") != first.text_at("invitation")
    kill()
    start([])
    expect ann.get(game).body == second.body
    for person in [ann, bo, di] { expect ask_to_join(person, first).status() == 404 }
    join(bo, second)
    expect bo.get("{game}/towns/bo").body == town
  })
}

test "a new invitation changes nothing else about the game" {
  with_server(() => {
    (ann, bo, game) = ann_and_bo(years: 3)
    (first, second) = (bo.get(game), ann.post("{game}/invitation", ""))
    expect bo.get(game).body
      == first.body.replace(first.text_at("invitation"), second.text_at("invitation"))
  })
}

test "someone who joins as the invitation is replaced is either in the chair's reply, or refused" {
  with_server(() => {
    (ann, bo) = (sign_up("ann"), sign_up("bo"))
    game = start_game([ann], years: 3)
    first = ann.get(game)
    replies = simulate(only: [], () => tasks.map_index(2, i => {
      if i == 0 { ann.post("{game}/invitation", "") } else { ask_to_join(bo, first) }
    }))

    expect replies[0].body == ann.get(game).body
    expect (replies[1].status(), replies[0].int_at("members.size")) is (201, 2) | (404, 1)
  })
}

test "a repeated request replaces the invitation once, and doesn't show the game to a leaver" {
  with_server(() => {
    (ann, bo, game) = ann_and_bo(years: 3)
    with_key = ann.with_header("idempotency-key", "replace")
    invitation = with_key.post("{game}/invitation", "").text_at("invitation")
    expect with_key.post("{game}/invitation", "").text_at("error") == "already_done"
    leave(ann, game)
    expect with_key.post("{game}/invitation", "").text_at("error") == "already_done"
    expect bo.get(game).text_at("invitation") == invitation
  })
}
