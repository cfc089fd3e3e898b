// Who holds one of a game's 30 seats.
import tasks
import server/scenarios { Reply, TestClient, stored_rows }
import ./committee {
  ask_to_join, delete_account, end_year, join, leave, order, sign_up, start_game, two_years_in,
  with_server,
}

with scenarios

// Ann starts a game, and this many others join it. She's the first of the members.
fn ann_and_others(count: Int) -> (List<TestClient>, Text) {
  members = [sign_up("ann")] + List.filled_by(count, i => sign_up("member{i}"))
  (members, start_game(members, years: 15))
}

fn is_full(reply: Reply) -> Bool {
  reply.status() == 409 and reply.text_at("message") == "This game is full."
}

test "people who come and go within a year take no seat" {
  with_server(() => {
    ann = sign_up("ann")
    game = start_game([ann], years: 15)
    invited = ann.get(game)
    for i in 0..40 {
      leaver = sign_up("leaver{i}")
      join(leaver, invited)
      if i % 4 == 3 { delete_account(leaver) } else { leave(leaver, game) }
    }

    join(sign_up("cy"), invited)
    end_year(ann, game, 1)
    report = ann.get("{game}/years/1/report")
    expect report.int_at("towns.size") == 2
    expect report.text_at("towns.0.member") == "ann" and report.text_at("towns.1.member") == "cy"
  })
}

test "one report is enough to keep a seat and a town, even for a deleted account" {
  with_server(() => {
    (members, game) = ann_and_others(28)
    (ann, bo) = (members[0], sign_up("bo"))
    invited = ann.get(game)
    join(bo, invited)
    order(bo, game, 1, "extension", "F3")
    end_year(ann, game, 1)
    leave(bo, game)
    delete_account(members[1])

    expect is_full(ask_to_join(sign_up("cy"), invited))
    join(bo, invited)
    expect bo.get("{game}/towns/bo").text_at("projects.0.kind") == "extension"
  })
}

test "a full game keeps a leaver's seat for them, and a deleted account's for nobody" {
  with_server(() => {
    (ann, bo, game) = two_years_in(years: 4)
    invited = ann.get(game)
    for i in 0..28 { join(sign_up("member{i}"), invited) }
    cy = sign_up("cy")
    refusal = ask_to_join(cy, invited)
    expect is_full(refusal)

    for _ in 0..2 {
      leave(bo, game)
      expect ask_to_join(cy, invited).body == refusal.body
      join(bo, invited)
    }

    delete_account(bo)
    expect ask_to_join(sign_up("bo"), invited).body == refusal.body
    expect ann.get(game).int_at("members.size") == 29
  })
}

test "someone who leaves before their first report comes back as a newcomer" {
  with_server(() => {
    (members, game) = ann_and_others(28)
    (ann, cy, di) = (members[0], sign_up("cy"), sign_up("di"))
    invited = ann.get(game)
    end_year(ann, game, 1)

    join(cy, invited)
    order(cy, game, 2, "extension", "F3")
    leave(cy, game)
    join(di, invited)
    expect is_full(ask_to_join(cy, invited))
    leave(di, game)
    join(cy, invited)
    expect cy.get("{game}/towns/cy").body == cy.get("{game}/towns/ann").body
    expect cy.get("{game}/years/2/plan").int_at("orders.size") == 0

    end_year(ann, game, 2)
    leave(cy, game)
    expect is_full(ask_to_join(di, invited))
  })
}

type Who = Int where 0 <= it < 4
type Move = comes_or_goes(Who) | deletes_account(Who) | year_ends

data Person { client: TestClient, is_member: Bool = false, is_in_report: Bool = false }

fn Person.counts(self) -> Bool { @is_member or @is_in_report }

// Four people compete for the last two seats.
test "a game counts and keeps just its members and those in its reports" (moves: [Move; 14]) {
  set_time_limit(2m)
  with_server(() => {
    (members, game) = ann_and_others(27)
    invited = members[0].get(game)
    var people = List.filled_by(4, i => Person { client: sign_up("person{i}") })
    var year = 1, deleted_in_reports = 0
    for move in moves {
      is_room_left = people.count(each => each.counts()) + deleted_in_reports < 2
      match move {
        :comes_or_goes(who) => {
          edit person = people[who]
          if person.is_member {
            leave(person.client, game)
            person.is_member = false
          } else {
            reply = ask_to_join(person.client, invited)
            person.is_member = person.is_in_report or is_room_left
            expect if person.is_member { reply.status() == 201 } else { is_full(reply) }
          }
        }
        :deletes_account(who) => {
          delete_account(people[who].client)
          if people[who].is_in_report { deleted_in_reports += 1 }
          people[who] = Person { client: sign_up("person{who}") }
        }
        :year_ends => {
          end_year(members[0], game, year)
          year += 1
          for edit person in people { person.is_in_report = person.counts() }
        }
      }

      stored = stored_rows("games")[0].value
      for person in people {
        expect stored.contains(person.client.name) == person.counts()
      }

      expect stored_rows("towns").size
        == 28 + people.count(each => each.counts()) + deleted_in_reports
    }
  })
}

test "a seat that's given up as two people ask for it goes to just one" {
  with_server(() => {
    (members, game) = ann_and_others(29)
    (invited, newcomers) = (members[0].get(game), [sign_up("cy"), sign_up("di")])
    _ = simulate(only: [], () => tasks.map_index(3, i => {
      if i == 2 { leave(members[1], game) } else { _ = ask_to_join(newcomers[i], invited) }
    }))

    for newcomer in newcomers { _ = ask_to_join(newcomer, invited) }
    expect newcomers.map(each => each.get(game).status()).sorted() == [200, 404]
  })
}
