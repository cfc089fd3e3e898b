// What becomes of towns and reports as members come and go.
import tasks
import server/scenarios { Reply, TestClient, kill, served_routes, start, stored_rows }
import ./committee {
  ann_and_bo, ask_to_end_year, ask_to_join, delete_account, end_year, join, leave, order, path_in,
  sign_up, start_game, two_years_in, with_server,
}

with scenarios

// Each row of a report, as its member, its cost so far and its rank on that.
fn costs(reader: TestClient, game: Str, year: Int) -> List<Text> {
  report = reader.get("{game}/years/{year}/report")
  List.filled_by(report.int_at("towns.size"), i => {
    (member, cost) = (report.json_at("towns.{i}.member"), report.int_at("towns.{i}.so_far.cost"))
    "{member.trim_chars(`"`)} {cost.with_commas()} #{report.int_at("towns.{i}.ranks.cost")}"
  })
}

fn first_reports(reader: TestClient, game: Str) -> List<Text> {
  [1, 2].map(year => reader.get("{game}/years/{year}/report").body)
}

test "leaving, joining, rejoining and a restart change no report, even in a finished game" {
  years = each(2, 4)
  with_server(() => {
    (ann, bo, game) = two_years_in(years)
    expect costs(ann, game, 2) == ["ann 2,680,000 #1", "bo 4,400,000 #2"]
    (reports, cy) = (first_reports(ann, game), sign_up("cy"))

    leave(bo, game)
    expect first_reports(ann, game) == reports
    join(cy, ann.get(game))
    expect first_reports(ann, game) == reports
    join(bo, ann.get(game))
    expect first_reports(ann, game) == reports

    kill()
    start([])
    for reader in [ann, bo, cy] { expect first_reports(reader, game) == reports }
  })
}

test "a member who leaves and comes back has the town that they left" {
  with_server(() => {
    (ann, bo, game) = two_years_in(years: 2)
    town = bo.get("{game}/towns/bo").body
    leave(bo, game)
    join(bo, ann.get(game))
    expect costs(ann, game, 2) == ["ann 2,680,000 #1", "bo 4,400,000 #2"]
    expect bo.get("{game}/towns/bo").body == town
  })
}

test "a leaver's town goes on without their plan, and is in no report until they're back" {
  with_server(() => {
    (ann, bo, game) = two_years_in(years: 4)
    order(bo, game, 3, "portable", "F3")
    leave(bo, game)
    join(sign_up("cy"), ann.get(game))
    end_year(ann, game, 3)
    third: List<Text> = ["ann 3,910,000 #2", "cy 3,600,000 #1"]
    expect costs(ann, game, 3) == third
    for page in ["towns/bo", "towns/bo/map"] { expect ann.get("{game}/{page}").status() == 404 }

    join(bo, ann.get(game))
    town = bo.get("{game}/towns/bo")
    expect town.text_at("schools.1.site") == "F3" and town.int_at("schools.1.places") == 500
    end_year(ann, game, 4)
    expect costs(ann, game, 4) == ["ann 5,140,000 #2", "cy 4,800,000 #1", "bo 6,920,000 #3"]
    expect costs(bo, game, 3) == third
  })
}

test "whoever comes back is last in line for the chair, and last in new reports" {
  with_server(() => {
    (ann, bo, game) = two_years_in(years: 4)
    leave(ann, game)
    expect ask_to_join(ann, bo.get(game)).json_at("members") == `["bo","ann"]`
    expect ask_to_end_year(ann, game, 3).status() == 403
    end_year(bo, game, 3)
    expect costs(ann, game, 2) == ["ann 2,680,000 #1", "bo 4,400,000 #2"]
    expect costs(ann, game, 3) == ["bo 5,660,000 #2", "ann 3,910,000 #1"]
  })
}

test "a deleted account's rows lose their name, and whoever takes it is someone new" {
  has_left = each(true, false)
  with_server(() => {
    (ann, bo, game) = two_years_in(years: 4)
    reports = first_reports(ann, game).map(report => report.replace(`"bo"`, "null"))
    if has_left { leave(bo, game) }
    delete_account(bo)
    expect costs(ann, game, 2) == ["ann 2,680,000 #1", "null 4,400,000 #2"]
    expect not stored_rows("games")[0].value.contains(`"bo"`)

    new_bo = sign_up("bo")
    expect new_bo.get(game).status() == 404
    expect ask_to_join(new_bo, ann.get(game)).json_at("members") == `["ann","bo"]`
    expect ann.get("{game}/towns/bo").int_at("projects.size") == 0
    end_year(ann, game, 3)
    expect costs(ann, game, 3) == ["ann 3,910,000 #2", "bo 3,600,000 #1"]
    expect first_reports(new_bo, game) == reports
  })
}

test "deleting an account reaches the games that it's in, those it has left, and its own" {
  with_server(() => {
    (ann, bo, first) = ann_and_bo(years: 15)
    second = start_game([ann, bo], years: 15)
    for game in [first, second] { end_year(ann, game, 1) }
    leave(bo, second)
    bos_own = bo.get(start_game([bo], years: 15))
    delete_account(bo)

    for game in [first, second] {
      expect ann.get(game).json_at("members") == `["ann"]`
      expect costs(ann, game, 1) == ["ann 1,200,000 #1", "null 1,200,000 #1"]
    }

    expect ask_to_join(ann, bos_own).status() == 404
  })
}

test "leaving frees one of a member's 20 games, and coming back takes one" {
  with_server(() => {
    (ann, bo, game) = ann_and_bo(years: 3)
    for _ in 0..19 { _ = start_game([bo], years: 3) }
    leave(bo, game)
    last = start_game([bo], years: 3)
    expect ask_to_join(bo, ann.get(game)).status() == 409
    expect bo.delete("{last}/me?delete_game=true").status() == 204
    join(bo, ann.get(game))
  })
}

fn is_last_member(reply: Reply) -> Bool {
  reply.status() == 409 and reply.text_at("error") == "last_member"
}

test "the last member can't leave without asking to delete the game" {
  with_server(() => {
    (ann, bo, game) = ann_and_bo(years: 15)
    end_year(ann, game, 1)
    leave(bo, game)
    order(ann, game, 2, "portable", "B3")
    pages = ["", "/years/2/plan", "/years/1/report"]
    (invited, before) = (ann.get(game), pages.map(page => ann.get("{game}{page}").body))

    refusal = ann.delete("{game}/me")
    expect is_last_member(refusal) and refusal.text_at("message").contains("?delete_game=true")
    expect bo.delete("{game}/me?delete_game=true").status() == 404
    expect pages.map(page => ann.get("{game}{page}").body) == before

    expect ann.delete("{game}/me?delete_game=true").status() == 204
    expect ask_to_join(bo, invited).status() == 404
  })
}

test "a `delete_game` that's neither true nor false gets 400" {
  with_server(() => {
    ann = sign_up("ann")
    game = start_game([ann], years: 15)
    expect ann.delete("{game}/me?delete_game=maybe").status() == 400
    expect ann.get(game).status() == 200
  })
}

test "a finished game is one of its member's 20 until they delete it" {
  with_server(() => {
    ann = sign_up("ann")
    _ = start_game([ann], years: 15)
    finished = List.filled_by(19, _ => start_game([ann], years: 1))
    for game in finished { end_year(ann, game, 1) }
    refusal = ann.post("/games", `{"name":"Millbrook"}`)
    expect refusal.status() == 409
    expect refusal.text_at("message") == "You're in too many games. Leave one first."

    expect is_last_member(ann.delete("{finished[0]}/me"))
    expect ann.delete("{finished[0]}/me?delete_game=true").status() == 204
    expect ann.post("/games", `{"name":"Millbrook"}`).status() == 201
  })
}

test "while there's another member, asking to delete the game only leaves it" {
  with_server(() => {
    (ann, bo, game) = ann_and_bo(years: 15)
    expect ann.delete("{game}/me?delete_game=true").status() == 204
    expect bo.get(game).json_at("members") == `["bo"]`
    end_year(bo, game, 1)
  })
}

test "of two members who leave at the same moment, one is refused and keeps the game" {
  with_server(() => {
    (ann, bo, game) = ann_and_bo(years: 15)
    both = [ann, bo]
    replies = simulate(only: [], () => tasks.map(both, member => member.delete("{game}/me")))
    stayed = replies.find_where(is_last_member) else panic("neither was refused")
    expect replies[1 - stayed].status() == 204
    expect both[stayed].get(game).int_at("members.size") == 1
  })
}

test "a member is the last one from the moment that the other deletes their account" {
  with_server(() => {
    (ann, bo, game) = ann_and_bo(years: 15)
    delete_account(bo)
    expect is_last_member(ann.delete("{game}/me"))
    expect ann.get(game).json_at("members") == `["ann"]`
  })
}

type Move = leaves | leaves_saying_no | leaves_deleting | deletes_account | joins | does_all_else

// Sends every write about the game but leaving. A chair plays a year by it.
fn do_all_else(member: TestClient, game: Str) {
  for (method, route) in served_routes() {
    if method != "GET" and route.starts_with("/games/:id") and route != "/games/:id/me" {
      _ = member.call(method, "{path_in(game, route, year: 1)}?delete_game=true", "\{}")
    }
  }
}

test "a game lasts until its last member asks to delete it, or deletes their account" (
  moves: [(Bool, Move); 8],
) {
  with_server(() => {
    (ann, bo, game) = ann_and_bo(years: 1)
    var people = [ann, bo], members: List<Int> = [0, 1]
    for (is_bo, move) in moves {
      who = if is_bo { 1 } else { 0 }
      (person, is_last) = (people[who], members == [who])
      match move {
        :leaves | :leaves_saying_no => {
          query = if move is :leaves { "" } else { "?delete_game=false" }
          expect is_last_member(person.delete("{game}/me{query}")) == is_last
          if not is_last { members.retain(each => each != who) }
        }
        :leaves_deleting => {
          _ = person.delete("{game}/me?delete_game=true")
          members.retain(each => each != who)
        }
        :deletes_account => {
          delete_account(person)
          members.retain(each => each != who)
        }
        :joins => {
          _ = ask_to_join(person, people[members[0]].get(game))
          members.push_unique(who)
        }
        :does_all_else => do_all_else(person, game)
      }

      // This comes first, so that work left for the background has no time to catch up.
      for each in members {
        expect people[each].get(game).int_at("members.size") == members.size
      }

      expect stored_rows("games").is_empty() == members.is_empty()
      if members.is_empty() { return }
      if move is :deletes_account { people[who] = sign_up(person.name) }
    }
  })
}

test "a game that its last member deletes takes every leaver's town with it" {
  with_server(() => {
    (ann, bo, game) = two_years_in(years: 4)
    invited = ann.get(game)
    leave(bo, game)
    expect ann.delete("{game}/me?delete_game=true").status() == 204
    expect ask_to_join(bo, invited).status() == 404
    for name in ["games", "worlds", "towns", "plans"] { expect stored_rows(name).is_empty() }
  })
}

test "a report that was read as people came and went is the one that stays" {
  with_server(() => {
    (ann, bo, game) = two_years_in(years: 4)
    (cy, invited) = (sign_up("cy"), ann.get(game))
    seen = simulate(only: [], () => tasks.map_index(3, i => {
      match i {
        0 => leave(bo, game)
        1 => join(cy, invited)
        else => end_year(ann, game, 3)
      }

      ann.get("{game}/years/3/report")
    }))

    join(bo, invited)
    report = bo.get("{game}/years/3/report").body
    expect seen[2].body == report and seen.all(each => each.status() == 404 or each.body == report)
    expect bo.get("{game}/towns/bo").int_at("schools.1.places") == 500
  })
}
