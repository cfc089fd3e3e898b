// What the census and the members' towns show.
import json
import server/scenarios { Reply, anonymous, as_user }
import ./committee {
  ann_and_bo, ask_to_end_year, ask_to_join, ask_to_save, end_year, extension_plan, full_plan,
  play_through, save_plan, sign_up, start_game, with_server,
}

with scenarios

fn expect_everyone_counted(census: Reply, town: Reply) {
  schools = json.parse(town.body).at("schools").decode<List<json.Tree>>()
  rows = json.parse(census.body).at("blocks").decode<List<json.Tree>>()
  for grade in 0..6 {
    expect schools.sum(school => school.at("grades").item(grade).int())
      == rows.sum(row => row.at("children_by_age").item(grade + 5).int())
  }
}

test "everyone starts with the same town, whose schools hold the census's children" {
  with_server(() => {
    (ann, bo, game) = ann_and_bo(years: 3)
    town = ann.get("{game}/towns/ann")
    expect town.body == ann.get("{game}/towns/bo").body
    expect town.text_at("schools.0.site") == "B3" and town.int_at("schools.0.places") == 400
    expect ann.get("{game}/towns/cy").status() == 404
    expect_everyone_counted(ann.get("{game}/census"), town)
  })
}

test "each town follows its own plan, through the same births and arrivals" {
  with_server(() => {
    (ann, bo, game) = ann_and_bo(years: 3)
    save_plan(bo, game, 1, full_plan)

    for year, places in [400, 400, 500] {
      end_year(ann, game, year + 1)
      (census, anns, bos) =
        (ann.get("{game}/census"), ann.get("{game}/towns/ann"), ann.get("{game}/towns/bo"))
      expect census.int_at("year") == year + 1
      for town in [anns, bos] { expect_everyone_counted(census, town) }
      expect bos.text_at("schools.1.site") == "F3" and bos.int_at("schools.1.places") == places
      expect bos.int_at("projects.size") == 2 and anns.int_at("projects.size") == 0
      expect bos.int_at("schools.1.pupils") > anns.int_at("schools.1.pupils")
    }

    expect bo.get(game).json_at("open_year") == "null"
    expect ask_to_end_year(ann, game, 4).status() == 409
    expect ask_to_save(bo, game, 4, extension_plan).status() == 409
  })
}

test "someone who joins late gets the town of a member who did nothing" {
  with_server(() => {
    (ann, bo) = (sign_up("ann"), sign_up("bo"))
    game = start_game([ann], years: 3)
    play_through(ann, game, 2)
    expect ask_to_join(bo, ann.get(game)).int_at("open_year") == 3
    expect bo.get("{game}/towns/bo").body == bo.get("{game}/towns/ann").body
  })
}

test "a town can be found whatever its member is called" {
  with_server(() => {
    name = each("Zoë Ng", "a/b@example.com", "a/b", "..", "50%?")
    login = anonymous()
      .post("/join", json.object().put("name", name).put("password", "a long password").finish())
    expect login.status() == if name.contains("/") or name == ".." { 400 } else { 200 }
    if login.status() == 400 { return }

    member = as_user("member").with_login(login)
    town = "{start_game([member], years: 3)}/towns/{name.percent_encode()}"
    expect member.get(town).status() == 200 and member.get("{town}/map").status() == 200
  })
}
