// Scenes in which a new school opens with its nearest blocks.
import json
import server/scenarios { Reply, TestClient, kill, start }
import ./committee { ann_and_bo, ask_to_save, play_through, save_plan, try_plans, with_server }
import ./model { Census, Outlook, TownReply }

with scenarios

const i4_order = `{"orders":[{"kind":"school","site":"I4","area":"nearest"}]}`
const i4_area = "I1 J1 I2 J2 I3 J3 H4 I4 J4 H5 I5 J5 I6 J6 I7 J7 I8 J8"

// Each school's blocks, by its site.
data Areas { by_site: Map<Text, List<Text>> }

fn Areas.of(self, site: Str) -> Text { @by_site[site].join(" ") }

fn Areas.sizes(self) -> Text {
  @by_site.map((site, area) => "{site}: {area.size}").join(", ")
}

fn town_of(member: TestClient, game: Str) -> TownReply {
  json.decode_strict<TownReply>(member.get("{game}/towns/{member.name}").body)
}

fn areas_of(member: TestClient, game: Str) -> Areas {
  Areas { by_site: Map.of(town_of(member, game).schools, school => (school.site, school.area)) }
}

// For a trial or a forecast that starts with year 1.
fn areas_in(trial: Reply, year: Int) -> Areas {
  schools = json.decode_strict<Outlook>(trial.body).years[year - 1].schools
  Areas { by_site: Map.of(schools, school => (school.site, school.area)) }
}

test "a school opens with its nearest blocks as the forecast said, and nobody is moved" {
  with_server(() => {
    (ann, _, game) = ann_and_bo(years: 15)
    first = areas_of(ann, game)
    save_plan(ann, game, 1, i4_order)
    forecast = ann.get("{game}/forecast")
    kill()
    start([])
    expect ann.get("{game}/years/1/plan").json_at("orders")
      == `[{"kind":"school","site":"I4","area":"nearest"}]`

    for year in 1..=4 {
      play_through(ann, game, year)
      expect areas_of(ann, game) == first
      expect ann.get("{game}/towns/ann").json_at("projects")
        == `[{"kind":"school","site":"I4","area":"nearest","ordered":1,"opens":5}]`
    }

    expect ann.get("{game}/years/1/report").int_at("towns.0.this_year.cost") == 8_200_000
    kill()
    start([])
    play_through(ann, game, 5)
    areas = areas_of(ann, game)
    expect areas.of("I4") == i4_area
    expect areas.of("F3") == "E1 F1 G1 H1 E2 F2 G2 H2 E3 F3 G3 H3 E4 F4 G4"
    expect areas.sizes() == "B3: 16, F3: 15, I4: 18, B6: 16, F6: 15"
    expect ann.get("{game}/years/5/report").int_at("towns.0.so_far.moved") == 0
    expect areas_in(forecast, 5) == areas
  })
}

test "a school that's ordered without an area opens with its own block" {
  with_server(() => {
    (ann, bo, game) = ann_and_bo(years: 15)
    save_plan(bo, game, 1, `{"orders":[{"kind":"school","site":"I4"}]}`)
    expect bo.get("{game}/years/1/plan").json_at("orders") == `[{"kind":"school","site":"I4"}]`
    play_through(ann, game, 5)
    expect bo.get("{game}/towns/bo").json_at("projects")
      == `[{"kind":"school","site":"I4","ordered":1,"opens":5}]`
    expect areas_of(bo, game).of("I4") == "I4"
  })
}

test "the opening year's redraw comes afterward, and the school takes nothing back later" {
  with_server(() => {
    (ann, _, game) = ann_and_bo(years: 15)
    save_plan(ann, game, 1, i4_order)
    play_through(ann, game, 4)
    save_plan(ann, game, 5, `{"redraw":{"H3":"I4","I8":"F6","J8":"F6"}}`)
    for year in 5..=6 {
      play_through(ann, game, year)
      areas = areas_of(ann, game)
      expect areas.of("I4") == "I1 J1 I2 J2 H3 I3 J3 H4 I4 J4 H5 I5 J5 I6 J6 I7 J7"
      expect areas.sizes() == "B3: 16, F3: 14, I4: 17, B6: 16, F6: 17"
    }
  })
}

test "the blocks that a school takes can be transferred as it opens" {
  with_server(() => {
    (ann, _, game) = ann_and_bo(years: 15)
    save_plan(ann, game, 1, i4_order)
    play_through(ann, game, 4)
    taken = i4_area.words().map(name => Text(name))
    save_plan(ann, game, 5, json.object().put("transfers", taken).finish())
    play_through(ann, game, 5)

    census = json.decode_strict<Census>(ann.get("{game}/census").body)
    there = census.blocks.filter(each => taken.has(each.block))
    school = town_of(ann, game).schools[2]
    expect school.site == "I4"
      and school.pupils == there.sum(each => each.children_by_age[5..].sum())
    expect ann.get("{game}/years/5/report").int_at("towns.0.this_year.moved") > 0
  })
}

fn ordering(sites: [Str]) -> Text {
  orders = sites.map(site => {
    json.object().put("kind", "school").put("site", site).put("area", "nearest").finish()
  })

  "\{\"orders\":[{orders.join(",")}]}"
}

test "a block is measured against the school whose area it's in by then" {
  with_server(() => {
    (ann, _, game) = ann_and_bo(years: 15)
    order = ordering(["H3"])
    areas = areas_in(try_plans(ann, game, [(1, order)]), 5)
    expect areas.of("H3") == "H1 I1 J1 H2 I2 J2 H3 I3 J3 H4 I4 J4 H5 I5 J5"
    expect areas.of("F3").contains("G4")

    trial = try_plans(ann, game, [(1, order), (3, `{"redraw":{"G4":"F6"}}`)])
    for year in 3..=4 { expect areas_in(trial, year).of("F6").contains("G4") }
    expect areas_in(trial, 5).of("H3") == "H1 I1 J1 H2 I2 J2 H3 I3 J3 G4 H4 I4 J4 H5 I5 J5"
  })
}

test "schools that open in one year take their blocks in the order of `orders`" {
  with_server(() => {
    (ann, _, game) = ann_and_bo(years: 15)
    areas = areas_in(try_plans(ann, game, [(1, ordering(["I2", "I6"]))]), 5)
    expect areas.of("I2") == "H1 I1 J1 H2 I2 J2 I3 J3 I4 J4"
    expect areas.of("I6") == "H5 I5 J5 H6 I6 J6 H7 I7 J7 H8 I8 J8"

    swapped = areas_in(try_plans(ann, game, [(1, ordering(["I6", "I2"]))]), 5)
    expect swapped.of("I2") == "H1 I1 J1 H2 I2 J2 I3 J3"
    expect swapped.of("I6") == "I4 J4 H5 I5 J5 H6 I6 J6 H7 I7 J7 H8 I8 J8"
  })
}

test "two new schools can cut blocks off, or leave an island, on a map that nobody has redrawn" {
  (f1, e1) = (`{"kind":"school","site":"F1"}`, `{"kind":"school","site":"E1","area":"nearest"}`)
  with_server(() => {
    (ann, _, game) = ann_and_bo(years: 15)
    areas = areas_in(try_plans(ann, game, [(1, "\{\"orders\":[{f1},{e1}]}")]), 5)
    expect areas.of("E1") == "C1 D1 E1 D2 E2" and areas.of("F1") == "F1"
    expect areas.of("F3").starts_with("G1 H1 I1 J1")

    swapped = areas_in(try_plans(ann, game, [(1, "\{\"orders\":[{e1},{f1}]}")]), 5)
    expect swapped.of("E1") == "C1 D1 E1 D2 E2" and swapped.of("F1") == "F1 G1 H1 I1 J1"
  })
}

test "a redraw while a school is being built can't leave an area in pieces, or stop the year" {
  (site, redraw, area) = each(
    // E1 is nearer to G3 than to B3, but would be an island.
    ("G3", `{"redraw":{"E1":"B3"}}`, "G1 H1 I1 J1 G2 H2 I2 J2 G3 H3 I3 J3 G4 H4 I4 J4"),
    // D5 and D6 are no nearer to E8 than to B6, but would be cut off.
    ("E8", `{"redraw":{"C5":"B3","C6":"B3"}}`, "D5 D6 D7 E7 C8 D8 E8 F8 G8 H8 I8 J8"),
  )

  with_server(() => {
    (ann, _, game) = ann_and_bo(years: 15)
    order = ordering([site])
    trial = try_plans(ann, game, [(1, order), (4, redraw)])
    save_plan(ann, game, 1, order)
    play_through(ann, game, 3)
    save_plan(ann, game, 4, redraw)
    play_through(ann, game, 5)
    expect areas_of(ann, game).of(site) == area and areas_in(trial, 5) == areas_of(ann, game)
  })
}

test "any other area gets 400, as does one on a portable or an extension" {
  with_server(() => {
    (ann, _, game) = ann_and_bo(years: 15)
    saved = ask_to_save(ann, game, 1, i4_order).body
    for order in [
      `{"kind":"school","site":"I4","area":"all"}`,
      `{"kind":"school","site":"I4","area":"Nearest"}`,
      `{"kind":"school","site":"I4","area":""}`,
      `{"kind":"school","site":"I4","area":null}`,
      `{"kind":"school","site":"I4","area":["H4"]}`,
      `{"kind":"school","site":"I4","area":{"nearest":null}}`,
      `{"kind":"extension","site":"F3","area":"nearest"}`,
      `{"kind":"portable","site":"F3","area":"nearest"}`,
      `{"kind":"portable","site":"F3","area":null}`,
    ] {
      plan = "\{\"orders\":[{order}]}"
      expect ask_to_save(ann, game, 1, plan).status() == 400
      expect try_plans(ann, game, [(1, plan)]).status() == 400
    }

    expect ann.get("{game}/years/1/plan").body == saved
  })
}
