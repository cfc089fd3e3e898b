// Trials, and the forecast, which is the trial of a member's saved plan.
import json
import tasks
import server/scenarios { Reply, TestClient }
import ./committee {
  ann_and_bo, ask_to_end_year, ask_to_save, end_year, every_get, full_plan, leave, order,
  play_through, save_plan, sign_up, start_game, try_plans, with_server,
}

with scenarios

// A school at I4, which is extended as it's built, and gets its area as it opens.
const program: List<(Int, Str)> = [
  (1, `{"orders":[{"kind":"school","site":"I4"},{"kind":"portable","site":"B3"}]}`),
  (4, `{"orders":[{"kind":"extension","site":"I4"}]}`),
  (5, `{"redraw":{"H4":"I4","I3":"I4"},"transfers":["H4"]}`),
]

const program_costs = [
  8_450_000, 1_230_000, 1_230_000, 3_230_000, 1_530_000, 1_590_000, 1_560_000, 1_560_000, 1_560_000,
  1_560_000,
]

// The number at this path in each of a trial's years.
fn each_year(trial: Reply, path: Str) -> List<Int> {
  List.filled_by(trial.int_at("years.size"), i => trial.int_at("years.{i}.{path}"))
}

fn expect_refusal(reply: Reply, code: Str, blocks: Str, year: Int) {
  expect reply.status() == 422 and reply.text_at("error") == code
  expect reply.json_at("blocks") == blocks and reply.int_at("year") == year
}

fn pages_shown_to(member: TestClient, game: Str) -> List<Text> {
  every_get(game).map(path => member.get(path).body)
}

test "a trial plays a building program for ten years, and changes nothing" {
  with_server(() => {
    (ann, bo, game) = ann_and_bo(years: 15)
    before = (pages_shown_to(ann, game), pages_shown_to(bo, game))
    trial = try_plans(ann, game, program)
    expect trial.status() == 200 and each_year(trial, "year") == [1, 2, 3, 4, 5, 6, 7, 8, 9, 10]
    expect trial.text_at("years.0.schools.0.site") == "B3"
    expect each_year(trial, "schools.0.places")
      == [400, 425, 425, 425, 425, 425, 400, 400, 400, 400]

    expect each_year(trial, "schools.size") == [4, 4, 4, 4, 5, 5, 5, 5, 5, 5]
    expect trial.text_at("years.4.schools.2.site") == "I4"
    expect trial.json_at("years.4.schools.2.area") == `["I3","H4","I4"]`
    expect each_year(trial, "schools.2.places")[4..] == [400, 500, 500, 500, 500, 500]

    expect each_year(trial, "this_year.cost") == program_costs
    expect trial.int_at("years.9.so_far.cost") == 23_500_000
    for i, moved in each_year(trial, "this_year.moved") { expect moved == 0 or i + 1 == 5 }
    expect (pages_shown_to(ann, game), pages_shown_to(bo, game)) == before
  })
}

// Saves the program's plan for this year, if it has one, and plays the year.
fn follow_program(chair: TestClient, game: Str, year: Int) {
  if program.first_where(((key, _)) => key == year) is some((_, plan)) {
    save_plan(chair, game, year, plan)
  }

  end_year(chair, game, year)
}

test "a program that's saved year by year has the trial's areas, places and costs" {
  with_server(() => {
    (ann, _, game) = ann_and_bo(years: 15)
    trial = try_plans(ann, game, program)
    for year in 1..=10 {
      follow_program(ann, game, year)
      (town, report) = (ann.get("{game}/towns/ann"), ann.get("{game}/years/{year}/report"))
      said = "years.{year - 1}"
      expect town.int_at("schools.size") == trial.int_at("{said}.schools.size")
      for i in 0..town.int_at("schools.size") {
        for field in ["schools.{i}.site", "schools.{i}.places", "schools.{i}.area"] {
          expect town.json_at(field) == trial.json_at("{said}.{field}")
        }
      }

      expect report.int_at("towns.0.this_year.cost") == program_costs[year - 1]
      expect report.int_at("towns.0.so_far.cost") == trial.int_at("{said}.so_far.cost")
    }
  })
}

test "a later trial starts with the open year, and adds to the years that were played" {
  with_server(() => {
    (ann, _, game) = ann_and_bo(years: 15)
    for year in 1..=3 { follow_program(ann, game, year) }
    trial = try_plans(ann, game, program[1..], years: 2)
    expect each_year(trial, "year") == [4, 5]
    expect each_year(trial, "so_far.cost") == [14_140_000, 15_670_000]
    expect_refusal(try_plans(ann, game, program), "outside_trial", "[]", year: 1)
  })
}

test "the earliest refusal is reported, after any year that's outside the trial" {
  with_server(() => {
    (ann, _, game) = ann_and_bo(years: 15)
    too_soon: (Int, Str) = (4, `{"redraw":{"H4":"I4"}}`)
    cut_off: (Int, Str) = (6, `{"redraw":{"A1":"F6"}}`)
    both = [cut_off, too_soon, program[0]]
    expect_refusal(try_plans(ann, game, both), "no_school", `["I4"]`, year: 4)
    expect_refusal(try_plans(ann, game, [program[0], cut_off]), "cut_off", `["A1"]`, year: 6)
    expect_refusal(try_plans(ann, game, both, years: 5), "outside_trial", "[]", year: 6)

    for year in [0, -1, 11, Int.min_value()] {
      outside: List<(Int, Str)> = [(Int.max_value(), "\{}"), (year, "\{}"), (12, "\{}")]
      expect_refusal(try_plans(ann, game, outside), "outside_trial", "[]", year)
    }
  })
}

test "a refusal is the one that saving the plan gets, with its year added" {
  with_server(() => {
    (ann, _, game) = ann_and_bo(years: 15)
    for plan in [`{"redraw":{"B3":"F3"}}`, `{"orders":[{"kind":"portable","site":"A1"}]}`] {
      saving = ask_to_save(ann, game, 1, plan).body
      expect try_plans(ann, game, [(1, plan)]).body == "{saving.trim_suffix("}")},\"year\":1}"
    }
  })
}

fn portables(count: Int) -> Text {
  "\{\"orders\":[{List.filled(count, `{"kind":"portable","site":"B3"}`).join(",")}]}"
}

test "a site is full until its earlier portables have gone" {
  with_server(() => {
    (ann, _, game) = ann_and_bo(years: 15)
    (four, one) = (portables(4), portables(1))
    expect_refusal(try_plans(ann, game, [(1, four), (5, one)]), "site_is_full", `["B3"]`, year: 5)
    expect try_plans(ann, game, [(1, four), (6, one)]).status() == 200
  })
}

fn all_pupils(trial: Reply) -> List<Int> {
  List.filled_by(trial.int_at("years.size"), i => {
    schools = json.decode<List<json.Tree>>(trial.json_at("years.{i}.schools"))
    schools.sum(school => school.at("pupils").int())
  })
}

test "the open year has the caller's saved plan, unless the trial gives another" {
  with_server(() => {
    (ann, bo, game) = ann_and_bo(years: 15)
    order(ann, game, 1, "extension", "F3")
    saved = ann.get("{game}/years/1/plan").body
    with_saved = ann.post("{game}/trial", `{"years":5}`)
    expect with_saved.body == ann.get("{game}/forecast").body
    expect with_saved.int_at("years.0.this_year.cost") == 3_200_000

    without = ann.post("{game}/trial", `{"years":5,"plans":{"1":{}}}`)
    expect without.body == bo.get("{game}/forecast").body
    expect without.int_at("years.0.this_year.cost") == 1_200_000
    expect ann.get("{game}/years/1/plan").body == saved

    expect all_pupils(with_saved) == all_pupils(bo.post("{game}/trial", `{"years":5}`))
    expect all_pupils(try_plans(ann, game, program)) == all_pupils(bo.post("{game}/trial", "\{}"))
  })
}

test "a trial that races a new plan and the year's end sees one moment of the game" {
  with_server(() => {
    (ann, bo, game) = ann_and_bo(years: 15)
    order(bo, game, 1, "extension", "F3")
    replies = simulate(only: [], () => tasks.map_index(3, i => match i {
      0 => bo.post("{game}/trial", `{"years":2}`)
      1 => ask_to_save(ann, game, 1, portables(1))
      else => ask_to_end_year(ann, game, 1)
    }))

    // Bo's extension is paid for once, whether it's still his plan or has been ordered.
    trial = replies[0]
    expect (each_year(trial, "year"), each_year(trial, "so_far.cost")) is (
      [1, 2],
      [3_200_000, 4_400_000],
    ) | ([2, 3], [4_400_000, 5_660_000])
  })
}

test "a trial stops where the game does" {
  with_server(() => {
    (ann, _, game) = ann_and_bo(years: 3)
    expect each_year(ann.post("{game}/trial", "\{}"), "year") == [1, 2, 3]
    expect_refusal(try_plans(ann, game, [(4, "\{}")]), "outside_trial", "[]", year: 4)

    play_through(ann, game, 3)
    expect ann.post("{game}/trial", "\{}").body == `{"years":[]}`
    expect_refusal(try_plans(ann, game, [(4, "\{}")]), "outside_trial", "[]", year: 4)
  })
}

test "a malformed trial gets 400, and a stranger or a leaver gets 404 whatever they send" {
  with_server(() => {
    (ann, bo, game) = ann_and_bo(years: 15)
    leave(bo, game)
    outsiders = [bo, sign_up("cy")]
    for outsider in outsiders { expect outsider.post("{game}/trial", "\{}").status() == 404 }
    for body in [
      `{"years":0}`,
      `{"years":11}`,
      `{"years":2.5}`,
      `{"years":"5"}`,
      `{"years":null}`,
      `{"plans":{"one":{}}}`,
      `{"plans":{"01":{}}}`,
      `{"plans":{"+1":{}}}`,
      `{"plans":{"1":{},"1":{}}}`,
      `{"plans":{"1":{"transfers":["A9"]}}}`,
      `{"plan":{}}`,
    ] {
      expect ann.post("{game}/trial", body).status() == 400
      for outsider in outsiders { expect outsider.post("{game}/trial", body).status() == 404 }
    }
  })
}

test "a forecast uses the caller's own plan, and knows all but those who arrive" {
  with_server(() => {
    (ann, bo, game) = ann_and_bo(years: 3)
    anns_before = ann.get("{game}/forecast").body
    save_plan(bo, game, 1, full_plan)
    expect ann.get("{game}/forecast").body == anns_before

    forecast = bo.get("{game}/forecast")
    expect forecast.int_at("years.2.schools.1.places") == 500
    expect ann.get("{game}/forecast").int_at("years.2.schools.1.places") == 400

    end_year(ann, game, 1)
    town = bo.get("{game}/towns/bo")
    missed = List.filled_by(
      4,
      i => town.int_at("schools.{i}.pupils") - forecast.int_at("years.0.schools.{i}.known"),
    )
    expect missed.all(count => count >= 0)
    expect 0 < missed.sum() <= bo.get("{game}/census").int_at("arrivals")
  })
}

test "a forecast stops where the game does" {
  with_server(() => {
    ann = sign_up("ann")
    game = start_game([ann], years: 2)
    for played in 0..=2 {
      if played > 0 { end_year(ann, game, played) }
      expect ann.get("{game}/forecast").int_at("years.size") == 2 - played
    }
  })
}
