// Plays games on the server and on the model at once, and compares whole replies after each year.
import json
import random { Rng }
import server/scenarios { Reply, TestClient, kill, start }
import ./committee { delete_account, end_year, join, leave, sign_up, start_game, with_server }
import ./model { Census, Order, Plan, Report, Square, Town, Trial }

data Player { name: Text, client: TestClient, town: Town, plan: Plan = Plan {} }

data Game {
  path: Text,
  years: Int,
  census: Census,
  players: List<Player>,  // The first is the chair.
  leavers: List<Player> = [],
  untended: Town,
  reports: List<Report> = [],  // Each is written once, as its year is played.
}

fn Game.new(names: [Str], years: Int) -> Game {
  clients = names.map(name => sign_up(name))
  path = start_game(clients, years)
  census = json.decode_strict<Census>(clients[0].get("{path}/census").body)
  town = Town(census)
  players = List.filled_by(names.size, i => Player { name: names[i], client: clients[i], town })
  game = Game { path, years, census, players, untended: town }
  expect_first_homes(census)
  game.compare()
  game
}

fn Game.read(self, page: Str) -> Text {
  reply = @players[0].client.get("{@path}/{page}")
  expect reply.status() == 200
  reply.body
}

// Returns whether the plan was taken.
fn Game.save(edit self, player: Int, plan: Plan) -> Bool {
  is_allowed = @players[player].town.next_year(plan, @census) is not none
  reply = @players[player].client.put("{@path}/years/{@census.year + 1}/plan", json.encode(plan))
  expect reply.status() == if is_allowed { 200 } else { 422 }
  if is_allowed { @players[player].plan = plan }
  is_allowed
}

fn Game.compare_trial(self, player: Player, trial: Trial, reply: Reply) {
  match player.town.try_out(trial, player.plan, @census, last_year: @years) {
    :played(outlook) => expect reply.body == json.encode(outlook)
    :outside_trial(year) => {
      expect reply.status() == 422 and reply.int_at("year") == year
      expect reply.text_at("error") == "outside_trial"
    }
    :refused(year) => {
      expect reply.status() == 422 and reply.int_at("year") == year
      expect reply.text_at("error") != "outside_trial"
    }
  }
}

fn Game.try_out(self, player: Player, trial: Trial) -> Reply {
  reply = player.client.post("{@path}/trial", json.encode(trial))
  @compare_trial(player, trial, reply)
  reply
}

fn Game.play_year(edit self) {
  for player in @players {
    @compare_trial(player, Trial { years: 5 }, player.client.get("{@path}/forecast"))
  }

  end_year(@players[0].client, @path, @census.year + 1)
  census = json.decode_strict<Census>(@read("census"))
  expect_a_year_later(@census, census)
  @census = census
  for edit player in @players {
    player.town = player.town.next_year(replace(edit player.plan, Plan {}), @census)
      else panic("only an allowed plan is kept")
  }

  for edit leaver in @leavers { leaver.town = left_alone(leaver.town, @census) }
  @untended = left_alone(@untended, @census)
  towns = @players.map(player => (player.name, player.town))
  @reports.push(model.report(@census.year, towns, @untended))
  @compare()
}

fn left_alone(town: Town, census: Census) -> Town {
  town.next_year(Plan {}, census) else panic("the empty plan is allowed")
}

fn Game.compare(self) {
  for player in @players {
    expect @read("towns/{player.name}") == json.encode(player.town.reply())
    compare_map(@read("towns/{player.name}/map"), player.town, @census)
  }

  for leaver in @leavers {
    expect @players[0].client.get("{@path}/towns/{leaver.name}").status() == 404
  }

  for report in @reports {
    expect @read("years/{report.year}/report") == json.encode(report)
  }
}

// The model can't invent a town, so the first homes are read from the server's disk.
fn expect_first_homes(census: Census) {
  world = json.parse(scenarios.stored_rows("worlds")[0].value)
  expect census.year == 0 and census.blocks.map(each => each.block) == model.blocks
  expect census.blocks.map(each => each.homes)
    == world.at("population").at("old_homes").decode<List<Int>>()
}

// Everyone is a year older, and the only new children and homes are those that it reports.
fn expect_a_year_later(before: Census, after: Census) {
  expect after.year == before.year + 1
  expect after.estates[..after.estates.size - 1] == before.estates
  expect after.estates.last()?.opens == after.year + 5
  expect after.births == after.blocks.sum(block => block.children_by_age[0])

  var arrivals = 0
  for i, now in after.blocks {
    was = before.blocks[i]
    estates = after.estates.filter(estate => estate.block == now.block)
    expect now.block == was.block and now.children_by_age.size == 11
    expect now.homes - was.homes
      == estates.sum(estate => estate.filled(after.year) - estate.filled(before.year))
    for age in 1..=10 {
      expect now.children_by_age[age] >= was.children_by_age[age - 1]
      arrivals += now.children_by_age[age] - was.children_by_age[age - 1]
    }
  }

  expect after.arrivals == arrivals
}

// Returns what lies between the first `start` and the next `end`, or "" if there's no `start`.
fn between(markup: Str, start: Str, end: Str) -> Text {
  (markup.cut_text(start).1 else "").cut_text(end).0
}

fn label(square: Str, class: Str) -> Text { between(between(square, class, "/text>"), ">", "<") }

fn compare_map(page: Str, town: Town, census: Census) {
  expect between(page, "<h1>", "</h1>").ends_with("year {town.year}")
  squares = page.replace("'", `"`).split_text("<g ")[1..]
  expect squares.size == 80

  var colors = Map<Text, Text>()
  for i, square in squares {
    block = model.blocks[i]
    expect between(square, "translate(", ")")
      == "{model.column(block) * 90} {model.row(block) * 90}"
    expect town.square(block, census) == Square {
      block: label(square, `class="name"`),
      pupils: label(square, `class="pupils"`),
      school: label(square, `class="roll"`),
      is_red: square.contains(`class="school crowded"`),
      coming: label(square, `class="coming"`),
    }

    color = between(square, `fill="`, `"`)
    expect colors.get_or_insert(town.school_for[block], color) == color
  }

  expect Set.of(colors.values()).size == colors.size
  lines = town.boundaries().map(((x1, y1, x2, y2)) => {
    "<line x1='{x1 * 90}' y1='{y1 * 90}' x2='{x2 * 90}' y2='{y2 * 90}'/>"
  })

  expect page.count("<line") == lines.size and lines.all(line => page.contains(line))
}

// Ann never transfers anyone, so her pupils finish where they are, years after each redraw. Bo
// transfers some at once and some later, and gives his new school far more pupils than places. In
// year 7 Ann spends the most, but Bo has spent the most so far.
const script = [
  (1, 0, `{"redraw":{"D3":"F3","D4":"F3"},"orders":[{"kind":"portable","site":"F3"}]}`),
  (
    1,
    1,
    `{"redraw":{"D5":"F6","D6":"F6"},"transfers":["D5"],"orders":[{"kind":"school","site":"C4"}]}`,
  ),
  (2, 0, `{"redraw":{"E5":"B6"},"orders":[{"kind":"extension","site":"B3"}]}`),
  (3, 0, `{"redraw":{"D3":"B3"}}`),
  (3, 1, `{"transfers":["D6"],"orders":[{"kind":"extension","site":"C4"}]}`),
  (
    5,
    1,
    `{"redraw":{"A4":"C4","B4":"C4","D4":"C4","E4":"C4","F4":"C4","G4":"C4","A5":"C4","B5":"C4","C5":"C4","D5":"C4","E5":"C4","F5":"C4","G5":"C4","C3":"C4","D3":"C4","E3":"C4","C2":"C4","D2":"C4","E2":"C4","C1":"B3","E1":"F3"},"transfers":["A4","B4","C4","D4","E4","F4","G4","A5","B5","C5","D5","E5","F5","G5","C3","D3","E3","C2","D2","E2"]}`,
  ),
  (7, 0, `{"orders":[{"kind":"school","site":"I4"}]}`),
]

test "eight years of redraws, transfers and building go as the model says" with scenarios {
  with_server(() => {
    var game = Game(["ann", "bo"], years: 8)
    for year in 1..=8 {
      for (planned_year, player, body) in script {
        if planned_year == year { expect game.save(player, json.decode_strict<Plan>(body)) }
      }

      game.play_year()
    }

    // The script is only worth playing if it reaches these cases.
    [ann, bo] = game.players.map(player => player.town) else panic("there are two players")
    expect ann.years.all(year => year.moved == 0) and bo.crowding("C4") > 0
    expect ann.years[6].cost > bo.years[6].cost
    expect ann.years[..7].sum(year => year.cost) < bo.years[..7].sum(year => year.cost)
  })
}

// A few of each kind of decision, near the town's own boundaries and schools. Some aren't allowed.
fn random_plan(edit rng: Rng, town: Town) -> Plan {
  var plan = Plan {}
  for _ in 0..rng.below(12) {
    (block, other) = (model.blocks[rng.below(80)], model.blocks[rng.below(80)])
    beside = rng.sample(model.blocks.filter(each => model.blocks_apart(each, block) == 1), 1)[0]
    if town.school_for[beside] != town.school_for[block] {
      plan.redraw[block] = town.school_for[beside]
      if rng.chance(0.3) { plan.transfers.push_unique(block) }
    }

    if rng.chance(0.3) { plan.transfers.push_unique(other) }
  }

  for _ in 0..rng.below(4) {
    kind = ["portable", "portable", "extension", "school"][rng.below(4)]
    site = if kind == "school" {
      model.blocks[rng.below(80)]
    } else {
      rng.sample(town.projects, 1)[0].site
    }

    area: Text? = if kind == "school" and rng.chance(0.6) { "nearest" } else { none }
    plan.orders.push(Order { kind, site, area })
  }

  plan
}

// Plans for most of the next years, each allowed in the town that the earlier ones leave.
fn random_program(edit rng: Rng, today: Town, census: Census, years: Int) -> Trial {
  var town = today, trial = Trial { years }
  for year in today.year + 1..=today.year + years {
    plan = random_plan(edit rng, town)
    if town.next_year(plan, census) is some(next) {
      trial.plans["{year}"] = plan
      town = next
    } else {
      town = left_alone(town, census)
    }
  }

  trial
}

// One plan may be out of place, and a saved plan may get in the way of the others.
fn Game.try_at_random(self, edit rng: Rng) {
  player = @players[rng.below(@players.size)]
  years = rng.between(1, 10)
  var trial = random_program(edit rng, player.town, @census, min(years, @years - @census.year))
  trial.years = years
  if rng.chance(0.3) { _ = trial.plans.swap_remove("{@census.year + 1}") }
  if rng.chance(0.4) {
    trial.plans["{@census.year + rng.between(0, years + 1)}"] = random_plan(edit rng, player.town)
  }

  _ = @try_out(player, trial)
}

fn Game.admit(edit self, player: Player) {
  join(player.client, @players[0].client.get(@path))
  @players.push(player)
}

// Whoever signs up with the same name afterward is a newcomer.
fn Game.delete(edit self, player: Player) {
  delete_account(player.client)
  @players.retain(each => each.name != player.name)
  @leavers.retain(each => each.name != player.name)
  for edit report in @reports { report.forget(player.name) }
}

// A leaver loses their plan and keeps their town. Only a newcomer takes over the untended one.
fn Game.come_or_go(edit self, edit rng: Rng) {
  name = ["ann", "bo", "cy", "di"][rng.below(4)]
  everyone = @players + @leavers
  at = everyone.find_where(each => each.name == name)
    else return @admit(Player { name, client: sign_up(name), town: @untended })

  if at == 0 and @players.size == 1 {
    expect @players[0].client.delete("{@path}/me").status() == 409
    return
  }

  if rng.chance(0.2) {
    @delete(everyone[at])
  } else if at >= @players.size {
    @admit(@leavers.remove(at - @players.size))
  } else {
    leaver = @players.remove(at)
    leave(leaver.client, @path)
    @leavers.push(Player { ..leaver, plan: Plan {} })
  }
}

test "a game of random plans, crashes and comings and goings goes as the model says" (seed: u32)
    with scenarios {
  set_time_limit(2m)
  with_server(() => {
    var game = Game(["ann", "bo"], years: 8), rng = random.new(seed), taken = 0
    for _ in 0..8 {
      for _ in 0..4 {
        player = rng.below(game.players.size)
        if game.save(player, random_plan(edit rng, game.players[player].town)) { taken += 1 }
      }

      for _ in 0..rng.below(4) { game.come_or_go(edit rng) }
      game.try_at_random(edit rng)
      if rng.chance(0.15) {
        kill()
        start([])
      }

      game.play_year()
    }

    for _ in 0..3 { game.come_or_go(edit rng) }
    game.compare()
    expect taken > 0
  })
}

// It starts late enough for the first estates to grow old during the trial.
test "ten years of random plans are tried as the model says, and then come true" (seed: u32)
    with scenarios {
  set_time_limit(2m)
  with_server(() => {
    var game = Game(["ann"], years: 15), rng = random.new(seed)
    for _ in 0..3 { game.play_year() }
    trial = random_program(edit rng, game.players[0].town, game.census, years: 10)
    said = json.decode_strict<model.Outlook>(game.try_out(game.players[0], trial).body)
    expect said.years.size == 10

    for outlook in said.years {
      if trial.plans.get("{outlook.year}") is some(plan) { expect game.save(0, plan) }
      game.play_year()
      town = json.decode_strict<model.TownReply>(game.read("towns/ann"))
      expect town.schools.map(school => (school.site, school.places, school.area))
        == outlook.schools.map(school => (school.site, school.places, school.area))
      row = json.decode_strict<Report>(game.read("years/{outlook.year}/report")).towns[0]
      expect row.this_year.cost == outlook.this_year.cost and row.so_far.cost == outlook.so_far.cost
    }
  })
}

// Handing blocks to their neighbors' schools makes long and winding areas.
fn winding_redraw(edit rng: Rng, today: Town, census: Census) -> Plan {
  var town = today, plan = Plan {}
  for _ in 0..150 {
    block = model.blocks[rng.below(80)]
    beside = rng.sample(model.blocks.filter(each => model.blocks_apart(each, block) == 1), 1)[0]
    school = town.school_for[beside]
    if school == town.school_for[block] { continue }
    town = town.next_year(Plan { redraw: Map.of_pairs([(block, school)]) }, census) else continue
    plan.redraw[block] = school
  }

  plan
}

test "schools that open on a winding map take the blocks that the model says" (seed: u32)
    with scenarios {
  set_time_limit(2m)
  with_server(() => {
    var game = Game(["ann"], years: 5), rng = random.new(seed)
    Player { town, .. } = game.players[0]
    var plan = winding_redraw(edit rng, town, game.census)
    sites = rng.sample(model.blocks.filter(block => not town.schools().has(block)), 4)
    plan.orders = sites.map(site => Order { kind: "school", site, area: "nearest" })
    expect game.save(0, plan)
    for _ in 0..5 { game.play_year() }
  })
}
