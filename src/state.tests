// These tests break each rule in `State.rules` on purpose. The routes never do, so nothing else
// would notice if a rule were weakened or removed.
import server/members
import ./grid { block }

const deadline = Moment.epoch() + 168h
const cy = Member { id: "cy", name: "cy" }

fn game_of(invitation: Str, ids: [Str]) -> Game {
  Game {
    name: "Test",
    years: 15,
    invitation,
    deadline,
    names: Map.of(ids, id => (Text(id), Text(id))),
    members: ids.map(id => Text(id)),
  }
}

// Ann and Bo are in the game "g", and Bo has a plan.
fn sample() -> State {
  var state = State {}
  state.start_game("g", game_of("g", ["ann", "bo"]), seed: 1)
  state.plans.put(("g", "bo"), Plan {})
  state
}

fn change_by(user_id: Str, now: Moment = Moment.epoch()) -> Tx { saved_state.fake_tx(user_id, now) }

// Returns the name or the message of the first rule that this edit breaks.
fn broken_rule_from(before: State, take tx: Tx, make_edit: fn(edit State)) -> Text? {
  var after = copy before
  make_edit(edit after)
  saved_state.run_rules(before, after, edit tx)
  tx.broken_rule.map(broken => "{broken.text()}")
}

// The same, for an edit of the sample.
fn broken_rule(user_id: Str, make_edit: fn(edit State), now: Moment = Moment.epoch()) -> Text? {
  broken_rule_from(sample(), change_by(user_id, now), make_edit)
}

fn start_games(edit state: State, count: Int) {
  for i in 0..count { state.start_game("{i}", game_of("{i}", ["ann"]), seed: i) }
}

test "a member is in at most 20 games" {
  expect broken_rule("ann", state => start_games(edit state, 19)) is none
  expect broken_rule("ann", state => start_games(edit state, 20))
    == "You're in too many games. Leave one first."
}

test "a game has 30 seats, for its members and for leavers who are in a report" {
  (count, is_played) = (each(29, 30), each(false, true))
  (ids, leavers) = (List.filled_by(count, i => "{i}"), each(0, 1, count - 1))
  var before = State {}
  before.start_game("g", game_of("g", ids.map(id => id[..])), seed: 1)
  if is_played { before.play_year("g", Moment.epoch()) }
  for id in ids[..leavers] { before.leave_game("g", id) }
  is_full = count == 30 and (is_played or leavers == 0)
  expect broken_rule_from(before, change_by("cy"), state => { _ = state.join_game("g", cy) })
    == if is_full { some("This game is full.") } else { none }
}

test "every town of a game has the same children" {
  rule = "every town of a game has the same children"
  elsewhere = Town(Population(2).children)
  expect broken_rule("ann", state => state.towns.put(("g", "ann"), elsewhere)) == rule
  expect broken_rule("ann", state => {
    _ = state.worlds.update("g", world => world.population.advance())
  }) == rule

  expect broken_rule("cy", state => { _ = state.join_game("g", cy) }) is none
}

// Takes the sample through these years, with no plans, and leaves a week for the next.
fn skip_years(edit state: State, count: Int, now: Moment = Moment.epoch()) {
  var world = state.world_of("g")
  for _ in 0..count {
    world.population.advance()
    world.untended = world.untended.after_checked(Plan {}, world.population.children)
  }

  for id in ["ann", "bo"] {
    state.towns.put(("g", id), world.untended)
    state.plans.remove(("g", id))
  }

  state.worlds.put("g", world)
  expect state.games.update("g", game => {
    game.rosters.grow_by(count, game.members)
    game.deadline = now + 168h
  })
}

test "years are played one at a time, up to the last" {
  rule = "years are played one at a time, up to the last"
  expect broken_rule("ann", state => skip_years(edit state, 1)) is none
  expect broken_rule("", state => skip_years(edit state, 2)) == rule

  var finished = sample()
  skip_years(edit finished, 15)
  expect broken_rule_from(finished, change_by(""), state => skip_years(edit state, 1)) == rule

  expect broken_rule("", state => {
    _ = state.games.update("g", game => game.rosters.push(game.members))
  }) == rule
}

test "a member joins and leaves only by their own request" {
  rule = "a member joins and leaves only by their own request"
  expect broken_rule("ann", state => state.leave_game("g", "ann")) is none
  expect broken_rule("bo", state => state.leave_game("g", "ann")) == rule
  expect broken_rule("ann", state => { _ = state.join_game("g", cy) }) == rule
  expect broken_rule("ann", state => state.games.remove("g")) == rule

  // Nor can anyone make another member the chair.
  expect broken_rule("cy", state => { _ = state.games.update("g", game => game.members.reverse()) })
    == rule
}

test "a town is deleted only with its game or its seat" {
  rule = "a town is deleted only with its game or its seat"
  user_id = each("ann", "bo", "")
  expect broken_rule(user_id, state => state.towns.remove(("g", "ann"))) == rule

  // A leaver who is in a report still has their seat.
  var before = sample()
  skip_years(edit before, 1)
  before.leave_game("g", "ann")
  expect broken_rule_from(before, change_by(user_id), state => state.towns.remove(("g", "ann")))
    == rule
}

test "whoever gives up a seat leaves no name or town" {
  keeps_name = each(false, true)
  expect broken_rule("ann", state => {
    state.leave_game("g", "ann")
    if keeps_name {
      expect state.games.update("g", game => game.names["ann"] = "ann")
    } else {
      state.towns.put(("g", "ann"), state.world_of("g").untended)
    }
  }) == "whoever gives up a seat leaves no name or town"
}

test "a year's roster is its members as it was played" {
  roster = each<List<Text>>(["ann"], ["bo", "ann"], ["ann", "bo", "cy"])
  expect broken_rule("ann", state => {
    skip_years(edit state, 1)
    expect state.games.update("g", game => game.rosters[0] = roster)
  }) == "a year's roster is its members as it was played"
}

test "only a deleted account has a seat and no name" {
  var before = sample(), tx = change_by("")
  account = members.add_account(edit tx, "cy", members.no_password(), database)
  _ = before.join_game("g", Member { id: account.id, name: "cy" })
  (id, broken) = each<(Str, Str?)>(
    ("ann", none),
    (account.id, some("only a deleted account has a seat and no name")),
  )
  expect broken_rule_from(before, tx, state => {
    expect state.games.update("g", game => { _ = game.names.swap_remove(id) })
  }) == broken
}

test "only its member changes a plan" {
  expect broken_rule("ann", state => state.plans.put(("g", "ann"), Plan {})) is none
  expect broken_rule("bo", state => state.plans.put(("g", "ann"), Plan {}))
    == "only its member changes a plan, until it's played"
  expect broken_rule("ann", state => state.plans.remove(("g", "bo")))
    == "only its member changes a plan, until it's played"
}

test "a plan is saved only before its year's deadline" {
  rule = "a plan is saved only before its year's deadline"
  (now, broken) = each<(Moment, Str?)>((deadline - 1ms, none), (deadline, some(rule)))
  expect broken_rule("ann", state => state.plans.put(("g", "ann"), Plan {}), now) == broken

  // Leaving takes the plan away, however late it is.
  expect broken_rule("bo", state => state.leave_game("g", "bo"), now) is none
}

test "only the chair ends a year before its deadline" {
  rule = "only the chair ends a year before its deadline"
  (user_id, now, broken) = each<(Str, Moment, Str?)>(
    ("ann", deadline - 1ms, none),
    ("bo", deadline - 1ms, some(rule)),
    ("", deadline - 1ms, some(rule)),
    ("", deadline, none),
  )

  expect broken_rule(user_id, state => skip_years(edit state, 1, now), now) == broken
}

test "only the chair replaces the invitation" {
  user_id = each("ann", "bo", "cy", "")
  broken =
    broken_rule(user_id, state => { _ = state.games.update("g", game => game.invitation = "new") })
  expect broken
    == if user_id == "ann" { none } else { some("only the chair replaces the invitation") }
}

fn set_deadline(edit state: State, moment: Moment) {
  expect state.games.update("g", game => game.deadline = moment)
}

test "a year opens with 4 to 11 days to go, and keeps its deadline" {
  rule = "a year opens with 4 to 11 days to go, and keeps its deadline"
  (time_left, broken) = each<(Duration, Str?)>(
    (96h - 1ms, some(rule)),
    (96h, none),
    (264h - 1ms, none),
    (264h, some(rule)),
  )
  expect broken_rule("ann", state => {
    skip_years(edit state, 1)
    set_deadline(edit state, Moment.epoch() + time_left)
  }) == broken

  expect broken_rule("ann", state => start_games(edit state, 1), now: deadline - time_left)
    == broken
  expect broken_rule("ann", state => set_deadline(edit state, deadline + each(-1ms, 1ms))) == rule
}

test "a saved plan is one that its town accepts" {
  rule = "a saved plan is one that its town accepts"
  island = Plan { redraw: Map.of_pairs([(block("J1"), block("B3"))]) }
  expect broken_rule("ann", state => state.plans.put(("g", "ann"), island)) == rule
  expect broken_rule("cy", state => state.plans.put(("g", "cy"), Plan {})) == rule

  // Nor may a plan stay once the town that it was checked against has changed.
  expect broken_rule("ann", state => {
    skip_years(edit state, 1)
    state.plans.put(("g", "bo"), Plan {})
  }) == rule
}

test "a plan is late from the deadline on, even if the year hasn't been played yet" {
  game = game_of("g", ["ann"])
  game.check_takes_plans(1, now: game.deadline - 1ms)
  expect game.check_takes_plans(1, now: game.deadline) fails error.Error { status: 409, .. }
}

test "a deleted account leaves its games, and a game goes with its last member" {
  var state = sample()
  skip_years(edit state, 1)
  start_games(edit state, 2)
  for id in ["ann", "bo"] { state.plans.put(("g", id), Plan {}) }
  state.forget_account("ann")
  expect state.games.all().keys() == ["g"] and state.worlds.all().keys() == ["g"]
  expect state.towns.all().keys() == [("g", "ann"), ("g", "bo")]
  expect state.plans.all().keys() == [("g", "bo")] and state.games.get("g")?.members == ["bo"]

  expect state.leave_game("g", "bo") fails error.Error { status: 409, .. }
  state.leave_or_delete_game("g", "bo")
  expect [state.games.size(), state.worlds.size(), state.towns.size(), state.plans.size()] == [0; 4]
}

test "a game that was saved without rosters has its members in every year that was played" {
  played = each(0, 2, 15)
  saved = GameV1 {
    name: "Test",
    years: 15,
    invitation: "g",
    members: ["bo", "ann"].map(id => Member { id, name: id }),
    years_played: played,
    deadline,
  }

  expect Game.upgrade(saved)
    == Game { ..game_of("g", ["bo", "ann"]), rosters: List.filled(played, ["bo", "ann"]) }
}
