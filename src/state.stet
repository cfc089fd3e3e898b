// The stored data, and the rules that every change to it has to pass.
import error
import server/saved_state { Tx }
import server/store
import ./calendar
import ./population { Child, Population }
import ./town { Plan, Town }

pub const max_games_each = 20
pub const max_places = 30

pub type GameName = Text where 1 <= it.char_count() <= 80
pub type YearCount = Int where 1 <= it <= 40

pub data Member { id: Text, name: Text }

pub data Game {
  name: GameName,
  years: YearCount,
  invitation: Text,
  names: Map<Text, Text>,          // By id, for all who have a place and still have an account.
  members: List<Text>,             // In the order that they last joined. The first is the chair.
  rosters: List<List<Text>> = [],  // The members as each year was played, from year 1 on.
  deadline: Moment,                // When the open year ends, if there is one.
}

// A game as it was saved before it had rosters, when every report listed its present members.
data GameV1 {
  name: GameName,
  years: YearCount,
  invitation: Text,
  members: List<Member>,
  years_played: Int = 0,
  deadline: Moment,
} where 0 <= years_played <= years

pub GameV1 is store.Row

pub Game is store.Row {
  version = 2

  fn upgrade(take old: GameV1) -> Game {
    members = old.members.map(member => member.id)
    Game {
      name: old.name,
      years: old.years,
      invitation: old.invitation,
      names: Map.of(old.members, member => (member.id, member.name)),
      members,
      rosters: List.filled(old.years_played, members),
      deadline: old.deadline,
    }
  }
}

pub fn Game.has_member(self, id: Str) -> Bool { @members.any(member => member == id) }

fn Game.has_nobody_but(self, id: Str) -> Bool { @members.all(member => member == id) }

// Being in a report keeps someone's place, even if they leave or delete their account.
pub fn Game.has_place_for(self, id: Str) -> Bool {
  @has_member(id) or @rosters.any(roster => roster.any(member => member == id))
}

fn Game.places_taken(self) -> Int {
  var holders = Set.of(@members)
  for roster in @rosters { holders.extend(roster) }
  holders.size
}

pub fn Game.member_name(self, id: Str) -> Text {
  @names.get(id) else panic("a deleted account leaves a game as it loses its name")
}

pub fn Game.years_played(self) -> Int { @rosters.size }

// The year being planned, or none once the game is over.
pub fn Game.open_year(self) -> Int? {
  if @years_played() < @years { @years_played() + 1 } else { none }
}

pub fn Game.open_until(self) -> Moment? { @open_year().map(_ => @deadline) }

pub fn Game.check_is_open(self, year: Int) {
  if @open_year() != year {
    fail error.conflict("that isn't the year being planned", code: "year_not_open")
  }
}

// The year may be played a little after its deadline, but the deadline still holds.
pub fn Game.check_takes_plans(self, year: Int, now: Moment) {
  claim succeeds == (year == @years_played() + 1 and year <= @years and now < @deadline)

  @check_is_open(year)
  if now >= @deadline {
    fail error.conflict("that year has ended", code: "year_not_open")
  }
}

pub data GameIndexes {
  invitation: store.Index<Text>,
  member: store.Index<Text>,
  named: store.Index<Text>,
  deadline: store.Due,
}

pub GameIndexes is store.Indexes<Text, Game> {
  fn add_keys(edit self, _id: Text, game: Game) {
    claim every id: Text {
      @member.has(id) == ((old @member).has(id) or game.members.has(id))
    }

    @invitation.add_unique(game.invitation)
    @deadline.add(game.open_until())
    for member in game.members { @member.add(member) }
    for id, _ in game.names { @named.add(id) }
  }
}

// What a game's members share. `untended` is the town of someone who has never made a plan.
pub data World { population: Population, untended: Town }

pub type State {
  pub games: store.Table<Text, Game, store.InMemory, GameIndexes> = store.Table(),
  pub worlds: store.Table<Text, World> = store.Table(),        // By game.
  pub towns: store.Table<(Text, Text), Town> = store.Table(),  // By game and whoever has a place.
  pub plans: store.Table<(Text, Text), Plan> = store.Table(),  // The same, for the open year.
}

pub State is store.Tables

pub const database = saved_state.Database<State>.new()

pub fn State.world_of(self, game_id: Str) -> World {
  @worlds.get(game_id) else panic("every game has a world")
}

pub fn State.town_of(self, game_id: Str, member_id: Str) -> Town {
  @towns.get((game_id, member_id)) else panic("whoever has a place has a town")
}

pub fn State.plan_of(self, game_id: Str, member_id: Str) -> Plan {
  @plans.get((game_id, member_id)) else Plan {}
}

pub fn State.start_game(edit self, game_id: Str, game: Game, seed: Int) {
  population = Population(seed)
  untended = Town(population.children)
  for member in game.members { @towns.insert((game_id, member), untended) }
  @worlds.insert(game_id, World { population, untended })
  @games.insert(game_id, game)
}

// Someone who kept their place still has their town. A newcomer takes over the untended one, so
// they've had the same children too.
pub fn State.join(edit self, game_id: Str, member: Member) -> Game {
  var game = @games.get(game_id) else panic("a member joins only a game that exists")
  game.members.push(member.id)
  if not game.names.has(member.id) {
    game.names[member.id] = member.name
    @towns.insert((game_id, member.id), @world_of(game_id).untended)
  }

  @games.put(game_id, game)
  game
}

// Plays the open year in every town of the game, each by its own member's plan. A leaver has none.
pub fn State.play_year(edit self, game_id: Str, now: Moment) {
  claim towns_follow_their_plans(old self, self)

  var game = @games.get(game_id) else panic("only a game that exists is played")
  var world = @world_of(game_id)
  world.population.advance()
  world.untended = world.untended.after_checked(Plan {}, world.population.children)

  keys = @towns.keys_in(:under(game_id))
  for done, key in keys {
    invariant every i in 0..done {
      has_followed(old self, self, keys[i], world.population.children)
    }

    invariant every other: (Text, Text) {
      keys[..done].has(other)
        or (identical(@towns.row(other), (old @towns).row(other))
          and identical(@plans.row(other), (old @plans).row(other)))
    }

    town = @towns.get(key) else panic("the town was just listed")
    plan = @plans.get(key) else Plan {}
    @towns.put(key, town.after_checked(plan, world.population.children))
    @plans.remove(key)
  }

  game.rosters.push(game.members)
  game.deadline = calendar.next_deadline(game.deadline, now)
  @worlds.put(game_id, world)
  @games.put(game_id, game)
}

// It fails for the last member, since a game can't go on with none.
pub fn State.leave(edit self, game_id: Str, member_id: Str) {
  // Leaving never costs anyone a game.
  claim every id: Text { (@games.row(id) is none) == ((old @games).row(id) is none) }

  var game = @games.get(game_id) else panic("a member leaves only a game that exists")
  if game.has_nobody_but(member_id) {
    fail error.conflict(
      "you're the last member. Add ?delete_game=true to leave and delete the game, with its towns and reports",
      code: "last_member",
    )
  }

  game.members.retain(member => member != member_id)
  @plans.remove((game_id, member_id))
  @games.put(game_id, game)
  @forget_unless_placed(game_id, member_id)
}

// A game keeps nothing of someone who has no place in it. No plan of theirs was ever played, so
// their town is only the untended one.
pub fn State.forget_unless_placed(edit self, game_id: Str, id: Str) {
  require not @plans.has((game_id, id))

  var game = @games.get(game_id) else panic("only a game that exists has towns")
  if game.has_place_for(id) { return }
  _ = game.names.swap_remove(id)
  @games.put(game_id, game)
  @towns.remove((game_id, id))
}

// Like `leave`, but the last member takes the whole game with them.
pub fn State.leave_or_delete_game(edit self, game_id: Str, member_id: Str) {
  State { games: _, worlds: _, towns: _, plans: _ } = self  // This has to list every table.

  game = @games.get(game_id) else panic("a member leaves only a game that exists")
  if not game.has_nobody_but(member_id) { return @leave(game_id, member_id) }
  @games.remove(game_id)
  @worlds.remove(game_id)
  _ = @towns.remove_range(:under(game_id))
  _ = @plans.remove_range(:under(game_id))
}

// Whether the town is in the same year as its game's population, with just those children in
// school.
fn State.is_in_step(self, game_id: Str, town: Town) -> Bool {
  population = @world_of(game_id).population
  pupils = population.children.filter(child => child.grade_in(population.year) is not none)
  town.year() == population.year and Set.of(town.roll.pupils.keys()) == pupils
}

// A game's other members, in the order that they joined.
fn others_in(game: Game?, besides: Str) -> List<Text> {
  if game is some(found) { found.members.filter(member => member != besides) } else { [] }
}

// Call this as the member whose account is deleted. Towns that are in reports stay.
pub fn State.remove_member(edit self, edit tx: Tx, _member_id: Str) {
  claim if succeeds { has_only_left(old self, self, tx.user_id) }

  for id in @games.all_with_key(it => it.member, tx.user_id).keys() {
    invariant has_only_left(old self, self, tx.user_id)

    @leave_or_delete_game(id, tx.user_id)
  }

  for id in @games.all_with_key(it => it.named, tx.user_id).keys() {
    invariant has_only_left(old self, self, tx.user_id)

    _ = @games.update(id, game => { _ = game.names.swap_remove(tx.user_id) })
  }
}

// This user may have left some games, and nothing else has changed in one that's still there.
spec fn has_only_left(before: State, after: State, user_id: Text) -> Bool {
  (every game_id: Text { keeps_the_past(before, after, game_id, user_id) })
    and (every game_id: Text {
      after.worlds.row(game_id) is none
        or identical(after.worlds.row(game_id), before.worlds.row(game_id))
    })
    and (every key: (Text, Text) {
      identical(after.towns.row(key), before.towns.row(key))
        or (after.towns.row(key) is none and after.plans.row(key) is none)
    })
    and (every key: (Text, Text) {
      is_deleted = before.games.row(key.0) is not none and after.games.row(key.0) is none
      identical(after.plans.row(key), before.plans.row(key))
        or (after.plans.row(key) is none and (key.1 == user_id or is_deleted))
    })
    and every game_id: Text {
      now = after.games.row(game_id)
      others_in(before.games.row(game_id), besides: user_id) == others_in(now, besides: user_id)
        and if now is some(game) {
          before.games.row(game_id) is some(was)
            and game.rosters == was.rosters
            and game.invitation == was.invitation
            and game.deadline == was.deadline
            and every id in was.members {
              game.has_place_for(id)
                or (not game.names.has(id) and after.towns.row((game_id, id)) is none)
            }
        }
    }
}

spec fn was_played(before: State, after: State, game_id: Str) -> Bool {
  before.games.row(game_id) is some(was)
    and after.games.row(game_id) is some(game)
    and game.years_played() != was.years_played()
}

// The town has followed the plan that its member had saved, and that plan is used up.
spec fn has_followed(before: State, after: State, key: (Text, Text), children: Set<Child>) -> Bool {
  before.towns.row(key) is some(last)
    and after.towns.row(key) is some(town)
    and town.follows(last, before.plans.row(key) else Plan {}, children)
    and after.plans.row(key) is none
}

// A town changes only when its game's year is played. Then they all do, with the same children.
spec fn towns_follow_their_plans(before: State, after: State) -> Bool {
  every key: (Text, Text) {
    if before.towns.row(key) is some(last) {
      if was_played(before, after, key.0) {
        after.worlds.row(key.0) is some(world)
          and has_followed(before, after, key, world.population.children)
      } else {
        after.towns.row(key) is not some(town) or identical(town, last)
      }
    }
  }
}

// No child vanishes from a game before they've finished school.
spec fn children_stay(before: State, after: State) -> Bool {
  every game_id: Text {
    if before.worlds.row(game_id) is some(was) and after.worlds.row(game_id) is some(world) {
      every child in was.population.children {
        if world.population.year - child.born <= 10 { world.population.children.has(child) }
      }
    }
  }
}

spec fn has_record_of(town: Town, earlier: Town) -> Bool {
  earlier.history.size <= town.history.size
    and town.history[..earlier.history.size] == earlier.history
}

// For as long as a game lasts, nothing that has been played in it is lost or rewritten. All that
// may go is the name of the user who makes the change, and whoever has no place.
pub spec fn keeps_the_past(before: State, after: State, game_id: Text, user_id: Text) -> Bool {
  if before.games.row(game_id) is some(was) and after.games.row(game_id) is some(game) {
    was.rosters.size <= game.rosters.size
      and game.rosters[..was.rosters.size] == was.rosters
      and (every id, name in was.names {
        game.names.get(id) == name
          or (not game.names.has(id) and (id == user_id or not game.has_place_for(id)))
      })
      and (every id, _ in game.names {
        was.names.has(id) or before.towns.row((game_id, id)) is none
      })
      and (if before.worlds.row(game_id) is some(last) {
        after.worlds.row(game_id) is some(world) and has_record_of(world.untended, last.untended)
      })
      and every member_id: Text {
        if before.towns.row((game_id, member_id)) is some(last) {
          match after.towns.row((game_id, member_id)) {
            some(town) => has_record_of(town, last)
            none => not game.has_place_for(member_id)
          }
        }
      }
  }
}

pub State is saved_state.Stored {
  keeps_members = true

  fn rules(before: State, after: State, edit tx: Tx) {
    State { games, worlds, towns, plans } = after  // This has to list every table.

    // Towns and their world can drift apart by a change to either.
    towns_follow = towns.all_changes(before.towns, ((game_id, _), _, changed) => {
      changed is not some(town) or after.is_in_step(game_id, town)
    })

    none_left_behind = worlds.all_changes(before.worlds, (game_id, _, _) => {
      towns.all().under(game_id).values().all(town => after.is_in_step(game_id, town))
    })

    tx.guard_rule("every town of a game has the same children", towns_follow and none_left_behind)

    one_at_a_time = games.all_changes(before.games, (game_id, was, now) => {
      now is not some(game)
        or (game.years_played() - (was?.years_played() else 0) is 0 | 1
          and game.years_played() <= game.years
          and game.years_played() == after.world_of(game_id).population.year)
    })

    tx.guard_rule("years are played one at a time, up to the last", one_at_a_time)

    // A game that's deleted counts as one that everybody has left.
    others_stay = games.all_changes(before.games, (_, was, now) => {
      others_in(was, besides: tx.user_id) == others_in(now, besides: tx.user_id)
    })

    kept_others_stay =
      tx.keeps_rule("a member joins and leaves only by their own request", others_stay)
    proved require kept_others_stay

    towns_stay = towns.all_changes(before.towns, ((game_id, id), _, now) => {
      now is not none or games.get(game_id) is not some(game) or not game.has_place_for(id)
    })

    kept_towns_stay = tx.keeps_rule("a town is deleted only with its game or its place", towns_stay)
    proved require kept_towns_stay

    nothing_left = games.all_changes(before.games, (game_id, was, now) => {
      was is not some(game) or now is not some(later) or game.members.all(id => {
        later.has_place_for(id) or not (later.names.has(id) or towns.has((game_id, id)))
      })
    })

    kept_nothing_left =
      tx.keeps_rule("whoever gives up a place leaves no name or town", nothing_left)
    proved require kept_nothing_left

    true_rosters = games.all_changes(before.games, (_, was, now) => {
      was is not some(game)
        or now is not some(later)
        or later.rosters == game.rosters
        or later.rosters == copy game.rosters + [game.members]
    })

    kept_true_rosters =
      tx.keeps_rule("a year's roster is its members as it was played", true_rosters)
    proved require kept_true_rosters

    names_stay = games.all_changes(before.games, (_, was, now) => {
      was is not some(game) or now is not some(later) or game.names.all((id, _) => {
        later.names.has(id) or not later.has_place_for(id) or tx.members.get(id) is none
      })
    })

    tx.guard_rule("only a deleted account has a place and no name", names_stay)

    only_own_plan = plans.all_changes(before.plans, ((game_id, member_id), _, now) => {
      is_played = games.get(game_id)?.years_played() != before.games.get(game_id)?.years_played()
      member_id == tx.user_id or (now is none and is_played)
    })

    kept_only_own_plan =
      tx.keeps_rule("only its member changes a plan, until it's played", only_own_plan)
    proved require kept_only_own_plan

    in_time = plans.all_changes(before.plans, ((game_id, _), _, now) => {
      now is none
        or (before.games.get(game_id) is some(game)
          and game.years_played() < game.years
          and tx.now < game.deadline)
    })

    kept_in_time = tx.keeps_rule("a plan is saved only before its year's deadline", in_time)
    proved require kept_in_time

    // A plan that its town refused would stop the year for the whole committee.
    playable = plans.all_changes(before.plans, (key, _, now) => {
      now is not some(plan) or (towns.get(key) is some(town) and town.accepts(plan))
    })

    none_stale = towns.all_changes(before.towns, (key, was, _) => was is none or not plans.has(key))
    kept_playable =
      tx.keeps_rule("a saved plan is one that its town accepts", playable and none_stale)
    proved require kept_playable

    none_cut_short = games.all_changes(before.games, (_, was, now) => {
      was is not some(game)
        or now is not some(later)
        or later.years_played() == game.years_played()
        or tx.now >= game.deadline
        or game.members.first() == tx.user_id
    })

    tx.guard_rule("only the chair ends a year before its deadline", none_cut_short)

    only_chair_invites = games.all_changes(before.games, (_, was, now) => {
      was is not some(game)
        or now is not some(later)
        or later.invitation == game.invitation
        or game.members.first() == tx.user_id
    })

    kept_only_chair_invites =
      tx.keeps_rule("only the chair replaces the invitation", only_chair_invites)
    proved require kept_only_chair_invites

    on_schedule = games.all_changes(before.games, (_, was, now) => {
      now is not some(game)
        or if was is some(last) and last.years_played() == game.years_played() {
          game.deadline == last.deadline
        } else {
          96h <= game.deadline - tx.now < 264h
        }
    })

    kept_on_schedule =
      tx.keeps_rule("a year opens with 4 to 11 days to go, and keeps its deadline", on_schedule)
    proved require kept_on_schedule

    tx.guard_rule(
      "a member is in at most 20 games",
      games.count_by(it => it.member, tx.user_id) <= max_games_each,
      message: "You're in too many games. Leave one first.",
    )

    has_room = games.all_changes(before.games, (_, _, now) => {
      now is not some(game) or game.places_taken() <= max_places
    })

    tx.guard_rule("a game has 30 places", has_room, message: "This game is full.")

    if not tx.skips_proof {
      proved require towns_follow_their_plans(before, after)
      proved require children_stay(before, after)
      proved require every game_id: Text { keeps_the_past(before, after, game_id, tx.user_id) }
    }
  }
}
