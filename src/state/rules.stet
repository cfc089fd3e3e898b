// The rules that every change to the tables has to pass.
part of state

// Whether the town is in the same year as its game's population, with just those children in
// school.
fn State.is_in_step(self, game_id: Str, town: Town) -> Bool {
  population = @world_of(game_id).population
  pupils = population.children.filter(child => child.grade_in(population.year) is not none)
  town.year() == population.year and Set.of(town.roll.pupils.keys()) == pupils
}

// A game's other members, in the order that they joined.
fn others_in(game: Game?, besides: Str) -> List<Text> {
  if game is some(found) { found.members.filter(member => member != besides) } else { [] }
}

spec fn was_played(before: State, after: State, game_id: Str) -> Bool {
  before.games.row(game_id) is some(was)
    and after.games.row(game_id) is some(game)
    and game.years_played() != was.years_played()
}

// The town has followed the plan that its member had saved, and that plan is used up.
spec fn has_followed(before: State, after: State, key: (Text, Text), children: Set<Child>) -> Bool {
  before.towns.row(key) is some(last)
    and after.towns.row(key) is some(town)
    and town.follows(last, before.plans.row(key) else Plan {}, children)
    and after.plans.row(key) is none
}

// A town changes only when its game's year is played. Then they all do, with the same children.
spec fn towns_follow_their_plans(before: State, after: State) -> Bool {
  every key: (Text, Text) {
    if before.towns.row(key) is some(last) {
      if was_played(before, after, key.0) {
        after.worlds.row(key.0) is some(world)
          and has_followed(before, after, key, world.population.children)
      } else {
        after.towns.row(key) is not some(town) or identical(town, last)
      }
    }
  }
}

// No child vanishes from a game before they've finished school.
spec fn children_stay(before: State, after: State) -> Bool {
  every game_id: Text {
    if before.worlds.row(game_id) is some(was) and after.worlds.row(game_id) is some(world) {
      every child in was.population.children {
        if world.population.year - child.born <= 10 { world.population.children.has(child) }
      }
    }
  }
}

spec fn has_record_of(town: Town, earlier: Town) -> Bool {
  earlier.history.size <= town.history.size
    and town.history[..earlier.history.size] == earlier.history
}

// For as long as a game lasts, nothing that has been played in it is lost or rewritten. All that
// may go is the name of the user who makes the change, and whoever has no place.
pub spec fn keeps_the_past(before: State, after: State, game_id: Text, user_id: Text) -> Bool {
  if before.games.row(game_id) is some(was) and after.games.row(game_id) is some(game) {
    was.rosters.size <= game.rosters.size
      and game.rosters[..was.rosters.size] == was.rosters
      and (every id, name in was.names {
        game.names.get(id) == name
          or (not game.names.has(id) and (id == user_id or not game.has_place_for(id)))
      })
      and (every id, _ in game.names {
        was.names.has(id) or before.towns.row((game_id, id)) is none
      })
      and (if before.worlds.row(game_id) is some(last) {
        after.worlds.row(game_id) is some(world) and has_record_of(world.untended, last.untended)
      })
      and every member_id: Text {
        if before.towns.row((game_id, member_id)) is some(last) {
          match after.towns.row((game_id, member_id)) {
            some(town) => has_record_of(town, last)
            none => not game.has_place_for(member_id)
          }
        }
      }
  }
}

pub State is saved_state.Stored {
  keeps_members = true

  fn rules(before: State, after: State, edit tx: Tx) {
    State { games, worlds, towns, plans } = after  // This has to list every table.

    // Towns and their world can drift apart by a change to either.
    towns_follow = towns.all_changes(before.towns, ((game_id, _), _, changed) => {
      changed is not some(town) or after.is_in_step(game_id, town)
    })

    none_left_behind = worlds.all_changes(before.worlds, (game_id, _, _) => {
      towns.all().under(game_id).values().all(town => after.is_in_step(game_id, town))
    })

    tx.guard_rule("every town of a game has the same children", towns_follow and none_left_behind)

    one_at_a_time = games.all_changes(before.games, (game_id, was, now) => {
      now is not some(game)
        or (game.years_played() - (was?.years_played() else 0) is 0 | 1
          and game.years_played() <= game.years
          and game.years_played() == after.world_of(game_id).population.year)
    })

    tx.guard_rule("years are played one at a time, up to the last", one_at_a_time)

    // A game that's deleted counts as one that everybody has left.
    others_stay = games.all_changes(before.games, (_, was, now) => {
      others_in(was, besides: tx.user_id) == others_in(now, besides: tx.user_id)
    })

    kept_others_stay =
      tx.keeps_rule("a member joins and leaves only by their own request", others_stay)
    proved require kept_others_stay

    towns_stay = towns.all_changes(before.towns, ((game_id, id), _, now) => {
      now is not none or games.get(game_id) is not some(game) or not game.has_place_for(id)
    })

    kept_towns_stay = tx.keeps_rule("a town is deleted only with its game or its place", towns_stay)
    proved require kept_towns_stay

    nothing_left = games.all_changes(before.games, (game_id, was, now) => {
      was is not some(game) or now is not some(later) or game.members.all(id => {
        later.has_place_for(id) or not (later.names.has(id) or towns.has((game_id, id)))
      })
    })

    kept_nothing_left =
      tx.keeps_rule("whoever gives up a place leaves no name or town", nothing_left)
    proved require kept_nothing_left

    true_rosters = games.all_changes(before.games, (_, was, now) => {
      was is not some(game)
        or now is not some(later)
        or later.rosters == game.rosters
        or later.rosters == copy game.rosters + [game.members]
    })

    kept_true_rosters =
      tx.keeps_rule("a year's roster is its members as it was played", true_rosters)
    proved require kept_true_rosters

    names_stay = games.all_changes(before.games, (_, was, now) => {
      was is not some(game) or now is not some(later) or game.names.all((id, _) => {
        later.names.has(id) or not later.has_place_for(id) or tx.members.get(id) is none
      })
    })

    tx.guard_rule("only a deleted account has a place and no name", names_stay)

    only_own_plan = plans.all_changes(before.plans, ((game_id, member_id), _, now) => {
      is_played = games.get(game_id)?.years_played() != before.games.get(game_id)?.years_played()
      member_id == tx.user_id or (now is none and is_played)
    })

    kept_only_own_plan =
      tx.keeps_rule("only its member changes a plan, until it's played", only_own_plan)
    proved require kept_only_own_plan

    in_time = plans.all_changes(before.plans, ((game_id, _), _, now) => {
      now is none
        or (before.games.get(game_id) is some(game)
          and game.years_played() < game.years
          and tx.now < game.deadline)
    })

    kept_in_time = tx.keeps_rule("a plan is saved only before its year's deadline", in_time)
    proved require kept_in_time

    // A plan that its town refused would stop the year for the whole committee.
    playable = plans.all_changes(before.plans, (key, _, now) => {
      now is not some(plan) or (towns.get(key) is some(town) and town.accepts(plan))
    })

    none_stale = towns.all_changes(before.towns, (key, was, _) => was is none or not plans.has(key))
    kept_playable =
      tx.keeps_rule("a saved plan is one that its town accepts", playable and none_stale)
    proved require kept_playable

    none_cut_short = games.all_changes(before.games, (_, was, now) => {
      was is not some(game)
        or now is not some(later)
        or later.years_played() == game.years_played()
        or tx.now >= game.deadline
        or game.members.first() == tx.user_id
    })

    tx.guard_rule("only the chair ends a year before its deadline", none_cut_short)

    only_chair_invites = games.all_changes(before.games, (_, was, now) => {
      was is not some(game)
        or now is not some(later)
        or later.invitation == game.invitation
        or game.members.first() == tx.user_id
    })

    kept_only_chair_invites =
      tx.keeps_rule("only the chair replaces the invitation", only_chair_invites)
    proved require kept_only_chair_invites

    on_schedule = games.all_changes(before.games, (_, was, now) => {
      now is not some(game)
        or if was is some(last) and last.years_played() == game.years_played() {
          game.deadline == last.deadline
        } else {
          96h <= game.deadline - tx.now < 264h
        }
    })

    kept_on_schedule =
      tx.keeps_rule("a year opens with 4 to 11 days to go, and keeps its deadline", on_schedule)
    proved require kept_on_schedule

    tx.guard_rule(
      "a member is in at most 20 games",
      games.count_by(it => it.member, tx.user_id) <= max_games_each,
      message: "You're in too many games. Leave one first.",
    )

    has_room = games.all_changes(before.games, (_, _, now) => {
      now is not some(game) or game.places_taken() <= max_places
    })

    tx.guard_rule("a game has 30 places", has_room, message: "This game is full.")

    if not tx.skips_proof {
      proved require towns_follow_their_plans(before, after)
      proved require children_stay(before, after)
      proved require every game_id: Text { keeps_the_past(before, after, game_id, tx.user_id) }
    }
  }
}
