// Playing a game's year.
part of state

// Plays the open year in every town of the game, each by its own member's plan. A leaver has none.
pub fn State.play_year(edit self, game_id: Str, now: Moment) {
  claim towns_follow_their_plans(old self, self)

  var game = @games.get(game_id) else panic("only a game that exists is played")
  var world = @world_of(game_id)
  world.population.advance()
  world.untended = world.untended.after_checked(Plan {}, world.population.children)

  keys = @towns.keys_in(:under(game_id))
  for done, key in keys {
    invariant every i in 0..done {
      has_followed(old self, self, keys[i], world.population.children)
    }

    invariant every other: (Text, Text) {
      keys[..done].has(other)
        or (identical(@towns.row(other), (old @towns).row(other))
          and identical(@plans.row(other), (old @plans).row(other)))
    }

    town = @towns.get(key) else panic("the town was just listed")
    plan = @plans.get(key) else Plan {}
    @towns.put(key, town.after_checked(plan, world.population.children))
    @plans.remove(key)
  }

  game.rosters.push(game.members)
  game.deadline = calendar.next_deadline(game.deadline, now)
  @worlds.put(game_id, world)
  @games.put(game_id, game)
}
