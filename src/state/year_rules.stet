// The rules on when a year is played, and on what playing it does to the towns.
part of state

// Towns and their world can drift apart by a change to either.
fn towns_have_the_same_children(before: State, after: State, edit tx: Tx) {
  towns_follow = after.towns.all_changes(before.towns, ((game_id, _), _, new_row) => {
    new_row is not some(new_town) or after.is_in_step(game_id, new_town)
  })

  none_left_behind = after.worlds.all_changes(before.worlds, (game_id, _, _) => {
    after.towns.all().under(game_id).values().all(town => after.is_in_step(game_id, town))
  })

  tx.guard_rule("every town of a game has the same children", towns_follow and none_left_behind)
}

// Whether the town is in the same year as its game's population, with just those children in
// school.
fn State.is_in_step(self, game_id: Str, town: Town) -> Bool {
  population = @world_of(game_id).population
  pupils = population.children.filter(child => child.grade_in(population.year) is not none)
  town.year() == population.year and Set.of(town.roll.pupils.keys()) == pupils
}

fn years_go_one_at_a_time(before: State, after: State, edit tx: Tx) {
  holds = after.games.all_changes(before.games, (game_id, old_row, new_row) => {
    new_row is not some(new_game)
      or (new_game.years_played() - (old_row?.years_played() else 0) is 0 | 1
        and new_game.years_played() <= new_game.years
        and new_game.years_played() == after.world_of(game_id).population.year)
  })

  tx.guard_rule("years are played one at a time, up to the last", holds)
}

fn a_roster_is_who_played(before: State, after: State, edit tx: Tx) {
  holds = all_edited_games(before, after, (_, old_game, new_game) => {
    new_game.rosters == old_game.rosters
      or new_game.rosters == copy old_game.rosters + [old_game.members]
  })

  kept = tx.keeps_rule("a year's roster is its members as it was played", holds)
  proved require kept
}

fn only_the_chair_ends_a_year_early(before: State, after: State, edit tx: Tx) {
  holds = all_edited_games(before, after, (_, old_game, new_game) => {
    new_game.years_played() == old_game.years_played()
      or tx.now >= old_game.deadline
      or old_game.members.first() == tx.user_id
  })

  tx.guard_rule("only the chair ends a year before its deadline", holds)
}

fn a_year_keeps_its_deadline(before: State, after: State, edit tx: Tx) {
  holds = after.games.all_changes(before.games, (_, old_row, new_row) => {
    new_row is not some(new_game)
      or if old_row is some(old_game) and old_game.years_played() == new_game.years_played() {
        new_game.deadline == old_game.deadline
      } else {
        96h <= new_game.deadline - tx.now < 264h
      }
  })

  kept = tx.keeps_rule("a year opens with 4 to 11 days to go, and keeps its deadline", holds)
  proved require kept
}
