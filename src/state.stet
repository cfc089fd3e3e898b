// The stored data. This module's parts, in state/, have the operations on it and the rules that
// every change has to pass.
import error
import server/saved_state { Tx }
import server/store
import ./calendar
import ./population { Child, Population }
import ./town { Plan, Town }

part state/game, state/upgrade, state/membership, state/playing
part state/rules, state/year_rules, state/member_rules, state/plan_rules, state/history_rules

pub const max_games_each = 20
pub const max_seats = 30

pub type GameName = Text where 1 <= it.char_count() <= 80
pub type YearCount = Int where 1 <= it <= 40

pub data Member { id: Text, name: Text }

pub data Game {
  name: GameName,
  years: YearCount,
  invitation: Text,
  names: Map<Text, Text>,          // By id, for all who have a seat and still have an account.
  members: List<Text>,             // In the order that they last joined. The first is the chair.
  rosters: List<List<Text>> = [],  // The members as each year was played, from year 1 on.
  deadline: Moment,                // When the open year ends, if there is one.
}

// What a game's members share. `untended` is the town of someone who has never made a plan.
pub data World { population: Population, untended: Town }

pub type State {
  pub games: store.Table<Text, Game, store.InMemory, GameIndexes> = store.Table(),
  pub worlds: store.Table<Text, World> = store.Table(),        // By game.
  pub towns: store.Table<(Text, Text), Town> = store.Table(),  // By game and whoever has a seat.
  pub plans: store.Table<(Text, Text), Plan> = store.Table(),  // The same, for the open year.
}

pub State is store.Tables

pub const database = saved_state.Database<State>.new()

pub fn State.world_of(self, game_id: Str) -> World {
  @worlds.get(game_id) else panic("every game has a world")
}

pub fn State.town_of(self, game_id: Str, member_id: Str) -> Town {
  @towns.get((game_id, member_id)) else panic("whoever has a seat has a town")
}

pub fn State.plan_of(self, game_id: Str, member_id: Str) -> Plan {
  @plans.get((game_id, member_id)) else Plan {}
}
