// Proves that no GET or trial gives away another committee's game, another member's plan, or who
// will be born or arrive. Nothing calls this code. Each of their handlers only passes its inputs to
// one of the functions in `reply_to`.
import error
import markup
import ./outlook { Outlook }
import ./games { GameReply, GamesReply }
import ./map_page
import ./plans { PlanBody, Refusal }
import ./population { Population }
import ./reports { Report }
import ./state { State, World }
import ./town { Plan }
import ./towns { CensusReply, TownReply }
import ./trials { Trial }

// Every request that reads the stored data and changes nothing, which is each GET and the trial's
// POST. privacy.tests fails if a GET is missing.
pub type Query =
  | games
  | game(id: Text)
  | census(id: Text)
  | town(id: Text, member: Text)
  | map(id: Text, member: Text)
  | plan(id: Text, year: Int)
  | trial(id: Text, trial: Trial)  // This covers the forecast too.
  | report(id: Text, year: Int)

type Answer =
  | games(GamesReply)
  | game(GameReply)
  | census(CensusReply)
  | town(TownReply)
  | map(Html)
  | plan(PlanBody)
  | trial(Outlook)
  | report(Report)
  | refused(error.Error)
  | plan_refused(Refusal)

spec fn Query.game_id(self) -> Text? {
  match self {
    :games => none
    :game(id) | :census(id) | :trial(id, _) => id
    :town(id, _) | :map(id, _) | :plan(id, _) | :report(id, _) => id
  }
}

spec fn is_member(state: State, viewer: Str, game_id: Text) -> Bool {
  state.games.row(game_id) is some(game) and game.members.has(viewer)
}

fn reply_to(state: State, viewer: Str, query: Query) -> Answer {
  // Only its present members see a game, whether or not it's finished, and whoever was once in it.
  claim if query.game_id() is some(id) and not is_member(state, viewer, id) {
    fails error.Error { status: 404, .. }
  }

  claim if succeeds and result is :games(list) {
    every game in list.games { is_member(state, viewer, game.id) }
  }

  match query {
    :games => :games(games.list_for(state, viewer))
    :game(id) => :game(games.game_for(state, viewer, id))
    :census(id) => :census(towns.census_for(state, viewer, id))
    :town(id, member) => :town(towns.town_for(state, viewer, id, member))
    :map(id, member) => :map(map_page.map_for(state, viewer, id, member))
    :plan(id, year) => :plan(plans.plan_for(state, viewer, id, year))
    :trial(id, trial) => :trial(trials.trial_for(state, viewer, id, trial))
    :report(id, year) => :report(reports.report_for(state, viewer, id, year))
  }
}

// A refusal could give a secret away too.
fn answer_to(state: State, viewer: Str, query: Query) -> Answer {
  reply_to(state, viewer, query) catch e {
    match e {
      error.Error(refusal) => :refused(refusal)
      Refusal(refusal) => :plan_refused(refusal)
    }
  }
}

// Saving, replacing or removing a plan makes no difference to what anyone but its member is shown.
pub fn a_plan_changes_no_other_reply(
  edit state: State,
  viewer: Str,
  query: Query,
  game_id: Text,
  owner: Text,
  other: Plan?,
) -> ProofOnly<Bool> fails nothing {
  claim result

  if viewer == owner { return proof_only(true) }
  before = answer_to(state, viewer, query)
  match other {
    some(plan) => state.plans.put((game_id, owner), plan)
    none => state.plans.remove((game_id, owner))
  }

  after = answer_to(state, viewer, query)
  proof_only(identical(before, after))
}

// The seed decides all that's still to come, and makes no difference to what anyone is shown.
pub fn the_future_changes_no_reply(
  edit state: State,
  viewer: Str,
  query: Query,
  game_id: Text,
  other: Population,
) -> ProofOnly<Bool> fails nothing {
  claim result

  world = state.worlds.get(game_id) else return proof_only(true)
  spec is_only_reseeded = world.population.differs_only_in_seed(other)
  before = answer_to(state, viewer, query)
  state.worlds.put(game_id, World { ..world, population: other })
  after = answer_to(state, viewer, query)
  proof_only(if is_only_reseeded { identical(before, after) })
}
