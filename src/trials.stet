// The routes that play a member's town forward, and save nothing.
import json { Json }
import server/http { Later, Request, Response, SignedIn }
import server/saved_state
import server/verbs { Verbs }
import ./access
import ./expected { Census }
import ./outlook { Outlook }
import ./plans { PlanBody, Refusal }
import ./state { database, State }
import ./town { Plan }

pub fn add_routes(edit router: http.Router<Text>) {
  // A trial saves nothing, as `try_out` claims, and is a `write` only for the sake of a test.
  // privacy.tests checks that nobody can tell Ann has a plan, by making up requests for every
  // route. It makes up far more for a `read`, and with a trial's body those overflow the simulator.
  router.write("POST /games/:id/trial", try_out)
  router.read("GET /games/:id/forecast", show_forecast)
}

// A year as the key of a JSON object. It has one spelling, so that two keys can't be the same year.
pub data YearKey { year: Int }

pub YearKey is Shown {
  fn text(self) -> Text { "{@year}" }
}

pub YearKey is FromText {
  misfit = "must be a year, such as 5"

  fn read(text: Str) -> YearKey? {
    year = try text.to_int()
    if text == "{year}" { YearKey { year } } else { none }
  }
}

pub type TrialLength = Int where 1 <= it <= 10

pub data Trial is Json { years: TrialLength = 10, plans: Map<YearKey, PlanBody> = Map() }

// The plan for each of the trial's years, in a game that has played some of its years.
fn Trial.plans_in_order(self, saved: Plan, played: Int, last_year: Int) -> List<Plan> {
  // No plan is dropped, or tried in another year than its own.
  claim if succeeds {
    every key, body in @plans {
      played < key.year <= played + result.size
        and identical(result[key.year - played - 1], body.plan())
    }
  }

  count = min(@years, last_year - played)
  outside = @plans.keys().map(key => key.year).filter(year => not (played < year <= played + count))
  if outside.min() is some(year) {
    fail Refusal {
      error: "outside_trial",
      message: "year {year} isn't in the trial",
      blocks: [],
      year,
    }
  }

  List.filled_by(count, i => match @plans.get(YearKey { year: played + 1 + i }) {
    some(body) => body.plan()
    none => if i == 0 { saved } else { Plan {} }
  })
}

pub fn trial_for(state: State, member_id: Str, id: Str, trial: Trial) -> Outlook {
  membership = access.membership(state, member_id, id)
  saved = state.plan_of(membership.game_id, membership.member_id)
  outlook.outlook(
    state.town_of(membership.game_id, membership.member_id),
    trial.plans_in_order(saved, membership.game.years_played(), last_year: membership.game.years),
    Census.of(state.world_of(membership.game_id).population),
  )
}

fn respond(caller: SignedIn<Text>, request: Request, id: Str, trial: Trial) -> Response {
  reply = database.read(
    request,
    state => trial_for(state, caller.id, id, trial),
  ) catch Refusal(refusal) {
    return refusal.response()
  }

  http.json_of(200, reply)
}

fn try_out(caller: SignedIn<Text>, request: Request, id: Str, body: Later<Trial>) -> Response {
  // A trial changes nothing.
  claim never uses saved_state.Store except [saved_state.Database.read]
  claim never uses files

  // Anyone but a member gets 404, whatever they sent.
  database.read(request, state => { _ = access.membership(state, caller.id, id) })
  respond(caller, request, id, body.read())
}

fn show_forecast(caller: SignedIn<Text>, request: Request, id: Str) -> Response {
  respond(caller, request, id, Trial { years: 5 })
}
