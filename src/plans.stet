// The routes for a member's own plan. A plan is saved whole, and may be replaced until its year
// ends.
import json { Json }
import server/http { Request, Response, SignedIn }
import server/verbs { Verbs }
import ./access
import ./areas { RedrawError }
import ./buildings { Order, OrderError }
import ./grid { Block }
import ./state { database, State }
import ./town { Plan, Town }

pub fn add_routes(edit router: http.Router<Text>) {
  router.read("GET /games/:id/years/:year/plan", show)
  router.write("PUT /games/:id/years/:year/plan", save)
}

pub data PlanBody is Json {
  redraw: Map<Block, Block> = Map(),
  transfers: Set<Block> = Set(),
  orders: List<Order> = [],
}

pub fn PlanBody.plan(self) -> Plan {
  Plan { redraw: @redraw, transfers: @transfers, orders: @orders }
}

pub fn plan_for(state: State, member_id: Str, id: Str, year: Int) -> PlanBody {
  membership = access.membership(state, member_id, id)
  membership.game.check_is_open(year)
  Plan { redraw, transfers, orders } = state.plan_of(membership.game_id, membership.member_id)
  PlanBody { redraw, transfers, orders }
}

fn show(caller: SignedIn<Text>, request: Request, id: Str, year: Int) -> PlanBody {
  database.read(request, state => plan_for(state, caller.id, id, year))
}

// The year is in the path so that a late plan is refused, and not used for the next year.
fn save(caller: SignedIn<Text>, request: Request, id: Str, year: Int, body: PlanBody) -> Response {
  plan = body.plan()
  database.write(request, caller, (state, tx) => {
    membership = access.membership(state, tx.user_id, id)
    membership.game.check_takes_plans(year, tx.now)
    if refusal_of(plan, state.town_of(membership.game_id, membership.member_id)) is some(refusal) {
      return refusal.response()
    }

    state.plans.put((membership.game_id, membership.member_id), plan)
    http.json_of(200, body)
  })
}

// This has the shape of the server's other errors, along with the blocks at fault. Only a trial's
// has a year.
pub data Refusal is Json { error: Text, message: Text, blocks: List<Block>, year: Int? = none }

pub fn Refusal.response(self) -> Response { http.json(422, json.encode(self)) }

pub fn refusal_of(plan: Plan, town: Town) -> Refusal? {
  claim (result is none) == town.accepts(plan)

  town.check(plan) catch e {
    return match e {
      RedrawError(reason) => refuse_redraw(reason)
      OrderError(reason) => refuse_order(reason)
    }
  }

  none
}

fn refuse_redraw(reason: RedrawError) -> Refusal {
  match reason {
    :cut_off(blocks) => Refusal {
      error: "cut_off",
      message: "these blocks wouldn't be connected to their school",
      blocks,
    }
    :no_school(site) => Refusal {
      error: "no_school",
      message: "no school is open at {site} this year",
      blocks: [site],
    }
    :holds_school(site) => Refusal {
      error: "holds_school",
      message: "{site} has to stay in the area of the school that stands on it",
      blocks: [site],
    }
  }
}

fn refuse_order(reason: OrderError) -> Refusal {
  match reason {
    :no_school_by_then(order) => Refusal {
      error: "no_school",
      message: "no school would be open at {order.site} when the {order.kind.name} is finished",
      blocks: [order.site],
    }
    :site_is_full(order) => Refusal {
      error: "site_is_full",
      message: "{order.site} has no room for another {order.kind.name}",
      blocks: [order.site],
    }
  }
}
