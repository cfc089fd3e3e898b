// One member's town, and how a plan takes it through a year.
import server/store
import ./areas { Areas, every_block_attends_a_school }
import ./buildings { Buildings, Order, Project }
import ./grid { Block, block }
import ./measures { Outcome }
import ./population { Child }
import ./roll { is_school_age, Roll }

const first_schools = [block("B3"), block("F3"), block("B6"), block("F6")]

// A member's decisions for one year. The empty plan is always allowed.
pub data Plan {
  redraw: Map<Block, Block> = Map(),  // The school that each of these blocks attends from now on.
  transfers: Set<Block> = Set(),      // Blocks whose enrolled pupils move to their area's school.
  orders: List<Order> = [],
}

fn Plan.projects(self, year: Int) -> List<Project> {
  @orders.map(order => Project { kind: order.kind, site: order.site, ordered: year })
}

pub type Town {
  pub readonly areas: Areas,
  pub readonly buildings: Buildings,
  pub readonly roll: Roll,
  pub readonly history: List<Outcome> = [],  // From year 1 on.
}
  claim @history.size == @roll.year
  // Nobody is enrolled at a school that isn't on the map.
  claim every _, school in @roll.pupils { @areas.has_school(school) }

pub Town is store.Row

pub fn Town.new(children: Set<Child>) -> Town {
  areas = Areas.nearest(first_schools)
  Town { areas, buildings: Buildings(first_schools), roll: Roll(children, areas) }
}

// The last year that was played, which is 0 at the start.
pub fn Town.year(self) -> Int { @roll.year }

// Next year's map and buildings. It fails if the plan isn't allowed. Schools open first, so that
// the same plan can give them their areas.
fn Town.planned(self, plan: Plan) -> (Areas, Buildings) {
  claim if plan.redraw.is_empty() and plan.orders.is_empty() { succeeds }
  claim if succeeds {
    every site: Block {
      if @areas.has_school(site) { result.0.has_school(site) }
    }
  }

  claim if succeeds {
    result.1.projects == @buildings.projects + plan.projects(@year() + 1)
  }

  year = @year() + 1
  var areas = @areas, buildings = copy @buildings
  for site in @buildings.schools(year) {
    invariant every school: Block {
      if @areas.has_school(school) { areas.has_school(school) }
    }

    if not areas.has_school(site) { areas = areas.with_school(site) }
  }

  areas = areas.redrawn(plan.redraw)
  for done, order in plan.orders {
    invariant buildings.projects == @buildings.projects + plan.projects(year)[..done]

    buildings.order(order, year)
  }

  (areas, buildings)
}

// Fails with the reason if the plan isn't allowed.
pub fn Town.check(self, plan: Plan) {
  claim succeeds == @accepts(plan)

  _ = @planned(plan)
}

pub fn Town.accepts(self, plan: Plan) -> Bool {
  claim if plan.redraw.is_empty() and plan.orders.is_empty() { result }

  _ = @planned(plan) catch _ { return false }
  true
}

pub fn Town.next_year(self, plan: Plan, children: Set<Child>) -> Town {
  // A plan that was accepted can't be refused later, whoever is born or arrives.
  claim succeeds == @accepts(plan)
  claim if succeeds { result.year() == @year() + 1 }

  // Who is in school has nothing to do with the plan, or with any earlier one.
  claim if succeeds {
    every child: Child {
      result.roll.pupils.has(child) == (children.has(child) and is_school_age(child, @year() + 1))
    }
  }

  claim if succeeds {
    every child, school in result.roll.pupils {
      if @roll.pupils.has(child) and not plan.transfers.has(child.home) {
        @roll.pupils.get(child) == school
      }
    }
  }

  // Earlier years stay as they were, and this one records how many changed schools.
  claim if succeeds {
    result.history[..@history.size] == @history
      and result.history[@history.size].moved == result.roll.moved
  }

  // Nothing is built but what was ordered, and no order is backdated.
  claim if succeeds {
    result.buildings.projects
      == @buildings.projects + plan.orders.map(order => {
        Project { kind: order.kind, site: order.site, ordered: result.year() }
      })
  }

  (areas, buildings) = @planned(plan)
  proof every_block_attends_a_school(areas)
  roll = @roll.next_year(children, areas, plan.transfers)
  Town { areas, buildings, roll, history: copy @history + [Outcome.of(buildings, roll)] }
}

// The next year, for a plan that this town accepts.
pub fn Town.after_checked(self, plan: Plan, children: Set<Child>) -> Town {
  @next_year(plan, children) catch _ { panic("the plan was checked against this same town") }
}
