// One member's town, and how a plan takes it through a year.
import server/store
import ./areas { Areas, every_block_attends_a_school }
import ./buildings { Buildings, Order, Project }
import ./grid { Block, block }
import ./measures { Outcome }
import ./population { Child }
import ./roll { is_school_age, Roll }

const first_schools = [block("B3"), block("F3"), block("B6"), block("F6")]

// A member's decisions for one year. The empty plan is always allowed.
pub data Plan {
  redraw: Map<Block, Block> = Map(),  // The school that each of these blocks attends from now on.
  transfers: Set<Block> = Set(),      // Blocks whose enrolled pupils move to their area's school.
  orders: List<Order> = [],
}

pub type Town {
  pub readonly areas: Areas,
  pub readonly buildings: Buildings,
  pub readonly roll: Roll,
  pub readonly history: List<Outcome> = [],  // From year 1 on.
}
  claim @history.size == @roll.year
  // Nobody is enrolled at a school that isn't on the map.
  claim every _, school in @roll.pupils { @areas.has_school(school) }

pub Town is store.Row

pub fn Town.new(children: Set<Child>) -> Town {
  areas = Areas.nearest(first_schools)
  Town { areas, buildings: Buildings(first_schools), roll: Roll(children, areas) }
}

// The last year that was played, which is 0 at the start.
pub fn Town.year(self) -> Int { @roll.year }

// What it means for this town to be `last` a year later, by this plan and with these children.
pub spec fn Town.follows(self, last: Town, plan: Plan, children: Set<Child>) -> Bool {
  year = last.roll.year + 1
  @roll.year == year
    // Who is in school has nothing to do with the plan, or with any earlier one.
    and (every child: Child {
      @roll.pupils.has(child) == (children.has(child) and is_school_age(child, year))
    })
    // Those enrolled stay, unless they're transferred. The others go to their area's school.
    and (every child, school in @roll.pupils {
      if last.roll.pupils.has(child) and not plan.transfers.has(child.home) {
        last.roll.pupils.get(child) == school
      } else {
        school == @areas.school_for(child.home)
      }
    })
    // Earlier years stay as they were, and this one is measured.
    and @history[..last.history.size] == last.history
    and @history[last.history.size].measures(@buildings, @roll)
    and @history[last.history.size].moved == @roll.pupils.entry_list().count(pupil => {
      last.roll.pupils.has(pupil.key) and last.roll.pupils.get(pupil.key) != pupil.value
    })
    // Nothing is built but what was ordered, and no order is backdated.
    and adds_just(last.buildings, @buildings, plan.orders, year)
    and last.is_redrawn_as(@areas, plan)
}

pub spec fn adds_just(before: Buildings, after: Buildings, orders: [Order], year: Int) -> Bool {
  count = before.projects.size
  after.projects.size == count + orders.size
    and after.projects[..count] == before.projects
    and every i, order in orders {
      project = after.projects[count + i]
      project.kind == order.kind
        and project.site == order.site
        and project.area == order.area
        and project.ordered == year
    }
}

// The schools that are finished join the map. A block goes where the plan says, or else stays in
// its area unless a new school takes it.
spec fn Town.is_redrawn_as(self, areas: Areas, plan: Plan) -> Bool {
  every each: Block {
    school = areas.school_for(each)
    areas.has_school(each)
        == (@areas.has_school(each) or @buildings.has_school(each, @roll.year + 1))
      and if plan.redraw.has(each) {
        plan.redraw.get(each) == school
      } else {
        school == @areas.school_for(each) or not @areas.has_school(school)
      }
  }
}

// Next year's map and buildings. It fails if the plan isn't allowed. Schools open first, so that
// the same plan can give them their areas.
fn Town.planned(self, plan: Plan) -> (Areas, Buildings) {
  claim if plan.redraw.is_empty() and plan.orders.is_empty() { succeeds }
  claim if succeeds {
    every site: Block {
      if @areas.has_school(site) { result.0.has_school(site) }
    }
  }

  claim if succeeds { adds_just(@buildings, result.1, plan.orders, @year() + 1) }

  year = @year() + 1
  var areas = @areas, buildings = copy @buildings
  schools = @buildings.open_schools(year)
  for done, school in schools {
    invariant every each: Block {
      areas.has_school(each)
        == (@areas.has_school(each) or schools[..done].any(open => open.site == each))
    }

    invariant every each: Block {
      areas.school_for(each) == @areas.school_for(each)
        or not @areas.has_school(areas.school_for(each))
    }

    if not areas.has_school(school.site) {
      areas = areas.with_school(school.site, takes_nearest: school.area is some(:nearest))
    }
  }

  areas = areas.redrawn(plan.redraw)
  for done, order in plan.orders {
    invariant adds_just(@buildings, buildings, plan.orders[..done], year)

    buildings.order(order, year)
  }

  (areas, buildings)
}

// Fails with the reason if the plan isn't allowed.
pub fn Town.check(self, plan: Plan) {
  claim succeeds == @accepts(plan)

  _ = @planned(plan)
}

pub fn Town.accepts(self, plan: Plan) -> Bool {
  claim if plan.redraw.is_empty() and plan.orders.is_empty() { result }

  _ = @planned(plan) catch _ { return false }
  true
}

// Next year's map, or none if the plan isn't allowed. Only claims use this.
pub fn Town.areas_after(self, plan: Plan) -> Areas? {
  (areas, _) = @planned(plan) catch _ { return none }
  areas
}

pub fn Town.next_year(self, plan: Plan, children: Set<Child>) -> Town {
  // A plan that was accepted can't be refused later, whoever is born or arrives.
  claim succeeds == @accepts(plan)
  claim if succeeds { result.follows(self, plan, children) }
  claim if succeeds { @areas_after(plan) == result.areas }

  (areas, buildings) = @planned(plan)
  proof every_block_attends_a_school(areas)
  roll = @roll.next_year(children, areas, plan.transfers)
  Town { areas, buildings, roll, history: copy @history + [Outcome.of(buildings, roll)] }
}

// The next year, for a plan that this town accepts.
pub fn Town.after_checked(self, plan: Plan, children: Set<Child>) -> Town {
  claim result.follows(self, plan, children)

  // However the map is redrawn, a child who isn't transferred stays at their school to the end.
  claim every child, school in @roll.pupils {
    if children.has(child)
        and result.year() - child.born <= 10
        and not plan.transfers.has(child.home) {
      result.roll.pupils.get(child) == school
    }
  }

  claim if plan.transfers.is_empty() { result.history[@history.size].moved == 0 }

  @next_year(plan, children) catch _ { panic("the plan was checked against this same town") }
}
