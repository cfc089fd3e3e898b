import ./buildings { Kind }
import ./grid { blocks }
import ./population { Population }

const site = block("I2")

fn ordering(kind: Kind, at: Block) -> Plan { Plan { orders: [Order { kind, site: at }] } }

fn played(plans: [Plan]) -> Town {
  var population = Population(1)
  var town = Town(population.children)
  for plan in plans {
    population.advance()
    town = town.next_year(plan, population.children)
  }

  town
}

fn building_then(later: [Plan]) -> Town {
  played([ordering(:school, site), Plan {}, Plan {}] + later)
}

test "a new school gets its area in the year that it opens, and no sooner" {
  wider = Plan { redraw: Map.of_pairs([(block("J2"), site)]) }
  expect not building_then([Plan {}]).areas.has_school(site)
  expect building_then([wider]) fails areas.RedrawError.no_school(_)

  expect building_then([Plan {}, Plan {}]).areas.blocks_of(site) == [site]
  expect building_then([Plan {}, wider]).areas.blocks_of(site) == [site, block("J2")]
}

test "one bad order refuses the whole plan" {
  plan = Plan {
    orders: [Order { kind: :portable, site: block("B3") }, Order { kind: :portable, site }],
  }

  expect played([plan]) fails buildings.OrderError.no_school_by_then(_)
}

type Decision =
  | hand_over(from: Block, side: u8)
  | transfer(Block)
  | build(Kind, at: Block)
  | build_with_nearest(at: Block)
  | end_year

// Returns the plan with this decision added. Most are legal, since they follow the town's map.
fn Plan.with_decision(take self, town: Town, decision: Decision) -> Plan {
  match decision {
    :hand_over(from, side) => {
      neighbors = from.neighbors()
      @redraw[from] = town.areas.school_for(neighbors[Int(side) % neighbors.size])
    }
    :transfer(home) => @transfers.add(home)
    :build(:school, at) => @orders.push(Order { kind: :school, site: at })
    :build(kind, at) => @orders.push(Order { kind, site: town.areas.school_for(at) })
    :build_with_nearest(at) => @orders.push(Order { kind: :school, site: at, area: :nearest })
    :end_year => {}
  }

  self
}

// Every third child is enough to fill each block, and keeps this quick.
const some_children = Population(1).children.filter(child => child.id % 3 == 0)

test "whatever is decided, the map has just the finished schools, and they hold every pupil" (
  decisions: List<Decision>,
) {
  var town = Town(some_children), plan = Plan {}
  for decision in decisions + List.filled(5, Decision.end_year) {
    wanted = plan.with_decision(town, decision)
    town.check(wanted) catch _ { continue }
    plan = wanted
    if decision is not :end_year { continue }

    town = town.next_year(replace(edit plan, Plan {}), some_children)
    schools = town.areas.sites()
    expect schools == blocks.filter(each => town.buildings.places(each, town.year()) > 0)
    expect schools.sum(school => town.roll.grades_at(school).sum())
      == some_children.count(child => 5 <= town.year() - child.born <= 10)
  }
}
