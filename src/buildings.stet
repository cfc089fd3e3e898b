// What a town has built or ordered, and the places and costs that follow from it in any year.
import json { Json }
import server/store
import ./grid { Block }

pub const places_per_room = 25

const portable_lease_years = 5

// The price is paid in the year of the order, and the upkeep in each year of use. Both are dollars.
pub table Kind | rooms: Int | years_to_build: Int | price: Int | upkeep: Int | most_per_site: Int {
  portable     | 1          | 1                   | 250_000    | 30_000      | 4
  extension    | 4          | 2                   | 2_000_000  | 60_000      | 2
  school       | 16         | 4                   | 7_000_000  | 300_000     | 1
}

// The blocks that a school is to open with, besides its own.
pub type OpeningArea = | nearest

pub data Order { kind: Kind, site: Block, area: OpeningArea? = none }
  where area is none or kind is :school, "only a school has an area"

pub Order is Json { null_is_none = false }

pub data Project { kind: Kind, site: Block, area: OpeningArea? = none, ordered: Int }

pub type OrderError = no_school_by_then(Order) | site_is_full(Order)

// The first year in which its rooms can be used.
pub fn Project.opens(self) -> Int { @ordered + @kind.years_to_build }

// Only a portable has a last year, since it's leased.
pub fn Project.last_year(self) -> Int? {
  if @kind is :portable { @opens() + portable_lease_years - 1 } else { none }
}

pub fn Project.is_gone_by(self, year: Int) -> Bool { @last_year() is some(last) and last < year }

pub fn Project.is_in_use(self, year: Int) -> Bool { @opens() <= year and not @is_gone_by(year) }

// No count of places is kept. It's always worked out from the projects and the year.
pub type Buildings { pub readonly projects: List<Project> }
pub Buildings is store.Row

// Schools that were finished before the game began.
pub fn Buildings.new(sites: [Block]) -> Buildings {
  ordered = -Kind.school.years_to_build
  Buildings { projects: sites.map(site => Project { kind: :school, site, ordered }) }
}

// The rule as README.md gives it to players, with none of the code's helpers or constants.
pub spec fn finished_places(project: Project, site: Block, year: Int) -> Int {
  if project.site != site { return 0 }
  years_since_order = year - project.ordered
  match project.kind {
    :portable => if 1 <= years_since_order <= 5 { 25 } else { 0 }
    :extension => if years_since_order >= 2 { 100 } else { 0 }
    :school => if years_since_order >= 4 { 400 } else { 0 }
  }
}

pub fn Buildings.places(self, site: Block, year: Int) -> Int {
  claim result == @projects.sum(project => finished_places(project, site, year))

  @projects.sum(project => {
    if project.site == site and project.is_in_use(year) {
      project.kind.rooms * places_per_room
    } else {
      0
    }
  })
}

// This too is README.md's table.
pub spec fn cost_in(project: Project, year: Int) -> Int {
  (price, upkeep) = match project.kind {
    :portable => (250_000, 30_000)
    :extension => (2_000_000, 60_000)
    :school => (7_000_000, 300_000)
  }

  if project.ordered == year { return price }
  if finished_places(project, project.site, year) > 0 { upkeep } else { 0 }
}

pub fn Buildings.cost(self, year: Int) -> Int {
  claim result == @projects.sum(project => cost_in(project, year))

  prices = @projects.filter(project => project.ordered == year).sum(project => project.kind.price)
  upkeep = @projects.filter(project => project.is_in_use(year)).sum(project => project.kind.upkeep)
  prices + upkeep
}

pub spec fn is_open_school(project: Project, year: Int) -> Bool {
  project.kind is :school and year - project.ordered >= 4
}

pub spec fn Buildings.has_school(self, site: Block, year: Int) -> Bool {
  any project in @projects { is_open_school(project, year) and project.site == site }
}

// The schools that are open in this year, in the order that they were built.
pub fn Buildings.open_schools(self, year: Int) -> List<Project> {
  claim result == @projects.filter(project => is_open_school(project, year))

  @projects.filter(project => project.kind is :school and project.is_in_use(year))
}

// Where those schools stand.
pub fn Buildings.schools(self, year: Int) -> List<Block> {
  claim every site: Block { result.has(site) == @has_school(site, year) }
  claim result
    == @projects.filter(project => is_open_school(project, year)).map(project => project.site)

  @open_schools(year).map(project => project.site)
}

pub fn Buildings.order(edit self, order: Order, year: Int) {
  claim if fails { self == old self }
  claim if succeeds {
    @projects
      == old @projects
        + [Project { kind: order.kind, site: order.site, area: order.area, ordered: year }]
  }

  project = Project { kind: order.kind, site: order.site, area: order.area, ordered: year }
  if order.kind is not :school and not @schools(project.opens()).has(order.site) {
    fail OrderError.no_school_by_then(order)
  }

  standing = @projects.count(other => {
    other.site == order.site and other.kind == order.kind and not other.is_gone_by(project.opens())
  })

  if standing >= order.kind.most_per_site { fail OrderError.site_is_full(order) }
  @projects.push(project)
}

// No order helps any school in the year that it's placed, or changes the past.
pub proof fn an_order_adds_nothing_at_once(
  before: Buildings,
  after: Buildings,
  project: Project,
  site: Block,
  year: Int,
) {
  require after.projects == before.projects + [project], year <= project.ordered

  claim after.places(site, year) == before.places(site, year)
}
