// A slow, plain version of the game, written from README.md and NOTES.md. It shares no code with
// the server, and learns who lives in town only from the census, as a player does.
import json { Json }

pub const blocks = List.filled_by(80, i => "{Char(u8('A' + i % 10))}{i / 10 + 1}")

pub fn column(block: Str) -> Int { Int(block[0]) - 'A' }
pub fn row(block: Str) -> Int { Int(block[1]) - '1' }

pub fn blocks_apart(a: Str, b: Str) -> Int {
  (column(a) - column(b)).abs() + (row(a) - row(b)).abs()
}

pub data Estate { block: Text, homes: Int, opens: Int }
pub data CensusBlock { block: Text, homes: Int, children_by_age: List<Int> }

pub data Census is Json {
  year: Int,
  births: Int,
  arrivals: Int,
  estates: List<Estate>,
  blocks: List<CensusBlock>,
}

pub data Order { kind: Text, site: Text, area: Text? = none }

pub data Plan is Json {
  redraw: Map<Text, Text> = Map(),
  transfers: List<Text> = [],
  orders: List<Order> = [],
}

pub data Project { kind: Text, site: Text, area: Text?, ordered: Int, opens: Int, last_year: Int? }

data Terms { places: Int, years_to_build: Int, price: Int, upkeep: Int, most: Int }

table terms(kind: Str) -> Terms {
  "portable"  => Terms { places: 25, years_to_build: 1, price: 250_000, upkeep: 30_000, most: 4 }
  "extension" => Terms { places: 100, years_to_build: 2, price: 2_000_000, upkeep: 60_000, most: 2 }
  else        => Terms { places: 400, years_to_build: 4, price: 7_000_000, upkeep: 300_000, most: 1 }
}

fn Project.of(order: Order, year: Int) -> Project {
  Project {
    kind: order.kind,
    site: order.site,
    area: order.area,
    ordered: year,
    opens: year + terms(order.kind).years_to_build,
    last_year: if order.kind == "portable" { year + 5 } else { none },
  }
}

fn Project.is_in_use(self, year: Int) -> Bool { @opens <= year <= (@last_year else year) }

fn Project.cost(self, year: Int) -> Int {
  if year == @ordered { return terms(@kind).price }
  if @is_in_use(year) { terms(@kind).upkeep } else { 0 }
}

// Children of one block and one age, who are at the same school.
pub data Group { home: Text, born: Int, school: Text, size: Int }

pub data Year { pupils: Int, crowding: Int, meters: Int, cost: Int, moved: Int }

pub data Town {
  year: Int,
  school_for: Map<Text, Text>,
  projects: List<Project>,
  groups: List<Group> = [],
  years: List<Year> = [],
}

pub fn Town.new(census: Census) -> Town {
  var town = Town {
    year: 0,
    school_for: Map.of(blocks, block => {
      (block, "{if column(block) <= 3 { "B" } else { "F" }}{if row(block) <= 3 { 3 } else { 6 }}")
    }),
    projects: ["B3", "F3", "B6", "F6"].map(site => Project.of(Order { kind: "school", site }, -4)),
  }

  town.enroll_newcomers(census)
  town
}

pub fn Town.schools(self) -> List<Text> { blocks.filter(block => @school_for[block] == block) }

pub fn Town.places(self, site: Str) -> Int {
  in_use = @projects.filter(project => project.site == site and project.is_in_use(@year))
  in_use.sum(project => terms(project.kind).places)
}

pub fn Town.pupils(self, site: Str) -> Int {
  @groups.sum(group => if group.school == site { group.size } else { 0 })
}

pub fn Town.crowding(self, site: Str) -> Int { max(@pupils(site) - @places(site), 0) }

// The blocks from which no walk leads to their school within its area.
fn Town.cut_off(self) -> List<Text> {
  var reached = @schools(), done = 0
  while reached.get(done) is some(from) {
    joined =
      blocks.filter(to => blocks_apart(from, to) == 1 and @school_for[to] == @school_for[from])
    for block in joined { reached.push_unique(block) }
    done += 1
  }

  blocks.filter(block => not reached.has(block))
}

fn Town.open(edit self, school: Project) {
  before = copy @school_for
  @school_for[school.site] = school.site
  if school.area == "nearest" {
    for block, last in before {
      if blocks_apart(block, school.site) < blocks_apart(block, last) {
        @school_for[block] = school.site
      }
    }
  }

  for block in @cut_off() { @school_for[block] = school.site }
  for block in @cut_off() { @school_for[block] = before[block] }  // These would be islands.
}

// Returns none if the plan isn't allowed. The census may be an old one, as in a trial.
pub fn Town.next_year(self, plan: Plan, census: Census) -> Town? {
  var town = Town { ..self, year: @year + 1 }
  for project in @projects {
    if project.kind == "school" and project.opens == town.year { town.open(project) }
  }

  schools = town.schools()
  for block, school in plan.redraw { town.school_for[block] = school }
  if town.schools() != schools or not town.cut_off().is_empty() { return none }

  for order in plan.orders {
    new = Project.of(order, town.year)
    there = town.projects.filter(each => each.site == new.site and each.is_in_use(new.opens))
    if new.kind != "school" and not there.any(each => each.kind == "school") { return none }
    if there.count(each => each.kind == new.kind) == terms(new.kind).most { return none }
    town.projects.push(new)
  }

  town.groups.retain(group => @year + 1 - group.born <= 10)
  var moved = 0
  for edit group in town.groups {
    if plan.transfers.has(group.home) and group.school != town.school_for[group.home] {
      group.school = town.school_for[group.home]
      moved += group.size
    }
  }

  town.enroll_newcomers(census)
  town.years.push(Year {
    pupils: town.groups.sum(group => group.size),
    crowding: blocks.sum(site => town.crowding(site)),
    meters: town.groups.sum(group => group.size * 200 * blocks_apart(group.home, group.school)),
    cost: town.projects.sum(project => project.cost(town.year)),
    moved,
  })

  town
}

fn Town.enroll_newcomers(edit self, census: Census) {
  var enrolled = Map<(Text, Int), Int>()
  for group in @groups {
    enrolled.get_or_insert((group.home, group.born), 0) += group.size
  }

  for CensusBlock { block: home, children_by_age, .. } in census.blocks {
    for age, count in children_by_age {
      born = census.year - age
      size = count - (enrolled.get((home, born)) else 0)
      if 5 <= @year - born <= 10 and size != 0 {
        expect size > 0  // Nobody leaves town.
        @groups.push(Group { home, born, school: @school_for[home], size })
      }
    }
  }
}

pub data School { site: Text, places: Int, pupils: Int, grades: List<Int>, area: List<Text> }
pub data TownReply is Json { year: Int, schools: List<School>, projects: List<Project> }

pub fn Town.reply(self) -> TownReply {
  schools = @schools().map(site => {
    own = @groups.filter(group => group.school == site)
    School {
      site,
      places: @places(site),
      pupils: @pupils(site),
      grades: List.filled_by(6, grade => {
        own.sum(group => if @year - group.born == grade + 5 { group.size } else { 0 })
      }),
      area: blocks.filter(block => @school_for[block] == site),
    }
  })

  TownReply { year: @year, schools, projects: @projects[4..] }
}

pub data Measures { crowding: Int, walk: Int, cost: Int, moved: Int }
data Results { this_year: Measures, so_far: Measures }
pub data Standing { member: Text?, this_year: Measures, so_far: Measures, ranks: Measures }
pub Standing is Json { writes_null = true }
pub data Report is Json { year: Int, towns: List<Standing>, untended: Results }

fn measure(years: [Year]) -> Measures {
  (meters, pupils) = (years.sum(year => year.meters), years.sum(year => year.pupils))
  (whole, twice_rest) = (meters / pupils, 2 * (meters % pupils))
  rounds_up = twice_rest > pupils or (twice_rest == pupils and whole % 2 == 1)
  Measures {
    crowding: years.sum(year => year.crowding),
    walk: if rounds_up { whole + 1 } else { whole },
    cost: years.sum(year => year.cost),
    moved: years.sum(year => year.moved),
  }
}

fn Town.results(self, year: Int) -> Results {
  Results { this_year: measure([@years[year - 1]]), so_far: measure(@years.first_items(year)) }
}

fn rank(own: Measures, all: [Measures], field: fn(Measures) -> Int) -> Int {
  1 + (all.map(field).sorted().find(field(own)) else panic("it's among them"))
}

pub fn report(year: Int, members: [(Text, Town)], untended: Town) -> Report {
  all = members.map(((_, town)) => town.results(year).so_far)
  towns = members.map(((member, town)) => {
    Results { this_year, so_far } = town.results(year)
    ranks = Measures {
      crowding: rank(so_far, all, each => each.crowding),
      walk: rank(so_far, all, each => each.walk),
      cost: rank(so_far, all, each => each.cost),
      moved: rank(so_far, all, each => each.moved),
    }

    Standing { member, this_year, so_far, ranks }
  })

  Report { year, towns, untended: untended.results(year) }
}

// When an account is deleted, its row keeps all but its name.
pub fn Report.forget(edit self, name: Str) {
  for edit row in @towns {
    if row.member == name { row.member = none }
  }
}

pub fn Estate.filled(self, year: Int) -> Int { (60 * (year - @opens + 1)).clamp(0, @homes) }

// The census as it's expected to read in each of the next years.
fn Census.expected(self, years: Int) -> List<Census> {
  var census = copy self, all = List<Census>()
  var births = 0, arrivals = 0, next_age = 1  // The totals are in thousandths of a child.
  for year in @year + 1..=@year + years {
    census.year = year
    for edit block in census.blocks {
      var filled = 0, young = 0
      for estate in @estates.filter(each => each.block == block.block) {
        filled += estate.filled(year) - estate.filled(year - 1)
        if estate.opens <= year <= estate.opens + 9 { young += estate.filled(year) }
      }

      (born_before, arrived_before) = (births / 1000, arrivals / 1000)
      arrivals += 600 * filled + 4 * block.homes
      block.homes += filled
      births += 42 * (block.homes + young)
      block.children_by_age = [births / 1000 - born_before] + block.children_by_age[..10]
      for _ in arrived_before..arrivals / 1000 {
        block.children_by_age[next_age] += 1
        next_age = if next_age == 10 { 1 } else { next_age + 1 }
      }
    }

    all.push(census)
  }

  all
}

pub data SchoolOutlook {
  site: Text,
  places: Int,
  pupils: Int,
  grades: List<Int>,
  area: List<Text>,
  crowding: Int,
  new_homes: Int,
  known: Int,
}

pub data YearOutlook {
  year: Int,
  this_year: Measures,
  so_far: Measures,
  schools: List<SchoolOutlook>,
}

pub data Outlook is Json { years: List<YearOutlook> }

pub data Trial is Json { years: Int, plans: Map<Text, Plan> = Map() }
pub type Answer = played(Outlook) | outside_trial(year: Int) | refused(year: Int)

// It has only the census to go by, so a trial that agrees with it gives nothing else away.
pub fn Town.try_out(self, trial: Trial, saved: Plan, census: Census, last_year: Int) -> Answer {
  coming = census.expected(trial.years).filter(expected => expected.year <= last_year)
  for year in trial.plans.keys().map(key => key.to_int() else panic("it's a year")).sorted() {
    if not coming.any(expected => expected.year == year) { return :outside_trial(year) }
  }

  // `known` is the same town, if nobody were born or arrived.
  var town = self, known = self, years = List<YearOutlook>()
  for expected in coming {
    plan = trial.plans.get("{expected.year}") else if town.year == @year { saved } else { Plan {} }
    town = town.next_year(plan, expected) else return :refused(expected.year)
    known = known.next_year(plan, census) else panic("the children don't decide what's allowed")
    years.push(town.outlook(known, census))
  }

  :played(Outlook { years })
}

fn Town.outlook(self, known: Town, census: Census) -> YearOutlook {
  schools = @reply().schools.map(school => SchoolOutlook {
    site: school.site,
    places: school.places,
    pupils: school.pupils,
    grades: school.grades,
    area: school.area,
    crowding: @crowding(school.site),
    new_homes: census.estates
      .filter(estate => @school_for[estate.block] == school.site)
      .sum(estate => estate.filled(@year) - estate.filled(census.year)),
    known: known.pupils(school.site),
  })

  Results { this_year, so_far } = @results(@year)
  YearOutlook { year: @year, this_year, so_far, schools }
}

// What the map says on one block. `school` is its label, which is empty if there's no school.
pub data Square { block: Text, pupils: Text, school: Text, is_red: Bool, coming: Text }

pub fn Town.square(self, block: Str, census: Census) -> Square {
  here = @groups.filter(group => group.home == block)
  pupils = here.sum(group => group.size)
  elsewhere = here.filter(group => group.school != @school_for[block]).sum(group => group.size)
  Square {
    block,
    pupils: if elsewhere == 0 { "{pupils}" } else { "{pupils} ({elsewhere})" },
    school: if @school_for[block] == block { "{@pupils(block)}/{@places(block)}" } else { "" },
    is_red: @pupils(block) > @places(block),
    coming: @coming(block, census),
  }
}

fn Town.coming(self, block: Str, census: Census) -> Text {
  for year in @year + 1..=@year + 5 {
    projects = @projects.filter(project => project.site == block and project.opens == year)
    estates = census.estates.filter(estate => estate.block == block and estate.opens == year)
    names = projects.map(project => project.kind) + estates.map(estate => "{estate.homes} homes")
    if names.min() is some(name) { return "{name}, yr {year}" }
  }

  ""
}

// Each side between two areas, from its northern or western end, as (x1, y1, x2, y2) in blocks.
pub fn Town.boundaries(self) -> List<(Int, Int, Int, Int)> {
  var sides = List<(Int, Int, Int, Int)>()
  for i, block in blocks {
    (x, y) = (column(block), row(block))
    if x > 0 and @school_for[block] != @school_for[blocks[i - 1]] { sides.push((x, y, x, y + 1)) }
    if y > 0 and @school_for[block] != @school_for[blocks[i - 10]] { sides.push((x, y, x + 1, y)) }
  }

  sides
}
