// A town's outlook is where some plans would take it, and is the reply to every trial. It uses only
// what the census shows, so it gives nobody a look at future births and arrivals.
import json { Json }
import ./buildings { cost_in, finished_places }
import ./expected { Census }
import ./grid { Block }
import ./measures { Measures }
import ./plans { Refusal, refusal_of }
import ./population { Child }
import ./reports { Results }
import ./town { adds_just, Plan, Town }
import ./towns { SchoolReply }

pub data SchoolOutlook {
  site: Block,
  places: Int,
  pupils: Int,
  grades: List<Int>,
  area: List<Block>,
  crowding: Int,
  new_homes: Int,  // Those that will have filled in its area since the census.
  known: Int,      // Its pupils who are in the census.
}

pub data YearOutlook {
  year: Int,
  this_year: Measures,
  so_far: Measures,
  schools: List<SchoolOutlook>,
}

pub data Outlook is Json { years: List<YearOutlook> }

// It fails with the Refusal of the first plan that isn't allowed.
pub fn outlook(town: Town, plans: [Plan], census: Census) -> Outlook {
  Outlook { years: play(town, plans, census).map(future => year_outlook(future, census)) }
}

// The town after each plan's year, with the census's children and those who are expected by then.
fn play(town: Town, plans: [Plan], census: Census) -> List<Town> {
  claim if succeeds { result.size == plans.size }
  claim if succeeds {
    every i, next in result {
      last = if i == 0 { town } else { result[i - 1] }
      last.areas_after(plans[i]) == next.areas and builds_on(next, last, plans[i])
    }
  }

  newcomers = census.newcomers(plans.size)
  var children = copy census.children, futures = List<Town>()
  for done, plan in plans {
    invariant futures.size == done
    invariant every i, next in futures {
      last = if i == 0 { town } else { futures[i - 1] }
      last.areas_after(plans[i]) == next.areas and builds_on(next, last, plans[i])
    }

    latest = futures.last() else town
    if refusal_of(plan, latest) is some(refusal) {
      fail Refusal { ..refusal, year: latest.year() + 1 }
    }

    children.extend(newcomers[done])
    futures.push(latest.after_checked(plan, children))
  }

  futures
}

fn year_outlook(town: Town, census: Census) -> YearOutlook {
  claim result.is_true_of(town)

  Results { this_year, so_far } = reports.results(town, town.year())
  schools = town.areas.sites().map(site => school_outlook(town, site, census))
  YearOutlook { year: town.year(), this_year, so_far, schools }
}

fn school_outlook(town: Town, site: Block, census: Census) -> SchoolOutlook {
  SchoolReply { places, pupils, grades, area, .. } = towns.school_reply(town, site)
  SchoolOutlook {
    site,
    places,
    pupils,
    grades,
    area,
    crowding: measures.crowding_at(site, town.buildings, town.roll),
    new_homes: area.sum(block => census.new_homes(block, town.year())),
    known: town.roll.pupils.count((child, school) => school == site and census.children.has(child)),
  }
}

spec fn spent(town: Town) -> Int { town.history.sum(year => year.cost) }

// The part of `Town.follows` that has nothing to do with the children, apart from the map.
spec fn builds_on(next: Town, last: Town, plan: Plan) -> Bool {
  year = last.roll.year + 1
  cost = next.buildings.projects.sum(project => cost_in(project, year))
  next.roll.year == year
    and adds_just(last.buildings, next.buildings, plan.orders, year)
    and next.history[last.history.size].cost == cost
    and spent(next) == spent(last) + cost
}

// The town has just the schools, areas, places and costs that this gives.
spec fn YearOutlook.is_true_of(self, town: Town) -> Bool {
  @year == town.roll.year
    and @this_year.cost == town.history[@year - 1].cost
    and @so_far.cost == spent(town)
    and (every site: Block {
      @schools.any(school => school.site == site) == town.areas.has_school(site)
    })
    and every school in @schools {
      school.places
          == town.buildings.projects.sum(each => finished_places(each, school.site, @year))
        and every block: Block {
          school.area.has(block) == (town.areas.school_for(block) == school.site)
        }
    }
}

// If a trial's plans are played year by year, each is accepted and the trial comes true, whoever is
// really born or arrives. Nothing calls this.
pub fn a_trial_comes_true(
  town: Town,
  plans: [Plan],
  census: Census,
  children: [Set<Child>],
) -> ProofOnly<Bool> fails nothing {
  require children.size == plans.size
  claim result

  trial = outlook(town, plans, census) catch _ { return proof_only(true) }
  tried = play(town, plans, census) catch _ { return proof_only(false) }
  var real = town, played = List<Town>()
  for done, plan in plans {
    invariant are_built_alike(real, if done == 0 { town } else { tried[done - 1] })

    if not real.accepts(plan) { return proof_only(false) }
    real = real.after_checked(plan, children[done])
    prove are_built_alike(real, tried[done])
    prove real.history[real.roll.year - 1].cost == tried[done].history[real.roll.year - 1].cost
    prove trial.years[done].is_true_of(tried[done])
    played.push(real)
  }

  proof_only(
    trial.years.size == plans.size and every i, each in played { trial.years[i].is_true_of(each) },
  )
}

spec fn are_built_alike(a: Town, b: Town) -> Bool {
  a.roll.year == b.roll.year
    and identical(a.areas, b.areas)
    and identical(a.buildings, b.buildings)
    and spent(a) == spent(b)
}
