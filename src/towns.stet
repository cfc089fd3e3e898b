// The routes that show a game's children, and each member's town as of the last year played.
import json { Json }
import server/http { Request, SignedIn }
import server/verbs { Verbs }
import ./access
import ./buildings { finished_places, Kind, OpeningArea, Project }
import ./grid { Block, block_count, blocks }
import ./population { Child, Estate, oldest_age, Population }
import ./state { database, State }
import ./town { Town }

pub fn add_routes(edit router: http.Router<Text>) {
  router.read("GET /games/:id/census", show_census)
  router.read("GET /games/:id/towns/:member", show_town)
}

pub data BlockReply { block: Block, homes: Int, children_by_age: List<Int> }

pub data CensusReply is Json {
  year: Int,
  births: Int,
  arrivals: Int,
  estates: List<Estate>,
  blocks: List<BlockReply>,
}

fn block_replies(homes: [Int; block_count], children: [Child], year: Int) -> List<BlockReply> {
  claim result.size == block_count and counts_children(result, children, year)
  claim every index, reply in result { reply.block.index == index and reply.homes == homes[index] }

  var replies = blocks.map(block => BlockReply {
    block,
    homes: homes[block.index],
    children_by_age: List.filled(oldest_age + 1, 0),
  })

  for done, child in children {
    invariant replies.size == block_count and counts_children(replies, children[..done], year)

    replies[child.home.index].children_by_age[child.age_in(year)] += 1
  }

  replies
}

spec fn counts_children(replies: [BlockReply], children: [Child], year: Int) -> Bool {
  every index, reply in replies {
    reply.children_by_age.size == 11 and every age, count in reply.children_by_age {
      count == children.count(child => child.home.index == index and year - child.born == age)
    }
  }
}

fn census_reply(population: Population) -> CensusReply {
  claim result.blocks.size == block_count
  claim counts_children(result.blocks, population.children.keys(), population.year)
  claim every index, reply in result.blocks {
    reply.block.index == index and reply.homes == population.homes_in(reply.block)
  }

  CensusReply {
    year: population.year,
    births: population.births,
    arrivals: population.arrivals,
    estates: population.estates,
    blocks: block_replies(population.homes(), population.children.keys(), population.year),
  }
}

pub fn census_for(state: State, member_id: Str, id: Str) -> CensusReply {
  census_reply(state.world_of(access.membership(state, member_id, id).game_id).population)
}

fn show_census(caller: SignedIn<Text>, request: Request, id: Str) -> CensusReply {
  database.read(request, state => census_for(state, caller.id, id))
}

pub data SchoolReply { site: Block, places: Int, pupils: Int, grades: List<Int>, area: List<Block> }

pub data ProjectReply {
  kind: Kind,
  site: Block,
  area: OpeningArea?,
  ordered: Int,
  opens: Int,
  last_year: Int?,
}

pub data TownReply is Json { year: Int, schools: List<SchoolReply>, projects: List<ProjectReply> }

spec fn SchoolReply.describes(self, town: Town) -> Bool {
  pupils = town.roll.pupils.entry_list()
  @places == town.buildings.projects.sum(each => finished_places(each, @site, town.roll.year))
    and @pupils == pupils.count(pupil => pupil.value == @site)
    and @grades.size == 6
    and @grades.sum() == @pupils
    and (every grade, count in @grades {
      count == pupils.count(
        pupil => pupil.value == @site and town.roll.year - pupil.key.born == grade + 5
      )
    })
    and every block: Block { @area.has(block) == (town.areas.school_for(block) == @site) }
}

// The project has places in just the years that this promises them.
spec fn ProjectReply.describes(self, project: Project) -> Bool {
  @kind == project.kind
    and @site == project.site
    and @area == project.area
    and @ordered == project.ordered
    and every year: Int {
      (finished_places(project, project.site, year) > 0)
        == (@opens <= year and year <= (@last_year else year))
    }
}

pub fn school_reply(town: Town, site: Block) -> SchoolReply {
  claim result.site == site and result.describes(town)

  SchoolReply {
    site,
    places: town.buildings.places(site, town.year()),
    pupils: town.roll.count_at(site),
    grades: town.roll.grades_at(site),
    area: town.areas.blocks_of(site),
  }
}

fn project_reply(project: Project) -> ProjectReply {
  claim result.describes(project)

  Project { kind, site, area, ordered } = project
  ProjectReply { kind, site, area, ordered, opens: project.opens(), last_year: project.last_year() }
}

fn town_reply(town: Town) -> TownReply {
  claim result.year == town.roll.year
  claim every school in result.schools { school.describes(town) }
  spec ordered = town.buildings.projects.filter(project => project.ordered >= 1)
  claim result.projects.size == ordered.size
  claim every i, reply in result.projects { reply.describes(ordered[i]) }

  // Every school is listed, and so every pupil is.
  claim every site: Block {
    result.schools.any(school => school.site == site) == town.areas.has_school(site)
  }

  ordered_in_game = town.buildings.projects.filter(project => project.ordered >= 1)
  TownReply {
    year: town.year(),
    schools: town.areas.sites().map(site => school_reply(town, site)),
    projects: ordered_in_game.map(project_reply),
  }
}

pub fn town_for(state: State, member_id: Str, id: Str, name: Str) -> TownReply {
  town_reply(access.membership(state, member_id, id).town_of(state, name))
}

fn show_town(caller: SignedIn<Text>, request: Request, id: Str, member: Str) -> TownReply {
  database.read(request, state => town_for(state, caller.id, id, member))
}
