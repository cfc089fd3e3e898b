// The routes that show a game's children, and each member's town as of the last year played.
import json { Json }
import server/http { Request, SignedIn }
import server/verbs { Verbs }
import ./access
import ./buildings { Kind, Project }
import ./grid { Block, blocks }
import ./population { Estate, oldest_age, Population }
import ./state { database }
import ./town { Town }

pub fn add_routes(edit router: http.Router<Text>) {
  router.read("GET /games/:id/census", show_census)
  router.read("GET /games/:id/towns/:member", show_town)
}

data BlockReply { block: Block, homes: Int, children_by_age: List<Int> }

data CensusReply is Json {
  year: Int,
  births: Int,
  arrivals: Int,
  estates: List<Estate>,
  blocks: List<BlockReply>,
}

fn block_replies(population: Population) -> List<BlockReply> {
  var replies = blocks.map(block => BlockReply {
    block,
    homes: population.homes_in(block),
    children_by_age: List.filled(oldest_age + 1, 0),
  })

  for child in population.children {
    replies[child.home.index].children_by_age[child.age_in(population.year)] += 1
  }

  replies
}

fn show_census(caller: SignedIn<Text>, request: Request, id: Str) -> CensusReply {
  database.read(request, state => {
    population = state.world_of(access.seat(state, caller.id, id).game_id).population
    CensusReply {
      year: population.year,
      births: population.births,
      arrivals: population.arrivals,
      estates: population.estates,
      blocks: block_replies(population),
    }
  })
}

data SchoolReply { site: Block, places: Int, pupils: Int, grades: List<Int>, area: List<Block> }
data ProjectReply { kind: Kind, site: Block, ordered: Int, opens: Int, last_year: Int? }
data TownReply is Json { year: Int, schools: List<SchoolReply>, projects: List<ProjectReply> }

fn school_reply(town: Town, site: Block) -> SchoolReply {
  SchoolReply {
    site,
    places: town.buildings.places(site, town.year()),
    pupils: town.roll.count_at(site),
    grades: town.roll.grades_at(site),
    area: town.areas.blocks_of(site),
  }
}

fn project_reply(project: Project) -> ProjectReply {
  Project { kind, site, ordered } = project
  ProjectReply { kind, site, ordered, opens: project.opens(), last_year: project.last_year() }
}

fn show_town(caller: SignedIn<Text>, request: Request, id: Str, member: Str) -> TownReply {
  database.read(request, state => {
    town = access.seat(state, caller.id, id).town_of(state, member)
    ordered_in_game = town.buildings.projects.filter(project => project.ordered >= 1)
    TownReply {
      year: town.year(),
      schools: town.areas.sites().map(site => school_reply(town, site)),
      projects: ordered_in_game.map(project_reply),
    }
  })
}
