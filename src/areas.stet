// Attendance areas. A school is known by the block that it stands on.
import server/store
import ./grid { Block, block_count, blocks, blocks_apart, by_block, touch }

part areas/search, areas/new_school

// The fields are private, so every map in the program was made in this module.
pub type Areas {
  schools: [Block; block_count],  // The school that each block attends.
  steps: [Int; block_count],      // How far each block is from its school, within its area.
}
  // Every block holds its own school, or touches a block of its area that's nearer to the school.
  claim every index in 0..block_count { leads_to_school(@schools, @steps, index) }

pub Areas is store.Row

pub type RedrawError = cut_off(List<Block>) | no_school(Block) | holds_school(Block)

fn leads_to_school(
  schools: [Block; block_count],
  steps: [Int; block_count],
  index: grid.BlockIndex,
) -> Bool {
  schools[index].index == index or Block { index }.neighbors().any(next => {
    schools[next.index] == schools[index] and 0 <= steps[next.index] < steps[index]
  })
}

// From every block, `way` counts down to its school.
spec fn is_connected_by(schools: [Block; block_count], way: [Int; block_count]) -> Bool {
  every index in 0..block_count { leads_to_school(schools, way, index) }
}

fn Areas.of(schools: [Block; block_count]) -> Areas {
  claim if succeeds { result.schools == schools }
  claim every way: [Int; block_count] {
    if is_connected_by(schools, way) { succeeds }
  }

  steps = steps_from_schools(schools)
  prove every way: [Int; block_count], block: Block {
    if is_connected_by(schools, way) { steps[block.index] >= 0 }
  } by {
    search_follows_every_way(schools, way, schools, steps, block)
  }

  cut_off = blocks.filter(block => steps[block.index] == unreached)
  if not cut_off.is_empty() { fail RedrawError.cut_off(cut_off) }
  Areas { schools, steps }
}

// Sends each block to the nearest of these schools, or to the earlier one if two are as near.
pub fn Areas.nearest(sites: [Block]) -> Areas {
  require not sites.is_empty()

  schools = by_block(block => {
    sites.min_by(site => site.meters_to(block)) else panic("there's a site")
  })

  Areas.of(schools) catch _ {
    panic("a shortest walk to the nearest school stays in its area")
  }
}

pub fn Areas.school_for(self, block: Block) -> Block { @schools[block.index] }

pub fn Areas.has_school(self, site: Block) -> Bool { @school_for(site) == site }

// Where the schools stand, in the map's order.
pub fn Areas.sites(self) -> List<Block> {
  claim every block: Block { result.has(block) == @has_school(block) }

  blocks.filter(block => @has_school(block))
}

pub fn Areas.blocks_of(self, school: Block) -> List<Block> {
  blocks.filter(block => @school_for(block) == school)
}

// Gives each of these blocks to a school. Only the finished map has to be connected.
pub fn Areas.redrawn(self, changes: Map<Block, Block>) -> Areas {
  claim if succeeds {
    every block: Block {
      result.school_for(block) == (changes.get(block) else @school_for(block))
        and result.has_school(block) == @has_school(block)
    }
  }

  claim if changes.is_empty() { succeeds }

  for block, school in changes {
    if not @has_school(school) { fail RedrawError.no_school(school) }
    if @has_school(block) and school != block { fail RedrawError.holds_school(block) }
  }

  schools = by_block(block => changes.get(block) else @school_for(block))
  prove if changes.is_empty() { is_connected_by(schools, @steps) }
  Areas.of(schools)
}

// What it means for an area to be one piece with its school in it: a walk leads from the block to
// the school's own, from one block to the next, and never leaves the area.
spec fn Areas.is_walk_to_school(self, from: Block, walk: [Block]) -> Bool {
  walk.size > 0
    and walk[0] == @school_for(from)
    and walk[walk.size - 1] == from
    and (every block in walk { @school_for(block) == @school_for(from) })
    and (every i in 1..walk.size { touch(walk[i], walk[i - 1]) })
}

spec fn Areas.walk_to_school(self, from: Block) -> [Block] {
  claim @is_walk_to_school(from, result)
  decreases max(@steps[from.index], 0)

  if @has_school(from) { return [from] }
  nearer = from.neighbors().first_where(next => {
    @school_for(next) == @school_for(from) and 0 <= @steps[next.index] < @steps[from.index]
  }) else return []

  @walk_to_school(nearer) + [from]
}

pub proof fn every_area_is_one_piece_with_its_school(areas: Areas, block: Block) {
  claim areas.is_walk_to_school(block, areas.walk_to_school(block))
}

pub proof fn every_block_attends_a_school(areas: Areas) {
  claim every block: Block { areas.has_school(areas.school_for(block)) }

  prove every block: Block { areas.has_school(areas.school_for(block)) } by {
    every_area_is_one_piece_with_its_school(areas, block)
  }
}
