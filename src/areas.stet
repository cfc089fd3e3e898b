// Attendance areas. A school is known by the block that it stands on.
import server/store
import ./grid { Block, block_count, blocks, by_block, touch }

// The fields are private, so every map in the program has been through `Areas.of`.
pub type Areas {
  schools: [Block; block_count],  // The school that each block attends.
  steps: [Int; block_count],      // How far each block is from its school, within its area.
}
  // Every block holds its own school, or touches a block of its area that's nearer to the school.
  claim every index in 0..block_count { leads_to_school(@schools, @steps, index) }

pub Areas is store.Row

pub type RedrawError = cut_off(List<Block>) | no_school(Block) | holds_school(Block)

fn leads_to_school(
  schools: [Block; block_count],
  steps: [Int; block_count],
  index: grid.BlockIndex,
) -> Bool {
  schools[index].index == index or Block { index }.neighbors().any(next => {
    schools[next.index] == schools[index] and 0 <= steps[next.index] < steps[index]
  })
}

const unreached = -1

spec fn is_sound(schools: [Block; block_count], steps: [Int; block_count]) -> Bool {
  every index in 0..block_count {
    steps[index] == unreached or leads_to_school(schools, steps, index)
  }
}

// Searches outward from every school at once, without crossing a boundary.
fn steps_from_schools(schools: [Block; block_count]) -> [Int; block_count] {
  claim is_sound(schools, result)
  claim every index in 0..block_count {
    if schools[index].index == index { result[index] == 0 }
  }

  var steps = [unreached; block_count], queue = List<Block>(), done = 0
  for block in blocks {
    if schools[block.index] == block {
      steps[block.index] = 0
      queue.push(block)
    }
  }

  while queue.get(done) is some(block) {
    invariant is_sound(schools, steps) and every queued in queue { steps[queued.index] >= 0 }

    for next in block.neighbors() {
      invariant steps[block.index] >= 0

      if steps[next.index] == unreached and schools[next.index] == schools[block.index] {
        steps[next.index] = steps[block.index] + 1
        queue.push(next)
        prove next.neighbors().has(block)
      }
    }

    done += 1
  }

  steps
}

fn Areas.of(schools: [Block; block_count]) -> Areas {
  claim if succeeds { result.schools == schools }

  steps = steps_from_schools(schools)
  cut_off = blocks.filter(block => steps[block.index] == unreached)
  if not cut_off.is_empty() { fail RedrawError.cut_off(cut_off) }
  Areas { schools, steps }
}

// Sends each block to the nearest of these schools, or to the earlier one if two are as near.
pub fn Areas.nearest(sites: [Block]) -> Areas {
  require not sites.is_empty()

  schools = by_block(block => {
    sites.min_by(site => site.meters_to(block)) else panic("there's a site")
  })

  Areas.of(schools) catch _ {
    panic("a shortest walk to the nearest school stays in its area")
  }
}

pub fn Areas.school_for(self, block: Block) -> Block { @schools[block.index] }

pub fn Areas.has_school(self, site: Block) -> Bool { @school_for(site) == site }

// Where the schools stand, in the map's order.
pub fn Areas.sites(self) -> List<Block> { blocks.filter(block => @has_school(block)) }

pub fn Areas.blocks_of(self, school: Block) -> List<Block> {
  blocks.filter(block => @school_for(block) == school)
}

// Gives each of these blocks to a school. Only the finished map has to be connected.
pub fn Areas.redrawn(self, changes: Map<Block, Block>) -> Areas {
  claim if succeeds {
    every block: Block {
      result.school_for(block) == (changes.get(block) else @school_for(block))
        and result.has_school(block) == @has_school(block)
    }
  }

  for block, school in changes {
    if not @has_school(school) { fail RedrawError.no_school(school) }
    if @has_school(block) and school != block { fail RedrawError.holds_school(block) }
  }

  Areas.of(by_block(block => changes.get(block) else @school_for(block)))
}

// A new school takes its own block, and any that this cuts off from their old school.
pub fn Areas.with_school(self, site: Block) -> Areas {
  claim every block: Block {
    if @has_school(block) { result.has_school(block) }
  }

  var schools = @schools
  schools[site.index] = site
  for index, steps in steps_from_schools(schools) {
    if steps == unreached { schools[index] = site }
  }

  Areas.of(schools) catch _ { panic("whatever a site cuts off is connected to that site") }
}

// What it means for an area to be one piece with its school in it: a walk leads from the block to
// the school's own, from one block to the next, and never leaves the area.
spec fn Areas.is_walk_to_school(self, from: Block, walk: [Block]) -> Bool {
  walk.size > 0
    and walk[0] == @school_for(from)
    and walk[walk.size - 1] == from
    and (every block in walk { @school_for(block) == @school_for(from) })
    and (every i in 1..walk.size { touch(walk[i], walk[i - 1]) })
}

spec fn Areas.walk_to_school(self, from: Block) -> [Block] {
  claim @is_walk_to_school(from, result)
  decreases max(@steps[from.index], 0)

  if @has_school(from) { return [from] }
  nearer = from.neighbors().first_where(next => {
    @school_for(next) == @school_for(from) and 0 <= @steps[next.index] < @steps[from.index]
  }) else return []

  @walk_to_school(nearer) + [from]
}

pub proof fn every_area_is_one_piece_with_its_school(areas: Areas, block: Block) {
  claim areas.is_walk_to_school(block, areas.walk_to_school(block))
}

pub proof fn every_block_attends_a_school(areas: Areas) {
  claim every block: Block { areas.has_school(areas.school_for(block)) }

  prove every block: Block { areas.has_school(areas.school_for(block)) } by {
    every_area_is_one_piece_with_its_school(areas, block)
  }
}
