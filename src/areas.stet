// Attendance areas. A school is known by the block that it stands on.
import server/store
import ./grid { Block, block_count, blocks, by_block, touch }

// The fields are private, so every map in the program was made in this module.
pub type Areas {
  schools: [Block; block_count],  // The school that each block attends.
  steps: [Int; block_count],      // How far each block is from its school, within its area.
}
  // Every block holds its own school, or touches a block of its area that's nearer to the school.
  claim every index in 0..block_count { leads_to_school(@schools, @steps, index) }

pub Areas is store.Row

pub type RedrawError = cut_off(List<Block>) | no_school(Block) | holds_school(Block)

fn leads_to_school(
  schools: [Block; block_count],
  steps: [Int; block_count],
  index: grid.BlockIndex,
) -> Bool {
  schools[index].index == index or Block { index }.neighbors().any(next => {
    schools[next.index] == schools[index] and 0 <= steps[next.index] < steps[index]
  })
}

const unreached = -1

spec fn is_sound(schools: [Block; block_count], steps: [Int; block_count]) -> Bool {
  every index in 0..block_count {
    steps[index] == unreached or leads_to_school(schools, steps, index)
  }
}

// The search has gone on from this block to each of its neighbors in the same area.
spec fn has_spread(schools: [Block; block_count], steps: [Int; block_count], from: Block) -> Bool {
  every next: Block {
    if touch(from, next) and schools[next.index] == schools[from.index] { steps[next.index] >= 0 }
  }
}

// The search has reached every school, and has stopped only at boundaries.
spec fn is_complete(schools: [Block; block_count], steps: [Int; block_count]) -> Bool {
  every block: Block {
    steps[block.index] >= unreached
      and (if schools[block.index] == block { steps[block.index] == 0 })
      and (if steps[block.index] >= 0 { has_spread(schools, steps, block) })
  }
}

// Each block that has been reached is in the queue once, and the first `done` of them have spread.
spec fn is_under_way(
  schools: [Block; block_count],
  steps: [Int; block_count],
  queue: [Block],
  done: Int,
) -> Bool {
  0 <= done <= queue.size
    and queue.size + steps.count(each => each == unreached) == block_count
    and (every i in 0..block_count {
      if schools[i].index == i { steps[i] == 0 }
    })
    and (every each: Block { steps[each.index] >= unreached })
    and (every each: Block {
      if steps[each.index] >= 0 { queue.has(each) }
    })
    and (every i in 0..done { has_spread(schools, steps, queue[i]) })
}

// Searches outward from every school at once, without crossing a boundary.
fn steps_from_schools(schools: [Block; block_count]) -> [Int; block_count] {
  claim is_sound(schools, result)
  claim is_complete(schools, result)
  claim never panics
  claim terminates

  var steps = [unreached; block_count], queue = List<Block>(), done = 0
  for at, block in blocks {
    invariant queue.size + steps.count(each => each == unreached) == block_count
    invariant every i in at..block_count { steps[i] == unreached }
    invariant every i in 0..at {
      if schools[i].index == i { steps[i] == 0 }
    }

    if schools[block.index] == block {
      steps[block.index] = 0
      queue.push(block)
    }
  }

  while queue.get(done) is some(block) {
    invariant is_sound(schools, steps) and every queued in queue { steps[queued.index] >= 0 }
    invariant is_under_way(schools, steps, queue, done)
    invariant every each: Block { steps[each.index] <= done }
    decreases block_count - done

    neighbors = block.neighbors()
    for at, next in neighbors {
      invariant is_under_way(schools, steps, queue, done)
      invariant done < queue.size and queue[done] == block and 0 <= steps[block.index] <= done
      invariant every each: Block { steps[each.index] <= done + 1 }
      invariant every seen in neighbors[..at] {
        if schools[seen.index] == schools[block.index] { steps[seen.index] >= 0 }
      }

      if steps[next.index] == unreached and schools[next.index] == schools[block.index] {
        steps[next.index] = steps[block.index] + 1
        queue.push(next)
        prove next.neighbors().has(block)
      }
    }

    done += 1
  }

  steps
}

// From every block, `way` counts down to its school.
spec fn is_connected_by(schools: [Block; block_count], way: [Int; block_count]) -> Bool {
  every index in 0..block_count { leads_to_school(schools, way, index) }
}

fn Areas.of(schools: [Block; block_count]) -> Areas {
  claim if succeeds { result.schools == schools }
  claim every way: [Int; block_count] {
    if is_connected_by(schools, way) { succeeds }
  }

  steps = steps_from_schools(schools)
  prove every way: [Int; block_count], block: Block {
    if is_connected_by(schools, way) { steps[block.index] >= 0 }
  } by {
    search_follows_every_way(schools, way, schools, steps, block)
  }

  cut_off = blocks.filter(block => steps[block.index] == unreached)
  if not cut_off.is_empty() { fail RedrawError.cut_off(cut_off) }
  Areas { schools, steps }
}

// Sends each block to the nearest of these schools, or to the earlier one if two are as near.
pub fn Areas.nearest(sites: [Block]) -> Areas {
  require not sites.is_empty()

  schools = by_block(block => {
    sites.min_by(site => site.meters_to(block)) else panic("there's a site")
  })

  Areas.of(schools) catch _ {
    panic("a shortest walk to the nearest school stays in its area")
  }
}

pub fn Areas.school_for(self, block: Block) -> Block { @schools[block.index] }

pub fn Areas.has_school(self, site: Block) -> Bool { @school_for(site) == site }

// Where the schools stand, in the map's order.
pub fn Areas.sites(self) -> List<Block> {
  claim every block: Block { result.has(block) == @has_school(block) }

  blocks.filter(block => @has_school(block))
}

pub fn Areas.blocks_of(self, school: Block) -> List<Block> {
  blocks.filter(block => @school_for(block) == school)
}

// Gives each of these blocks to a school. Only the finished map has to be connected.
pub fn Areas.redrawn(self, changes: Map<Block, Block>) -> Areas {
  claim if succeeds {
    every block: Block {
      result.school_for(block) == (changes.get(block) else @school_for(block))
        and result.has_school(block) == @has_school(block)
    }
  }

  claim if changes.is_empty() { succeeds }

  for block, school in changes {
    if not @has_school(school) { fail RedrawError.no_school(school) }
    if @has_school(block) and school != block { fail RedrawError.holds_school(block) }
  }

  schools = by_block(block => changes.get(block) else @school_for(block))
  prove if changes.is_empty() { is_connected_by(schools, @steps) }
  Areas.of(schools)
}

// A new school takes its own block, and any that this cuts off from their old school.
pub fn Areas.with_school(self, site: Block) -> Areas {
  claim every block: Block {
    result.has_school(block) == (@has_school(block) or block == site)
  }

  claim never panics

  var opened = @schools
  opened[site.index] = site
  steps = steps_from_schools(opened)
  schools =
    by_block(block => if steps[block.index] == unreached { site } else { opened[block.index] })
  found = steps_from_schools(schools)
  prove every block: Block { found[block.index] >= 0 } by {
    a_new_school_strands_nobody(self, site, opened, steps, schools, found, block)
  }

  Areas { schools, steps: found }
}

// What it means for an area to be one piece with its school in it: a walk leads from the block to
// the school's own, from one block to the next, and never leaves the area.
spec fn Areas.is_walk_to_school(self, from: Block, walk: [Block]) -> Bool {
  walk.size > 0
    and walk[0] == @school_for(from)
    and walk[walk.size - 1] == from
    and (every block in walk { @school_for(block) == @school_for(from) })
    and (every i in 1..walk.size { touch(walk[i], walk[i - 1]) })
}

spec fn Areas.walk_to_school(self, from: Block) -> [Block] {
  claim @is_walk_to_school(from, result)
  decreases max(@steps[from.index], 0)

  if @has_school(from) { return [from] }
  nearer = from.neighbors().first_where(next => {
    @school_for(next) == @school_for(from) and 0 <= @steps[next.index] < @steps[from.index]
  }) else return []

  @walk_to_school(nearer) + [from]
}

pub proof fn every_area_is_one_piece_with_its_school(areas: Areas, block: Block) {
  claim areas.is_walk_to_school(block, areas.walk_to_school(block))
}

pub proof fn every_block_attends_a_school(areas: Areas) {
  claim every block: Block { areas.has_school(areas.school_for(block)) }

  prove every block: Block { areas.has_school(areas.school_for(block)) } by {
    every_area_is_one_piece_with_its_school(areas, block)
  }
}

// A complete search reaches every block that has a way to its school. `way` shows those ways, in a
// map that may differ from the searched one at the blocks that have none.
proof fn search_follows_every_way(
  drawn: [Block; block_count],
  way: [Int; block_count],
  searched: [Block; block_count],
  found: [Int; block_count],
  block: Block,
) {
  require is_sound(drawn, way), is_complete(searched, found)
  require leads_to_school(drawn, way, block.index), searched[block.index] == drawn[block.index]
  require every each: Block {
    if way[each.index] != unreached { searched[each.index] == drawn[each.index] }
  }

  claim found[block.index] >= 0
  decreases max(way[block.index], 0)

  if drawn[block.index] == block { return }
  nearer = block.neighbors().first_where(next => {
    drawn[next.index] == drawn[block.index] and 0 <= way[next.index] < way[block.index]
  }) else return

  search_follows_every_way(drawn, way, searched, found, nearer)
  prove touch(nearer, block)
}

// A block that the site cuts off used to walk to school through the site, so it's joined to it.
proof fn a_new_school_strands_nobody(
  before: Areas,
  site: Block,
  opened: [Block; block_count],
  steps: [Int; block_count],
  schools: [Block; block_count],
  found: [Int; block_count],
  block: Block,
) {
  require is_sound(opened, steps), is_complete(opened, steps), is_complete(schools, found)
  require every each: Block {
    opened[each.index] == (if each == site { site } else { before.school_for(each) })
      and schools[each.index]
        == if steps[each.index] == unreached { site } else { opened[each.index] }
  }

  claim found[block.index] >= 0
  decreases max(before.steps[block.index], 0)

  if steps[block.index] != unreached {
    search_follows_every_way(opened, steps, schools, found, block)
    return
  }

  nearer = block.neighbors().first_where(next => {
    before.school_for(next) == before.school_for(block)
      and 0 <= before.steps[next.index] < before.steps[block.index]
  }) else return

  a_new_school_strands_nobody(before, site, opened, steps, schools, found, nearer)
}
