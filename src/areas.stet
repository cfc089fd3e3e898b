// Attendance areas. A school is known by the block that it stands on.
import server/store
import ./grid { Block, block_count, blocks, blocks_apart, by_block, touch }

// The fields are private, so every map in the program was made in this module.
pub type Areas {
  schools: [Block; block_count],  // The school that each block attends.
  steps: [Int; block_count],      // How far each block is from its school, within its area.
}
  // Every block holds its own school, or touches a block of its area that's nearer to the school.
  claim every index in 0..block_count { leads_to_school(@schools, @steps, index) }

pub Areas is store.Row

pub type RedrawError = cut_off(List<Block>) | no_school(Block) | holds_school(Block)

fn leads_to_school(
  schools: [Block; block_count],
  steps: [Int; block_count],
  index: grid.BlockIndex,
) -> Bool {
  schools[index].index == index or Block { index }.neighbors().any(next => {
    schools[next.index] == schools[index] and 0 <= steps[next.index] < steps[index]
  })
}

const unreached = -1

spec fn is_sound(schools: [Block; block_count], steps: [Int; block_count]) -> Bool {
  every index in 0..block_count {
    steps[index] == unreached or leads_to_school(schools, steps, index)
  }
}

// The search has gone on from this block to each of its neighbors in the same area.
spec fn has_spread(schools: [Block; block_count], steps: [Int; block_count], from: Block) -> Bool {
  every next: Block {
    if touch(from, next) and schools[next.index] == schools[from.index] { steps[next.index] >= 0 }
  }
}

// The search has reached every school, and has stopped only at boundaries.
spec fn is_complete(schools: [Block; block_count], steps: [Int; block_count]) -> Bool {
  every block: Block {
    steps[block.index] >= unreached
      and (if schools[block.index] == block { steps[block.index] == 0 })
      and (if steps[block.index] >= 0 { has_spread(schools, steps, block) })
  }
}

// Each block that has been reached is in the queue once, and the first `done` of them have spread.
spec fn is_under_way(
  schools: [Block; block_count],
  steps: [Int; block_count],
  queue: [Block],
  done: Int,
) -> Bool {
  0 <= done <= queue.size
    and queue.size + steps.count(each => each == unreached) == block_count
    and (every i in 0..block_count {
      if schools[i].index == i { steps[i] == 0 }
    })
    and (every each: Block { steps[each.index] >= unreached })
    and (every each: Block {
      if steps[each.index] >= 0 { queue.has(each) }
    })
    and (every i in 0..done { has_spread(schools, steps, queue[i]) })
}

// Searches outward from every school at once, without crossing a boundary.
fn steps_from_schools(schools: [Block; block_count]) -> [Int; block_count] {
  claim is_sound(schools, result)
  claim is_complete(schools, result)
  claim never panics
  claim terminates

  var steps = [unreached; block_count], queue = List<Block>(), done = 0
  for at, block in blocks {
    invariant queue.size + steps.count(each => each == unreached) == block_count
    invariant every i in at..block_count { steps[i] == unreached }
    invariant every i in 0..at {
      if schools[i].index == i { steps[i] == 0 }
    }

    if schools[block.index] == block {
      steps[block.index] = 0
      queue.push(block)
    }
  }

  while queue.get(done) is some(block) {
    invariant is_sound(schools, steps) and every queued in queue { steps[queued.index] >= 0 }
    invariant is_under_way(schools, steps, queue, done)
    invariant every each: Block { steps[each.index] <= done }
    decreases block_count - done

    neighbors = block.neighbors()
    for at, next in neighbors {
      invariant is_under_way(schools, steps, queue, done)
      invariant done < queue.size and queue[done] == block and 0 <= steps[block.index] <= done
      invariant every each: Block { steps[each.index] <= done + 1 }
      invariant every seen in neighbors[..at] {
        if schools[seen.index] == schools[block.index] { steps[seen.index] >= 0 }
      }

      if steps[next.index] == unreached and schools[next.index] == schools[block.index] {
        steps[next.index] = steps[block.index] + 1
        queue.push(next)
        prove next.neighbors().has(block)
      }
    }

    done += 1
  }

  steps
}

// From every block, `way` counts down to its school.
spec fn is_connected_by(schools: [Block; block_count], way: [Int; block_count]) -> Bool {
  every index in 0..block_count { leads_to_school(schools, way, index) }
}

fn Areas.of(schools: [Block; block_count]) -> Areas {
  claim if succeeds { result.schools == schools }
  claim every way: [Int; block_count] {
    if is_connected_by(schools, way) { succeeds }
  }

  steps = steps_from_schools(schools)
  prove every way: [Int; block_count], block: Block {
    if is_connected_by(schools, way) { steps[block.index] >= 0 }
  } by {
    search_follows_every_way(schools, way, schools, steps, block)
  }

  cut_off = blocks.filter(block => steps[block.index] == unreached)
  if not cut_off.is_empty() { fail RedrawError.cut_off(cut_off) }
  Areas { schools, steps }
}

// Sends each block to the nearest of these schools, or to the earlier one if two are as near.
pub fn Areas.nearest(sites: [Block]) -> Areas {
  require not sites.is_empty()

  schools = by_block(block => {
    sites.min_by(site => site.meters_to(block)) else panic("there's a site")
  })

  Areas.of(schools) catch _ {
    panic("a shortest walk to the nearest school stays in its area")
  }
}

pub fn Areas.school_for(self, block: Block) -> Block { @schools[block.index] }

pub fn Areas.has_school(self, site: Block) -> Bool { @school_for(site) == site }

// Where the schools stand, in the map's order.
pub fn Areas.sites(self) -> List<Block> {
  claim every block: Block { result.has(block) == @has_school(block) }

  blocks.filter(block => @has_school(block))
}

pub fn Areas.blocks_of(self, school: Block) -> List<Block> {
  blocks.filter(block => @school_for(block) == school)
}

// Gives each of these blocks to a school. Only the finished map has to be connected.
pub fn Areas.redrawn(self, changes: Map<Block, Block>) -> Areas {
  claim if succeeds {
    every block: Block {
      result.school_for(block) == (changes.get(block) else @school_for(block))
        and result.has_school(block) == @has_school(block)
    }
  }

  claim if changes.is_empty() { succeeds }

  for block, school in changes {
    if not @has_school(school) { fail RedrawError.no_school(school) }
    if @has_school(block) and school != block { fail RedrawError.holds_school(block) }
  }

  schools = by_block(block => changes.get(block) else @school_for(block))
  prove if changes.is_empty() { is_connected_by(schools, @steps) }
  Areas.of(schools)
}

// Where a block would go as a school opens, if areas didn't have to stay in one piece.
spec fn Areas.asked_for(self, block: Block, site: Block, takes_nearest: Bool) -> Block {
  school = @school_for(block)
  is_nearer = blocks_apart(block, site) < blocks_apart(block, school)
  if block == site or (takes_nearest and is_nearer) { site } else { school }
}

// A new school takes its own block, and if asked, those that are nearer to it than to their school.
// Every area has to stay in one piece, so it also takes any blocks that this cuts off from their
// old school, and leaves any that would be an island.
pub fn Areas.with_school(self, site: Block, takes_nearest: Bool = false) -> Areas {
  claim every block: Block {
    result.has_school(block) == (@has_school(block) or block == site)
  }

  // No block goes from one old school to another.
  claim every block: Block {
    result.school_for(block) == site or result.school_for(block) == @school_for(block)
  }

  // If the map that's asked for has every area in one piece, it's the result.
  claim every map: Areas {
    if every block: Block {
      map.school_for(block) == @asked_for(block, site, takes_nearest)
    } {
      every block: Block { result.school_for(block) == map.school_for(block) }
    }
  }

  // On any map, a block goes as asked unless it would then touch no other block of its area.
  claim every block: Block, next: Block {
    school = @asked_for(block, site, takes_nearest)
    if not @has_school(site) and touch(block, next) and result.school_for(next) == school {
      result.school_for(block) == school
    }
  }

  claim never panics

  asked = by_block(block => {
    school = @school_for(block)
    is_taken = block == site or (takes_nearest and block.meters_to(site) < block.meters_to(school))
    if is_taken { site } else { school }
  })

  // The cut-off blocks are taken first, since they may join an island to the new school.
  asked_steps = steps_from_schools(asked)
  widened =
    by_block(block => if asked_steps[block.index] == unreached { site } else { asked[block.index] })
  widened_steps = steps_from_schools(widened)
  schools = by_block(block => if widened_steps[block.index] == unreached {
    @school_for(block)
  } else {
    widened[block.index]
  })

  // With no island, the map is the one that was just searched.
  steps = if widened_steps.has(unreached) { steps_from_schools(schools) } else { widened_steps }

  prove every block: Block { asked[block.index] == @asked_for(block, site, takes_nearest) }
  prove every block: Block {
    if asked_steps[block.index] >= 0 { widened_steps[block.index] >= 0 }
  } by {
    search_follows_every_way(asked, asked_steps, widened, widened_steps, block)
  }

  prove every block: Block { steps[block.index] >= 0 } by {
    if widened_steps.has(unreached) {
      an_island_can_stay(self, site, widened, widened_steps, schools, steps, block)
    }
  }

  prove every map: Areas, block: Block {
    if every each: Block { map.school_for(each) == asked[each.index] } {
      asked_steps[block.index] >= 0
    }
  } by {
    search_follows_every_way(map.schools, map.steps, asked, asked_steps, block)
  }

  proof every_block_attends_a_school(self)
  Areas { schools, steps }
}

// What it means for an area to be one piece with its school in it: a walk leads from the block to
// the school's own, from one block to the next, and never leaves the area.
spec fn Areas.is_walk_to_school(self, from: Block, walk: [Block]) -> Bool {
  walk.size > 0
    and walk[0] == @school_for(from)
    and walk[walk.size - 1] == from
    and (every block in walk { @school_for(block) == @school_for(from) })
    and (every i in 1..walk.size { touch(walk[i], walk[i - 1]) })
}

spec fn Areas.walk_to_school(self, from: Block) -> [Block] {
  claim @is_walk_to_school(from, result)
  decreases max(@steps[from.index], 0)

  if @has_school(from) { return [from] }
  nearer = from.neighbors().first_where(next => {
    @school_for(next) == @school_for(from) and 0 <= @steps[next.index] < @steps[from.index]
  }) else return []

  @walk_to_school(nearer) + [from]
}

pub proof fn every_area_is_one_piece_with_its_school(areas: Areas, block: Block) {
  claim areas.is_walk_to_school(block, areas.walk_to_school(block))
}

pub proof fn every_block_attends_a_school(areas: Areas) {
  claim every block: Block { areas.has_school(areas.school_for(block)) }

  prove every block: Block { areas.has_school(areas.school_for(block)) } by {
    every_area_is_one_piece_with_its_school(areas, block)
  }
}

// A complete search reaches every block that has a way to its school. `way` shows those ways, in a
// map that may differ from the searched one at the blocks that have none.
proof fn search_follows_every_way(
  drawn: [Block; block_count],
  way: [Int; block_count],
  searched: [Block; block_count],
  found: [Int; block_count],
  block: Block,
) {
  require is_sound(drawn, way), is_complete(searched, found)
  require leads_to_school(drawn, way, block.index), searched[block.index] == drawn[block.index]
  require every each: Block {
    if way[each.index] != unreached { searched[each.index] == drawn[each.index] }
  }

  claim found[block.index] >= 0
  decreases max(way[block.index], 0)

  if drawn[block.index] == block { return }
  nearer = block.neighbors().first_where(next => {
    drawn[next.index] == drawn[block.index] and 0 <= way[next.index] < way[block.index]
  }) else return

  search_follows_every_way(drawn, way, searched, found, nearer)
  prove touch(nearer, block)
}

// If a block is on an island of the new area, its old walk to school crosses only that island, and
// then blocks that are still joined to their school. So it's joined again once the island is left.
proof fn an_island_can_stay(
  before: Areas,
  site: Block,
  widened: [Block; block_count],
  widened_steps: [Int; block_count],
  schools: [Block; block_count],
  steps: [Int; block_count],
  block: Block,
) {
  require is_sound(widened, widened_steps), is_complete(widened, widened_steps)
  require is_complete(schools, steps)
  require every each: Block {
    if widened_steps[each.index] == unreached {
      widened[each.index] == site and schools[each.index] == before.school_for(each)
    } else {
      schools[each.index] == widened[each.index]
        and (widened[each.index] == site or widened[each.index] == before.school_for(each))
    }
  }

  claim steps[block.index] >= 0
  decreases max(before.steps[block.index], 0)

  if widened_steps[block.index] != unreached {
    search_follows_every_way(widened, widened_steps, schools, steps, block)
    return
  }

  nearer = block.neighbors().first_where(next => {
    before.school_for(next) == before.school_for(block)
      and 0 <= before.steps[next.index] < before.steps[block.index]
  }) else return

  an_island_can_stay(before, site, widened, widened_steps, schools, steps, nearer)
}
