// The area that a school gets as it opens.
part of areas

// Where a block would go as a school opens, if areas didn't have to stay in one piece.
spec fn Areas.asked_for(self, block: Block, site: Block, takes_nearest: Bool) -> Block {
  school = @school_for(block)
  is_nearer = blocks_apart(block, site) < blocks_apart(block, school)
  if block == site or (takes_nearest and is_nearer) { site } else { school }
}

// A new school takes its own block, and if asked, those that are nearer to it than to their school.
// Every area has to stay in one piece, so it also takes any blocks that this cuts off from their
// old school, and leaves any that would be an island.
pub fn Areas.with_school(self, site: Block, takes_nearest: Bool = false) -> Areas {
  claim every block: Block {
    result.has_school(block) == (@has_school(block) or block == site)
  }

  // No block goes from one old school to another.
  claim every block: Block {
    result.school_for(block) == site or result.school_for(block) == @school_for(block)
  }

  // If the map that's asked for has every area in one piece, it's the result.
  claim every map: Areas {
    if every block: Block {
      map.school_for(block) == @asked_for(block, site, takes_nearest)
    } {
      every block: Block { result.school_for(block) == map.school_for(block) }
    }
  }

  // On any map, a block goes as asked unless it would then touch no other block of its area.
  claim every block: Block, next: Block {
    school = @asked_for(block, site, takes_nearest)
    if not @has_school(site) and touch(block, next) and result.school_for(next) == school {
      result.school_for(block) == school
    }
  }

  claim never panics

  asked = by_block(block => {
    school = @school_for(block)
    is_taken = block == site or (takes_nearest and block.meters_to(site) < block.meters_to(school))
    if is_taken { site } else { school }
  })

  // The cut-off blocks are taken first, since they may join an island to the new school.
  asked_steps = steps_from_schools(asked)
  widened =
    by_block(block => if asked_steps[block.index] == unreached { site } else { asked[block.index] })
  widened_steps = steps_from_schools(widened)
  schools = by_block(block => if widened_steps[block.index] == unreached {
    @school_for(block)
  } else {
    widened[block.index]
  })

  // With no island, the map is the one that was just searched.
  steps = if widened_steps.has(unreached) { steps_from_schools(schools) } else { widened_steps }

  prove every block: Block { asked[block.index] == @asked_for(block, site, takes_nearest) }
  prove every block: Block {
    if asked_steps[block.index] >= 0 { widened_steps[block.index] >= 0 }
  } by {
    search_follows_every_way(asked, asked_steps, widened, widened_steps, block)
  }

  prove every block: Block { steps[block.index] >= 0 } by {
    if widened_steps.has(unreached) {
      an_island_can_stay(self, site, widened, widened_steps, schools, steps, block)
    }
  }

  prove every map: Areas, block: Block {
    if every each: Block { map.school_for(each) == asked[each.index] } {
      asked_steps[block.index] >= 0
    }
  } by {
    search_follows_every_way(map.schools, map.steps, asked, asked_steps, block)
  }

  proof every_block_attends_a_school(self)
  Areas { schools, steps }
}

// If a block is on an island of the new area, its old walk to school crosses only that island, and
// then blocks that are still joined to their school. So it's joined again once the island is left.
proof fn an_island_can_stay(
  before: Areas,
  site: Block,
  widened: [Block; block_count],
  widened_steps: [Int; block_count],
  schools: [Block; block_count],
  steps: [Int; block_count],
  block: Block,
) {
  require is_sound(widened, widened_steps), is_complete(widened, widened_steps)
  require is_complete(schools, steps)
  require every each: Block {
    if widened_steps[each.index] == unreached {
      widened[each.index] == site and schools[each.index] == before.school_for(each)
    } else {
      schools[each.index] == widened[each.index]
        and (widened[each.index] == site or widened[each.index] == before.school_for(each))
    }
  }

  claim steps[block.index] >= 0
  decreases max(before.steps[block.index], 0)

  if widened_steps[block.index] != unreached {
    search_follows_every_way(widened, widened_steps, schools, steps, block)
    return
  }

  nearer = block.neighbors().first_where(next => {
    before.school_for(next) == before.school_for(block)
      and 0 <= before.steps[next.index] < before.steps[block.index]
  }) else return

  an_island_can_stay(before, site, widened, widened_steps, schools, steps, nearer)
}
