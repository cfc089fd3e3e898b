// The area that a school gets as it opens.
part of areas

// Where a block would go as a school opens, if areas didn't have to stay in one piece.
spec fn Areas.asked_for(self, block: Block, site: Block, takes_nearest: Bool) -> Block {
  school = @school_for(block)
  is_nearer = blocks_apart(block, site) < blocks_apart(block, school)
  if block == site or (takes_nearest and is_nearer) { site } else { school }
}

// A new school takes its own block, and if asked, those that are nearer to it than to their school.
// Every area has to stay in one piece, so it also takes any blocks that this cuts off from their
// old school, and leaves any that would be an island.
pub fn Areas.with_school(self, site: Block, takes_nearest: Bool = false) -> Areas {
  claim every block: Block {
    result.has_school(block) == (@has_school(block) or block == site)
  }

  // No block goes from one old school to another.
  claim every block: Block {
    result.school_for(block) == site or result.school_for(block) == @school_for(block)
  }

  // If the map that's asked for has every area in one piece, it's the result.
  claim every map: Areas {
    if every block: Block {
      map.school_for(block) == @asked_for(block, site, takes_nearest)
    } {
      every block: Block { result.school_for(block) == map.school_for(block) }
    }
  }

  // On any map, a block goes as asked unless it would then touch no other block of its area.
  claim every block: Block, next: Block {
    school = @asked_for(block, site, takes_nearest)
    if not @has_school(site) and touch(block, next) and result.school_for(next) == school {
      result.school_for(block) == school
    }
  }

  claim never panics

  proof every_block_attends_a_school(self)
  asked = @ask_for_blocks(site, takes_nearest)
  widened = asked.take_cut_off_blocks()
  widened.leave_islands(before: self)
}

// A map with a new school at `site`. Unlike Areas, it may have an area that's in pieces.
type Draft { site: Block, schools: [Block; block_count], steps: [Int; block_count] }
  claim is_sound(@schools, @steps) and is_complete(@schools, @steps)

fn Draft.new(site: Block, schools: [Block; block_count]) -> Draft {
  Draft { site, schools, steps: steps_from_schools(schools) }
}

fn Draft.school_for(self, block: Block) -> Block { @schools[block.index] }

fn Draft.is_cut_off(self, block: Block) -> Bool { @steps[block.index] == unreached }

// Step 1. The school asks for its own block, and maybe for those that are nearer to it.
fn Areas.ask_for_blocks(self, site: Block, takes_nearest: Bool) -> Draft {
  claim result.site == site
  claim every block: Block {
    result.school_for(block) == @asked_for(block, site, takes_nearest)
  }

  // If that map has every area in one piece, no block is cut off.
  claim every map: Areas, block: Block {
    if every each: Block { map.school_for(each) == result.school_for(each) } {
      not result.is_cut_off(block)
    }
  } by {
    search_follows_every_way(map.schools, map.steps, result.schools, result.steps, block)
  }

  Draft(site, by_block(block => {
    school = @school_for(block)
    is_taken = block == site or (takes_nearest and block.meters_to(site) < block.meters_to(school))
    if is_taken { site } else { school }
  }))
}

// Step 2. It takes the blocks that are cut off from their school. This comes before step 3, since
// they may join an island to the new school.
fn Draft.take_cut_off_blocks(self) -> Draft {
  claim result.site == @site
  claim every block: Block {
    result.school_for(block) == if @is_cut_off(block) { @site } else { @school_for(block) }
  }

  // That cuts off no other block.
  claim every block: Block {
    if not @is_cut_off(block) { not result.is_cut_off(block) }
  } by {
    search_follows_every_way(@schools, @steps, result.schools, result.steps, block)
  }

  // This loop and the one in step 3 are faster than `by_block`, which shows in a large trial.
  var schools = @schools
  for index in 0..block_count {
    if @steps[index] == unreached { schools[index] = @site }
  }

  Draft(@site, schools)
}

// Step 3. Any block that's still cut off is on an island of the new area, and stays as it was.
fn Draft.leave_islands(self, before: Areas) -> Areas {
  proved require @only_adds_to_new_area(before)
  claim every block: Block {
    result.school_for(block)
      == if @is_cut_off(block) { before.school_for(block) } else { @school_for(block) }
  }

  if not @steps.has(unreached) { return Areas { schools: @schools, steps: @steps } }
  var schools = @schools
  for index in 0..block_count {
    if @steps[index] == unreached { schools[index] = before.schools[index] }
  }

  settled = Draft(@site, schools)
  prove every block: Block { not settled.is_cut_off(block) } by {
    an_island_can_stay(before, self, settled, block)
  }

  Areas { schools: settled.schools, steps: settled.steps }
}

// Each block is in the new school's area, or else is still joined to the school that it had.
spec fn Draft.only_adds_to_new_area(self, before: Areas) -> Bool {
  every block: Block {
    @school_for(block) == @site
      or (@school_for(block) == before.school_for(block) and not @is_cut_off(block))
  }
}

// If a block is on an island of the new area, its old walk to school crosses only that island, and
// then blocks that are still joined to their school. So it's joined again once the island is left.
proof fn an_island_can_stay(before: Areas, widened: Draft, settled: Draft, block: Block) {
  require widened.only_adds_to_new_area(before)
  require every each: Block {
    settled.school_for(each)
      == if widened.is_cut_off(each) { before.school_for(each) } else { widened.school_for(each) }
  }

  claim not settled.is_cut_off(block)
  decreases max(before.steps[block.index], 0)

  if not widened.is_cut_off(block) {
    search_follows_every_way(widened.schools, widened.steps, settled.schools, settled.steps, block)
    return
  }

  nearer = block.neighbors().first_where(next => {
    before.school_for(next) == before.school_for(block)
      and 0 <= before.steps[next.index] < before.steps[block.index]
  }) else return

  an_island_can_stay(before, widened, settled, nearer)
}
