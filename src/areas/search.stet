// The search that finds which blocks are joined to their school, and what's proved of it.
part of areas

const unreached = -1

spec fn is_sound(schools: [Block; block_count], steps: [Int; block_count]) -> Bool {
  every index in 0..block_count {
    steps[index] == unreached or leads_to_school(schools, steps, index)
  }
}

// The search has gone on from this block to each of its neighbors in the same area.
spec fn has_spread(schools: [Block; block_count], steps: [Int; block_count], from: Block) -> Bool {
  every next: Block {
    if touch(from, next) and schools[next.index] == schools[from.index] { steps[next.index] >= 0 }
  }
}

// The search has reached every school, and has stopped only at boundaries.
spec fn is_complete(schools: [Block; block_count], steps: [Int; block_count]) -> Bool {
  every block: Block {
    steps[block.index] >= unreached
      and (if schools[block.index] == block { steps[block.index] == 0 })
      and (if steps[block.index] >= 0 { has_spread(schools, steps, block) })
  }
}

// Each block that has been reached is in the queue once, and the first `done` of them have spread.
spec fn is_under_way(
  schools: [Block; block_count],
  steps: [Int; block_count],
  queue: [Block],
  done: Int,
) -> Bool {
  0 <= done <= queue.size
    and queue.size + steps.count(each => each == unreached) == block_count
    and (every i in 0..block_count {
      if schools[i].index == i { steps[i] == 0 }
    })
    and (every each: Block { steps[each.index] >= unreached })
    and (every each: Block {
      if steps[each.index] >= 0 { queue.has(each) }
    })
    and (every i in 0..done { has_spread(schools, steps, queue[i]) })
}

// Searches outward from every school at once, without crossing a boundary.
fn steps_from_schools(schools: [Block; block_count]) -> [Int; block_count] {
  claim is_sound(schools, result)
  claim is_complete(schools, result)
  claim never panics
  claim terminates

  var steps = [unreached; block_count], queue = List<Block>(), done = 0
  for at, block in blocks {
    invariant queue.size + steps.count(each => each == unreached) == block_count
    invariant every i in at..block_count { steps[i] == unreached }
    invariant every i in 0..at {
      if schools[i].index == i { steps[i] == 0 }
    }

    if schools[block.index] == block {
      steps[block.index] = 0
      queue.push(block)
    }
  }

  while queue.get(done) is some(block) {
    invariant is_sound(schools, steps) and every queued in queue { steps[queued.index] >= 0 }
    invariant is_under_way(schools, steps, queue, done)
    invariant every each: Block { steps[each.index] <= done }
    decreases block_count - done

    neighbors = block.neighbors()
    for at, next in neighbors {
      invariant is_under_way(schools, steps, queue, done)
      invariant done < queue.size and queue[done] == block and 0 <= steps[block.index] <= done
      invariant every each: Block { steps[each.index] <= done + 1 }
      invariant every seen in neighbors[..at] {
        if schools[seen.index] == schools[block.index] { steps[seen.index] >= 0 }
      }

      if steps[next.index] == unreached and schools[next.index] == schools[block.index] {
        steps[next.index] = steps[block.index] + 1
        queue.push(next)
        prove next.neighbors().has(block)
      }
    }

    done += 1
  }

  steps
}

// A complete search reaches every block that has a way to its school. `way` shows those ways, in a
// map that may differ from the searched one at the blocks that have none.
proof fn search_follows_every_way(
  drawn: [Block; block_count],
  way: [Int; block_count],
  searched: [Block; block_count],
  found: [Int; block_count],
  block: Block,
) {
  require is_sound(drawn, way), is_complete(searched, found)
  require leads_to_school(drawn, way, block.index), searched[block.index] == drawn[block.index]
  require every each: Block {
    if way[each.index] != unreached { searched[each.index] == drawn[each.index] }
  }

  claim found[block.index] >= 0
  decreases max(way[block.index], 0)

  if drawn[block.index] == block { return }
  nearer = block.neighbors().first_where(next => {
    drawn[next.index] == drawn[block.index] and 0 <= way[next.index] < way[block.index]
  }) else return

  search_follows_every_way(drawn, way, searched, found, nearer)
  prove touch(nearer, block)
}
