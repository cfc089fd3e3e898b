import ./areas { Areas }
import ./grid { block }
import ./population { Child }

const sites = [block("C4"), block("H4")]

// 410 pupils live two blocks from the western school, and 10 on the eastern one's own block.
const children = Set.of(List.filled_by(420, id => {
  Child { id, home: block(if id < 410 { "E4" } else { "H4" }), born: -6 }
}))

// Year 1, in which E4 is given to the eastern school.
fn after_redraw(transfers: Set<Block>) -> Outcome {
  areas = Areas.nearest(sites)
  redrawn = areas.redrawn(Map.of_pairs([(block("E4"), block("H4"))]))
  Outcome.of(Buildings(sites), Roll(children, areas).next_year(children, redrawn, transfers))
}

test "crowding and walks are those of the school that a child really attends" {
  expect after_redraw(Set())
    == Outcome { pupils: 420, crowding: 10, meters_walked: 410 * 400, cost: 600_000, moved: 0 }
  expect after_redraw(Set.of([block("E4")]))
    == Outcome { pupils: 420, crowding: 20, meters_walked: 410 * 600, cost: 600_000, moved: 410 }
}

test "over several years, the walk is averaged by pupil and the rest are added up" {
  years = [
    Outcome { pupils: 1, crowding: 1, meters_walked: 1000, cost: 10, moved: 100 },
    Outcome { pupils: 2, crowding: 2, meters_walked: 400, cost: 20, moved: 200 },
  ]

  expect Measures.over(years) == Measures { crowding: 3, walk: 467, cost: 30, moved: 300 }
}

test "each measure is ranked by itself, and ties share a rank" {
  all = [
    Measures { crowding: 0, walk: 500, cost: 9, moved: 5 },
    Measures { crowding: 0, walk: 400, cost: 8, moved: 7 },
    Measures { crowding: 6, walk: 450, cost: 7, moved: 0 },
  ]

  expect all.map(each => each.ranks_among(all)) == [
    Measures { crowding: 1, walk: 3, cost: 3, moved: 2 },
    Measures { crowding: 1, walk: 1, cost: 2, moved: 3 },
    Measures { crowding: 3, walk: 2, cost: 1, moved: 1 },
  ]
}
