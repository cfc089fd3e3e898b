import ./grid { block }

const west = block("C4")
const east = block("H4")
const border = block("F4")  // It begins in the eastern area.

// One child of each age from 4 to 10, all on the border.
fn children() -> Set<Child> {
  Set.of(List.filled_by(7, id => Child { id, home: border, born: -4 - id }))
}

fn first_areas() -> Areas { Areas.nearest([west, east]) }
fn redrawn_areas() -> Areas { first_areas().redrawn(Map.of_pairs([(border, west)])) }
fn first_roll() -> Roll { Roll(children(), first_areas()) }

test "children of five to ten are in school" {
  expect first_roll().grades_at(east) == [1, 1, 1, 1, 1, 1] and first_roll().count_at(west) == 0
}

test "after a redraw, only new pupils go to the other school" {
  var roll = first_roll().next_year(children(), redrawn_areas(), Set())
  expect roll.grades_at(west) == [1, 0, 0, 0, 0, 0] and roll.grades_at(east) == [0, 1, 1, 1, 1, 1]

  for _ in 0..4 { roll = roll.next_year(children(), redrawn_areas(), Set()) }
  expect roll.grades_at(west) == [0, 0, 0, 0, 1, 0] and roll.grades_at(east) == [0, 0, 0, 0, 0, 1]
  expect roll.moved == 0
}

test "a child who arrives in a later grade goes to the area's school" {
  var with_arrival = children()
  with_arrival.add(Child { id: 7, home: border, born: -7 })
  roll = first_roll().next_year(with_arrival, redrawn_areas(), Set())
  expect roll.grades_at(west) == [1, 0, 0, 1, 0, 0] and roll.moved == 0
}

test "a transfer counts those who change schools, and not beginners or leavers" {
  roll = first_roll().next_year(children(), redrawn_areas(), Set.of([border]))
  expect roll.count_at(west) == 6 and roll.count_at(east) == 0 and roll.moved == 5
}

test "a transfer moves nobody who is already at the area's school" {
  expect first_roll().next_year(children(), first_areas(), Set.of([border])).moved == 0
}
