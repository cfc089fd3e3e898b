import graph
import random
import ./grid { block }

fn two_schools() -> Areas { Areas.nearest([block("C4"), block("H4")]) }

fn to(school: Str, names: [Str]) -> Map<Block, Block> {
  Map.of(names, name => (block(name), block(school)))
}

test "a redraw changes just the blocks that it names" {
  areas = two_schools().redrawn(to("C4", ["G1", "F1"]))
  expect areas.blocks_of(block("C4")).size == 42
  expect areas.school_for(block("G1")) == block("C4")
}

test "an area can't have an island, even one that it meets at a corner" {
  expect two_schools().redrawn(to("C4", ["G1"])) fails :cut_off([_])
  expect two_schools().redrawn(to("C4", ["F1", "G2"])) fails :cut_off([_])
}

test "a redraw can't cut a neighbor's area in two" {
  wall = to("C4", ["F2", "G2", "H2", "I2", "J2"])
  expect two_schools().redrawn(wall) fails :cut_off([_, _, _, _, _])
}

test "a school keeps its own block, and a redraw can't invent a school" {
  expect two_schools().redrawn(to("C4", ["F4", "G4", "H4"])) fails :holds_school(_)
  expect two_schools().redrawn(to("A1", ["A1"])) fails :no_school(_)
}

test "a new school takes the blocks that it cuts off" {
  areas = two_schools().redrawn(to("C4", ["F1", "G1", "H1"])).with_school(block("G1"))
  expect areas.blocks_of(block("G1")) == [block("G1"), block("H1")]
}

// A plain version of the rule, by union-find and with its own idea of which blocks touch.
fn is_connected(schools: [Block]) -> Bool {
  var pieces = graph.UnionFind.new()
  for i in 0..80 {
    if i % 10 < 9 and schools[i] == schools[i + 1] { _ = pieces.union(i, i + 1) }
    if i < 70 and schools[i] == schools[i + 10] { _ = pieces.union(i, i + 10) }
  }

  blocks.all(each => pieces.find(each.index) == pieces.find(schools[each.index].index))
}

test "exactly the connected maps are accepted, and a school can open on any of them" (
  first: Block,
  others: List<Block>,
  seed: u32,
  new_site: Block,
) {
  var areas = Areas.nearest([first] + others.first_items(4)), rng = random.new(seed)

  // Handing blocks to their neighbors' schools makes long and winding areas.
  for _ in 0..200 {
    moved = blocks[rng.below(80)]
    if areas.has_school(moved) { continue }
    school = areas.school_for(rng.choice(moved.neighbors()) else panic("it has neighbors"))
    var wanted = copy areas.schools
    wanted[moved.index] = school
    areas = areas.redrawn(Map.of_pairs([(moved, school)])) catch _ { areas }
    expect (areas.schools == wanted) == is_connected(wanted)
  }

  opened = areas.with_school(new_site)
  expect is_connected(opened.schools)
  expect blocks.all(each => opened.has_school(each) == (areas.has_school(each) or each == new_site))
}
