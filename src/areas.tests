import graph
import random
import ./grid { block }

fn two_schools() -> Areas { Areas.nearest([block("C4"), block("H4")]) }

fn to(school: Str, names: [Str]) -> Map<Block, Block> {
  Map.of(names, name => (block(name), block(school)))
}

test "a redraw changes just the blocks that it names" {
  areas = two_schools().redrawn(to("C4", ["G1", "F1"]))
  expect areas.blocks_of(block("C4")).size == 42
  expect areas.school_for(block("G1")) == block("C4")
}

test "an area can't have an island, even one that it meets at a corner" {
  expect two_schools().redrawn(to("C4", ["G1"])) fails :cut_off([_])
  expect two_schools().redrawn(to("C4", ["F1", "G2"])) fails :cut_off([_])
}

test "a redraw can't cut a neighbor's area in two" {
  wall = to("C4", ["F2", "G2", "H2", "I2", "J2"])
  expect two_schools().redrawn(wall) fails :cut_off([_, _, _, _, _])
}

test "a school keeps its own block, and a redraw can't invent a school" {
  expect two_schools().redrawn(to("C4", ["F4", "G4", "H4"])) fails :holds_school(_)
  expect two_schools().redrawn(to("A1", ["A1"])) fails :no_school(_)
}

test "a new school takes the blocks that it cuts off" {
  areas = two_schools().redrawn(to("C4", ["F1", "G1", "H1"])).with_school(block("G1"))
  expect areas.blocks_of(block("G1")) == [block("G1"), block("H1")]
}

fn four_schools() -> Areas {
  Areas.nearest(["B3", "F3", "B6", "F6"].map(name => block(name)))
}

fn Areas.with_nearest(self, site: Str) -> Areas { @with_school(block(site), takes_nearest: true) }

fn Areas.area_of(self, school: Str) -> Text {
  @blocks_of(block(school)).map(each => "{each}").join(" ")
}

test "a new school can take the nearer blocks, and one that's equally near stays" {
  areas = four_schools().with_nearest("G3")
  expect areas.area_of("G3") == "G1 H1 I1 J1 G2 H2 I2 J2 G3 H3 I3 J3 G4 H4 I4 J4"
  expect four_schools().with_nearest("G4").school_for(block("G3")) == block("F3")
}

test "a nearer block stays if it would be an island" {
  // E1 is 4 blocks from G3 and 5 from B3, but F1 and E2 stay with F3.
  areas = four_schools().redrawn(to("B3", ["E1"])).with_nearest("G3")
  expect areas.school_for(block("E1")) == block("B3")
  expect areas.area_of("G3") == four_schools().with_nearest("G3").area_of("G3")
}

test "a block that's no nearer is taken if it would be cut off" {
  // D5 and D6 are no nearer to E8 than to B6, but their only way there is through D7.
  areas = four_schools().redrawn(to("B3", ["C5", "C6"])).with_nearest("E8")
  expect areas.area_of("E8") == "D5 D6 D7 E7 C8 D8 E8 F8 G8 H8 I8 J8"
}

test "a nearer block is taken if one that was cut off joins it to the new school" {
  // H3 and H4 are cut off from F3, and G3 is nearer to I2 than to F6.
  areas = four_schools().redrawn(to("F6", ["G3", "G4"])).with_nearest("I2")
  expect areas.area_of("I2") == "H1 I1 J1 H2 I2 J2 G3 H3 I3 J3 H4 I4 J4 I5 J5"
}

// A plain version of the rule, by union-find and with its own idea of which blocks touch.
fn is_connected(schools: [Block]) -> Bool {
  var pieces = graph.UnionFind.new()
  for i in 0..80 {
    if i % 10 < 9 and schools[i] == schools[i + 1] { _ = pieces.union(i, i + 1) }
    if i < 70 and schools[i] == schools[i + 10] { _ = pieces.union(i, i + 10) }
  }

  blocks.all(each => pieces.find(each.index) == pieces.find(schools[each.index].index))
}

test "exactly the connected maps are accepted, and a school can open on any of them" (
  first: Block,
  others: List<Block>,
  seed: u32,
  new_site: Block,
) {
  var areas = Areas.nearest([first] + others.first_items(4)), rng = random.new(seed)

  // Handing blocks to their neighbors' schools makes long and winding areas.
  for _ in 0..200 {
    moved = blocks[rng.below(80)]
    if areas.has_school(moved) { continue }
    school = areas.school_for(rng.choice(moved.neighbors()) else panic("it has neighbors"))
    var wanted = copy areas.schools
    wanted[moved.index] = school
    areas = areas.redrawn(Map.of_pairs([(moved, school)])) catch _ { areas }
    expect (areas.schools == wanted) == is_connected(wanted)
  }

  for takes_nearest in [false, true] {
    opened = areas.with_school(new_site, takes_nearest)
    expect is_connected(opened.schools)
    expect blocks.all(
      each => opened.has_school(each) == (areas.has_school(each) or each == new_site)
    )

    // It gets just the blocks that it asks for, unless that would break an area.
    asked = blocks.map(each => {
      school = areas.school_for(each)
      is_nearer = each.meters_to(new_site) < each.meters_to(school)
      if each == new_site or (takes_nearest and is_nearer) { new_site } else { school }
    })

    expect (opened.schools[..] == asked) == is_connected(asked)
  }
}
