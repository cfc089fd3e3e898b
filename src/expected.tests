import ./grid { block, by_block }

// A town that's small enough to work out by hand. It has one block of homes, one estate on its way,
// and no children yet.
pub const hamlet = Census {
  year: 0,
  homes: by_block(each => if each == block("A1") { 250 } else { 0 }),
  estates: [Estate { block: block("I4"), homes: 100, opens: 1 }],
  children: Set(),
}

// The ages of a block's newcomers in each of the next years, in the order that they come.
fn ages_at(census: Census, home: Str, years: Size) -> List<List<Int>> {
  by_year = census.newcomers(years)
  List.filled_by(years, i => {
    here = by_year[i].filter(child => child.home == block(home))
    here.map(child => child.age_in(census.year + 1 + i))
  })
}

fn births_at(census: Census, home: Str, years: Size) -> List<Int> {
  ages_at(census, home, years).map(ages => ages.count(age => age == 0))
}

fn arrivals_at(census: Census, home: Str, years: Size) -> List<List<Int>> {
  ages_at(census, home, years).map(ages => ages.filter(age => age != 0))
}

test "parts of a child, and the arrivals' ages, carry on across blocks and years" {
  expect births_at(hamlet, "A1", 3) == [10, 11, 10] and births_at(hamlet, "I4", 3) == [5, 8, 9]
  expect arrivals_at(hamlet, "A1", 3) == [[1], [8], [3]]

  at_estate = arrivals_at(hamlet, "I4", 3)
  expect at_estate.map(ages => ages.size) == [36, 24, 0]
  expect at_estate[0][..11] == [2, 3, 4, 5, 6, 7, 8, 9, 10, 1, 2]
  expect hamlet.newcomers(3).map(year => year.size) == [52, 44, 20]
}

test "an estate's homes count twice for births until it's ten years old" {
  census = Census {
    year: 20,
    homes: by_block(each => if each == block("I4") { 1000 } else { 0 }),
    estates: [Estate { block: block("I4"), homes: 200, opens: 13 }],
    children: Set(),
  }

  expect census.newcomers(0).is_empty()
  expect births_at(census, "I4", 4) == [50, 50, 42, 42]
}

test "estates that share a block fill as they really will" {
  var population = Population(each(0..5))
  for _ in 0..20 { population.advance() }
  census = Census.of(population)
  expect Set.of(census.estates.map(estate => estate.block)).size < census.estates.size
  for _ in 0..5 {
    population.advance()
    for each in blocks {
      expect census.homes[each.index] + census.new_homes(each, population.year)
        == population.homes_in(each)
    }
  }
}

test "no expected child is mistaken for another, or for one in the census" {
  census = Census.of(Population(1))
  everyone = census.children.keys() + census.newcomers(10).flat_map(year => year)
  expect Set.of(everyone.map(child => child.id)).size == everyone.size
}

// Those born after the census are too young for school by then, so this is a test of the arrivals.
test "five years out, the town's pupils are within 2% of those expected" {
  var population = Population(each(0..10))
  census = Census.of(population)
  for _ in 0..5 { population.advance() }
  everyone = census.children.keys() + census.newcomers(5).flat_map(year => year)
  expected = everyone.count(child => child.grade_in(5) is not none)
  real = population.children.keys().count(child => child.grade_in(5) is not none)
  expect (real - expected).abs() * 50 < real
}
