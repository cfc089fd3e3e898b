import ./grid { block }

fn after_years(seed: Int, years: Int) -> Population {
  var population = Population(seed)
  for _ in 0..years { population.advance() }
  population
}

test "a seed always gives the same town, and another seed gives another" {
  expect after_years(7, 5) == after_years(7, 5)
  expect after_years(7, 5).children != after_years(8, 5).children
}

test "a town starts in year 0, with children of every age and five estates announced" {
  population = Population(each(0, -1, 42, Int.max_value(), Int.min_value()))
  expect population.year == 0
  for age in 0..=10 {
    expect population.children.count(child => child.age_in(0) == age) > 80
  }

  expect population.estates.map(estate => estate.opens) == [1, 2, 3, 4, 5]
}

test "each year's children are last year's, less the leavers, plus the births and arrivals" {
  var population = Population(each(0..5))
  for year in 1..=40 {
    var next = copy population
    next.advance()
    leavers = population.children.count(child => child.born == year - 11)
    expect next.children.size == population.children.size - leavers + next.births + next.arrivals
    expect next.children.count(child => child.born == year) == next.births
    expect Set.of(next.children.map(child => child.id)).size == next.children.size
    population = next
  }
}

test "an estate fills at 60 homes a year" {
  estate = Estate { block: block("J1"), homes: 150, opens: 3 }
  expect [2, 3, 4, 5, 6].map(year => estate.homes_filled_by(year)) == [0, 60, 120, 150, 150]
}

test "families move into an estate when it opens" {
  (before, after) = (after_years(3, 0), after_years(3, 1))
  site = before.estates[0].block
  expect after.homes_in(site) == before.homes_in(site) + 60
  expect after.children.difference(before.children).count(child => child.home == site) > 20
}

test "births come in waves" {
  var population = Population(each(0..5)), births = List<Int>()
  for _ in 0..21 {
    population.advance()
    births.push(population.births)
  }

  expect any year in 0..14 { births[year + 7] < births[year] * 9 / 10 }
  expect any year in 0..14 { births[year + 7] > births[year] * 3 / 2 }
}
