// The homes and children of an invented town. Nothing here knows of schools or players, so no
// decision can change who is born or who arrives.
import random { Rng }
import server/store
import ./grid { Block, block_count, blocks, by_block }

pub const first_school_age = 5
pub const grade_count = 6  // Kindergarten, which is grade 0, and grades 1 to 5.
pub const oldest_age = first_school_age + grade_count - 1

// Six in ten newly filled homes bring a child, and now and then so does any other home.
pub const arrivals_per_thousand_new_homes = 600
pub const arrivals_per_thousand_other_homes = 4

const years_of_notice = 5  // How long before an estate opens it's announced.
const homes_filled_each_year = 60
const years_an_estate_is_young = 10
const wave_years = 14

// The id tells apart children who were born on one block in one year.
pub data Child { id: Int, home: Block, born: Int }

pub fn Child.age_in(self, year: Int) -> Int { year - @born }

// Returns none for a child who is too young or too old for school.
pub fn Child.grade_in(self, year: Int) -> Int? {
  claim result == if 5 <= year - @born <= 10 { some(year - @born - 5) } else { none }

  age = @age_in(year)
  if first_school_age <= age <= oldest_age { age - first_school_age } else { none }
}

// New housing, whose first families move in during the year that it opens.
pub data Estate { block: Block, homes: Int, opens: Int }

spec fn filled_homes(estate: Estate, year: Int) -> Int {
  years_open = year - estate.opens + 1
  if years_open <= 0 { 0 } else { min(60 * years_open, estate.homes) }
}

pub fn Estate.homes_filled_by(self, year: Int) -> Int {
  claim result == filled_homes(self, year)

  if year < @opens { 0 } else { min(@homes, (year - @opens + 1) * homes_filled_each_year) }
}

// How many of a block's homes are filled during this year.
pub fn newly_filled_homes(estates: [Estate], block: Block, year: Int) -> Int {
  here = estates.filter(estate => estate.block == block)
  here.sum(estate => estate.homes_filled_by(year) - estate.homes_filled_by(year - 1))
}

// Young families buy the new homes, so those have twice the births for a while.
pub fn young_homes(estates: [Estate], block: Block, year: Int) -> Int {
  young = estates.filter(estate => {
    estate.block == block and year < estate.opens + years_an_estate_is_young
  })

  young.sum(estate => estate.homes_filled_by(year))
}

pub type Population {
  seed: Int,  // This gives away every future year, so it never leaves the module.
  pub readonly year: Int,
  old_homes: [Int; block_count],
  pub readonly estates: List<Estate> = [],
  pub readonly children: Set<Child> = Set(),  // All who haven't yet finished school.
  next_id: Int = 0,
  pub readonly births: Int = 0,    // In this year.
  pub readonly arrivals: Int = 0,  // In this year.
}

pub Population is store.Row

// These have the same past and present, and may have any two futures.
pub spec fn Population.differs_only_in_seed(self, other: Population) -> Bool {
  identical(self, Population { ..other, seed: @seed })
}

// The rest of the map is fields, where the estates go up.
fn is_in_old_town(block: Block) -> Bool { block.column() <= 6 and 1 <= block.row() <= 6 }

// The town in year 0, just before the game begins.
pub fn Population.new(seed: Int) -> Population {
  year = -(oldest_age + 1)
  var rng = random.stream(seed, year), old_homes = [0; block_count]
  for block in blocks {
    (fewest, most) = if is_in_old_town(block) { (60, 140) } else { (2, 12) }
    old_homes[block.index] = rng.between(fewest, most)
  }

  // Living through the earlier years gives the town children of every age.
  var population = Population { seed, year, old_homes }
  while population.year < 0 { population.advance() }
  population
}

pub fn Population.homes_in(self, block: Block) -> Int {
  claim result
    == @old_homes[block.index]
      + @estates.sum(estate => if estate.block == block { filled_homes(estate, @year) } else { 0 })

  estates = @estates.filter(estate => estate.block == block)
  @old_homes[block.index] + estates.sum(estate => estate.homes_filled_by(@year))
}

pub fn Population.homes(self) -> [Int; block_count] {
  claim every block: Block { result[block.index] == @homes_in(block) }

  by_block(block => @homes_in(block))
}

pub fn Population.advance(edit self) {
  claim @year == old @year + 1

  // No child vanishes before they've finished school.
  claim every child in old @children {
    if @year - child.born <= 10 { @children.has(child) }
  }

  year = @year + 1
  (@year, @births, @arrivals) = (year, 0, 0)
  @children.retain(child => child.age_in(year) <= oldest_age)

  var rng = random.stream(@seed, year)
  for home in blocks {
    births = @draw_births(edit rng, home)
    for _ in 0..births { @add_child(home, age: 0) }
    @births += births

    arrivals = @draw_arrivals(edit rng, home)
    for _ in 0..arrivals { @add_child(home, age: rng.between(1, oldest_age)) }
    @arrivals += arrivals
  }

  if year + years_of_notice >= 1 { @estates.push(@draw_estate(edit rng)) }
}

fn Population.add_child(edit self, home: Block, age: Int) {
  @children.add(Child { id: @next_id, home, born: @year - age })
  @next_id += 1
}

// Returns how many of the homes something happens to, if it happens to this many in a thousand.
fn draw_count(edit rng: Rng, homes: Int, per_thousand: Int) -> Int {
  var count = 0
  for _ in 0..homes {
    if rng.below(1000) < per_thousand { count += 1 }
  }

  count
}

// Births for each thousand homes rise from 28 to 56 and fall again. That makes the waves.
fn Population.birth_rate(self) -> Int {
  point_in_wave = (@year + @seed.floor_mod(wave_years)).floor_mod(wave_years)
  28 + 4 * min(point_in_wave, wave_years - point_in_wave)
}

fn Population.draw_births(self, edit rng: Rng, block: Block) -> Int {
  draw_count(edit rng, @homes_in(block) + young_homes(@estates, block, @year), @birth_rate())
}

fn Population.draw_arrivals(self, edit rng: Rng, block: Block) -> Int {
  filled = newly_filled_homes(@estates, block, @year)
  draw_count(edit rng, filled, arrivals_per_thousand_new_homes)
    + draw_count(edit rng, @homes_in(block) - filled, arrivals_per_thousand_other_homes)
}

// Builders favor the fields near the first estate, so each town grows in a direction of its own.
fn Population.draw_estate(self, edit rng: Rng) -> Estate {
  offered = rng.sample(blocks.filter(block => not is_in_old_town(block)), 3)
  favored = @estates.first()?.block else offered[0]
  block = offered.min_by(each => each.meters_to(favored)) else panic("three fields were offered")
  Estate { block, homes: 10 * rng.between(6, 20), opens: @year + years_of_notice }
}
