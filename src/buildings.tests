import ./grid { block }

const old_site = block("C4")
const new_site = block("H4")

// A town with one school, which places these orders in these years.
fn built(orders: [(Int, Kind, Block)]) -> Buildings {
  var buildings = Buildings([old_site])
  for (year, kind, site) in orders { buildings.order(Order { kind, site }, year) }
  buildings
}

fn Buildings.places_by_year(self, site: Block) -> List<Int> {
  List.filled_by(7, i => @places(site, i + 1))
}

test "each kind adds its places in the year that it opens" {
  expect built([(1, :portable, old_site)]).places_by_year(old_site)
    == [400, 425, 425, 425, 425, 425, 400]
  expect built([(1, :extension, old_site)]).places_by_year(old_site)
    == [400, 400, 500, 500, 500, 500, 500]
  expect built([(1, :school, new_site)]).places_by_year(new_site) == [0, 0, 0, 0, 400, 400, 400]
}

test "the price is paid on ordering, and the upkeep while it's in use" {
  buildings = built([(1, :portable, old_site), (2, :extension, old_site)])
  expect [1, 2, 3, 4, 7].map(year => buildings.cost(year))
    == [550_000, 2_330_000, 330_000, 390_000, 360_000]
}

test "rooms can't open before their school does" {
  expect built([(1, :portable, new_site)]) fails :no_school_by_then(_)
  expect built([(1, :school, new_site), (2, :extension, new_site)]) fails :no_school_by_then(_)
  expect built([(1, :school, new_site), (3, :extension, new_site)]).places(new_site, 5) == 500
}

test "a site holds one school and two extensions, counting those under way" {
  expect built([(1, :school, old_site)]) fails :site_is_full(_)
  expect built([(1, :school, new_site), (2, :school, new_site)]) fails :site_is_full(_)
  expect built(List.filled(2, (1, Kind.extension, old_site))).places(old_site, 3) == 600
  expect built(List.filled(3, (1, Kind.extension, old_site))) fails :site_is_full(_)
}

test "a yard holds four portables, and one can be replaced without a gap" {
  four = List.filled(4, (1, Kind.portable, old_site))
  expect built(four + [(5, Kind.portable, old_site)]) fails :site_is_full(_)
  expect built(four + [(6, Kind.portable, old_site)]).places(old_site, 7) == 425
}
