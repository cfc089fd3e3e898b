import ./buildings { Order }
import ./grid { block }

// Babies at A1, who reach kindergarten in year 5.
const babies = Set.of(List.filled_by(430, id => Child { id, home: block("A1"), born: 0 }))

test "a forecast follows a wave into school, and the plan's rooms as they open" {
  plan = Plan { orders: [Order { kind: :portable, site: block("B3") }] }
  estates = [
    Estate { block: block("B1"), homes: 100, opens: 0 },
    Estate { block: block("C1"), homes: 200, opens: 4 },
    Estate { block: block("J8"), homes: 200, opens: 1 },  // In another area.
  ]

  at_b3 =
    forecast(Town(babies), plan, babies, estates, last_year: 15).years.map(year => year.schools[0])
  expect at_b3.map(school => school.places) == [400, 425, 425, 425, 425]
  expect at_b3.map(school => school.pupils) == [0, 0, 0, 0, 430]
  expect at_b3.map(school => school.crowding) == [0, 0, 0, 0, 5]
  expect at_b3.map(school => school.new_homes) == [40, 40, 40, 100, 160]
}

test "a forecast stops where the game does" {
  last_year = each(0, 2)
  expect forecast(Town(babies), Plan {}, babies, [], last_year).years.size == last_year
}
