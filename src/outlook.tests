import ./buildings { Order }
import ./expected { hamlet }
import ./grid { block, block_count }
import ./population { Child, Estate }

// Babies at A1, who reach kindergarten in year 5.
const babies = Set.of(List.filled_by(430, id => Child { id, home: block("A1"), born: 0 }))

test "an outlook follows a wave into school, and the plan's rooms as they open" {
  plan = Plan { orders: [Order { kind: :portable, site: block("B3") }] }
  estates = [
    Estate { block: block("B1"), homes: 100, opens: 0 },
    Estate { block: block("C1"), homes: 200, opens: 4 },
    Estate { block: block("J8"), homes: 200, opens: 1 },  // In another area.
  ]

  var homes = [0; block_count]
  homes[block("B1").index] = 60
  census = Census { year: 0, homes, estates, children: babies }
  plans = [plan] + List.filled(4, Plan {})
  at_b3 = outlook(Town(babies), plans, census).years.map(year => year.schools[0])
  expect at_b3.map(school => school.places) == [400, 425, 425, 425, 425]
  expect at_b3.map(school => school.known) == [0, 0, 0, 0, 430]
  expect at_b3.map(school => school.new_homes) == [40, 40, 40, 100, 160]

  // The babies alone would be 5 too many, and the estates bring more.
  expect at_b3[4].pupils > 430
  expect at_b3.map(school => school.crowding) == [0, 0, 0, 0, at_b3[4].pupils - 425]
}

test "the expected children enroll, move up and walk like any others" {
  years = outlook(Town(Set()), [Plan {}, Plan {}], hamlet).years
  at_f3 = years.map(year => year.schools[1])
  expect at_f3.map(school => school.grades) == [[4, 4, 4, 3, 3, 3], [6, 6, 6, 6, 6, 6]]
  expect at_f3.map(school => (school.known, school.new_homes)) == [(0, 60), (0, 100)]
  expect years[1].schools[0].pupils == 1 and years[1].schools[0].grades == [0, 0, 0, 1, 0, 0]
  expect years[1].this_year.walk == 795 and years[1].so_far.walk == 797
}
