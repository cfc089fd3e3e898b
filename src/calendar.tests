const tuesday = Moment.from_seconds(1_800_000_000)

test "a year that ends on time is followed by one of a week" {
  expect next_deadline(tuesday, now: tuesday + each(0s, 1s, 72h)) == tuesday + week
}

test "a year that ends early leaves the deadline alone, if that's at least four days off" {
  expect next_deadline(tuesday, now: tuesday - 96h) == tuesday
  expect next_deadline(tuesday, now: tuesday - 95h) == tuesday + week
}

test "after an outage, the game goes on at its usual time of the week" {
  expect next_deadline(tuesday, now: tuesday + 73h) == tuesday + week * 2
  expect next_deadline(tuesday, now: tuesday + week * 520) == tuesday + week * 521
}

test "a deadline that's too far off comes back to the nearest one that leaves four days" {
  expect next_deadline(tuesday + week * each(1, 520), now: tuesday - 96h) == tuesday
  expect next_deadline(tuesday + week * each(1, 520), now: tuesday - 95h) == tuesday + week
}
