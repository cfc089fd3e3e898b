// When a year is played, and what happens in the moments around its deadline.
import tasks
import time
import server/scenarios { checkpoint, day, kill, move_clock, start, TestClient, wait }
import ./committee {
  ann_and_bo, ask_to_end_year, ask_to_save, end_year, extension_plan, leave, log_in, save_plan,
  sign_up, start_game, with_server,
}

with scenarios

test "a year is played each week, until the game is over" {
  with_server(() => {
    ann = sign_up("ann")
    game = start_game([ann], years: 3)
    expect ann.get(game).text_at("open_until").starts_with("2027-03-08T09:00")
    wait(day * 7 - 1m)
    save_plan(ann, game, 1, extension_plan)

    wait(2m)
    expect ask_to_save(ann, game, 1, "\{}").status() == 409
    expect ann.get("{game}/towns/ann").int_at("projects.size") == 1
    expect ann.get(game).text_at("open_until").starts_with("2027-03-15T09:00")

    wait(day * 21)
    expect ann.get("{game}/towns/ann").int_at("year") == 3
    expect ann.get(game).json_at("open_until") == "null"
  })
}

test "an outage of weeks costs the committee just one year" {
  with_server(() => {
    ann = sign_up("ann")
    game = start_game([ann], years: 3)
    kill()
    wait(day * 22)
    start([])
    wait(1h)
    expect ann.get(game).int_at("open_year") == 2
    expect ann.get(game).text_at("open_until").starts_with("2027-03-29T09:00")
  })
}

test "only the chair ends a year, and the chair passes on when they leave" {
  with_server(() => {
    (ann, bo, game) = ann_and_bo(years: 3)
    expect ask_to_end_year(bo, game, 1).status() == 403
    leave(ann, game)
    end_year(bo, game, 1)
  })
}

test "a plan that races the year's end is played or refused, and the year ends once" {
  with_server(() => {
    (ann, bo, game) = ann_and_bo(years: 3)
    statuses = simulate(only: [], () => tasks.map_index(3, i => {
      if i == 0 {
        ask_to_save(bo, game, 1, extension_plan).status()
      } else {
        ask_to_end_year(ann, game, 1).status()
      }
    }))

    expect statuses[0] is 200 | 409 and statuses[1..].sorted() == [204, 409]
    expect bo.get("{game}/towns/bo").int_at("projects.size")
      == if statuses[0] == 200 { 1 } else { 0 }
    expect bo.get("{game}/years/2/plan").int_at("orders.size") == 0
  })
}

test "whatever fails at the deadline, the year is played once" {
  with_server(() => {
    ann = sign_up("ann")
    game = start_game([ann], years: 3)
    save_plan(ann, game, 1, extension_plan)
    wait(day * 7 - 2s)
    simulate(() => wait(4s))

    wait(1h)
    town = ann.get("{game}/towns/ann")
    expect town.int_at("year") == 1 and town.int_at("projects.size") == 1
  })
}

test "whatever fails, an acknowledged plan is played, and the year is played once for everyone" {
  with_server(() => {
    (ann, bo, game) = ann_and_bo(years: 3)
    (saved, ended) =
      simulate(() => (ask_to_save(bo, game, 1, extension_plan), ask_to_end_year(ann, game, 1)))

    if ended.end is :status(204) { expect ann.get(game).int_at("open_year") == 2 }
    _ = ask_to_end_year(ann, game, 1)  // A chair who got no reply tries again.
    for name in ["ann", "bo"] { expect ann.get("{game}/towns/{name}").int_at("year") == 1 }
    if saved.end is :status(200) {
      expect bo.get("{game}/towns/bo").int_at("projects.size") == 1
    }
  })
}

test "a late plan is refused while its year is still waiting to be played" {
  with_server(() => {
    ann = sign_up("ann")
    game = start_game([ann], years: 3)
    save_plan(ann, game, 1, extension_plan)

    move_clock(day * 7)  // The job that plays the year takes a moment to notice.
    late = ask_to_save(ann, game, 1, "\{}")
    expect late.status() == 409 and late.text_at("error") == "year_not_open"
    expect ann.get(game).int_at("open_year") == 1

    wait(1m)
    expect ann.get("{game}/towns/ann").int_at("projects.size") == 1
  })
}

test "a chair who ends an overdue year doesn't set off a second" {
  with_server(() => {
    ann = sign_up("ann")
    game = start_game([ann], years: 3)
    move_clock(day * 7)
    end_year(ann, game, 1)

    wait(1h)
    expect ann.get(game).int_at("open_year") == 2
    expect ann.get(game).text_at("open_until").starts_with("2027-03-15T09:00")
  })
}

fn time_left(member: TestClient, game: Str) -> Duration {
  deadline = time.parse(member.get(game).text_at("open_until")) else panic("that's a time")
  deadline - Moment.from_ms(checkpoint().at)
}

test "the chair, a plan and the deadline race, and the year is played once" {
  offset = each(-1ms, 0ms, 1ms)
  with_server(() => {
    (ann, bo, game) = ann_and_bo(years: 3)
    move_clock(time_left(ann, game) - 5s)
    wait(time_left(ann, game) - 1s)
    pause = time_left(ann, game) + offset
    since = checkpoint()
    statuses = simulate(only: [], () => tasks.map_index(2, i => {
      wait(pause)
      if i == 0 { return ask_to_end_year(ann, game, 1).status() }
      ask_to_save(bo, game, 1, extension_plan).status()
    }))

    wait(1m)
    expect statuses[0] is 204 | 409 and statuses[1] is 200 | 409
    if offset >= 0ms { expect statuses[1] == 409 }
    town = bo.get("{game}/towns/bo")
    expect town.int_at("year") == 1
    expect town.int_at("projects.size") == if statuses[1] == 200 { 1 } else { 0 }
    expect bo.get(game).text_at("open_until").starts_with("2027-03-15T09:00")
    expect not since.was_logged("only the chair ends a year")
  })
}

test "once a clock that ran ahead is put right, the next year to open is weekly again" {
  with_server(() => {
    game = start_game([sign_up("ann")], years: 5)
    move_clock(day * 3650)
    wait(1m)  // Year 1 is played, and year 2 gets a deadline by the wrong clock.
    move_clock(day * -3650)

    ann = log_in("ann")
    end_year(ann, game, 2)
    expect ann.get(game).text_at("open_until").starts_with("2027-03-08T09:00")

    wait(day * 7)
    expect ann.get(game).int_at("open_year") == 4
  })
}
