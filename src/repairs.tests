// Scenes that start the server on data like that of older builds.
import server/scenarios { run_command, send_sigterm, set_disk_fault, start, stored_rows, wait }
import ./committee { ann_and_bo, end_year, join, leave, sign_up }
import ./main

with scenarios

// Writes what older builds kept when 28 people joined and left within a year: their towns, and the
// names of those who still had accounts.
fn store_old_leavers(_program: Str) -> u8 {
  {
    with saved_state.Store = database.open() {
      database.change(rules.no_caller(), (state, _) => {
        id = state.games.all().keys()[0]
        for i in 0..28 {
          state.towns.insert((id, "leaver{i}"), state.world_of(id).untended)
          if i < 20 {
            _ = state.games.update(id, game => game.names["leaver{i}"] = "leaver{i}")
          }
        }
      })

      database.close()
    }
  } catch _ {
    return 1
  }

  0
}

test "a stored game gets back the seats of those who never played" {
  scenarios.run(main.main, other_programs: store_old_leavers, () => {
    (ann, bo, game) = ann_and_bo(years: 15)
    end_year(ann, game, 1)
    (report, town) = (ann.get("{game}/years/1/report").body, bo.get("{game}/towns/bo").body)
    leave(bo, game)
    send_sigterm()
    expect run_command("", program: "old").exit_code == 0 and stored_rows("towns").size == 30

    start([])
    join(sign_up("cy"), ann.get(game))
    expect ann.get("{game}/years/1/report").body == report
    expect stored_rows("towns").size == 3 and not stored_rows("games")[0].value.contains("leaver")
    join(bo, ann.get(game))
    expect bo.get("{game}/towns/bo").body == town
  })
}

test "the server starts on a full disk, and those who never played still take no seat" {
  scenarios.run(main.main, other_programs: store_old_leavers, () => {
    (ann, _, game) = ann_and_bo(years: 15)
    send_sigterm()
    expect run_command("", program: "old").exit_code == 0
    set_disk_fault(:full)
    start([])
    expect ann.get(game).status() == 200 and stored_rows("towns").size == 30

    set_disk_fault(:ok)
    join(sign_up("cy"), ann.get(game))
    end_year(ann, game, 1)
    start([])
    expect stored_rows("towns").size == 3
  })
}

// Deletes the last account to join the game and leaves it there, as an older build did at first.
fn store_unfinished_deletion(_program: Str) -> u8 {
  {
    with saved_state.Store = database.open() {
      database.change(rules.no_caller(), (state, tx) => {
        id = state.games.all().values()[0].members.last() else panic("a game has members")
        members.remove_account(edit tx, id, members.allowed_by_app(), database)
      })

      database.close()
    }
  } catch _ {
    return 1
  }

  0
}

test "an account that an older build deleted is taken out of its games" {
  scenarios.run(main.main, other_programs: store_unfinished_deletion, () => {
    (ann, _, game) = ann_and_bo(years: 15)
    end_year(ann, game, 1)
    send_sigterm()
    expect run_command("", program: "old").exit_code == 0
    expect stored_rows("games")[0].value.contains(`"bo"`)

    start([])
    wait(1m)
    expect ann.get(game).json_at("members") == `["ann"]`
    expect ann.get("{game}/years/1/report").json_at("towns.1.member") == "null"
  })
}
