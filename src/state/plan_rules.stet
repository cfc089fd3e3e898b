// The rules on who saves a plan, when, and which plans are taken.
part of state

fn only_its_member_changes_a_plan(before: State, after: State, edit tx: Tx) {
  holds = after.plans.all_changes(before.plans, ((game_id, member_id), _, new_row) => {
    is_played =
      after.games.get(game_id)?.years_played() != before.games.get(game_id)?.years_played()
    member_id == tx.user_id or (new_row is none and is_played)
  })

  kept = tx.keeps_rule("only its member changes a plan, until it's played", holds)
  proved require kept
}

fn a_plan_is_saved_in_time(before: State, after: State, edit tx: Tx) {
  holds = after.plans.all_changes(before.plans, ((game_id, _), _, new_row) => {
    new_row is none
      or (before.games.get(game_id) is some(old_game)
        and old_game.years_played() < old_game.years
        and tx.now < old_game.deadline)
  })

  kept = tx.keeps_rule("a plan is saved only before its year's deadline", holds)
  proved require kept
}

// A plan that its town refused would stop the year for the whole committee.
fn a_saved_plan_can_be_played(before: State, after: State, edit tx: Tx) {
  all_accepted = after.plans.all_changes(before.plans, (key, _, new_row) => {
    new_row is not some(new_plan)
      or (after.towns.get(key) is some(new_town) and new_town.accepts(new_plan))
  })

  none_stale = after.towns.all_changes(before.towns, (key, old_row, _) => {
    old_row is none or not after.plans.has(key)
  })

  kept = tx.keeps_rule("a saved plan is one that its town accepts", all_accepted and none_stale)
  proved require kept
}
