// The list of rules that every change to the tables has to pass. Each is a function of its own.
//
// A rule that calls `guard_rule` is checked on every change, which isn't saved if it breaks one. A
// rule that calls `keeps_rule` is checked in the same way, and is also proved of every route and
// job. In a rule, `old_row` and `new_row` are a row before and after the change, or none if it's
// absent.
part of state

pub State is saved_state.Stored {
  keeps_members = true

  fn rules(before: State, after: State, edit tx: Tx) {
    State { games: _, worlds: _, towns: _, plans: _ } = after  // This has to list every table.

    // These are in year_rules.stet.
    towns_have_the_same_children(before, after, edit tx)
    years_go_one_at_a_time(before, after, edit tx)
    a_roster_is_who_played(before, after, edit tx)
    only_the_chair_ends_a_year_early(before, after, edit tx)
    a_year_keeps_its_deadline(before, after, edit tx)

    // These are in member_rules.stet.
    members_come_and_go_by_themselves(before, after, edit tx)
    a_town_lasts_as_long_as_its_seat(before, after, edit tx)
    a_freed_seat_leaves_nothing(before, after, edit tx)
    only_a_deleted_account_is_nameless(before, after, edit tx)
    only_the_chair_replaces_the_invitation(before, after, edit tx)

    // These are in plan_rules.stet.
    only_its_member_changes_a_plan(before, after, edit tx)
    a_plan_is_saved_in_time(before, after, edit tx)
    a_saved_plan_can_be_played(before, after, edit tx)

    // These limits are in member_rules.stet. An honest request can break one, and gets 409. They
    // come last because only the first broken rule is reported, and any other means a bug.
    a_member_has_at_most_20_games(after, edit tx)
    a_game_has_30_seats(before, after, edit tx)

    // These are in history_rules.stet.
    if not tx.skips_proof {
      proved require towns_follow_their_plans(before, after)
      proved require children_stay(before, after)
      proved require every game_id: Text { keeps_the_past(before, after, game_id, tx.user_id) }
    }
  }
}

// Whether this is true of each game that the change edited, given its id and its old and new rows.
// It leaves out games that were started or deleted.
fn all_edited_games(
  before: State,
  after: State,
  is_allowed: pure fn(Text, Game, Game) -> Bool,
) -> Bool {
  after.games.all_changes(before.games, (game_id, old_row, new_row) => {
    old_row is not some(old_game)
      or new_row is not some(new_game)
      or is_allowed(game_id, old_game, new_game)
  })
}
