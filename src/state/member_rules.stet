// The rules on who is in a game, and on what it keeps of those who have left.
part of state

// A game that's deleted counts as one that everybody has left.
fn members_come_and_go_by_themselves(before: State, after: State, edit tx: Tx) {
  holds = after.games.all_changes(before.games, (_, old_row, new_row) => {
    others_in(old_row, besides: tx.user_id) == others_in(new_row, besides: tx.user_id)
  })

  kept = tx.keeps_rule("a member joins and leaves only by their own request", holds)
  proved require kept
}

// A game's other members, in the order that they joined.
fn others_in(game: Game?, besides: Str) -> List<Text> {
  if game is some(found) { found.members.filter(member => member != besides) } else { [] }
}

fn a_town_lasts_as_long_as_its_seat(before: State, after: State, edit tx: Tx) {
  holds = after.towns.all_changes(before.towns, ((game_id, id), _, new_row) => {
    new_row is not none
      or after.games.get(game_id) is not some(new_game)
      or not new_game.has_seat_for(id)
  })

  kept = tx.keeps_rule("a town is deleted only with its game or its seat", holds)
  proved require kept
}

fn a_freed_seat_leaves_nothing(before: State, after: State, edit tx: Tx) {
  holds = all_edited_games(before, after, (game_id, old_game, new_game) => {
    old_game.members.all(id => {
      new_game.has_seat_for(id) or not (new_game.names.has(id) or after.towns.has((game_id, id)))
    })
  })

  kept = tx.keeps_rule("whoever gives up a seat leaves no name or town", holds)
  proved require kept
}

fn only_a_deleted_account_is_nameless(before: State, after: State, edit tx: Tx) {
  holds = all_edited_games(before, after, (_, old_game, new_game) => {
    old_game.names.all((id, _) => {
      new_game.names.has(id) or not new_game.has_seat_for(id) or tx.members.get(id) is none
    })
  })

  tx.guard_rule("only a deleted account has a seat and no name", holds)
}

fn only_the_chair_replaces_the_invitation(before: State, after: State, edit tx: Tx) {
  holds = all_edited_games(before, after, (_, old_game, new_game) => {
    new_game.invitation == old_game.invitation or old_game.members.first() == tx.user_id
  })

  kept = tx.keeps_rule("only the chair replaces the invitation", holds)
  proved require kept
}

fn a_member_has_at_most_20_games(after: State, edit tx: Tx) {
  tx.guard_rule(
    "a member is in at most 20 games",
    after.games.count_by(it => it.member, tx.user_id) <= max_games_each,
    message: "You're in too many games. Leave one first.",
  )
}

fn a_game_has_30_seats(before: State, after: State, edit tx: Tx) {
  holds = after.games.all_changes(before.games, (_, _, new_row) => {
    new_row is not some(new_game) or new_game.seats_taken() <= max_seats
  })

  tx.guard_rule("a game has 30 seats", holds, message: "This game is full.")
}
