// How a Game is stored, and how one that an older build stored is read.
part of state

// A game as it was saved before it had rosters, when every report listed its present members.
data GameV1 {
  name: GameName,
  years: YearCount,
  invitation: Text,
  members: List<Member>,
  years_played: Int = 0,
  deadline: Moment,
} where 0 <= years_played <= years

pub GameV1 is store.Row

pub Game is store.Row {
  version = 2

  fn upgrade(take old: GameV1) -> Game {
    members = old.members.map(member => member.id)
    Game {
      name: old.name,
      years: old.years,
      invitation: old.invitation,
      names: Map.of(old.members, member => (member.id, member.name)),
      members,
      rosters: List.filled(old.years_played, members),
      deadline: old.deadline,
    }
  }
}
