// What a Game's row says of its members and its years, and the indexes that find it.
part of state

pub fn Game.has_member(self, id: Str) -> Bool { @members.any(member => member == id) }

fn Game.has_nobody_but(self, id: Str) -> Bool { @members.all(member => member == id) }

// A seat is one of a game's 30. Each member has one, and so does anyone who is in a report, even if
// they've left or deleted their account.
pub fn Game.has_seat_for(self, id: Str) -> Bool {
  @has_member(id) or @rosters.any(roster => roster.any(member => member == id))
}

fn Game.seats_taken(self) -> Int {
  var holders = Set.of(@members)
  for roster in @rosters { holders.extend(roster) }
  holders.size
}

pub fn Game.member_name(self, id: Str) -> Text {
  @names.get(id) else panic("a deleted account leaves a game as it loses its name")
}

pub fn Game.years_played(self) -> Int { @rosters.size }

// The year being planned, or none once the game is over.
pub fn Game.open_year(self) -> Int? {
  if @years_played() < @years { @years_played() + 1 } else { none }
}

pub fn Game.open_until(self) -> Moment? { @open_year().map(_ => @deadline) }

pub fn Game.check_is_open(self, year: Int) {
  if @open_year() != year {
    fail error.conflict("that isn't the year being planned", code: "year_not_open")
  }
}

// The year may be played a little after its deadline, but the deadline still holds.
pub fn Game.check_takes_plans(self, year: Int, now: Moment) {
  claim succeeds == (year == @years_played() + 1 and year <= @years and now < @deadline)

  @check_is_open(year)
  if now >= @deadline {
    fail error.conflict("that year has ended", code: "year_not_open")
  }
}

pub data GameIndexes {
  invitation: store.Index<Text>,
  member: store.Index<Text>,
  named: store.Index<Text>,
  deadline: store.Due,
}

pub GameIndexes is store.Indexes<Text, Game> {
  fn add_keys(edit self, _id: Text, game: Game) {
    claim every id: Text {
      @member.has(id) == ((old @member).has(id) or game.members.has(id))
    }

    @invitation.add_unique(game.invitation)
    @deadline.add(game.open_until())
    for member in game.members { @member.add(member) }
    for id, _ in game.names { @named.add(id) }
  }
}
