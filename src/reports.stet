// The route that compares a game's towns.
import error
import json { Json }
import server/http { Request, SignedIn }
import server/verbs { Verbs }
import ./access
import ./measures { Measures }
import ./state { database, keeps_the_past, State }
import ./town { Town }

pub fn add_routes(edit router: http.Router<Text>) {
  router.read("GET /games/:id/years/:year/report", show)
}

pub data Results { this_year: Measures, so_far: Measures }

// `member` is none once their account has been deleted.
pub data Standing { member: Text?, this_year: Measures, so_far: Measures, ranks: Measures }
pub Standing is Json { writes_null = true }

pub data Report is Json { year: Int, towns: List<Standing>, untended: Results }

pub fn results(town: Town, year: Int) -> Results {
  claim result.this_year.add_up([town.history[year - 1]])
  claim result.so_far.add_up(town.history[..year])

  Results {
    this_year: Measures.over(town.history[year - 1..year]),
    so_far: Measures.over(town.history[..year]),
  }
}

// On this measure, a town's rank is 1 more than the number of towns that have done better so far.
spec fn are_ranked(towns: [Standing], measure: fn(Measures) -> Int) -> Bool {
  every town in towns {
    measure(town.ranks) == 1 + towns.count(other => measure(other.so_far) < measure(town.so_far))
  }
}

fn standings(all: [(Text, Results)], names: Map<Text, Text>) -> List<Standing> {
  claim result.size == all.size
  claim every i, town in result {
    town.member == names.get(all[i].0)
      and town.this_year == all[i].1.this_year
      and town.so_far == all[i].1.so_far
  }

  claim are_ranked(result, each => each.crowding) and are_ranked(result, each => each.walk)
  claim are_ranked(result, each => each.cost) and are_ranked(result, each => each.moved)

  totals = all.map(((_, each)) => each.so_far)
  all.map(((id, Results { this_year, so_far })) => {
    Standing { member: names.get(id), this_year, so_far, ranks: so_far.ranks_among(totals) }
  })
}

// The report has a row for each member on that year's roster, in order, from their own town.
spec fn Report.lists_roster(self, state: State, id: Text) -> Bool {
  state.games.row(id) is some(game)
    and 1 <= @year <= game.rosters.size
    and @towns.size == game.rosters[@year - 1].size
    and every i, row in @towns {
      member = game.rosters[@year - 1][i]
      game.names.get(member) == row.member
        and state.towns.row((id, member)) is some(town)
        and @year <= town.history.size
        and row.this_year == Measures.over(town.history[@year - 1..@year])
        and row.so_far == Measures.over(town.history[..@year])
    }
}

pub fn report_for(state: State, member_id: Str, id: Str, year: Int) -> Report {
  claim if succeeds { result.year == year and result.lists_roster(state, id) }
  claim if succeeds {
    every row in result.towns {
      row.ranks == row.so_far.ranks_among(result.towns.map(each => each.so_far))
    }
  }

  membership = access.membership(state, member_id, id)
  if year < 1 or year > membership.game.years_played() {
    fail error.not_found("that year hasn't been played")
  }

  all = membership.game.rosters[year - 1].map(
    member => (member, results(state.town_of(membership.game_id, member), year))
  )

  untended = results(state.world_of(membership.game_id).untended, year)
  Report { year, towns: standings(all, membership.game.names), untended }
}

fn show(caller: SignedIn<Text>, request: Request, id: Str, year: Int) -> Report {
  database.read(request, state => report_for(state, caller.id, id, year))
}

// They're the same, except that this user's row may have lost its name.
spec fn Report.reads_as(self, earlier: Report, roster: [Text], user_id: Text) -> Bool {
  @year == earlier.year
    and @untended == earlier.untended
    and @towns.size == earlier.towns.size
    and every i, row in @towns {
      row == earlier.towns[i]
        or (roster.get(i) == user_id and row == Standing { ..earlier.towns[i], member: none })
    }
}

// Once one member has read a report, every member reads the same after any change, since
// `State.rules` proves that each keeps the past. Nothing calls this.
pub fn a_report_is_final(
  before: State,
  after: State,
  changed_by: Text,
  first_reader: Str,
  reader: Str,
  id: Text,
  year: Int,
) -> ProofOnly<Bool> fails nothing {
  claim result

  spec is_allowed = keeps_the_past(before, after, id, changed_by)
  earlier = report_for(before, first_reader, id, year) catch _ { return proof_only(true) }
  membership = access.membership(after, reader, id) catch _ { return proof_only(true) }
  report = report_for(after, reader, id, year) catch _ { return proof_only(not is_allowed) }
  roster = membership.game.rosters[year - 1]

  prove if is_allowed {
    every i, row in report.towns { row.so_far == earlier.towns[i].so_far }
  }

  proof_only(if is_allowed { report.reads_as(earlier, roster, changed_by) })
}
