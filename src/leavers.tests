// What becomes of towns and reports as members come and go.
import json
import server/scenarios { TestClient, kill, start }
import ./committee { join, leave, sign_up, two_years_in, with_server }

with scenarios

// Each row of a report, as its member, its cost so far and its rank on that.
fn costs(reader: TestClient, game: Str, year: Int) -> List<Text> {
  report = reader.get("{game}/years/{year}/report")
  List.filled_by(report.int_at("towns.size"), i => {
    (member, cost) = (report.json_at("towns.{i}.member"), report.int_at("towns.{i}.so_far.cost"))
    "{member.trim_chars(`"`)} {cost.with_commas()} #{report.int_at("towns.{i}.ranks.cost")}"
  })
}

fn first_reports(reader: TestClient, game: Str) -> List<Text> {
  [1, 2].map(year => reader.get("{game}/years/{year}/report").body)
}

test "leaving, joining, rejoining and a restart change no report, even in a finished game" {
  years = each(2, 4)
  with_server(() => {
    (ann, bo, game) = two_years_in(years)
    expect costs(ann, game, 2) == ["ann 2,680,000 #1", "bo 4,400,000 #2"]
    (reports, cy) = (first_reports(ann, game), sign_up("cy"))

    leave(bo, game)
    expect first_reports(ann, game) == reports
    expect join(cy, ann.get(game)).status() == 201
    expect first_reports(ann, game) == reports
    expect join(bo, ann.get(game)).status() == 201
    expect first_reports(ann, game) == reports

    kill()
    start([])
    for reader in [ann, bo, cy] { expect first_reports(reader, game) == reports }
  })
}

test "a member who leaves and comes back has the town that they left" {
  with_server(() => {
    (ann, bo, game) = two_years_in(years: 2)
    town = bo.get("{game}/towns/bo").body
    leave(bo, game)
    expect join(bo, ann.get(game)).status() == 201
    expect costs(ann, game, 2) == ["ann 2,680,000 #1", "bo 4,400,000 #2"]
    expect bo.get("{game}/towns/bo").body == town
  })
}
