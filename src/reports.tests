// What a year's report shows. leavers.tests has what becomes of it as members come and go.
import server/scenarios
import ./committee { ann_and_bo, end_year, full_plan, save_plan, with_server }

with scenarios

test "a report compares the towns, and stays the same as later years are played" {
  with_server(() => {
    (ann, bo, game) = ann_and_bo(years: 3)
    save_plan(bo, game, 1, full_plan)
    expect ann.get("{game}/years/1/report").status() == 404
    end_year(ann, game, 1)
    first = ann.get("{game}/years/1/report")
    expect first.text_at("towns.1.member") == "bo"
    expect first.json_at("towns.0.so_far") == first.json_at("untended.so_far")
    expect first.int_at("towns.0.so_far.moved") == 0 and first.int_at("towns.1.so_far.moved") > 0
    expect first.int_at("towns.0.ranks.cost") == 1 and first.int_at("towns.1.ranks.cost") == 2

    end_year(ann, game, 2)
    second = bo.get("{game}/years/2/report")
    expect second.int_at("towns.1.this_year.cost") == 1_200_000
    expect second.int_at("towns.1.so_far.cost") == 9_000_000 + 2 * 1_200_000
    expect second.int_at("towns.1.this_year.moved") == 0
    expect bo.get("{game}/years/1/report").body == first.body
    for year in [-1, 0, 3] { expect bo.get("{game}/years/{year}/report").status() == 404 }
  })
}
