import server/scenarios
import ./committee { end_year, full_plan, save_plan, sign_up, with_server }
import ./grid { block }
import ./population { Child }

test "a school turns red with its first pupil too many" {
  (count, is_red) = each((399, false), (400, false), (401, true))
  town = Town(Set.of(List.filled_by(count, id => Child { id, home: block("A1"), born: -5 })))
  drawn = draw_school(town, block("B3")).text()
  expect drawn.contains(">{count}/400<") and drawn.contains("school crowded") == is_red
}

test "the map shows each block, the schools, and what is being built" with scenarios {
  with_server(() => {
    ann = sign_up("ann")
    game = "/games/{ann.post("/games", `{"name":"<b>Mill</b>"}`).text_at("id")}"
    expect ann.get("{game}/towns/ann/map").body.count("<line") == 18
    save_plan(ann, game, 1, full_plan)
    end_year(ann, game, 1)

    map = ann.get("{game}/towns/ann/map").body
    expect map.count(`class="block"`) == 80 and map.count(`class="roll"`) == 4
    expect map.contains("{ann.get("{game}/towns/ann").int_at("schools.0.pupils")}/400")
    expect map.contains("extension, yr 3") and not map.contains("<b>")
  })
}
