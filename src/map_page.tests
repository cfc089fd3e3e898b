import ./grid { block }
import ./population { Child }

test "a school turns red with its first pupil too many" {
  (count, is_red) = each((399, false), (400, false), (401, true))
  town = Town(Set.of(List.filled_by(count, id => Child { id, home: block("A1"), born: -5 })))
  drawn = draw_school(town, block("B3")).text()
  expect drawn.contains(">{count}/400<") and drawn.contains("school crowded") == is_red
}
