// Every mark reaches the canvas. Plate 60's pins are at B3, B8, F2, G9 and I6.
import json
import test_tabs { css, wait }
import ../helpers/canvas { color, drawn_marks, look_at }
import ../helpers/games { points }
import ../helpers/player { mark, named, open_game, point, text_of }
import ../rules/grid { all_points, names_of, places }
import ../rules/steiner { shortest_film }

with test_tabs

test "five marks are drawn where they were put, and there's no other" {
  set_time_limit(120s)
  tab = open_game("/?plate=60")
  mark(tab, "B3 B8 F2 G9 I6")
  point(tab, -0.6, 4.0)
  expect drawn_marks(tab, all_points()) == "B3, B8, F2, G9 and I6"
  expect text_of(tab, "#on-plate").ends_with("Marked: B3, B8, F2, G9 and I6.")

  // One that's being dragged is drawn under the pointer, and the rest stay.
  point(tab, 1.0, 2.0)
  tab.pointer_down()
  point(tab, 3.0, 0.0)
  expect drawn_marks(tab, all_points()) == "B8, D1, F2, G9 and I6"
}

// The marks arrive as another tab's would. Each set takes the place of the last, with the next
// tool.
test "a mark is drawn on any point, however many there are and whichever tool is held" {
  set_time_limit(120s)
  tab = open_game("/?plate=60")
  var unmarked = all_points(), earlier = List<Point>(), turn = 0
  while not unmarked.is_empty() {
    count = min(turn % 5 + 1, unmarked.size)
    marks = List.filled_by(count, i => unmarked[i])
    unmarked.remove_range(0, count)
    tab.click(css(["#tool-scratch", "#tool-fork", "#tool-mark"][turn % 3]))
    tab.store(:unsent, "peepholes", "\{\"attempts\":[[60,\{\"marks\":{json.encode(marks)}}]]}")
    expect drawn_marks(tab, earlier + marks) == names_of(marks)
    earlier = marks
    turn += 1
  }
}

// A dash and its gap are a quarter of a step long.
test "each of the seven walls that five marks would hold is drawn" {
  set_time_limit(120s)
  tab = open_game("/?plate=77")
  marks = "B3 B8 F2 G9 I6"
  mark(tab, marks)
  wait(300ms)
  walls = shortest_film(places(points(marks))).walls
  expect walls.size == 7
  for wall in walls {
    along = [0.0, 0.08, 0.16].map(more => wall.at(wall.length() / 2.0 + more))
    expect along.any(place => look_at(tab, place.x, place.y) == :mark)
  }
}

test "after the wipe, five wrong marks still show, and five right ones each get a green ring" {
  set_time_limit(120s)
  is_right = each(false, true)
  marks = if is_right { "B3 B8 F2 G9 I6" } else { "A1 A9 E4 I1 I9" }
  tab = open_game("/?plate=60")
  mark(tab, marks)
  tab.click("Wipe the paint away")
  tab.click("Wipe it")
  wait(2s)
  expect drawn_marks(tab, all_points()) == if is_right { "" } else { "A1, A9, E4, I1 and I9" }
  for (x, y) in named("B3 B8 F2 G9 I6") {
    (head, ring) = (color(tab, x + 0.1, y), color(tab, x + 0.3, y))
    expect head.r > head.b + 80 and (ring.g > ring.r + 120) == is_right
  }
}
