// Forks, as the pointer puts them down, slides them and takes them off.
import test_tabs { BrowserTab, wait }
import ../helpers/canvas { look_at }
import ../helpers/player {
  choose, drag, open_game, pixels_per_step, point, press, scratch, text_of,
}
import ../rules/geometry { Vector }
import ../rules/plates { deal }

with test_tabs

fn rings(tab: BrowserTab) -> Text { text_of(tab, "#on-plate").cut_text("Ringed: ").1 else "" }

test "a fork that's slid to where two rulers cross draws the third wall, and costs nothing" {
  tab = open_game()
  press(tab, 4.5, 3.5)
  choose(tab, :fork)
  drag(tab, (4.0, 5.4), (2.7, 4.05))
  point(tab, 7.0, 7.0)
  wait(1s)
  expect look_at(tab, 2.331, 4.969) == :fork and text_of(tab, "#peepholes-left") == "2"
  press(tab, 2.663, 3.937)
  point(tab, 7.0, 0.0)
  wait(1s)
  expect look_at(tab, 2.331, 4.969) == :paint
}

test "forks are cleared away with the plate" {
  tab = open_game()
  press(tab, 4.5, 3.5)
  choose(tab, :fork)
  press(tab, 2.6, 3.9)
  expect text_of(tab, "#on-plate").contains("C7")
  tab.click("Next plate")
  tab.click("Previous plate")
  expect text_of(tab, "#on-plate").ends_with("Ringed: A2 and H4.")
}

test "a press on a fork's ring marks it, even with the scratching tool" {
  tab = open_game()
  press(tab, 4.5, 3.5)
  choose(tab, :fork)
  press(tab, 2.6, 3.9)
  choose(tab, :scratch)
  press(tab, 2.1, 6.1)
  expect text_of(tab, "#peepholes-left, #marks-left") == "2|2"
}

// The ruler runs from A2 through the fork, so the grip is 0.2 of a step farther along it.
test "a fork that's held near its edge, and dragged away and back, keeps its rings" {
  tab = open_game()
  choose(tab, :fork)
  press(tab, 2.66, 3.94)
  expect rings(tab) == "A2, C7 and H4."
  drag(tab, (2.794, 4.088), (2.794, 4.088), via: [(3.465, 4.829)])
  expect rings(tab) == "A2, C7 and H4."
  press(tab, 2.66, 3.94)
  expect rings(tab) == "A2."
}

// The two rulers cross at plate 26's lower junction.
test "a fork that's held near its edge, and dragged away and back, stays on its crossing" {
  junctions = deal(26).layout.film.junctions
  crossing = junctions.max_by(it => it.y) else panic("there are two")
  near = crossing + crossing.direction_to(Vector { x: 8.0, y: 7.0 }) * 0.1
  tab = open_game("/?plate=26")
  scratch(tab, "D8")
  choose(tab, :fork)
  press(tab, near.x, near.y)
  expect rings(tab) == "D9 and I8."
  grip = (crossing.x + 0.25, crossing.y)
  drag(tab, grip, grip, via: [(grip.0 + 100.0 / pixels_per_step(tab), grip.1)])
  expect rings(tab) == "D9 and I8."
}

test "a fork snaps to where another's arm crosses its ruler" {
  tab = open_game("/?plate=26")
  scratch(tab, "D8 E3")
  expect rings(tab) == "D9, G2 and I8."
  choose(tab, :fork)
  press(tab, 4.66, 6.29)
  expect rings(tab) == "D9, G2 and I8."
  press(tab, 3.77, 3.48)
  expect rings(tab) == "B4, D9, G2 and I8." and text_of(tab, "#peepholes-left") == "2"
}
