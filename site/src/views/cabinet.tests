import test_tabs { css, wait }
import ../helpers/canvas { look_at }
import ../helpers/games { first_pins }
import ../helpers/player { choose, mark, open_game, press, text_of, wipe }
import ../rules/plates { Level, deal }

with test_tabs

test "only a plate that's been wiped shows its film and its stars" {
  tab = open_game()
  for x in [4.5, 5.5] { press(tab, x, 6.5) }
  mark(tab, first_pins)
  wipe(tab)
  tab.click("Next plate")
  press(tab, 0.5, 7.5)
  tab.click(css(".current"))
  wait(1s)
  expect tab.count(css(".tile")) == 25 and tab.count(css(".thumbnail")) == 1
  expect tab.attribute(css("#plate-1 .stars"), "aria-label") == "2 of 3 stars"
  expect tab.count(css("#plate-1 line")) == 3
  expect tab.count(css(`#plate-1 circle[cx="7"][cy="3"]`)) == 1
  expect text_of(tab, "#wiped-count") == "1 of 100 wiped"
}

test "a plate of another level is chosen, and has what the level promised" {
  (level, number, counts) = each(("Five pins", 51, "5|5"), ("In the dark", 100, "7|5"))
  tab = open_game()
  tab.click(css(".current"))
  tab.click(level)
  tab.click(css("#plate-{number}"))
  expect tab.count(css("dialog")) == 0 and text_of(tab, ".current strong") == "Plate {number}"
  expect text_of(tab, "#peepholes-left, #marks-left") == counts
  expect tab.is_disabled("Next plate") == (number == 100)
}

test "a double click on a tile opens its plate, and doesn't scratch it" {
  tab = open_game()
  tab.click(css(".current"))
  tab.double_click(css("#plate-12"))
  expect text_of(tab, ".current strong, #peepholes-left") == "Plate 12|3"
}

test "repainting asks first, and then starts every plate again" {
  tab = open_game()
  mark(tab, first_pins)
  wipe(tab)
  tab.click(css(".current"))
  tab.click("Repaint every plate")
  tab.click("Cancel")
  expect text_of(tab, "#wiped-count") == "1 of 100 wiped"
  tab.click("Repaint every plate")
  tab.click("Repaint")
  expect text_of(tab, "#wiped-count") == "0 of 100 wiped" and tab.count(css(".thumbnail")) == 0
  tab.click("Close")
  wait(1s)
  expect text_of(tab, "#marks-left") == "3" and look_at(tab, 8.7, 8.7) == :paint
}

test "repainting clears the forks, and puts Scratch back in hand" {
  tab = open_game()
  choose(tab, :fork)
  press(tab, 2.66, 3.94)
  mark(tab, "G7")
  expect text_of(tab, "#on-plate").ends_with("Ringed: A2, C7 and H4. Marked: G7.")
  for target in [css(".current"), "Repaint every plate", "Repaint", "Close"] { tab.click(target) }
  expect tab.attribute(css("#tool-scratch"), "aria-pressed") == "true"
  expect text_of(tab, "#on-plate").ends_with("Ringed: A2.") and text_of(tab, "#marks-left") == "3"
}

// The other tests check the plates outside a browser, so this checks that a browser deals the same.
test "with every plate wiped, the cabinet shows each one's own pins" {
  set_time_limit(120s)
  tab = open_game()
  attempts = List.filled_by(100, i => "[{i + 1},\{\"is_wiped\":true}]").join(",")
  tab.store(:local, "peepholes", "\{\"attempts\":[{attempts}]}")
  expect tab.is_visible("That’s all hundred plates wiped clean.")
  tab.click(css(".current"))
  for level in Level.all {
    tab.click(css("[role=tab]", text: level.title))
    wait(1s)
    circles = level.numbers().flat_map(number => {
      deal(number).layout.pins.map(pin => "#plate-{number} circle[cx='{pin.x}'][cy='{pin.y}']")
    })

    expect tab.count(css(circles.join(","))) == 25 * level.pins
  }
}
