// A painted plate keeps its place and size on the screen. These tests have no scroll bars, so
// test/scroll_bar.mjs sees to those.
import test_tabs { BoundingBox, BrowserTab, css, wait }
import ../player {
  mark, named, open_game, open_on_phone, pixels, tap_at, tap_marks, text_of, wait_for_check,
}

with test_tabs

// The marks are the pins, and have two look-alikes. A window of under 1,000 pixels is a phone's.
fn open_marked(width: Int, height: Int) -> BrowserTab {
  if width < 1000 {
    phone = open_on_phone("/?plate=26", width, height)
    tap_marks(phone, "B4 D9 G2 I8")
    wait_for_check()
    return phone
  }

  laptop = open_game("/?plate=26")
  laptop.resize(width, height)
  mark(laptop, named("B4 D9 G2 I8"))
  wait_for_check()
  laptop
}

fn plate(tab: BrowserTab) -> BoundingBox { tab.bounding_box(css("canvas")) }

// Returns where that leaves the plate.
fn scroll_to_foot(tab: BrowserTab) -> BoundingBox {
  tab.scroll_by(css(".toolbox"), 0.0, 999.0)
  wait(1s)
  plate(tab)
}

test "at the foot of the page, a mark that's lifted goes back with a tap on the same spot" {
  set_time_limit(120s)
  (width, height) = each((390, 664), (375, 667), (360, 640), (1366, 650), (1280, 600))
  tab = open_marked(width, height)
  tab.click(css("#tool-scratch"))
  at_top = plate(tab)
  before = scroll_to_foot(tab)
  expect before.y < at_top.y
  for marks in ["B4, D9 and G2", "B4, D9, G2 and I8"] {
    tap_at(tab, pixels(tab, 8.0), pixels(tab, 7.0), width < 1000)
    wait(700ms)
    expect plate(tab) == before and text_of(tab, "#on-plate").ends_with("Marked: {marks}.")
  }

  expect text_of(tab, "#peepholes-left, .coach h2") == "4|It fits, but so do 2 others"
}

test "at the foot of the page, a double tap on a mark leaves it where it was" {
  set_time_limit(120s)
  tab = open_marked(390, 664)
  before = scroll_to_foot(tab)
  for _ in 0..2 {
    tap_at(tab, pixels(tab, 3.0), pixels(tab, 8.0) + before.y - plate(tab).y, true)
    wait(150ms)
  }

  expect text_of(tab, "#on-plate").ends_with("Marked: B4, D9, G2 and I8.")
}

test "the plate stays put when the suggested square is scratched" {
  set_time_limit(120s)
  tab = open_marked(390, 664)
  for target in [css("#tool-scratch"), "Suggest a square"] { tab.tap(target) }
  before = scroll_to_foot(tab)
  tap_at(tab, pixels(tab, 2.5), pixels(tab, 3.5), true)
  wait(1s)
  expect text_of(tab, "#peepholes-left, .coach h2") == "3|It all fits" and plate(tab) == before
}

test "the plate stays put when a look-alike is hidden or used" {
  set_time_limit(120s)
  tab = open_marked(390, 664)
  tab.tap("Show another answer")
  before = scroll_to_foot(tab)
  tab.tap(each("Hide", "Use these marks"))
  wait(1s)
  expect not tab.is_visible("Hide") and plate(tab) == before
}
