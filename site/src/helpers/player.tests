// What a player does and reads, for page tests. Places are in the grid's units.
import test_tabs { BrowserTab, css, open_blank_tab, wait }
import ../rules/tools { Tool }
import ./games { points }

pub type Pointer = mouse | finger

// The window's size is in pixels.
pub data Device { width: Int, height: Int, pointer: Pointer }

pub fn phone(width: Int, height: Int) -> Device { Device { width, height, pointer: :finger } }
pub fn laptop(width: Int, height: Int) -> Device { Device { width, height, pointer: :mouse } }

// With no device, the window is 1280 by 800, and has a mouse.
pub fn open_game(address: Str = "/", on: Device? = none) -> BrowserTab {
  tab = open_blank_tab()
  if on?.pointer == Pointer.finger { tab.add_touch_screen() }
  tab.set_frame_rate(4)
  if on is some(device) { tab.resize(device.width, device.height) }
  tab.visit(address)
  tab
}

// Scratches the squares, puts the marks down, and waits for the check for other answers.
pub fn open_marked(plate: Int, squares: Str, marks: Str, on: Device? = none) -> BrowserTab {
  tab = open_game("/?plate={plate}", on: on)
  pointer = on?.pointer else :mouse
  if not squares.is_empty() { scratch(tab, squares, by: pointer) }
  mark(tab, marks, by: pointer)
  wait_for_check()
  tab
}

// The grid is 8 steps wide, and has a margin of 0.8 on each side.
pub fn pixels_per_step(tab: BrowserTab) -> F64 { tab.bounding_box(css("canvas")).width / 9.6 }

// How far into the canvas an x or a y is.
pub fn pixels(tab: BrowserTab, steps: F64) -> F64 { (steps + 0.8) * pixels_per_step(tab) }

pub fn point(tab: BrowserTab, x: F64, y: F64) {
  tab.point_at(css("canvas"), pixels(tab, x), pixels(tab, y))
}

pub fn press(tab: BrowserTab, x: F64, y: F64, by: Pointer = :mouse) {
  tap_at(tab, pixels(tab, x), pixels(tab, y), by)
}

pub fn drag(tab: BrowserTab, from: (F64, F64), to: (F64, F64), via: [(F64, F64)] = []) {
  point(tab, from.0, from.1)
  tab.pointer_down()
  for (x, y) in via + [to] { point(tab, x, y) }
  tab.pointer_up()
}

// `x` and `y` are in pixels.
pub fn tap_at(tab: BrowserTab, x: F64, y: F64, by: Pointer, target: Str = "canvas") {
  if by == :finger {
    tab.finger_down(css(target), x, y)
    tab.finger_up()
  } else {
    tab.point_at(css(target), x, y)
    tab.pointer_down()
    tab.pointer_up()
  }
}

// The places of grid points that are given by name, as in "A2 C7".
pub fn named(names: Str) -> List<(F64, F64)> { points(names).map(it => (F64(it.x), F64(it.y))) }

pub fn choose(tab: BrowserTab, tool: Tool, by: Pointer = :mouse) {
  button = css("#tool-{tool.name}")
  if by == :finger { tab.tap(button) } else { tab.click(button) }
}

pub fn mark(tab: BrowserTab, names: Str, by: Pointer = :mouse) {
  choose(tab, :mark, by: by)
  for (x, y) in named(names) { press(tab, x, y, by: by) }
}

// Squares go by their top left points.
pub fn scratch(tab: BrowserTab, squares: Str, by: Pointer = :mouse) {
  choose(tab, :scratch, by: by)
  for (x, y) in named(squares) { press(tab, x + 0.5, y + 0.5, by: by) }
}

pub fn type_keys(tab: BrowserTab, keys: Str) {
  for key in keys.words() { tab.press(key) }
}

// In a test, a worker's job takes 10 milliseconds, however long it is.
pub fn wait_for_check() { wait(20ms) }

pub fn text_of(tab: BrowserTab, selector: Str) -> Text { tab.texts(css(selector)).join("|") }

// The advice's heading, once the check has ended.
pub fn checked_headline(tab: BrowserTab) -> Text {
  wait_for_check()
  text_of(tab, ".coach h2")
}

pub fn wipe(tab: BrowserTab) {
  wait_for_check()
  tab.click("Wipe the paint away")
  wait(2s)
}

pub fn stars(tab: BrowserTab) -> Text {
  tab.attribute(css(".verdict .stars"), "aria-label") else ""
}
