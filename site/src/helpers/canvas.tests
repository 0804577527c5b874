// What's drawn on the plate, as a page test reads it back from the canvas's pixels.
import test_tabs { BrowserTab, TestColor, css, wait }
import ../rules/geometry { Vector }
import ../rules/grid { Point, all_points, all_squares, names_of }
import ./player { pixels, pixels_per_step }

pub fn color(tab: BrowserTab, x: F64, y: F64) -> TestColor {
  tab.color_at(css("canvas"), pixels(tab, x), pixels(tab, y))
}

pub type Look = paint | glass | film | ruler | mark | fork | look_alike | target | other

fn look_of(pixel: TestColor) -> Look {
  TestColor { r, g, b, .. } = pixel
  if max(r, max(g, b)) < 90 { return :glass }
  if r > 200 and g < 70 { return :mark }
  if b > 200 and r < 70 { return :fork }
  if 110 < r < 160 and g < 80 and b > 160 { return :look_alike }
  if r < 40 and 110 < g < 160 and b < 90 { return :target }
  if r - b > 45 and g - b > 25 { return :ruler }
  if r > 180 and 4 < g - r < 26 and 0 < g - b < 14 { return :paint }
  if min(r, min(g, b)) > 150 and max(r, max(g, b)) > 235 { :film } else { :other }
}

pub fn look_at(tab: BrowserTab, x: F64, y: F64) -> Look { look_of(color(tab, x, y)) }

// The colors this far from a place: to its left, above it, to its right and below it.
fn colors_round(tab: BrowserTab, at: Vector, radius: F64) -> List<TestColor> {
  (x, y, reach) = (pixels(tab, at.x), pixels(tab, at.y), radius * pixels_per_step(tab))
  sides = [(x - reach, y), (x, y - reach), (x + reach, y), (x, y + reach)]
  sides.map(((across, down)) => tab.color_at(css("canvas"), across, down))
}

pub fn looks_round(tab: BrowserTab, at: Vector, radius: F64) -> List<Look> {
  colors_round(tab, at, radius).map(look_of)
}

// Whether the place looks that way, or a tenth of a step to some side of it does.
pub fn shows_near(tab: BrowserTab, x: F64, y: F64, wanted: Look) -> Bool {
  look_at(tab, x, y) == wanted or looks_round(tab, Vector { x, y }, 0.1).has(wanted)
}

// A mark is red on all four sides of its cross, which the dashed film never is.
pub fn drawn_marks(tab: BrowserTab, among: [Point]) -> Text {
  points_where(among, at => looks_round(tab, at, 0.15).all(it => it == :mark))
}

// A ring is dark all the way round, which no line or ruler is.
pub fn drawn_rings(tab: BrowserTab) -> Text {
  points_where(
    all_points(),
    at => colors_round(tab, at, 0.15).count(it => look_of(it) == :ruler and it.r < 200) >= 3,
  )
}

// The ring of a look-alike's pin shows even round a mark, except in the shadow below it.
pub fn drawn_pins(tab: BrowserTab) -> Text {
  points_where(all_points(), at => looks_round(tab, at, 0.255)[..3].all(it => it == :look_alike))
}

// A wall or a pin can cover part of an outline, or look like part of one, but never most of it.
pub fn drawn_outlines(tab: BrowserTab) -> Text {
  squares_where(at => looks_round(tab, at, 0.44).count(it => it == :look_alike) >= 3)
}

// The dashed film can cross a target's ring, but never covers most of it.
pub fn drawn_targets(tab: BrowserTab) -> Text {
  squares_where(at => looks_round(tab, at, 0.3).count(it => it == :target) >= 2)
}

// The page is given time to draw a frame first.
fn points_where(among: [Point], is_drawn: fn(Vector) -> Bool) -> Text {
  wait(300ms)
  names_of(among.filter(point => is_drawn(point.place())))
}

// Squares go by their top left points, and are looked at in their middles.
fn squares_where(is_drawn: fn(Vector) -> Bool) -> Text {
  corners = all_squares().map(square => Point { x: square.x, y: square.y })
  points_where(corners, at => is_drawn(at + Vector { x: 0.5, y: 0.5 }))
}
