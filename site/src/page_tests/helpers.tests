// What several of the page's tests share: opening it, handling it and reading it back.
import test_tabs { BrowserTab, TestColor, css, open_blank_tab, wait }

import ../point { Point }

pub const canvas = "#ants"

pub const pebble_buttons = [".pebble-small", ".pebble-medium", ".pebble-large"]

// At 20 frames a second the ants keep their real pace, with a third of the painting.
pub fn open_toy_at(width: Int, height: Int, has_touch_screen: Bool = false) -> BrowserTab {
  tab = open_blank_tab()
  if has_touch_screen { tab.add_touch_screen() }
  tab.set_frame_rate(20)
  tab.resize(width, height)
  tab.visit("/")
  wait(200ms)
  tab
}

// With the toolbar under it, the canvas has one pixel for each unit of the pond.
pub fn open_toy() -> BrowserTab { open_toy_at(1220, 670 + 56) }

// Every x and y here is in the canvas's pixels. This is the x of the gap's middle after `open_toy`.
pub const middle = 610.0

pub fn point_at(tab: BrowserTab, x: F64, y: F64) { tab.point_at(css(canvas), x, y) }

pub fn set_down(tab: BrowserTab, size: Str) { tab.click(css(".pebble-{size}")) }

pub fn gap(tab: BrowserTab) -> Text { tab.texts(css(".gap .number")).join("") }

// These are the ants that are holding, straining, free and linking, and then the grips.
pub fn figures(tab: BrowserTab) -> List<Int> {
  tab.texts(css(".census dd"))
    .map(text => text.replace(",", "").to_int() else panic("not a number"))
}

// These are the load and the best, if they show.
pub fn weights(tab: BrowserTab) -> List<Text> { tab.texts(css(".weights dd")) }

pub fn is_holding_tight(tab: BrowserTab) -> Bool {
  tab.attribute("Hold tight", "aria-pressed") == "true"
}

// Whether any of a column of points has an ant's color, which is redder than a twig or a leaf.
pub fn has_ants(tab: BrowserTab, x: F64, from_y: Int, to_y: Int) -> Bool {
  for y in from_y..to_y by 3 {
    color = tab.color_at(css(canvas), x, F64(y))
    if color.a > 200 and color.r > 2 * color.b + 20 and color.r > color.g + 30 { return true }
  }

  false
}

// Whether there are ants within about 15 pixels of one in the middle of the canvas's width.
pub fn has_ants_at_height(tab: BrowserTab, y: Int) -> Bool {
  half_width = tab.bounding_box(css(canvas)).width / 2.0
  [-8.0, -4.0, 0.0, 4.0, 8.0].any(x => has_ants(tab, half_width + x, y - 15, y + 15))
}

// Nothing else above the water is gray.
pub fn is_stone(tab: BrowserTab, x: F64, y: F64) -> Bool {
  color = tab.color_at(css(canvas), x, y)
  color.a == 255 and color.r < 190 and color.b + 15 > color.r and color.b < color.g + 25
}

// The middle of the stone that shows in this box of pixels.
pub fn find_stone(tab: BrowserTab, left: Int, top: Int, right: Int, bottom: Int) -> Point? {
  var total = Point {}, found = 0.0
  for y in top..bottom by 6 {
    for x in left..right by 6 {
      if not is_stone(tab, F64(x), F64(y)) { continue }
      total += Point { x: F64(x), y: F64(y) }
      found += 1.0
    }
  }

  if found > 0.0 { total / found } else { none }
}

pub fn is_color_at(tab: BrowserTab, pixel: Point, wanted: TestColor) -> Bool {
  color = tab.color_at(css(canvas), pixel.x, pixel.y)
  error = (color.r - wanted.r).abs() + (color.g - wanted.g).abs() + (color.b - wanted.b).abs()
  color.a == 255 and error < 20
}

// The first pixel of a color that lies this way, if there's one in the picture.
fn find_color(tab: BrowserTab, color: TestColor, from: Point, way: Point) -> Point? {
  picture = tab.bounding_box(css(canvas))
  var pixel = from
  while 0.0 <= pixel.x < picture.width - 1.0 and 0.0 <= pixel.y < picture.height - 1.0 {
    if is_color_at(tab, pixel, color) { return pixel }
    pixel += way
  }

  none
}

// The middle of the circle of this color that's round a pixel, if all of it is in the picture.
pub fn find_circle(tab: BrowserTab, color: TestColor, inside: Point) -> Point? {
  var center = inside
  for way in [Point { x: 1.0 }, Point { y: 1.0 }, Point { x: 1.0 }] {
    from = Point { x: center.x.round(), y: center.y.round() }
    ends = (try find_color(tab, color, from, way), try find_color(tab, color, from, -way))
    center += way * ((ends.0 + ends.1) / 2.0 - center).dot(way)
  }

  center
}

// In an upright window, draws the middle of the strand up to 60 pixels from the top.
pub fn lift_strand_by_finger(tab: BrowserTab) {
  box = tab.bounding_box(css(canvas))
  tab.finger_down(css(canvas), box.width / 2.0, box.height - (670.0 - 300.0) * box.width / 600.0)
  tab.finger_move(css(canvas), box.width / 2.0, 60.0)
  wait(1s)
}
