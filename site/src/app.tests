import test_tabs {
  BoundingBox, BrowserTab, TestColor, becomes_true, css, open_blank_tab, role, wait,
}

import ./layouts { Layout }
import ./point { Point }
import ./pond { Pond }
import ./trials { Setting }

with test_tabs

const canvas = "#ants"

// At 20 frames a second the ants keep their real pace, with a third of the painting.
fn open_toy_at(width: Int, height: Int, has_touch_screen: Bool = false) -> BrowserTab {
  tab = open_blank_tab()
  if has_touch_screen { tab.add_touch_screen() }
  tab.set_frame_rate(20)
  tab.resize(width, height)
  tab.visit("/")
  wait(200ms)
  tab
}

// With the toolbar under it, the canvas has one pixel for each unit of the pond.
fn open_toy() -> BrowserTab { open_toy_at(1220, 670 + 56) }

// Every x and y here is in the canvas's pixels. This is the x of the gap's middle after `open_toy`.
const middle = 610.0

// Whether any of a column of points has an ant's color, which is redder than a twig or a leaf.
fn has_ants(tab: BrowserTab, x: F64, from_y: Int, to_y: Int) -> Bool {
  for y in from_y..to_y by 3 {
    color = tab.color_at(css(canvas), x, F64(y))
    if color.a > 200 and color.r > 2 * color.b + 20 and color.r > color.g + 30 { return true }
  }

  false
}

test "the page opens on a strand that hangs between two twigs, above the puddle" {
  set_time_limit(120s)
  tab = open_toy()
  expect has_ants(tab, middle, 300, 350)
  expect not has_ants(tab, middle, 200, 280) and not has_ants(tab, middle, 380, 430)
  expect tab.color_at(css(canvas), 30.0, 273.0).a == 255
  water = tab.color_at(css(canvas), middle, 650.0)
  expect water.b > water.r and water.a > 100
}

fn point_at(tab: BrowserTab, x: F64, y: F64) { tab.point_at(css(canvas), x, y) }

test "dragging the strand carries it along, and it falls back when it's let go" {
  set_time_limit(120s)
  tab = open_toy()
  point_at(tab, middle, 325.0)
  tab.pointer_down()
  point_at(tab, middle, 120.0)
  wait(1s)
  expect has_ants(tab, middle, 100, 140) and not has_ants(tab, middle, 300, 350)
  tab.pointer_up()
  wait(2s)
  expect not has_ants(tab, middle, 100, 140)
}

test "a click knocks the strand down, and a long press doesn't" {
  set_time_limit(120s)
  tab = open_toy()
  is_long = each(false, true)
  point_at(tab, middle, 325.0)
  tab.pointer_down()
  wait(if is_long { 400ms } else { 50ms })
  tab.pointer_up()
  wait(150ms)
  expect has_ants(tab, middle, 365, 410) == not is_long
}

test "two fingers each carry their own ants, and drop them if the touch is interrupted" {
  set_time_limit(120s)
  tab = open_toy()
  tab.finger_down(css(canvas), 360.0, 205.0, finger: 1)
  tab.finger_down(css(canvas), 860.0, 205.0, finger: 2)
  tab.finger_move(css(canvas), 460.0, 70.0, finger: 1)
  tab.finger_move(css(canvas), 760.0, 70.0, finger: 2)
  wait(700ms)
  expect has_ants(tab, middle - 150.0, 55, 90) and has_ants(tab, middle + 150.0, 55, 90)
  tab.cancel_touch()
  wait(2s)
  expect not has_ants(tab, middle - 150.0, 55, 90) and not has_ants(tab, middle + 150.0, 55, 90)
}

test "Pause stops the ants, and a click meanwhile isn't saved up" {
  set_time_limit(120s)
  tab = open_toy()
  tab.click("Drop")
  tab.click("Pause")
  point_at(tab, middle, 150.0)
  tab.pointer_down()
  tab.pointer_up()
  wait(1s)
  expect has_ants(tab, middle, 40, 70)
  tab.click("Play")
  wait(150ms)
  expect has_ants(tab, middle, 40, 70) and not has_ants(tab, middle, 285, 320)
  wait(1s)
  expect not has_ants(tab, middle, 40, 70)
}

test "starting over lays the ants out afresh, and plays" {
  set_time_limit(120s)
  tab = open_toy()
  tab.click("Pause")
  tab.click("Clump")
  wait(100ms)
  expect tab.is_visible("Pause")
  expect has_ants(tab, middle - 250.0, 300, 350) and not has_ants(tab, middle + 250.0, 190, 220)
  tab.click("Strand")
  wait(100ms)
  expect has_ants(tab, middle + 250.0, 190, 220) and has_ants(tab, middle, 300, 350)
}

test "a phone opens on the gap that the trials use" {
  set_time_limit(120s)
  tab = open_blank_tab()
  tab.resize(390, 800)
  tab.visit("/")
  wait(100ms)
  expect gap(tab) == "{Setting.phone.gap_mm} mm"
  expect tab.is_visible("A sagging strand.")
}

test "the slider moves the twigs, and a narrow window limits it" {
  set_time_limit(120s)
  tab = open_toy()
  expect gap(tab) == "100 mm"
  expect tab.color_at(css(canvas), middle + 110.0, 236.0).a == 0
  tab.type("Gap between the twigs", "40")
  tab.click("Clump")
  wait(100ms)
  expect gap(tab) == "40 mm"
  expect tab.color_at(css(canvas), middle + 110.0, 236.0).a == 255

  tab.type("Gap between the twigs", "180")
  wait(1s)
  expect tab.color_at(css(canvas), middle + 95.0, 236.0).a == 0
  tab.resize(390, 800)
  wait(100ms)
  expect gap(tab) == "95 mm"
  expect not tab.overflows_horizontally(css("html"))
}

test "narrowing the window cuts off no ants, whether it's paused or still catching up" {
  set_time_limit(120s)
  tab = open_toy()
  if each(true, false) { tab.click("Pause") }
  tab.resize(390, 800)
  wait(100ms)

  // Both heaps are well inside the picture, and nothing is in its first column or its last.
  for heap in [113.0, 277.0] {
    expect [-4.0, 0.0, 4.0].any(x => has_ants(tab, heap + x, 540, 610))
  }

  for x in [1.0, 388.0] { expect not has_ants(tab, x, 350, 650) }
}

test "the pointer is over what it seems to be, while the picture is drawn back" {
  set_time_limit(120s)
  tab = open_toy()
  tab.click("Pause")
  tab.click("Magnifier")
  tab.resize(610, 800)
  wait(100ms)

  // The pond is at half its size, so this is on the right twig, 430 from the middle.
  (x, y) = (305.0 + 215.0, tab.bounding_box(css(canvas)).height - (670.0 - 258.0) / 2.0)
  point_at(tab, x, y)
  wait(100ms)
  bark = tab.color_at(css(canvas), x, y - 12.0)
  expect bark.a == 255 and bark.b < 140
}

// Whether there are ants within about 15 pixels of one in the middle of the canvas's width.
fn has_ants_at_height(tab: BrowserTab, y: Int) -> Bool {
  half_width = tab.bounding_box(css(canvas)).width / 2.0
  [-8.0, -4.0, 0.0, 4.0, 8.0].any(x => has_ants(tab, half_width + x, y - 15, y + 15))
}

// In an upright window, draws the middle of the strand up to 60 pixels from the top.
fn lift_strand_by_finger(tab: BrowserTab) {
  box = tab.bounding_box(css(canvas))
  tab.finger_down(css(canvas), box.width / 2.0, box.height - (670.0 - 300.0) * box.width / 600.0)
  tab.finger_move(css(canvas), box.width / 2.0, 60.0)
  wait(1s)
}

test "in an upright window, a finger carries ants to the top, and they fall when it lifts" {
  set_time_limit(120s)
  (width, height) = each((390, 800), (820, 1180))
  tab = open_toy_at(width, height)
  lift_strand_by_finger(tab)
  expect has_ants_at_height(tab, 60)
  tab.finger_up()
  wait(3s)
  expect not has_ants_at_height(tab, 60)
}

test "in an upright window, the keys carry ants to the top, and they fall when they're let go" {
  set_time_limit(120s)
  (width, height, climb) = each((390, 800, 4300ms), (820, 1180, 2800ms))
  tab = open_toy_at(width, height)
  tab.press("tab")
  tab.press("space")
  tab.key_down("up")
  wait(climb)
  tab.key_up("up")
  wait(1s)
  expect has_ants_at_height(tab, 60)
  tab.press("space")
  wait(3s)
  expect not has_ants_at_height(tab, 60)
}

test "on an upright phone, a press on the sky doesn't catch the ball beneath it" {
  set_time_limit(120s)
  tab = open_toy_at(390, 800)
  tab.click("Drop")
  tab.finger_down(css(canvas), 195.0, 160.0)
  wait(3s)
  expect not has_ants(tab, 195.0, 100, 420) and has_ants_at_height(tab, 650)
}

// Whether there's an ant in the picture's first row, near its middle.
fn is_cut_off_at_top(tab: BrowserTab) -> Bool {
  half_width = tab.bounding_box(css(canvas)).width / 2.0
  for x in -16..=16 {
    if has_ants(tab, half_width + F64(x), 0, 1) { return true }
  }

  false
}

test "ants that are high up stay in the picture when the window gets shorter, paused or not" {
  set_time_limit(120s)
  tab = open_toy_at(390, 800)
  lift_strand_by_finger(tab)
  is_paused = each(true, false)
  if is_paused { tab.press_in("Pause", "enter") }
  tab.resize(800, 360)
  wait(100ms)
  expect tab.is_visible(if is_paused { "Play" } else { "Pause" })
  expect has_ants_at_height(tab, 25) and not is_cut_off_at_top(tab)
  if is_paused { tab.press_in("Play", "enter") }
  wait(1s)
  expect has_ants_at_height(tab, 25) and not is_cut_off_at_top(tab)

  // Once they've fallen, the pond fills the picture again, so the right twig is back in place.
  expect tab.color_at(css(canvas), 400.0 + 195.0, 117.0).a == 0
  tab.finger_up()
  wait(4s)
  expect tab.color_at(css(canvas), 400.0 + 195.0, 117.0).a == 255
}

test "turning a paused phone doesn't draw the picture back for an empty sky" {
  set_time_limit(120s)
  tab = open_toy_at(390, 800)
  tab.click("Pause")
  tab.resize(800, 360)
  wait(100ms)
  expect tab.color_at(css(canvas), 400.0 + 195.0, 120.0).a == 255
}

test "the keys' ring comes down with the top of a window that gets shorter" {
  set_time_limit(120s)
  tab = open_toy_at(390, 800)
  tab.press("tab")
  tab.key_down("up")
  wait(4s)
  tab.key_up("up")
  tab.resize(800, 360)
  wait(200ms)
  expect tab.color_at(css(canvas), 400.0, 37.0).a > 200
}

// These are the ants that are holding, straining, free and linking, and then the grips.
fn figures(tab: BrowserTab) -> List<Int> {
  tab.texts(css(".census dd"))
    .map(text => text.replace(",", "").to_int() else panic("not a number"))
}

test "the figures account for all 400 ants, and the caption follows what they do" {
  set_time_limit(120s)
  tab = open_toy()
  wait(2s)
  [holding, straining, free, linking, grips] = figures(tab) else panic("there should be five")
  expect holding + straining + free + linking == 400 and holding > 250
  expect 10 < free and free + linking <= 70
  expect 2 * (holding + straining) < grips < 3 * 400 + 100
  expect tab.is_visible("A sagging strand.")

  // In a ball that has just been let go, every ant is linked and none bears any weight.
  tab.click("Drop")
  expect figures(tab)[..4] == [400, 0, 0, 0] and tab.is_visible("In the air.")
  wait(2500ms)
  expect tab.is_visible("A clump afloat.")
  tab.click("Pause")
  expect tab.is_visible("Paused.")
}

test "the settling ants are counted as linking, and the four counts always come to 400" {
  set_time_limit(300s)
  tab = open_toy()
  expect tab.texts(css(".census dt")) == ["holding", "straining", "free", "linking", "grips"]
  var most_linking = 0
  for _ in 0..50 {
    wait(500ms)
    counts = figures(tab)
    expect counts[..4].sum() == 400
    most_linking = max(most_linking, counts[3])
  }

  expect most_linking > 0
}

// Whether any of a column of points is mainly blue, as an ant at ease is in the strain view.
fn has_blue(tab: BrowserTab, x: F64, from_y: Int, to_y: Int) -> Bool {
  for y in from_y..to_y by 2 {
    color = tab.color_at(css(canvas), x, F64(y))
    if color.a > 200 and color.b > color.r + 60 { return true }
  }

  false
}

test "the strain view shows a falling ball as unstrained, and can be turned off again" {
  set_time_limit(120s)
  tab = open_toy()
  tab.click("Strain")
  expect tab.attribute("Strain", "aria-pressed") == "true"
  tab.click("Drop")
  tab.click("Pause")
  wait(100ms)
  expect has_blue(tab, middle, 130, 170) and not has_ants(tab, middle, 130, 170)
  tab.click("Strain")
  wait(100ms)
  expect has_ants(tab, middle, 130, 170) and not has_blue(tab, middle, 130, 170)
}

// No other ant is as yellow as a free one, or as purple as one that's linking.
fn is_gold(color: TestColor) -> Bool { color.r > color.g > color.b + 90 }
fn is_violet(color: TestColor) -> Bool { color.b > color.r + 20 and color.r > color.g + 20 }

// Whether any point on the strand or its heaps has such a color.
fn has_color(tab: BrowserTab, is_wanted: fn(TestColor) -> Bool) -> Bool {
  for y in 190..340 by 7 {
    for x in -330..330 by 7 {
      color = tab.color_at(css(canvas), middle + F64(x), F64(y))
      if color.a > 200 and is_wanted(color) { return true }
    }
  }

  false
}

fn play_for(tab: BrowserTab, time: Duration) {
  tab.click("Play")
  wait(time)
  tab.click("Pause")
  wait(100ms)
}

test "free ants are gold and linking ones violet, in the picture and in the strain view" {
  set_time_limit(300s)
  tab = open_toy()
  if each(false, true) { tab.click("Strain") }
  tab.click("Pause")
  wait(100ms)
  expect figures(tab)[2..4] == [0, 0]
  expect not has_color(tab, color => is_gold(color) or is_violet(color))

  // The first to come free haven't arrived yet.
  play_for(tab, 1s)
  expect figures(tab)[2] > 0 and has_color(tab, is_gold)
  expect figures(tab)[3] == 0 and not has_color(tab, is_violet)
  play_for(tab, 5s)
  expect figures(tab)[2] > 20 and has_color(tab, is_gold)
  expect figures(tab)[3] > 0 and has_color(tab, is_violet)
}

test "all five figures fit on a phone, side by side" {
  set_time_limit(120s)
  (width, height) = each((360, 740), (320, 568), (667, 375))
  tab = open_toy_at(width, height)
  boxes = tab.bounding_boxes(css(".census div"))
  expect boxes.size == 5 and boxes.all(box => box.x >= 0.0 and box.x + box.width <= F64(width))
  expect boxes.all(box => boxes.count(other => other.overlaps(box)) == 1)
  expect not tab.overflows_horizontally(css(".census div"))
  expect not tab.overflows_horizontally(css("html"))
}

test "there's an ant in the picture at each of the 400 places, and in the strain view too" {
  set_time_limit(300s)
  tab = open_toy()
  if each(false, true) { tab.click("Strain") }
  tab.click("Drop")
  tab.click("Pause")
  wait(100ms)

  // The ball is in clear air, so an opaque pixel there is an ant.
  for place in Layout.ball.places(Pond {}) {
    expect tab.color_at(css(canvas), middle + place.x, place.y).a > 240
  }
}

test "the magnifier follows the pointer and enlarges what's under it, even while paused" {
  set_time_limit(120s)
  tab = open_toy()
  tab.click("Pause")
  tab.click("Magnifier")

  // The twig is 20 thick here, so it doesn't reach this far up unless it's enlarged.
  expect tab.color_at(css(canvas), middle + 430.0, 235.0).a == 0
  point_at(tab, middle + 430.0, 258.0)
  wait(100ms)
  bark = tab.color_at(css(canvas), middle + 430.0, 235.0)
  expect bark.a == 255 and bark.b < 140
  tab.click("Magnifier")
  wait(100ms)
  expect tab.color_at(css(canvas), middle + 430.0, 235.0).a == 0
}

test "the magnifier shows the ants right out to its rim" {
  set_time_limit(120s)
  tab = open_toy()
  tab.click("Drop")
  tab.click("Pause")
  tab.click("Magnifier")
  point_at(tab, middle, 150.0)
  wait(100ms)

  // The glass has a radius of 135, and hides the whole ball behind it.
  for x in [-120.0, 0.0, 120.0] { expect has_ants(tab, middle + x, 105, 195) }
}

fn is_color_at(tab: BrowserTab, pixel: Point, wanted: TestColor) -> Bool {
  color = tab.color_at(css(canvas), pixel.x, pixel.y)
  error = (color.r - wanted.r).abs() + (color.g - wanted.g).abs() + (color.b - wanted.b).abs()
  color.a == 255 and error < 20
}

// The first pixel of a color that lies this way, if there's one in the picture.
fn find_color(tab: BrowserTab, color: TestColor, from: Point, way: Point) -> Point? {
  picture = tab.bounding_box(css(canvas))
  var pixel = from
  while 0.0 <= pixel.x < picture.width - 1.0 and 0.0 <= pixel.y < picture.height - 1.0 {
    if is_color_at(tab, pixel, color) { return pixel }
    pixel += way
  }

  none
}

// The middle of the circle of this color that's round a pixel, if all of it is in the picture.
fn find_circle(tab: BrowserTab, color: TestColor, inside: Point) -> Point? {
  var center = inside
  for way in [Point { x: 1.0 }, Point { y: 1.0 }, Point { x: 1.0 }] {
    from = Point { x: center.x.round(), y: center.y.round() }
    ends = (try find_color(tab, color, from, way), try find_color(tab, color, from, -way))
    center += way * ((ends.0 + ends.1) / 2.0 - center).dot(way)
  }

  center
}

fn find_whole_glass(tab: BrowserTab) -> Point? {
  picture = tab.bounding_box(css(canvas))
  (lens, rim) = (TestColor { r: 245, g: 243, b: 216 }, TestColor { r: 217, g: 180, b: 95 })
  for y in 20..picture.height.to_int_clamped() by 40 {
    for x in 20..picture.width.to_int_clamped() by 40 {
      pixel = Point { x: F64(x), y: F64(y) }
      if is_color_at(tab, pixel, lens) { return find_circle(tab, rim, pixel) }
    }
  }

  none
}

test "with a finger near the top, the whole magnifier shows the pinched ants, beside the pinch" {
  set_time_limit(120s)
  tab = open_toy_at(844, 390, has_touch_screen: true)
  scale = tab.bounding_box(css(canvas)).height / 670.0
  tab.click("Magnifier")
  tab.finger_down(css(canvas), 422.0, 325.0 * scale)
  tab.finger_move(css(canvas), 422.0, 55.0)
  wait(1s)
  center = find_whole_glass(tab) else panic("the glass should be in the picture")

  // The glass's radius is 139 with its rim, and the pinch's white circle's is 45.
  expect center.distance_to(Point { x: 422.0, y: 55.0 }) > (139.0 + 45.0) * scale - 1.0
  y = center.y.to_int_clamped()
  expect has_ants(tab, center.x, y - 12, y + 12)
}

test "at each edge and corner the magnifier is whole, and over the strand it's above the finger" {
  set_time_limit(300s)
  tab = open_toy_at(390, 664, has_touch_screen: true)
  bottom = tab.bounding_box(css(canvas)).height
  tab.click("Magnifier")
  tab.click("Pause")

  // There are 0.65 pixels to a unit.
  for y in [10.0, bottom - 0.65 * (670.0 - 300.0), bottom / 2.0, bottom - 10.0] {
    for x in [10.0, 195.0, 380.0] {
      tab.finger_down(css(canvas), x, y)
      wait(100ms)
      center = find_whole_glass(tab) else panic("the glass should be in the picture at {x}, {y}")
      expect center.distance_to(Point { x, y }) > 0.65 * 180.0
      if x == 195.0 and y > 10.0 {
        expect center.is_within(2.0, Point { x, y: y - 0.65 * 185.0 })
      }

      tab.finger_up()
    }
  }
}

test "the keys can pinch the strand and lift it, and tabbing away lets go" {
  set_time_limit(120s)
  tab = open_toy()
  tab.press("tab")
  expect tab.is_focused(css(canvas))
  tab.press("space")
  tab.key_down("up")
  wait(1300ms)
  tab.key_up("up")
  wait(500ms)
  expect has_ants(tab, middle, 105, 150) and not has_ants(tab, middle, 40, 70)
  tab.press(each("space", "tab"))
  wait(1500ms)
  expect not has_ants(tab, middle, 105, 150)
}

// The ring starts near here, on the strand.
const first_ring = Point { x: middle, y: 330.0 }

fn find_ring(tab: BrowserTab, near: Point) -> Point {
  color = TestColor { r: 23, g: 96, b: 122 }
  find_circle(tab, color, near) else panic("the ring should be near {near.x}, {near.y}")
}

test "twenty presses of Right move the ring, though each is over before the next frame" {
  set_time_limit(120s)
  tab = open_toy()
  tab.press("tab")
  wait(100ms)
  start = find_ring(tab, first_ring)
  for _ in 0..20 { tab.press("right") }
  wait(100ms)
  end = find_ring(tab, start + Point { x: 80.0 })
  expect end.x - start.x >= 80.0 and end.y == start.y
}

test "short presses of Down take the keys' pinch along" {
  set_time_limit(120s)
  tab = open_toy()
  tab.press("tab")
  tab.press("space")
  wait(100ms)
  start = find_ring(tab, first_ring)
  below = start.y.to_int_clamped() + 40
  expect not has_ants(tab, start.x, below - 6, below + 12)
  for _ in 0..10 {
    tab.press("down")
    wait(200ms)
  }

  wait(1s)
  expect find_ring(tab, start + Point { y: 40.0 }).y - start.y >= 40.0
  expect has_ants(tab, start.x, below - 6, below + 12)
}

const arrows = [
  ("right", Point { x: 1.0 }),
  ("up", Point { y: -1.0 }),
  ("left", Point { x: -1.0 }),
  ("down", Point { y: 1.0 }),
]

test "each press of any arrow moves the ring 1 mm, however short, and however slow the frames" {
  set_time_limit(300s)
  tab = open_toy()
  tab.press_in("Pause", "enter")
  tab.focus(css(canvas))
  frame_rate = each(5, 60, 240)
  wait(200ms)
  var ring = find_ring(tab, first_ring)
  for held in [0ms, 5ms, 12ms, 20ms] {
    for (arrow, way) in arrows {
      tab.set_frame_rate(frame_rate)
      for _ in 0..4 {
        tab.key_down(arrow)
        wait(held)
        tab.key_up(arrow)
      }

      tab.set_frame_rate(20)
      wait(200ms)
      before = ring
      ring = find_ring(tab, before + way * 16.0)

      // The ring is found to the nearest half pixel.
      expect (ring - before).dot(way) >= 15.5 and ring.is_within(32.0, before)
      expect (ring - before).dot(Point { x: way.y, y: way.x }).abs() <= 0.5
    }
  }
}

test "a held arrow goes at 150 a second and no farther, and a press of another meanwhile counts" {
  set_time_limit(120s)
  tab = open_toy()
  tab.press("tab")
  wait(100ms)
  start = find_ring(tab, first_ring)
  tab.key_down("up")
  for _ in 0..5 {
    wait(200ms)
    tab.press("left")
    tab.key_repeat("up")
  }

  tab.key_up("up")
  wait(100ms)
  goal = start + Point { x: -20.0, y: -150.0 }
  expect find_ring(tab, goal).is_within(1.5, goal)
}

type Interruption = hover | click | touch

fn interrupt(tab: BrowserTab, interruption: Interruption) {
  if interruption == :touch {
    tab.finger_down(css(canvas), middle + 500.0, 80.0)
    tab.finger_up()
    return
  }

  point_at(tab, middle + 500.0, 80.0)
  if interruption == :click {
    tab.pointer_down()
    tab.pointer_up()
  }
}

test "whatever a pointer does elsewhere, and whenever, the keys' pinch goes where the keys say" {
  set_time_limit(300s)
  (interruption, is_midway) = (each(Interruption.all), each(false, true))
  tab = open_toy()
  tab.press("tab")
  tab.press("space")
  if not is_midway { interrupt(tab, interruption) }
  tab.key_down("up")
  wait(600ms)
  if is_midway { interrupt(tab, interruption) }
  wait(700ms)
  tab.key_up("up")
  wait(500ms)
  expect has_ants(tab, middle, 105, 150) and not has_ants(tab, middle + 500.0, 20, 110)
}

test "About explains the ants, and closes again" {
  set_time_limit(120s)
  tab = open_toy()
  tab.click("About")
  expect tab.has_text(css("dialog"), "six grips")
  expect tab.has_text(css("dialog"), "Linking ants, in violet")
  expect tab.has_text(css("dialog"), "is the weight of the pebbles that the ants are holding up")
  expect tab.has_text(css("dialog"), "Only changing the gap with the slider clears it.")
  expect tab.has_text(css("dialog"), "Hold tight stops the trading.")
  tab.click("Back to the ants")
  expect tab.count(css("dialog")) == 0
}

test "About opens at its title, even in a window that's too small for all of it" {
  set_time_limit(120s)
  tab = open_toy()
  (width, height) = each((844, 390), (320, 480), (1220, 726))
  tab.resize(width, height)
  tab.click("About")
  wait(500ms)
  expect tab.bounding_box(css("dialog h2")).y > tab.bounding_box(css("dialog")).y
}

test "a pull shows in the count of straining ants, before any has had time to come free" {
  set_time_limit(120s)
  tab = open_toy()
  point_at(tab, middle, 325.0)
  tab.pointer_down()
  for step in 1..=6 {
    point_at(tab, middle, 325.0 + 25.0 * F64(step))
    wait(100ms)
  }

  tab.pointer_up()
  tab.click("Pause")
  [holding, straining, free, linking, _] = figures(tab) else panic("there should be five")
  expect straining > 10 and holding == 400 - straining and free == 0 and linking == 0
}

test "Enter taps the strand" {
  set_time_limit(120s)
  tab = open_toy()
  tab.press("tab")
  wait(400ms)
  expect not has_ants(tab, middle, 365, 410)
  tab.press("enter")
  wait(150ms)
  expect has_ants(tab, middle, 365, 410)
}

test "someone who has asked for less motion gets a still picture, until they press Play" {
  set_time_limit(120s)
  tab = open_blank_tab()
  tab.set_reduced_motion(true)
  tab.visit("/")
  wait(200ms)
  expect tab.is_visible("Paused.")
  tab.click("Play")
  expect tab.is_visible("A sagging strand.")
}

test "random use doesn't break the page" {
  set_time_limit(300s)
  open_toy().run_random_steps(25)
}

test "leaving the tab in the middle of a drag lets go" {
  set_time_limit(120s)
  tab = open_toy()
  point_at(tab, middle, 325.0)
  tab.pointer_down()
  point_at(tab, middle, 120.0)
  wait(700ms)
  expect has_ants(tab, middle, 100, 140)
  tab.hide()
  tab.show()
  wait(2s)
  expect not has_ants(tab, middle, 100, 140)
}

fn open_menu(tab: BrowserTab) { tab.fire_event(css(canvas), "contextmenu") }

test "a context menu ends the mouse's pinch" {
  set_time_limit(120s)
  tab = open_toy()
  point_at(tab, middle, 325.0)
  tab.pointer_down()
  wait(100ms)
  open_menu(tab)
  point_at(tab, middle, 120.0)
  wait(1s)
  expect not has_ants(tab, middle, 100, 140) and has_ants(tab, middle, 300, 350)
}

test "a click that opens a context menu doesn't tap" {
  set_time_limit(120s)
  tab = open_toy()
  point_at(tab, middle, 325.0)
  tab.pointer_down()
  wait(50ms)
  open_menu(tab)
  tab.pointer_up()
  wait(150ms)
  expect not has_ants(tab, middle, 365, 410)
}

test "a finger keeps its pinch when a context menu opens, and so do the keys" {
  set_time_limit(120s)
  tab = open_toy()
  tab.press("tab")
  tab.press("space")
  tab.finger_down(css(canvas), 860.0, 205.0)
  wait(600ms)
  open_menu(tab)
  tab.finger_move(css(canvas), 860.0, 70.0)
  tab.key_down("up")
  wait(1300ms)
  tab.key_up("up")
  wait(500ms)
  expect has_ants(tab, middle + 250.0, 55, 90) and has_ants(tab, middle, 105, 150)
}

const pebble_buttons = [".pebble-small", ".pebble-medium", ".pebble-large"]

fn set_down(tab: BrowserTab, size: Str) { tab.click(css(".pebble-{size}")) }

fn pebbles_left(tab: BrowserTab) -> List<Text> { tab.texts(css(".pebbles .left")) }

fn disabled_pebbles(tab: BrowserTab) -> Int {
  pebble_buttons.count(button => tab.is_disabled(css(button)))
}

// These are the load and the best, if they show.
fn weights(tab: BrowserTab) -> List<Text> { tab.texts(css(".weights dd")) }

// Nothing else above the water is gray.
fn is_stone(tab: BrowserTab, x: F64, y: F64) -> Bool {
  color = tab.color_at(css(canvas), x, y)
  color.a == 255 and color.r < 190 and color.b + 15 > color.r and color.b < color.g + 25
}

// The middle of the stone that shows in this box of pixels.
fn find_stone(tab: BrowserTab, left: Int, top: Int, right: Int, bottom: Int) -> Point? {
  var total = Point {}, found = 0.0
  for y in top..bottom by 6 {
    for x in left..right by 6 {
      if not is_stone(tab, F64(x), F64(y)) { continue }
      total += Point { x: F64(x), y: F64(y) }
      found += 1.0
    }
  }

  if found > 0.0 { total / found } else { none }
}

test "each pebble's button counts down, and is disabled when it's empty or paused" {
  set_time_limit(120s)
  tab = open_toy()
  expect tab.texts(css(".pebbles .weight")) == ["25 ants", "100 ants", "300 ants"]
  expect pebbles_left(tab) == ["2 left", "2 left", "2 left"] and weights(tab) == []
  tab.click("Medium pebble, 100 ants, 2 left")
  expect tab.texts(css(".weights dt")) == ["load", "best"]
  wait(2s)
  tab.click("Medium pebble, 100 ants, 1 left")
  expect pebbles_left(tab) == ["2 left", "0 left", "2 left"]
  expect tab.is_disabled(css(".pebble-medium")) and disabled_pebbles(tab) == 1
  tab.click("Strand")
  expect pebbles_left(tab) == ["2 left", "2 left", "2 left"] and weights(tab) == []
  expect disabled_pebbles(tab) == 0
  tab.click("Pause")
  expect disabled_pebbles(tab) == 3
}

test "a bridge carries a pebble, which stops counting when it's picked up or put over a twig" {
  set_time_limit(600s)
  tab = open_toy()
  wait(30s)
  set_down(tab, "medium")
  wait(20s)
  expect weights(tab) == ["100", "100"] and tab.is_visible("A living bridge.")
  stone = find_stone(tab, 510, 230, 710, 360) else panic("the pebble should be on the bridge")
  point_at(tab, stone.x, stone.y)
  tab.pointer_down()
  expect weights(tab) == ["0", "100"]

  // These are over the heap, and over bare bark.
  for x in [260.0, 560.0] {
    point_at(tab, middle + x, 150.0)
    wait(1s)
    tab.pointer_up()
    for _ in 0..12 {
      wait(500ms)
      expect weights(tab) == ["0", "100"]
    }

    rest = find_stone(tab, 800, 150, 1210, 260) else panic("the pebble should be over the twig")
    expect (rest.x - middle - x).abs() < 50.0
    point_at(tab, rest.x, rest.y)
    tab.pointer_down()
  }

  tab.pointer_up()
  tab.click("Strand")
  expect weights(tab) == ["0", "100"]
  tab.type("Gap between the twigs", "90")
  expect weights(tab) == []
}

test "paused time doesn't count toward the best, and a window that moves the gap keeps it" {
  set_time_limit(600s)
  tab = open_toy()
  expect becomes_true(40s, () => tab.is_visible("A living bridge."))
  expect tab.has_text(css(".caption"), "pebble")
  set_down(tab, "small")
  wait(2s)
  tab.click("Pause")
  wait(10s)
  expect weights(tab) == ["25", "0"]
  tab.click("Play")
  wait(2500ms)
  expect weights(tab) == ["25", "0"]
  wait(2500ms)
  expect weights(tab) == ["25", "25"]

  tab.click("Pause")
  tab.resize(1000, 726)
  wait(100ms)
  expect weights(tab) == ["25", "25"]
  tab.resize(390, 800)
  wait(100ms)
  expect weights(tab) == ["25", "25"]
}

fn earn_25(tab: BrowserTab) {
  set_down(tab, "small")
  expect becomes_true(10s, () => weights(tab) == ["25", "25"])
}

fn gap(tab: BrowserTab) -> Text { tab.texts(css(".gap .number")).join("") }

test "turning a paused phone, and turning it back, keeps the best" {
  set_time_limit(120s)
  tab = open_toy_at(390, 664, has_touch_screen: true)
  earn_25(tab)
  tab.click("Pause")
  for (width, height, gap_mm) in [(750, 342, 100), (390, 664, 70)] {
    tab.resize(width, height)
    wait(200ms)
    expect gap(tab) == "{gap_mm} mm" and weights(tab) == ["25", "25"]
  }
}

test "a window that gets a little taller moves the twigs, and keeps the best" {
  set_time_limit(120s)
  tab = open_toy_at(375, 553, has_touch_screen: true)
  earn_25(tab)
  tab.click("Strand")
  expect gap(tab) == "72 mm"
  tab.resize(375, 563)
  wait(10s)
  expect gap(tab) == "70 mm" and weights(tab) == ["0", "25"]
}

test "a window that narrows a chosen gap keeps the best, and only moving the slider clears it" {
  set_time_limit(120s)
  tab = open_toy()
  tab.type("Gap between the twigs", "150")
  tab.click("Strand")
  earn_25(tab)
  tab.click("Strand")
  tab.resize(390, 664)
  wait(200ms)
  expect gap(tab) == "95 mm" and weights(tab) == ["0", "25"]
  tab.type("Gap between the twigs", "95")
  expect weights(tab) == ["0", "25"]
  tab.type("Gap between the twigs", "80")
  expect gap(tab) == "80 mm" and weights(tab) == []
}

test "after Clump, a pebble falls past the ants and sinks, and never counts" {
  set_time_limit(120s)
  tab = open_toy()
  tab.click("Clump")
  set_down(tab, each("small", "large"))
  always(() => weights(tab).all(figure => figure == "0"), () => wait(5s))
  expect pebbles_left(tab) == ["2 left", "2 left", "2 left"] and weights(tab) == []
}

test "a raft carries a small pebble, and a large one sinks through it" {
  set_time_limit(600s)
  tab = open_toy()
  tab.click("Drop")
  wait(20s)
  (size, figures_after, left) = each(("small", "25", "1 left"), ("large", "0", "2 left"))
  set_down(tab, size)
  wait(20s)
  expect (weights(tab).first() else "0") == figures_after
  expect tab.texts(css(".pebble-{size} .left")) == [left] and tab.is_visible("A raft.")
}

test "a pebble is drawn at its size, in the picture, the strain view and the magnifier" {
  set_time_limit(120s)
  tab = open_toy()
  if each(false, true) { tab.click("Strain") }
  tab.click("Clump")
  (size, radius) = each(("small", 14.0), ("medium", 22.0), ("large", 32.0))
  set_down(tab, size)
  tab.click("Pause")
  wait(100ms)
  expect is_stone(tab, middle + 0.85 * radius, 235.0)
  expect tab.color_at(css(canvas), middle + 1.15 * radius, 235.0).a == 0

  tab.click("Magnifier")
  point_at(tab, middle, 235.0)
  wait(100ms)
  inside = tab.color_at(css(canvas), middle + 2.5 * radius, 235.0)
  outside = tab.color_at(css(canvas), middle + 3.9 * radius, 235.0)
  expect is_stone(tab, middle + 2.5 * radius, 235.0) and inside != outside
}

test "on a phone, the pebbles' buttons and all seven figures show, clear of the twigs" {
  set_time_limit(120s)
  (width, height) = each((360, 740), (320, 568), (568, 320), (667, 375), (740, 360), (800, 360))
  tab = open_toy_at(width, height)
  set_down(tab, "small")
  expect_clear_layout(tab, width, height)
}

fn expect_clear_layout(tab: BrowserTab, width: Int, height: Int) {
  picture = tab.bounding_box(css(canvas))
  (labels, controls) =
    (tab.bounding_boxes(css(".figures dl > div")), tab.bounding_boxes(css(".toolbar button")))
  expect labels.size == 7 and controls.size == 11
  boxes = labels + controls + [tab.bounding_box(css(".caption")), tab.bounding_box(css(".gap"))]
  for box in boxes {
    expect box.x >= 0.0 and box.x + box.width <= F64(width) and box.y + box.height <= F64(height)
    expect boxes.count(other => other.overlaps(box)) == 1
  }

  twig_top = picture.height - (670.0 - 225.0) * min(picture.height / 670.0, picture.width / 600.0)
  header = tab.bounding_box(css(".stage header"))
  expect header.y + header.height < twig_top and controls.all(box => box.y >= picture.height)
  expect not tab.overflows_horizontally(css("html"))
  for button in pebble_buttons { expect not tab.overflows_horizontally(css(button)) }
}

// Whether nothing is painted behind a box. The sky is on another canvas.
fn is_over_sky(tab: BrowserTab, box: BoundingBox) -> Bool {
  for up in 0..box.height.to_int_clamped() by 12 {
    for across in 0..box.width.to_int_clamped() by 6 {
      color = tab.color_at(css(canvas), box.x + F64(across), box.y + box.height - F64(up))
      if color.a > 0 { return false }
    }
  }

  true
}

test "on a short phone too, no words or figures lie on a twig, an ant or a pebble" {
  set_time_limit(300s)
  (width, height) = each(
    (375, 553),
    (360, 560),
    (360, 512),
    (320, 500),
    (500, 400),
    (320, 568),
    (390, 664),
    (800, 360),
    (1220, 726),
  )

  tab = open_toy_at(width, height, has_touch_screen: width < 1000)
  set_down(tab, "small")
  wait(3s)
  names: List<Text> = ["holding", "straining", "free", "linking", "grips", "load", "best"]
  expect tab.texts(css(".figures dt")) == names and tab.texts(css(".figures dd")).size == 7
  expect tab.bounding_boxes(css(".caption, .figures dl > div")).all(box => is_over_sky(tab, box))
  expect_clear_layout(tab, width, height)
  expect tab.bounding_box(css("html")).height <= F64(height)
}

test "one finger carries a pebble to the top while another pinches, and a resize cuts off neither" {
  set_time_limit(120s)
  tab = open_toy_at(360, 740)
  bottom = tab.bounding_box(css(canvas)).height
  set_down(tab, "large")

  // The strand's top is at about 285, and there are 0.6 pixels to a unit.
  tab.finger_down(css(canvas), 180.0, bottom - 0.6 * (670.0 - 250.0), finger: 1)
  tab.finger_down(css(canvas), 70.0, bottom - 0.6 * (670.0 - 205.0), finger: 2)
  tab.finger_move(css(canvas), 180.0, 60.0, finger: 1)
  tab.finger_move(css(canvas), 70.0, 200.0, finger: 2)
  wait(1s)
  stone = find_stone(tab, 140, 20, 220, 100) else panic("the pebble should be at the top")
  expect stone.is_within(10.0, Point { x: 180.0, y: 60.0 })
  expect has_ants(tab, 70.0, 185, 215)

  tab.press_in("Pause", "enter")
  tab.resize(800, 360)
  wait(100ms)
  expect find_stone(tab, 380, 0, 420, 40) is not none and figures(tab)[..4].sum() == 400
  for x in 320..480 { expect tab.color_at(css(canvas), F64(x), 0.0).a == 0 }
}

test "the keys can pick a pebble up, carry it and let it go" {
  set_time_limit(120s)
  tab = open_toy()
  tab.press_in(css(".pebble-large"), "enter")

  // The ring starts on the strand, just under the pebble.
  tab.focus(css(canvas))
  tab.key_down("up")
  wait(300ms)
  tab.key_up("up")
  tab.press("space")
  tab.key_down("up")
  wait(1200ms)
  tab.key_up("up")
  wait(500ms)

  // This box is inside the ring, whose blurred edge is gray too.
  expect find_stone(tab, 598, 100, 622, 122) is not none and weights(tab) == ["0", "0"]
  tab.press("space")
  wait(1500ms)
  expect find_stone(tab, 598, 100, 622, 122) is none
}

const tight_hint = "They're holding tight, so they spring back and don't flow."

fn caption(tab: BrowserTab) -> Text { tab.texts(css(".caption")).join("") }

fn is_holding_tight(tab: BrowserTab) -> Bool {
  tab.attribute("Hold tight", "aria-pressed") == "true"
}

// The colors down the middle of the strand and across its heaps.
fn sample_picture(tab: BrowserTab) -> List<TestColor> {
  List.filled_by(60, step => tab.color_at(css(canvas), middle, 270.0 + 2.0 * F64(step)))
    + List.filled_by(60, step => tab.color_at(css(canvas), 310.0 + 10.0 * F64(step), 210.0))
}

test "Hold tight starts off, changes nothing while it's paused, and lasts through starting over" {
  set_time_limit(120s)
  tab = open_toy()
  expect tab.attribute("Hold tight", "aria-pressed") == "false"
  wait(2s)
  tab.click("Pause")
  wait(100ms)
  (counts, picture) = (figures(tab), sample_picture(tab))
  tab.click("Hold tight")
  wait(1s)
  expect is_holding_tight(tab) and figures(tab) == counts and sample_picture(tab) == picture
  expect caption(tab) == "Paused. Press Play to handle the ants again."
  tab.click("Play")
  expect caption(tab) == "A sagging strand. {tight_hint}"
  tab.click("Clump")
  expect is_holding_tight(tab) and caption(tab) == "Hanging on. {tight_hint}"
}

test "a strand that holds tight stays as it is, and thickens once it's let off" {
  set_time_limit(600s)
  tab = open_toy()
  old_caption = caption(tab)
  tab.click("Hold tight")
  tab.click("Strand")
  var grips = 0
  for _ in 0..60 {
    wait(500ms)
    expect figures(tab)[2..4] == [0, 0] and figures(tab)[4] >= grips
    grips = figures(tab)[4]
  }

  expect caption(tab) == "A sagging strand. {tight_hint}"
  tab.click("Hold tight")
  expect not is_holding_tight(tab) and caption(tab) == old_caption
  expect becomes_true(3s, () => figures(tab)[2] > 0)
  expect becomes_true(57s, () => tab.is_visible("A living bridge."))
}

test "Hold tight keeps the load and the best, and the free ants link up" {
  set_time_limit(600s)
  tab = open_toy()
  tab.click("Drop")
  wait(20s)
  set_down(tab, "small")
  wait(10s)
  tab.click("Hold tight")
  expect weights(tab) == ["25", "25"] and figures(tab)[2] > 0
  wait(20s)
  expect weights(tab) == ["25", "25"] and figures(tab)[2..4].sum() <= 3
}

// A touch screen gets bigger buttons.
test "the keys reach Hold tight, and everything fits with it on, with a touch screen or without" {
  set_time_limit(300s)
  (width, height) = each((320, 568), (360, 740), (390, 664), (800, 360), (1220, 726))
  tab = open_toy_at(width, height, has_touch_screen: each(false, true))
  set_down(tab, "small")
  expect_clear_layout(tab, width, height)
  tab.focus("Magnifier")
  tab.press("tab")
  expect tab.is_focused(role(:button, "Hold tight"))
  tab.press("space")
  expect is_holding_tight(tab)
  wait(100ms)
  expect_clear_layout(tab, width, height)
  tab.press("enter")
  expect not is_holding_tight(tab)

  // The switches have no row to themselves, and aren't too narrow to press.
  switches = tab.bounding_boxes(css(".switches button"))
  expect switches.all(box => box.width >= 24.0 and box.y == tab.bounding_box("Drop").y)
}
