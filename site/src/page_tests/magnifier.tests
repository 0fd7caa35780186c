// Where the magnifier is, and what it shows.
import test_tabs { BrowserTab, TestColor, css, wait }

import ../point { Point }
import ./helpers {
  canvas, find_circle, has_ants, is_color_at, middle, open_toy, open_toy_at, point_at,
}

with test_tabs

fn find_whole_glass(tab: BrowserTab) -> Point? {
  picture = tab.bounding_box(css(canvas))
  (lens, rim) = (TestColor { r: 245, g: 243, b: 216 }, TestColor { r: 217, g: 180, b: 95 })
  for y in 20..picture.height.to_int_clamped() by 40 {
    for x in 20..picture.width.to_int_clamped() by 40 {
      pixel = Point { x: F64(x), y: F64(y) }
      if is_color_at(tab, pixel, lens) { return find_circle(tab, rim, pixel) }
    }
  }

  none
}

test "the magnifier starts on the strand, and not where the pointer left the picture" {
  set_time_limit(120s)
  tab = open_toy()
  tab.click("Pause")
  point_at(tab, 1100.0, 640.0)
  tab.click("Magnifier")
  wait(100ms)
  center = find_whole_glass(tab) else panic("the glass should be in the picture")
  expect center.is_within(15.0, Point { x: middle, y: 325.0 })
  y = center.y.to_int_clamped()
  expect has_ants(tab, center.x, y - 12, y + 12)
}

test "the magnifier follows the pointer and enlarges what's under it, even while paused" {
  set_time_limit(120s)
  tab = open_toy()
  tab.click("Pause")
  tab.click("Magnifier")

  // The twig is 20 thick here, so it doesn't reach this far up unless it's enlarged.
  expect tab.color_at(css(canvas), middle + 430.0, 235.0).a == 0
  point_at(tab, middle + 430.0, 258.0)
  wait(100ms)
  bark = tab.color_at(css(canvas), middle + 430.0, 235.0)
  expect bark.a == 255 and bark.b < 140
  tab.click("Magnifier")
  wait(100ms)
  expect tab.color_at(css(canvas), middle + 430.0, 235.0).a == 0
}

test "the magnifier shows the ants right out to its rim" {
  set_time_limit(120s)
  tab = open_toy()
  tab.click("Drop")
  tab.click("Pause")
  tab.click("Magnifier")
  point_at(tab, middle, 150.0)
  wait(100ms)

  // The glass has a radius of 135, and hides the whole ball behind it.
  for x in [-120.0, 0.0, 120.0] { expect has_ants(tab, middle + x, 105, 195) }
}

test "with a finger near the top, the whole magnifier shows the pinched ants, beside the pinch" {
  set_time_limit(120s)
  tab = open_toy_at(844, 390, has_touch_screen: true)
  scale = tab.bounding_box(css(canvas)).height / 670.0
  tab.click("Magnifier")
  tab.finger_down(css(canvas), 422.0, 325.0 * scale)
  tab.finger_move(css(canvas), 422.0, 55.0)
  wait(1s)
  center = find_whole_glass(tab) else panic("the glass should be in the picture")

  // The glass's radius is 139 with its rim, and the pinch's white circle's is 45.
  expect center.distance_to(Point { x: 422.0, y: 55.0 }) > (139.0 + 45.0) * scale - 1.0
  y = center.y.to_int_clamped()
  expect has_ants(tab, center.x, y - 12, y + 12)
}

test "at each edge and corner the magnifier is whole, and over the strand it's above the finger" {
  set_time_limit(300s)
  tab = open_toy_at(390, 664, has_touch_screen: true)
  bottom = tab.bounding_box(css(canvas)).height
  tab.click("Magnifier")
  tab.click("Pause")

  // There are 0.65 pixels to a unit.
  for y in [10.0, bottom - 0.65 * (670.0 - 300.0), bottom / 2.0, bottom - 10.0] {
    for x in [10.0, 195.0, 380.0] {
      tab.finger_down(css(canvas), x, y)
      wait(100ms)
      center = find_whole_glass(tab) else panic("the glass should be in the picture at {x}, {y}")
      expect center.distance_to(Point { x, y }) > 0.65 * 180.0
      if x == 195.0 and y > 10.0 {
        expect center.is_within(2.0, Point { x, y: y - 0.65 * 185.0 })
      }

      tab.finger_up()
    }
  }
}
