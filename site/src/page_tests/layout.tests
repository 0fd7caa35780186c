// The words and the controls fit, in a window of any size.
import test_tabs { BoundingBox, BrowserTab, css, role, wait }

import ./helpers { canvas, is_holding_tight, open_toy_at, pebble_buttons, set_down }

with test_tabs

fn expect_clear_layout(tab: BrowserTab, width: Int, height: Int) {
  picture = tab.bounding_box(css(canvas))
  (labels, controls) =
    (tab.bounding_boxes(css(".figures dl > div")), tab.bounding_boxes(css(".toolbar button")))
  expect labels.size == 7 and controls.size == 11
  boxes = labels + controls + [tab.bounding_box(css(".caption")), tab.bounding_box(css(".gap"))]
  for box in boxes {
    expect box.x >= 0.0 and box.x + box.width <= F64(width) and box.y + box.height <= F64(height)
    expect boxes.count(other => other.overlaps(box)) == 1
  }

  twig_top = picture.height - (670.0 - 225.0) * min(picture.height / 670.0, picture.width / 600.0)
  header = tab.bounding_box(css(".stage header"))
  expect header.y + header.height < twig_top and controls.all(box => box.y >= picture.height)
  expect not tab.overflows_horizontally(css("html"))
  for button in pebble_buttons { expect not tab.overflows_horizontally(css(button)) }
}

// Whether nothing is painted behind a box. The sky is on another canvas.
fn is_over_sky(tab: BrowserTab, box: BoundingBox) -> Bool {
  for up in 0..box.height.to_int_clamped() by 12 {
    for across in 0..box.width.to_int_clamped() by 6 {
      color = tab.color_at(css(canvas), box.x + F64(across), box.y + box.height - F64(up))
      if color.a > 0 { return false }
    }
  }

  true
}

test "all five figures fit on a phone, side by side" {
  set_time_limit(120s)
  (width, height) = each((360, 740), (320, 568), (667, 375))
  tab = open_toy_at(width, height)
  boxes = tab.bounding_boxes(css(".census div"))
  expect boxes.size == 5 and boxes.all(box => box.x >= 0.0 and box.x + box.width <= F64(width))
  expect boxes.all(box => boxes.count(other => other.overlaps(box)) == 1)
  expect not tab.overflows_horizontally(css(".census div"))
  expect not tab.overflows_horizontally(css("html"))
}

test "on a phone, the pebbles' buttons and all seven figures show, clear of the twigs" {
  set_time_limit(120s)
  (width, height) = each((360, 740), (320, 568), (568, 320), (667, 375), (740, 360), (800, 360))
  tab = open_toy_at(width, height)
  set_down(tab, "small")
  expect_clear_layout(tab, width, height)
}

test "on a short phone too, no words or figures lie on a twig, an ant or a pebble" {
  set_time_limit(300s)
  (width, height) = each(
    (375, 553),
    (360, 560),
    (360, 512),
    (320, 500),
    (500, 400),
    (320, 568),
    (390, 664),
    (800, 360),
    (1220, 726),
  )

  tab = open_toy_at(width, height, has_touch_screen: width < 1000)
  set_down(tab, "small")
  wait(3s)
  names: List<Text> = ["holding", "straining", "free", "linking", "grips", "load", "best"]
  expect tab.texts(css(".figures dt")) == names and tab.texts(css(".figures dd")).size == 7
  expect tab.bounding_boxes(css(".caption, .figures dl > div")).all(box => is_over_sky(tab, box))
  expect_clear_layout(tab, width, height)
  expect tab.bounding_box(css("html")).height <= F64(height)
}

// A touch screen gets bigger buttons.
test "the keys reach Hold tight, and everything fits with it on, with a touch screen or without" {
  set_time_limit(300s)
  (width, height) = each((320, 568), (360, 740), (390, 664), (800, 360), (1220, 726))
  tab = open_toy_at(width, height, has_touch_screen: each(false, true))
  set_down(tab, "small")
  expect_clear_layout(tab, width, height)
  tab.focus("Magnifier")
  tab.press("tab")
  expect tab.is_focused(role(:button, "Hold tight"))
  tab.press("space")
  expect is_holding_tight(tab)
  wait(100ms)
  expect_clear_layout(tab, width, height)
  tab.press("enter")
  expect not is_holding_tight(tab)

  // The switches have no row to themselves, and aren't too narrow to press.
  switches = tab.bounding_boxes(css(".switches button"))
  expect switches.all(box => box.width >= 24.0 and box.y == tab.bounding_box("Drop").y)
}
