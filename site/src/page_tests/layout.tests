// The words and the controls fit the window. test/words_in_the_sky.mjs tries the words at thousands
// more sizes.
import test_tabs { BoundingBox, BrowserTab, css, role, wait }

import ./helpers { canvas, is_holding_tight, open_toy_at, pebble_buttons, set_down }

with test_tabs

const upright_windows = [
  (320, 500), (320, 568), (360, 512), (360, 560), (360, 740), (375, 553), (390, 664),
]

const wide_windows = [(500, 400), (568, 320), (667, 375), (740, 360), (800, 360), (1220, 726)]

const counts: List<Text> = ["holding", "straining", "free", "linking", "grips"]
const counts_and_weights: List<Text> = counts + ["load", "best"]

// Just these figures show. They, the caption and the controls are in the window and off each other.
fn expect_fit(tab: BrowserTab, width: Int, height: Int, names: [Text]) {
  expect tab.texts(css(".figures dt")) == names and tab.texts(css(".figures dd")).size == names.size
  picture = tab.bounding_box(css(canvas))
  (labels, controls) =
    (tab.bounding_boxes(css(".figures dl > div")), tab.bounding_boxes(css(".toolbar button")))
  expect labels.size == names.size and controls.size == 11
  boxes = labels + controls + [tab.bounding_box(css(".caption")), tab.bounding_box(css(".gap"))]
  for box in boxes {
    expect box.x >= 0.0 and box.x + box.width <= F64(width) and box.y + box.height <= F64(height)
    expect boxes.count(other => other.overlaps(box)) == 1
  }

  twig_top = picture.height - (670.0 - 225.0) * min(picture.height / 670.0, picture.width / 600.0)
  header = tab.bounding_box(css(".stage header"))
  expect header.y + header.height < twig_top and controls.all(box => box.y >= picture.height)
  expect tab.bounding_box(css("html")).height <= F64(height)
  expect not tab.overflows_horizontally(css("html"))
  expect not tab.overflows_horizontally(css(".census div"))
  for button in pebble_buttons { expect not tab.overflows_horizontally(css(button)) }

  // The switches have no row to themselves, and aren't too narrow to press.
  switches = tab.bounding_boxes(css(".switches button"))
  expect switches.all(box => box.width >= 24.0 and box.y == tab.bounding_box("Drop").y)
}

// Whether nothing is painted behind a box. The sky is on another canvas.
fn is_over_sky(tab: BrowserTab, box: BoundingBox) -> Bool {
  for up in 0..box.height.to_int_clamped() by 12 {
    for across in 0..box.width.to_int_clamped() by 6 {
      color = tab.color_at(css(canvas), box.x + F64(across), box.y + box.height - F64(up))
      if color.a > 0 { return false }
    }
  }

  true
}

test "everything fits, no words lie on a twig, an ant or a pebble, and the keys reach Hold tight" {
  set_time_limit(600s)
  (width, height) = each(upright_windows[..] + wide_windows)

  // A touch screen gets bigger buttons, with which the lowest window scrolls. That's a known limit.
  has_touch_screen = if height == 320 { false } else { each(false, true) }
  tab = open_toy_at(width, height, has_touch_screen: has_touch_screen)
  expect_fit(tab, width, height, counts)
  set_down(tab, "small")
  expect_fit(tab, width, height, counts_and_weights)
  wait(3s)
  expect_fit(tab, width, height, counts_and_weights)
  expect tab.bounding_boxes(css(".caption, .figures dl > div")).all(box => is_over_sky(tab, box))

  // Holding tight has a caption of its own.
  tab.focus("Magnifier")
  tab.press("tab")
  expect tab.is_focused(role(:button, "Hold tight"))
  tab.press("space")
  expect is_holding_tight(tab)
  wait(100ms)
  expect_fit(tab, width, height, counts_and_weights)
  tab.press("enter")
  expect not is_holding_tight(tab)
}
