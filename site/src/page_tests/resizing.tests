// What the picture shows when the window changes.
import test_tabs { BrowserTab, css, wait }

import ../point { Point }
import ./helpers {
  canvas, figures, find_stone, has_ants, has_ants_at_height, lift_strand_by_finger, open_toy,
  open_toy_at, point_at, set_down,
}

with test_tabs

// Whether there's an ant in the picture's first row, near its middle.
fn is_cut_off_at_top(tab: BrowserTab) -> Bool {
  half_width = tab.bounding_box(css(canvas)).width / 2.0
  for x in -16..=16 {
    if has_ants(tab, half_width + F64(x), 0, 1) { return true }
  }

  false
}

test "narrowing the window cuts off no ants, whether it's paused or still catching up" {
  set_time_limit(120s)
  tab = open_toy()
  if each(true, false) { tab.click("Pause") }
  tab.resize(390, 800)
  wait(100ms)

  // Both heaps are well inside the picture, and nothing is in its first column or its last.
  for heap in [113.0, 277.0] {
    expect [-4.0, 0.0, 4.0].any(x => has_ants(tab, heap + x, 540, 610))
  }

  for x in [1.0, 388.0] { expect not has_ants(tab, x, 350, 650) }
}

test "the pointer is over what it seems to be, while the picture is drawn back" {
  set_time_limit(120s)
  tab = open_toy()
  tab.click("Pause")
  tab.click("Magnifier")
  tab.resize(610, 800)
  wait(100ms)

  // The pond is at half its size, so this is on the right twig, 430 from the middle.
  (x, y) = (305.0 + 215.0, tab.bounding_box(css(canvas)).height - (670.0 - 258.0) / 2.0)
  point_at(tab, x, y)
  wait(100ms)
  bark = tab.color_at(css(canvas), x, y - 12.0)
  expect bark.a == 255 and bark.b < 140
}

test "ants that are high up stay in the picture when the window gets shorter, paused or not" {
  set_time_limit(120s)
  tab = open_toy_at(390, 800)
  lift_strand_by_finger(tab)
  is_paused = each(true, false)
  if is_paused { tab.press_in("Pause", "enter") }
  tab.resize(800, 360)
  wait(100ms)
  expect tab.is_visible(if is_paused { "Play" } else { "Pause" })
  expect has_ants_at_height(tab, 25) and not is_cut_off_at_top(tab)
  if is_paused { tab.press_in("Play", "enter") }
  wait(1s)
  expect has_ants_at_height(tab, 25) and not is_cut_off_at_top(tab)

  // Once they've fallen, the pond fills the picture again, so the right twig is back in place.
  expect tab.color_at(css(canvas), 400.0 + 195.0, 117.0).a == 0
  tab.finger_up()
  wait(4s)
  expect tab.color_at(css(canvas), 400.0 + 195.0, 117.0).a == 255
}

test "turning a paused phone doesn't draw the picture back for an empty sky" {
  set_time_limit(120s)
  tab = open_toy_at(390, 800)
  tab.click("Pause")
  tab.resize(800, 360)
  wait(100ms)
  expect tab.color_at(css(canvas), 400.0 + 195.0, 120.0).a == 255
}

test "one finger carries a pebble to the top while another pinches, and a resize cuts off neither" {
  set_time_limit(120s)
  tab = open_toy_at(360, 740)
  bottom = tab.bounding_box(css(canvas)).height
  set_down(tab, "large")

  // The strand's top is at about 285, and there are 0.6 pixels to a unit.
  tab.finger_down(css(canvas), 180.0, bottom - 0.6 * (670.0 - 250.0), finger: 1)
  tab.finger_down(css(canvas), 70.0, bottom - 0.6 * (670.0 - 205.0), finger: 2)
  tab.finger_move(css(canvas), 180.0, 60.0, finger: 1)
  tab.finger_move(css(canvas), 70.0, 200.0, finger: 2)
  wait(1s)
  stone = find_stone(tab, 140, 20, 220, 100) else panic("the pebble should be at the top")
  expect stone.is_within(10.0, Point { x: 180.0, y: 60.0 })
  expect has_ants(tab, 70.0, 185, 215)

  tab.press_in("Pause", "enter")
  tab.resize(800, 360)
  wait(100ms)
  expect find_stone(tab, 380, 0, 420, 40) is not none and figures(tab)[..4].sum() == 400
  for x in 320..480 { expect tab.color_at(css(canvas), F64(x), 0.0).a == 0 }
}
