// The mouse and the fingers.
import test_tabs { BrowserTab, css, wait }

import ./helpers {
  canvas, has_ants, has_ants_at_height, lift_strand_by_finger, middle, open_toy, open_toy_at,
  point_at,
}

with test_tabs

fn open_menu(tab: BrowserTab) { tab.fire_event(css(canvas), "contextmenu") }

test "dragging the strand carries it along, and it falls back when it's let go" {
  set_time_limit(120s)
  tab = open_toy()
  point_at(tab, middle, 325.0)
  tab.pointer_down()
  point_at(tab, middle, 120.0)
  wait(1s)
  expect has_ants(tab, middle, 100, 140) and not has_ants(tab, middle, 300, 350)
  tab.pointer_up()
  wait(2s)
  expect not has_ants(tab, middle, 100, 140)
}

test "a click knocks the strand down, and a long press doesn't" {
  set_time_limit(120s)
  tab = open_toy()
  is_long = each(false, true)
  point_at(tab, middle, 325.0)
  tab.pointer_down()
  wait(if is_long { 400ms } else { 50ms })
  tab.pointer_up()
  wait(150ms)
  expect has_ants(tab, middle, 365, 410) == not is_long
}

test "a click still taps if it strays 7 pixels and comes back, but not if it strays 9" {
  set_time_limit(120s)
  tab = open_toy()
  (stray, is_tap) = each((7.0, true), (9.0, false))
  point_at(tab, middle, 325.0)
  tab.pointer_down()
  point_at(tab, middle + stray, 325.0)
  point_at(tab, middle, 325.0)
  wait(50ms)
  tab.pointer_up()
  wait(150ms)
  expect has_ants(tab, middle, 365, 410) == is_tap
}

test "two fingers each carry their own ants, and drop them if the touch is interrupted" {
  set_time_limit(120s)
  tab = open_toy()
  tab.finger_down(css(canvas), 360.0, 205.0, finger: 1)
  tab.finger_down(css(canvas), 860.0, 205.0, finger: 2)
  tab.finger_move(css(canvas), 460.0, 70.0, finger: 1)
  tab.finger_move(css(canvas), 760.0, 70.0, finger: 2)
  wait(700ms)
  expect has_ants(tab, middle - 150.0, 55, 90) and has_ants(tab, middle + 150.0, 55, 90)
  tab.cancel_touch()
  wait(2s)
  expect not has_ants(tab, middle - 150.0, 55, 90) and not has_ants(tab, middle + 150.0, 55, 90)
}

test "in an upright window, a finger carries ants to the top, and they fall when it lifts" {
  set_time_limit(120s)
  (width, height) = each((390, 800), (820, 1180))
  tab = open_toy_at(width, height)
  lift_strand_by_finger(tab)
  expect has_ants_at_height(tab, 60)
  tab.finger_up()
  wait(3s)
  expect not has_ants_at_height(tab, 60)
}

test "on an upright phone, a press on the sky doesn't catch the ball beneath it" {
  set_time_limit(120s)
  tab = open_toy_at(390, 800)
  tab.click("Drop")
  tab.finger_down(css(canvas), 195.0, 160.0)
  wait(3s)
  expect not has_ants(tab, 195.0, 100, 420) and has_ants_at_height(tab, 650)
}

test "leaving the tab in the middle of a drag lets go" {
  set_time_limit(120s)
  tab = open_toy()
  point_at(tab, middle, 325.0)
  tab.pointer_down()
  point_at(tab, middle, 120.0)
  wait(700ms)
  expect has_ants(tab, middle, 100, 140)
  tab.hide()
  tab.show()
  wait(2s)
  expect not has_ants(tab, middle, 100, 140)
}

test "a context menu ends the mouse's pinch" {
  set_time_limit(120s)
  tab = open_toy()
  point_at(tab, middle, 325.0)
  tab.pointer_down()
  wait(100ms)
  open_menu(tab)
  point_at(tab, middle, 120.0)
  wait(1s)
  expect not has_ants(tab, middle, 100, 140) and has_ants(tab, middle, 300, 350)
}

test "a click that opens a context menu doesn't tap" {
  set_time_limit(120s)
  tab = open_toy()
  point_at(tab, middle, 325.0)
  tab.pointer_down()
  wait(50ms)
  open_menu(tab)
  tab.pointer_up()
  wait(150ms)
  expect not has_ants(tab, middle, 365, 410)
}

test "a finger keeps its pinch when a context menu opens, and so do the keys" {
  set_time_limit(120s)
  tab = open_toy()
  tab.press("tab")
  tab.press("space")
  tab.finger_down(css(canvas), 860.0, 205.0)
  wait(600ms)
  open_menu(tab)
  tab.finger_move(css(canvas), 860.0, 70.0)
  tab.key_down("up")
  wait(1300ms)
  tab.key_up("up")
  wait(500ms)
  expect has_ants(tab, middle + 250.0, 55, 90) and has_ants(tab, middle, 105, 150)
}
