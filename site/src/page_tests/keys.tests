// The keyboard, and its ring.
import test_tabs { BrowserTab, TestColor, css, wait }

import ../point { Point }
import ./helpers {
  canvas, find_circle, find_stone, has_ants, has_ants_at_height, middle, open_toy, open_toy_at,
  point_at, weights,
}

with test_tabs

// The ring starts near here, on the strand.
const first_ring = Point { x: middle, y: 330.0 }

const arrows = [
  ("right", Point { x: 1.0 }),
  ("up", Point { y: -1.0 }),
  ("left", Point { x: -1.0 }),
  ("down", Point { y: 1.0 }),
]

type Interruption = hover | click | touch

fn find_ring(tab: BrowserTab, near: Point) -> Point {
  color = TestColor { r: 23, g: 96, b: 122 }
  find_circle(tab, color, near) else panic("the ring should be near {near.x}, {near.y}")
}

fn interrupt(tab: BrowserTab, interruption: Interruption) {
  if interruption == :touch {
    tab.finger_down(css(canvas), middle + 500.0, 80.0)
    tab.finger_up()
    return
  }

  point_at(tab, middle + 500.0, 80.0)
  if interruption == :click {
    tab.pointer_down()
    tab.pointer_up()
  }
}

test "the keys can pinch the strand and lift it, and Space, Escape or tabbing away lets go" {
  set_time_limit(120s)
  tab = open_toy()
  tab.press("tab")
  expect tab.is_focused(css(canvas))
  tab.press("space")
  tab.key_down("up")
  wait(1300ms)
  tab.key_up("up")
  wait(500ms)
  expect has_ants(tab, middle, 105, 150) and not has_ants(tab, middle, 40, 70)
  key = each("space", "escape", "tab")
  tab.press(key)
  wait(1500ms)
  expect not has_ants(tab, middle, 105, 150)
  expect tab.is_focused(css(canvas)) == (key != "tab")
}

test "Enter taps the strand" {
  set_time_limit(120s)
  tab = open_toy()
  tab.press("tab")
  wait(400ms)
  expect not has_ants(tab, middle, 365, 410)
  tab.press("enter")
  wait(150ms)
  expect has_ants(tab, middle, 365, 410)
}

test "the keys can pick a pebble up, carry it and let it go" {
  set_time_limit(120s)
  tab = open_toy()
  tab.press_in(css(".pebble-large"), "enter")

  // The ring starts on the strand, just under the pebble.
  tab.focus(css(canvas))
  tab.key_down("up")
  wait(300ms)
  tab.key_up("up")
  tab.press("space")
  tab.key_down("up")
  wait(1200ms)
  tab.key_up("up")
  wait(500ms)

  // This box is inside the ring, whose blurred edge is gray too.
  expect find_stone(tab, 598, 100, 622, 122) is not none and weights(tab) == ["0", "0"]
  tab.press("space")
  wait(1500ms)
  expect find_stone(tab, 598, 100, 622, 122) is none
}

test "in an upright window, the keys carry ants to the top, and they fall when they're let go" {
  set_time_limit(120s)
  (width, height, climb) = each((390, 800, 4300ms), (820, 1180, 2800ms))
  tab = open_toy_at(width, height)
  tab.press("tab")
  tab.press("space")
  tab.key_down("up")
  wait(climb)
  tab.key_up("up")
  wait(1s)
  expect has_ants_at_height(tab, 60)
  tab.press("space")
  wait(3s)
  expect not has_ants_at_height(tab, 60)
}

test "whatever a pointer does elsewhere, and whenever, the keys' pinch goes where the keys say" {
  set_time_limit(300s)
  (interruption, is_midway) = (each(Interruption.all), each(false, true))
  tab = open_toy()
  tab.press("tab")
  tab.press("space")
  if not is_midway { interrupt(tab, interruption) }
  tab.key_down("up")
  wait(600ms)
  if is_midway { interrupt(tab, interruption) }
  wait(700ms)
  tab.key_up("up")
  wait(500ms)
  expect has_ants(tab, middle, 105, 150) and not has_ants(tab, middle + 500.0, 20, 110)
}

test "twenty presses of Right move the ring, though each is over before the next frame" {
  set_time_limit(120s)
  tab = open_toy()
  tab.press("tab")
  wait(100ms)
  start = find_ring(tab, first_ring)
  for _ in 0..20 { tab.press("right") }
  wait(100ms)
  end = find_ring(tab, start + Point { x: 80.0 })
  expect end.x - start.x >= 80.0 and end.y == start.y
}

test "short presses of Down take the keys' pinch along" {
  set_time_limit(120s)
  tab = open_toy()
  tab.press("tab")
  tab.press("space")
  wait(100ms)
  start = find_ring(tab, first_ring)
  below = start.y.to_int_clamped() + 40
  expect not has_ants(tab, start.x, below - 6, below + 12)
  for _ in 0..10 {
    tab.press("down")
    wait(200ms)
  }

  wait(1s)
  expect find_ring(tab, start + Point { y: 40.0 }).y - start.y >= 40.0
  expect has_ants(tab, start.x, below - 6, below + 12)
}

test "each press of any arrow moves the ring 1 mm, however short, and however slow the frames" {
  set_time_limit(600s)
  tab = open_toy()
  tab.press_in("Pause", "enter")
  tab.focus(css(canvas))
  frame_rate = each(5, 60, 240)
  wait(200ms)
  var ring = find_ring(tab, first_ring)
  for held in [0ms, 5ms, 12ms, 20ms] {
    for (arrow, way) in arrows {
      tab.set_frame_rate(frame_rate)
      for _ in 0..4 {
        tab.key_down(arrow)
        wait(held)
        tab.key_up(arrow)
      }

      tab.set_frame_rate(20)
      wait(200ms)
      before = ring
      ring = find_ring(tab, before + way * 16.0)

      // The ring is found to the nearest half pixel.
      expect (ring - before).dot(way) >= 15.5 and ring.is_within(32.0, before)
      expect (ring - before).dot(Point { x: way.y, y: way.x }).abs() <= 0.5
    }
  }
}

test "a held arrow goes at 150 a second and no farther, and a press of another meanwhile counts" {
  set_time_limit(120s)
  tab = open_toy()
  tab.press("tab")
  wait(100ms)
  start = find_ring(tab, first_ring)
  tab.key_down("up")
  for _ in 0..5 {
    wait(200ms)
    tab.press("left")
    tab.key_repeat("up")
  }

  tab.key_up("up")
  wait(100ms)
  goal = start + Point { x: -20.0, y: -150.0 }
  expect find_ring(tab, goal).is_within(1.5, goal)
}

test "two arrows that are held together move the ring no faster than one" {
  set_time_limit(120s)
  tab = open_toy()
  tab.press("tab")
  wait(100ms)
  goal = find_ring(tab, first_ring) + Point { x: 106.0, y: -106.0 }
  for arrow in ["up", "right"] { tab.key_down(arrow) }
  wait(1s)
  for arrow in ["up", "right"] { tab.key_up(arrow) }
  wait(100ms)
  expect find_ring(tab, goal).is_within(2.0, goal)
}

test "an arrow that's pressed with Ctrl, Alt or Meta leaves the ring where it is" {
  set_time_limit(120s)
  tab = open_toy()
  tab.press("tab")
  wait(100ms)
  start = find_ring(tab, first_ring)
  for shortcut in ["ctrl+right", "alt+up", "meta+down"] {
    for _ in 0..5 { tab.press(shortcut) }
    wait(100ms)
    expect find_ring(tab, start) == start
  }
}

test "the keys' ring comes down with the top of a window that gets shorter" {
  set_time_limit(120s)
  tab = open_toy_at(390, 800)
  tab.press("tab")
  tab.key_down("up")
  wait(4s)
  tab.key_up("up")
  tab.resize(800, 360)
  wait(200ms)
  expect tab.color_at(css(canvas), 400.0, 37.0).a > 200
}
