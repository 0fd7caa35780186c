// The pebbles, their buttons and the load.
import test_tabs { BrowserTab, css, wait }

import ./helpers {
  canvas, find_stone, is_stone, middle, open_toy, pebble_buttons, point_at, set_down, weights,
}

with test_tabs

fn pebbles_left(tab: BrowserTab) -> List<Text> { tab.texts(css(".pebbles .left")) }

fn disabled_pebbles(tab: BrowserTab) -> Int {
  pebble_buttons.count(button => tab.is_disabled(css(button)))
}

test "each pebble's button counts down, and is disabled when it's empty or paused" {
  set_time_limit(120s)
  tab = open_toy()
  expect tab.texts(css(".pebbles .weight")) == ["25 ants", "100 ants", "300 ants"]
  expect pebbles_left(tab) == ["2 left", "2 left", "2 left"] and weights(tab) == []
  tab.click("Medium pebble, 100 ants, 2 left")
  expect tab.texts(css(".weights dt")) == ["load", "best"]
  wait(2s)
  tab.click("Medium pebble, 100 ants, 1 left")
  expect pebbles_left(tab) == ["2 left", "0 left", "2 left"]
  expect tab.is_disabled(css(".pebble-medium")) and disabled_pebbles(tab) == 1
  tab.click("Strand")
  expect pebbles_left(tab) == ["2 left", "2 left", "2 left"] and weights(tab) == []
  expect disabled_pebbles(tab) == 0
  tab.click("Pause")
  expect disabled_pebbles(tab) == 3
}

test "a pebble is drawn at its size, in the picture, the strain view and the magnifier" {
  set_time_limit(120s)
  tab = open_toy()
  if each(false, true) { tab.click("Strain") }
  tab.click("Clump")
  (size, radius) = each(("small", 14.0), ("medium", 22.0), ("large", 32.0))
  set_down(tab, size)
  tab.click("Pause")
  wait(100ms)
  expect is_stone(tab, middle + 0.85 * radius, 235.0)
  expect tab.color_at(css(canvas), middle + 1.15 * radius, 235.0).a == 0

  tab.click("Magnifier")
  point_at(tab, middle, 235.0)
  wait(100ms)
  inside = tab.color_at(css(canvas), middle + 2.5 * radius, 235.0)
  outside = tab.color_at(css(canvas), middle + 3.9 * radius, 235.0)
  expect is_stone(tab, middle + 2.5 * radius, 235.0) and inside != outside
}

test "a bridge carries a pebble, which stops counting when it's picked up or put over a twig" {
  set_time_limit(600s)
  tab = open_toy()
  wait(30s)
  set_down(tab, "medium")
  wait(20s)
  expect weights(tab) == ["100", "100"] and tab.is_visible("A living bridge.")
  stone = find_stone(tab, 510, 230, 710, 360) else panic("the pebble should be on the bridge")
  point_at(tab, stone.x, stone.y)
  tab.pointer_down()
  expect weights(tab) == ["0", "100"]

  // These are over the heap, and over bare bark.
  for x in [260.0, 560.0] {
    point_at(tab, middle + x, 150.0)
    wait(1s)
    tab.pointer_up()
    for _ in 0..12 {
      wait(500ms)
      expect weights(tab) == ["0", "100"]
    }

    rest = find_stone(tab, 800, 150, 1210, 260) else panic("the pebble should be over the twig")
    expect (rest.x - middle - x).abs() < 50.0
    point_at(tab, rest.x, rest.y)
    tab.pointer_down()
  }

  tab.pointer_up()
  tab.click("Strand")
  expect weights(tab) == ["0", "100"]
  tab.type("Gap between the twigs", "90")
  expect weights(tab) == []
}

test "a raft carries a small pebble, and a large one sinks through it" {
  set_time_limit(600s)
  tab = open_toy()
  tab.click("Drop")
  wait(20s)
  (size, figures_after, left) = each(("small", "25", "1 left"), ("large", "0", "2 left"))
  set_down(tab, size)
  wait(20s)
  expect (weights(tab).first() else "0") == figures_after
  expect tab.texts(css(".pebble-{size} .left")) == [left] and tab.is_visible("A raft.")
}

test "after Clump, a pebble falls past the ants and sinks, and never counts" {
  set_time_limit(120s)
  tab = open_toy()
  tab.click("Clump")
  set_down(tab, each("small", "large"))
  always(() => weights(tab).all(figure => figure == "0"), () => wait(5s))
  expect pebbles_left(tab) == ["2 left", "2 left", "2 left"] and weights(tab) == []
}
