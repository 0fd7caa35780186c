// What earns the best, what keeps it and what clears it.
import test_tabs { BrowserTab, becomes_true, css, wait }

import ./helpers { gap, open_toy, open_toy_at, set_down, weights }

with test_tabs

fn earn_25(tab: BrowserTab) {
  set_down(tab, "small")
  expect becomes_true(10s, () => weights(tab) == ["25", "25"])
}

test "paused time doesn't count toward the best, and a window that moves the gap keeps it" {
  set_time_limit(600s)
  tab = open_toy()
  expect becomes_true(40s, () => tab.is_visible("A living bridge."))
  expect tab.has_text(css(".caption"), "pebble")
  set_down(tab, "small")
  wait(2s)
  tab.click("Pause")
  wait(10s)
  expect weights(tab) == ["25", "0"]
  tab.click("Play")
  wait(2500ms)
  expect weights(tab) == ["25", "0"]
  wait(2500ms)
  expect weights(tab) == ["25", "25"]

  tab.click("Pause")
  tab.resize(1000, 726)
  wait(100ms)
  expect weights(tab) == ["25", "25"]
  tab.resize(390, 800)
  wait(100ms)
  expect weights(tab) == ["25", "25"]
}

test "at 10 frames a second the toy plays at half speed, so a best takes ten seconds" {
  set_time_limit(120s)
  tab = open_toy()
  tab.set_frame_rate(10)
  set_down(tab, "small")
  wait(9s)
  expect weights(tab) == ["25", "0"]
  wait(2s)
  expect weights(tab) == ["25", "25"]
}

test "turning a paused phone, and turning it back, keeps the best" {
  set_time_limit(120s)
  tab = open_toy_at(390, 664, has_touch_screen: true)
  earn_25(tab)
  tab.click("Pause")
  for (width, height, gap_mm) in [(750, 342, 100), (390, 664, 70)] {
    tab.resize(width, height)
    wait(200ms)
    expect gap(tab) == "{gap_mm} mm" and weights(tab) == ["25", "25"]
  }
}

test "a window that gets a little taller moves the twigs, and keeps the best" {
  set_time_limit(120s)
  tab = open_toy_at(375, 553, has_touch_screen: true)
  earn_25(tab)
  tab.click("Strand")
  expect gap(tab) == "72 mm"
  tab.resize(375, 563)
  wait(10s)
  expect gap(tab) == "70 mm" and weights(tab) == ["0", "25"]
}

test "a window that narrows a chosen gap keeps the best, and only moving the slider clears it" {
  set_time_limit(120s)
  tab = open_toy()
  tab.type("Gap between the twigs", "150")
  tab.click("Strand")
  earn_25(tab)
  tab.click("Strand")
  tab.resize(390, 664)
  wait(200ms)
  expect gap(tab) == "95 mm" and weights(tab) == ["0", "25"]
  tab.type("Gap between the twigs", "95")
  expect weights(tab) == ["0", "25"]
  tab.type("Gap between the twigs", "80")
  expect gap(tab) == "80 mm" and weights(tab) == []
}
