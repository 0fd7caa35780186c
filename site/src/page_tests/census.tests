// The counts and the caption, and the ants' colors, which go with them.
import test_tabs { BrowserTab, TestColor, css, wait }

import ../layouts { Layout }
import ../pond { Pond }
import ./helpers { canvas, figures, has_ants, middle, open_toy, point_at }

with test_tabs

// Whether any of a column of points is mainly blue, as an ant at ease is in the strain view.
fn has_blue(tab: BrowserTab, x: F64, from_y: Int, to_y: Int) -> Bool {
  for y in from_y..to_y by 2 {
    color = tab.color_at(css(canvas), x, F64(y))
    if color.a > 200 and color.b > color.r + 60 { return true }
  }

  false
}

// No other ant is as yellow as a free one, or as purple as one that's linking.
fn is_gold(color: TestColor) -> Bool { color.r > color.g > color.b + 90 }

fn is_violet(color: TestColor) -> Bool { color.b > color.r + 20 and color.r > color.g + 20 }

// Whether any point on the strand or its heaps has such a color.
fn has_color(tab: BrowserTab, is_wanted: fn(TestColor) -> Bool) -> Bool {
  for y in 190..340 by 7 {
    for x in -330..330 by 7 {
      color = tab.color_at(css(canvas), middle + F64(x), F64(y))
      if color.a > 200 and is_wanted(color) { return true }
    }
  }

  false
}

fn play_for(tab: BrowserTab, time: Duration) {
  tab.click("Play")
  wait(time)
  tab.click("Pause")
  wait(100ms)
}

test "the figures account for all 400 ants, and the caption follows what they do" {
  set_time_limit(120s)
  tab = open_toy()
  wait(2s)
  [holding, straining, free, linking, grips] = figures(tab) else panic("there should be five")
  expect holding + straining + free + linking == 400 and holding > 250
  expect 10 < free and free + linking <= 70
  expect 2 * (holding + straining) < grips < 3 * 400 + 100
  expect tab.is_visible("A sagging strand.")

  // In a ball that has just been let go, every ant is linked and none bears any weight.
  tab.click("Drop")
  expect figures(tab)[..4] == [400, 0, 0, 0] and tab.is_visible("In the air.")
  wait(2500ms)
  expect tab.is_visible("A clump afloat.")
  tab.click("Pause")
  expect tab.is_visible("Paused.")
}

test "some ants are counted as linking, and the four counts always come to 400" {
  set_time_limit(300s)
  tab = open_toy()
  expect tab.texts(css(".census dt")) == ["holding", "straining", "free", "linking", "grips"]
  var most_linking = 0
  for _ in 0..50 {
    wait(500ms)
    counts = figures(tab)
    expect counts[..4].sum() == 400
    most_linking = max(most_linking, counts[3])
  }

  expect most_linking > 0
}

test "a pull shows in the count of straining ants, before any has had time to come free" {
  set_time_limit(120s)
  tab = open_toy()
  point_at(tab, middle, 325.0)
  tab.pointer_down()
  for step in 1..=6 {
    point_at(tab, middle, 325.0 + 25.0 * F64(step))
    wait(100ms)
  }

  tab.pointer_up()
  tab.click("Pause")
  [holding, straining, free, linking, _] = figures(tab) else panic("there should be five")
  expect straining > 10 and holding == 400 - straining and free == 0 and linking == 0
}

test "there's an ant in the picture at each of the 400 places, and in the strain view too" {
  set_time_limit(300s)
  tab = open_toy()
  if each(false, true) { tab.click("Strain") }
  tab.click("Drop")
  tab.click("Pause")
  wait(100ms)

  // The ball is in clear air, so an opaque pixel there is an ant.
  for place in Layout.ball.places(Pond {}) {
    expect tab.color_at(css(canvas), middle + place.x, place.y).a > 240
  }
}

test "free ants are gold and linking ones violet, in the picture and in the strain view" {
  set_time_limit(300s)
  tab = open_toy()
  if each(false, true) { tab.click("Strain") }
  tab.click("Pause")
  wait(100ms)
  expect figures(tab)[2..4] == [0, 0]
  expect not has_color(tab, color => is_gold(color) or is_violet(color))

  // The first to come free haven't arrived yet.
  play_for(tab, 1s)
  expect figures(tab)[2] > 0 and has_color(tab, is_gold)
  expect figures(tab)[3] == 0 and not has_color(tab, is_violet)
  play_for(tab, 5s)
  expect figures(tab)[2] > 20 and has_color(tab, is_gold)
  expect figures(tab)[3] > 0 and has_color(tab, is_violet)
}

test "the strain view shows a falling ball as unstrained, and can be turned off again" {
  set_time_limit(120s)
  tab = open_toy()
  tab.click("Strain")
  expect tab.attribute("Strain", "aria-pressed") == "true"
  tab.click("Drop")
  tab.click("Pause")
  wait(100ms)
  expect has_blue(tab, middle, 130, 170) and not has_ants(tab, middle, 130, 170)
  tab.click("Strain")
  wait(100ms)
  expect has_ants(tab, middle, 130, 170) and not has_blue(tab, middle, 130, 170)
}
