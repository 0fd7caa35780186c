// The page as a whole: opening it, Pause, starting over, the slider and About. Its other tests are
// in page_tests/, by subject.
import test_tabs { css, open_blank_tab, wait }

import ./page_tests/helpers { canvas, gap, has_ants, middle, open_toy, point_at }
import ./trials { Setting }

with test_tabs

test "the page opens on a strand that hangs between two twigs, above the puddle" {
  set_time_limit(120s)
  tab = open_toy()
  expect has_ants(tab, middle, 300, 350)
  expect not has_ants(tab, middle, 200, 280) and not has_ants(tab, middle, 380, 430)
  expect tab.color_at(css(canvas), 30.0, 273.0).a == 255
  water = tab.color_at(css(canvas), middle, 650.0)
  expect water.b > water.r and water.a > 100
}

test "a phone opens on the gap that the trials use" {
  set_time_limit(120s)
  tab = open_blank_tab()
  tab.resize(390, 800)
  tab.visit("/")
  wait(100ms)
  expect gap(tab) == "{Setting.phone.gap_mm} mm"
  expect tab.is_visible("A sagging strand.")
}

test "someone who has asked for less motion gets a still picture, until they press Play" {
  set_time_limit(120s)
  tab = open_blank_tab()
  tab.set_reduced_motion(true)
  tab.visit("/")
  wait(200ms)
  expect tab.is_visible("Paused.")
  tab.click("Play")
  expect tab.is_visible("A sagging strand.")
}

test "Pause stops the ants, and a click meanwhile isn't saved up" {
  set_time_limit(120s)
  tab = open_toy()
  tab.click("Drop")
  tab.click("Pause")
  point_at(tab, middle, 150.0)
  tab.pointer_down()
  tab.pointer_up()
  wait(1s)
  expect has_ants(tab, middle, 40, 70)
  tab.click("Play")
  wait(150ms)
  expect has_ants(tab, middle, 40, 70) and not has_ants(tab, middle, 285, 320)
  wait(1s)
  expect not has_ants(tab, middle, 40, 70)
}

test "starting over lays the ants out afresh, and plays" {
  set_time_limit(120s)
  tab = open_toy()
  tab.click("Pause")
  tab.click("Clump")
  wait(100ms)
  expect tab.is_visible("Pause")
  expect has_ants(tab, middle - 250.0, 300, 350) and not has_ants(tab, middle + 250.0, 190, 220)
  tab.click("Strand")
  wait(100ms)
  expect has_ants(tab, middle + 250.0, 190, 220) and has_ants(tab, middle, 300, 350)
}

test "the slider moves the twigs, and a narrow window limits it" {
  set_time_limit(120s)
  tab = open_toy()
  expect gap(tab) == "100 mm"
  expect tab.color_at(css(canvas), middle + 110.0, 236.0).a == 0
  tab.type("Gap between the twigs", "40")
  tab.click("Clump")
  wait(100ms)
  expect gap(tab) == "40 mm"
  expect tab.color_at(css(canvas), middle + 110.0, 236.0).a == 255

  tab.type("Gap between the twigs", "180")
  wait(1s)
  expect tab.color_at(css(canvas), middle + 95.0, 236.0).a == 0
  tab.resize(390, 800)
  wait(100ms)
  expect gap(tab) == "95 mm"
  expect not tab.overflows_horizontally(css("html"))
}

test "About explains the ants, and closes again" {
  set_time_limit(120s)
  tab = open_toy()
  tab.click("About")
  expect tab.has_text(css("dialog"), "six grips")
  expect tab.has_text(css("dialog"), "Linking ants, in violet")
  expect tab.has_text(css("dialog"), "is the weight of the pebbles that the ants are holding up")
  expect tab.has_text(css("dialog"), "Only changing the gap with the slider clears it.")
  expect tab.has_text(css("dialog"), "Hold tight stops the trading.")
  tab.click("Back to the ants")
  expect tab.count(css("dialog")) == 0
}

test "About opens at its title, even in a window that's too small for all of it" {
  set_time_limit(120s)
  tab = open_toy()
  (width, height) = each((844, 390), (320, 480), (1220, 726))
  tab.resize(width, height)
  tab.click("About")
  wait(500ms)
  expect tab.bounding_box(css("dialog h2")).y > tab.bounding_box(css("dialog")).y
}

test "random use doesn't break the page" {
  set_time_limit(300s)
  open_toy().run_random_steps(25)
}
