// The Hold tight switch.
import test_tabs { BrowserTab, TestColor, becomes_true, css, wait }

import ./helpers { canvas, figures, is_holding_tight, middle, open_toy, set_down, weights }

with test_tabs

const tight_hint = "They're holding tight, so they spring back and don't flow."

fn caption(tab: BrowserTab) -> Text { tab.texts(css(".caption")).join("") }

// The colors down the middle of the strand and across its heaps.
fn sample_picture(tab: BrowserTab) -> List<TestColor> {
  List.filled_by(60, step => tab.color_at(css(canvas), middle, 270.0 + 2.0 * F64(step)))
    + List.filled_by(60, step => tab.color_at(css(canvas), 310.0 + 10.0 * F64(step), 210.0))
}

test "Hold tight starts off, changes nothing while it's paused, and lasts through starting over" {
  set_time_limit(120s)
  tab = open_toy()
  expect tab.attribute("Hold tight", "aria-pressed") == "false"
  wait(2s)
  tab.click("Pause")
  wait(100ms)
  (counts, picture) = (figures(tab), sample_picture(tab))
  tab.click("Hold tight")
  wait(1s)
  expect is_holding_tight(tab) and figures(tab) == counts and sample_picture(tab) == picture
  expect caption(tab) == "Paused. Press Play to handle the ants again."
  tab.click("Play")
  expect caption(tab) == "A sagging strand. {tight_hint}"
  tab.click("Clump")
  expect is_holding_tight(tab) and caption(tab) == "Hanging on. {tight_hint}"
}

test "a strand that holds tight stays as it is, and thickens once it's let off" {
  set_time_limit(600s)
  tab = open_toy()
  old_caption = caption(tab)
  tab.click("Hold tight")
  tab.click("Strand")
  var grips = 0
  for _ in 0..60 {
    wait(500ms)
    expect figures(tab)[2..4] == [0, 0] and figures(tab)[4] >= grips
    grips = figures(tab)[4]
  }

  expect caption(tab) == "A sagging strand. {tight_hint}"
  tab.click("Hold tight")
  expect not is_holding_tight(tab) and caption(tab) == old_caption
  expect becomes_true(3s, () => figures(tab)[2] > 0)
  expect becomes_true(57s, () => tab.is_visible("A living bridge."))
}

test "Hold tight keeps the load and the best, and the free ants link up" {
  set_time_limit(600s)
  tab = open_toy()
  tab.click("Drop")
  wait(20s)
  set_down(tab, "small")
  wait(10s)
  tab.click("Hold tight")
  expect weights(tab) == ["25", "25"] and figures(tab)[2] > 0
  wait(20s)
  expect weights(tab) == ["25", "25"] and figures(tab)[2..4].sum() <= 3
}
