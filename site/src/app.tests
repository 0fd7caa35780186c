import test_tabs { BrowserTab, css, open_blank_tab, wait }

with test_tabs

const canvas = "#ants"

// At 20 frames a second the ants keep their real pace, with a third of the painting.
fn open_toy() -> BrowserTab {
  tab = open_blank_tab()
  tab.set_frame_rate(20)
  tab.resize(1220, 670)
  tab.visit("/")
  wait(200ms)
  tab
}

// Whether any of a column of points has an ant's color, which is redder than a twig or a leaf.
fn has_ants(tab: BrowserTab, x: F64, from_y: Int, to_y: Int) -> Bool {
  for y in from_y..to_y by 3 {
    color = tab.color_at(css(canvas), 610.0 + x, F64(y))
    if color.a > 200 and color.r > 2 * color.b + 20 and color.r > color.g + 30 { return true }
  }

  false
}

test "the page opens on a strand that hangs between two twigs, above the puddle" {
  tab = open_toy()
  expect has_ants(tab, 0.0, 300, 350)
  expect not has_ants(tab, 0.0, 200, 280) and not has_ants(tab, 0.0, 380, 430)
  expect tab.color_at(css(canvas), 30.0, 273.0).a == 255
  water = tab.color_at(css(canvas), 610.0, 650.0)
  expect water.b > water.r and water.a > 100
}
