import test_tabs { BrowserTab, TestColor, css, open_blank_tab, open_tab, wait }

with test_tabs

// At this size, the whole barn is two pixels to the unit.
fn open_barn() -> BrowserTab {
  tab = open_blank_tab()
  tab.add_gpu()
  tab.resize(592, 370)
  tab.visit("/")
  wait(50ms)
  tab
}

fn color_at(tab: BrowserTab, x: F64, y: F64) -> TestColor {
  tab.color_at(css("canvas"), (x + 148.0) * 2.0, (y + 130.0) * 2.0)
}

test "a browser without WebGPU is told so" {
  expect open_tab("/").is_visible("This page needs WebGPU.")
}

test "hens of all three plumages are drawn" {
  set_time_limit(3m)
  tab = open_barn()
  colors = List.filled_by(32, k => color_at(tab, F64(k) * 6.0 - 96.0, 16.0))
  expect colors.any(color => color.r > 180 and color.b > 150)
  expect colors.any(color => color.r > 150 and color.b < 70)
  expect colors.any(color => color.r < 130 and color.b > 70)
}

test "lowering the sun brings out the moon and lights the lanterns" {
  set_time_limit(3m)
  tab = open_barn()
  expect color_at(tab, 128.0, -81.0).g > 240
  expect color_at(tab, -122.5, -76.0).r < 200 and color_at(tab, 47.0, -62.0).r < 180

  tab.type("Sun", "1")
  wait(50ms)
  expect color_at(tab, 128.0, -81.0).g < 60
  expect color_at(tab, -122.5, -76.0).r > 220 and color_at(tab, 47.0, -62.0).r > 240
}
