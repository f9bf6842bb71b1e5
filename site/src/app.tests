import test_tabs { css, open_blank_tab, open_tab, wait }

with test_tabs

test "a browser without WebGPU is told so" {
  expect open_tab("/").is_visible("This page needs WebGPU.")
}

test "hens of all three plumages are drawn" {
  set_time_limit(3m)
  tab = open_blank_tab()
  tab.add_gpu()
  tab.resize(640, 400)
  tab.visit("/")
  wait(50ms)
  colors = List.filled_by(32, k => tab.color_at(css("canvas"), F64(k) * 20.0, F64(k % 4) * 40.0))
  expect colors.any(color => color.r > 200 and color.b > 200)
  expect colors.any(color => color.r > 160 and color.b < 70)
  expect colors.any(color => color.b > color.r)
}
