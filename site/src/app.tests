// The page as it opens. The rest of its tests are in page_tests, by subject.
import test_tabs { becomes_true, open_tab, wait }
import ./page_tests/helpers {
  color_at, drag, draw_a_frame, figure, is_copper, is_speckled, is_white, open_barn, open_window,
  perches, rebuild,
}

with test_tabs

test "a browser without WebGPU is told so" {
  expect open_tab("/").is_visible("This page needs WebGPU.")
}

test "ten thousand hens in three plumages are counted and drawn" {
  set_time_limit(20m)
  tab = open_barn()
  expect figure(tab, "Perched") + figure(tab, "On ramps") + figure(tab, "On the floor") == 10_000
  expect figure(tab, "On ramps") > 500

  draw_a_frame(tab)
  colors = List.filled_by(40, k => color_at(tab, F64(k) * 5.0 - 100.0, 22.0 + F64(k % 2) * 6.0))
  expect colors.any(is_white) and colors.any(is_copper) and colors.any(is_speckled)

  // These points are a hen's height above the lower parts of the ramps that rise to the right.
  on_ramps = List.filled_by(30, k => {
    rise = 14.0 + F64(k % 5) * 1.7
    color_at(tab, -105.0 + F64(k / 5) * 28.0 + rise / 1.2, 6.3 - rise)
  })

  expect on_ramps.count(color => is_white(color) or is_speckled(color)) >= 4
}

test "the evening goes on where it was after the GPU is lost" {
  set_time_limit(20m)
  tab = open_barn()
  wait(3s)
  perched = figure(tab, "Perched")
  tab.lose_gpu(missing_for: 1s)
  wait(3s)
  draw_a_frame(tab)
  expect figure(tab, "Perched") > perched and color_at(tab, 128.0, -83.0).g > 240
}

test "the first evening in README.md goes as it says" {
  set_time_limit(20m)
  tab = open_window()
  tab.visit("/")
  tab.click("Hold sun")
  wait(12s)
  rebuild(tab, "Bare barn")
  tab.click("Rails")
  drag(tab, (-40.0, -45.0), (40.0, -45.0))
  drawn = perches(tab)
  expect drawn > 0 and figure(tab, "Out of reach") == drawn and figure(tab, "Perched") == 0

  tab.click("Ramp")
  drag(tab, (-40.0, 10.0), (0.0, -45.0))
  expect perches(tab) == drawn and figure(tab, "Out of reach") == 0
  wait(30s)
  expect figure(tab, "Perched") > 100

  tab.click("Hold sun")
  expect becomes_true(3m, () => tab.is_visible("Dark"))
  expect figure(tab, "Perched") * 10 >= drawn * 9
  tab.click("Morning")
  wait(12s)
  expect figure(tab, "On the floor") == 10_000
}
