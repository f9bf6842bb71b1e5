// The view: the opening shot, and pinching.
import test_tabs { css, wait }
import ./helpers { canvas, open_barn, open_window, perched_row, rebuild }

with test_tabs

test "the view opens close and draws back by itself" {
  set_time_limit(20m)
  tab = open_window()
  tab.visit("/")
  wait(1s)
  expect tab.is_enabled("Show all")
  wait(11s)
  expect tab.is_disabled("Show all") and tab.is_disabled("Zoom out")
}

test "a browser that asks for reduced motion gets the whole barn at once" {
  set_time_limit(20m)
  tab = open_window()
  tab.set_reduced_motion(true)
  tab.visit("/")
  wait(1s)
  expect tab.is_disabled("Show all")
}

test "two fingers that spread bring the view closer, and draw no rails" {
  set_time_limit(20m)
  tab = open_barn(has_touch_screen: true)
  rebuild(tab, "Bare barn")
  tab.click("Rails")
  expect tab.is_disabled("Show all")

  // These are in pixels, on the wall.
  tab.finger_down(css(canvas), 400.0, 270.0, finger: 1)
  tab.finger_down(css(canvas), 480.0, 270.0, finger: 2)
  tab.finger_move(css(canvas), 340.0, 270.0, finger: 1)
  tab.finger_move(css(canvas), 540.0, 270.0, finger: 2)
  for finger in [1, 2] { tab.finger_up(finger: finger) }
  wait(1s)
  expect tab.is_enabled("Show all") and perched_row(tab) == "0 of 0"
}
