// Watching a hen: her card, her threads, and following a ripple.
import test_tabs { TestColor, becomes_true, css, wait }
import ./helpers {
  color_at, draw_a_frame, figure, is_golden, memories, move_sun, open_barn, open_in_the_dark,
  perched_row, rebuild, remembered_names, tap, watched,
}

with test_tabs

fn is_thread_green(color: TestColor) -> Bool { color.g > 200 and color.r < 150 }

test "tapping a hen rings her, and shows whom she remembers" {
  set_time_limit(20m)
  tab = open_in_the_dark()
  wait(1s)
  tap(tab, 0.0, 28.0)
  expect tab.has_text(css(".hen"), "Asleep on the floor")
  friend = remembered_names(tab)[0]
  expect memories(tab)[0] == "Friend of {friend}"

  // The rings have a radius of about two units, and her friends are close by.
  draw_a_frame(tab)
  around = List.filled_by(60, k => color_at(tab, F64(k % 30) / 3.0 - 5.0, 27.5 + F64(k / 30)))
  expect around.any(color => color.r > 240 and color.g > 225) and around.any(is_thread_green)

  name = watched(tab)
  tab.click(friend)
  expect watched(tab) == friend and memories(tab).has("Friend of {name}")
  tab.click("Stop watching")
  expect tab.count(css(".hen")) == 0
}

test "a hen keeps her memories through Rebuild and Morning" {
  set_time_limit(20m)
  tab = open_in_the_dark()
  wait(1s)
  tap(tab, 0.0, 28.0)
  at_dark = memories(tab)
  expect not at_dark.is_empty()

  rebuild(tab, "Bare barn")
  wait(1s)
  expect perched_row(tab) == "0 of 0" and memories(tab) == at_dark

  // She may make new friends on the floor, but only a seventh could crowd out an old one.
  tab.click("Morning")
  wait(7s)
  next_day = memories(tab)
  expect tab.is_visible("Afternoon") and next_day.has(at_dark[0])
  expect next_day.size == 6 or at_dark.all(known => next_day.has(known))
}

test "falling hens leave streaks, and the view can follow a ripple from one hen to the next" {
  set_time_limit(20m)
  tab = open_barn()
  tab.click("Follow a ripple")
  expect tab.is_visible("Nobody is falling just now.")
  move_sun(tab, 50)
  wait(60s)
  expect figure(tab, "Contests") > 100 and figure(tab, "Longest ripple") >= 3

  // Nothing else in the roost is as bright as a streak, once it's dark.
  move_sun(tab, 100)
  draw_a_frame(tab)
  expect any k in 0..240 { is_golden(color_at(tab, F64(k) / 2.0 - 60.0, -90.0)) }

  move_sun(tab, 50)
  wait(3s)

  // About one falling hen in eight finds an empty perch, which ends her ripple.
  var first = ""
  for _ in 0..4 {
    tab.click("Follow a ripple")
    expect tab.has_text(css(".hen"), "Knocked off her perch")
    first = watched(tab)
    if becomes_true(10s, () => watched(tab) != first) { break }
  }

  expect watched(tab) != first
  expect memories(tab).has("Lost to {first}") and tab.is_enabled("Show all")
}
