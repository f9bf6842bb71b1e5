// Undo, and what counts as one change.
import test_tabs { css, wait }
import ./helpers {
  canvas, drag, figure, move_sun, open_at_sunset, open_barn, open_in_the_dark, perched_row, perches,
  point_at, press_keys, rebuild, tap,
}

with test_tabs

test "Undo takes back one whole drag or Rebuild at a time, and skips what altered nothing" {
  set_time_limit(20m)
  tab = open_barn()
  expect perches(tab) == 9866 and tab.is_disabled("Undo")
  rebuild(tab, "Great roost")
  expect tab.is_disabled("Undo")

  rebuild(tab, "Bare barn")
  tab.click("Rails")
  point_at(tab, -60.0, -30.0)
  tab.pointer_down()
  for k in 1..=6 {
    point_at(tab, -60.0 + F64(k) * 15.0, -30.0 - F64(k % 2) * 20.0)
  }

  tab.pointer_up()
  drawn = perches(tab)
  tab.click("Ramp")
  drag(tab, (-30.0, 5.0), (-45.0, -50.0))
  rebuild(tab, "Rainbow")
  tab.click("Saw")
  tap(tab, 100.0, -120.0)
  tab.click("Ramp")
  drag(tab, (-40.0, -20.0), (-37.0, -23.0))
  expect drawn > 500 and perches(tab) == 9760

  tab.click("Undo")
  wait(5s)
  expect perches(tab) == drawn and figure(tab, "On ramps") > 0
  tab.click("Undo")
  expect perches(tab) == drawn and figure(tab, "On ramps") == 0
  tab.click("Undo")
  expect perches(tab) == 0 and figure(tab, "On the floor") == 10_000
  tab.click("Undo")
  expect perches(tab) == 9866 and tab.is_disabled("Undo")
}

test "Ctrl+Z and Cmd+Z put back sawn rails in the dark, with nobody on them" {
  set_time_limit(20m)
  tab = open_barn()
  wait(10s)
  move_sun(tab, 100)
  tab.click("Saw")
  for (keys, x) in [("ctrl+z", -30.0), ("meta+z", 20.0)] {
    wait(1s)
    perched = figure(tab, "Perched")
    drag(tab, (x, -100.0), (x + 10.0, -100.0))
    expect perches(tab) < 9866 and figure(tab, "Perched") < perched
    titles = ["Perched", "Beside a friend", "On ramps", "On the floor", "Contests"]
    once_sawn = titles.map(title => figure(tab, title))

    tab.press_in("Lower the sun", keys)
    expect perches(tab) == 9866 and titles.map(title => figure(tab, title)) == once_sawn
    expect tab.is_visible("Dark") and tab.is_disabled("Undo")
  }
}

test "each tap or drag is one change, by keyboard or by finger, however it ends" {
  set_time_limit(20m)
  tab = open_in_the_dark()
  rebuild(tab, "Bare barn")
  tab.click("Rails")
  tab.focus(css(canvas))
  var counts: List<Int> = [0]
  for keys in ["left space right enter right space", "up enter", "up space left left escape"] {
    press_keys(tab, keys.words().list())
    counts.push(perches(tab))
  }

  tab.finger_down(css(canvas), 300.0, 340.0)
  tab.finger_move(css(canvas), 400.0, 340.0)
  tab.cancel_touch()
  counts.push(perches(tab))
  tap(tab, 70.0, -20.0)

  for count in reverse counts {
    expect perches(tab) > count
    tab.press("ctrl+z")
    expect perches(tab) == count
  }

  tab.press("ctrl+z")
  expect perches(tab) == 9866 and tab.is_disabled("Undo")
}

test "choosing the roost that's already there clears its rails, and is nothing to undo" {
  set_time_limit(20m)
  tab = open_at_sunset()
  move_sun(tab, 100)
  wait(1s)
  contests = figure(tab, "Contests")
  expect figure(tab, "Perched") > 500 and contests > 0
  rebuild(tab, "Great roost")
  wait(1s)
  expect perched_row(tab) == "0 of 9,866" and figure(tab, "On the floor") == 10_000
  expect figure(tab, "Contests") == contests and tab.is_disabled("Undo")
}
