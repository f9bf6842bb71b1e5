// The roost that the browser keeps between visits.
import test_tabs { css, open_tab }
import ./helpers {
  canvas, drag, figure, kept_roost, open_barn, perched_row, perches, press_keys, rebuild, reload,
  tap,
}

with test_tabs

const unreadable_notice = "The saved roost couldn't be read."

test "a reload brings back the viewer's rails and ramp, or a bare barn, with nothing to undo" {
  set_time_limit(20m)
  tab = open_barn()
  rebuild(tab, "Bare barn")
  tab.click("Rails")
  drag(tab, (-60.0, -34.0), (-40.0, -34.0))
  unsawn = perches(tab)
  tab.click("Ramp")
  drag(tab, (-30.0, 5.0), (-45.0, -38.0))
  tab.click("Saw")
  tap(tab, -55.0, -40.0)
  (notched, left) = (perches(tab), kept_roost(tab))
  expect 0 < notched < unsawn

  reload(tab)
  expect perches(tab) == notched and tab.is_disabled("Undo")
  expect figure(tab, "On ramps") > 0 and figure(tab, "Perched") > 0

  // Undo saves the timber that this page opened with, which shows that it's the very same.
  rebuild(tab, "Rainbow")
  expect kept_roost(tab) != left
  tab.click("Undo")
  expect kept_roost(tab) == left

  rebuild(tab, "Bare barn")
  reload(tab)
  expect perched_row(tab) == "0 of 0" and not tab.is_visible(unreadable_notice)
}

test "a ramp is kept as soon as it's put up or taken down, and rails even before the drag ends" {
  set_time_limit(20m)
  tab = open_barn()
  rebuild(tab, "Bare barn")
  bare = kept_roost(tab)
  tab.click("Ramp")
  drag(tab, (0.0, 5.0), (0.0, -38.0))
  expect kept_roost(tab) != bare
  tab.click("Saw")
  tap(tab, 0.0, -20.0)
  expect kept_roost(tab) == bare

  tab.click("Rails")
  tab.focus(css(canvas))
  press_keys(tab, ["left", "space", "right"])
  so_far = perches(tab)
  reload(tab)
  expect so_far > 0 and perches(tab) == so_far
}

test "a spoiled roost gives way to the Great roost, and the page says so" {
  set_time_limit(20m)
  tab = open_barn()
  expect not tab.is_visible(unreadable_notice)
  rebuild(tab, "Diamonds")
  kept = kept_roost(tab) else panic("nothing was kept")
  for spoiled in [Text("cluck"), kept.replace(`"foot":{"x":-105`, `"foot":{"x":-145`)] {
    tab.store(:local, "roost", spoiled)
    tab.reload()
    expect perches(tab) == 9866 and tab.is_visible(unreadable_notice) and tab.is_disabled("Undo")
  }
}

test "building and Undo work in a browser that keeps nothing" {
  set_time_limit(20m)
  tab = open_barn()
  tab.set_storage_full(true)
  rebuild(tab, "Diamonds")
  rebuild(tab, "Rainbow")
  expect perches(tab) == 9760 and tab.is_visible("This browser won't keep what you build.")
  tab.click("Undo")
  expect perches(tab) == 8406 and kept_roost(tab) is none
}

test "with two tabs open, the last change is kept, and neither barn follows the other" {
  set_time_limit(20m)
  first = open_barn()
  second = open_tab("/")
  rebuild(first, "Diamonds")
  expect perches(second) == 9866 and second.is_disabled("Undo")
  rebuild(second, "Rainbow")
  expect perches(first) == 8406

  // This alters nothing, so it isn't the last change.
  rebuild(first, "Diamonds")
  reload(first)
  expect perches(first) == 9760
}
