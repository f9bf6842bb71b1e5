// How timber that's out of reach is marked, counted and explained.
import test_tabs { BrowserTab, css, wait }
import ./helpers {
  colors_below, drag, draw_a_frame, expect_usable, figure, move_sun, open_barn, perches, point_at,
  rebuild, reload, tap,
}

with test_tabs

const marking_line =
  "Dashed timber is out of reach. Join it to the floor with a ramp or more rails."

// Along a level line, the brightest blue in each short upright strip.
fn blues_along(tab: BrowserTab, x: F64, y: F64) -> List<Int> {
  List.filled_by(
    12,
    k => colors_below(tab, x + F64(k) / 3.0, y, 4).map(color => color.b).max() else 0,
  )
}

// It's broken by dark gaps, and so doesn't depend on its color.
fn is_dashed(blues: [Int]) -> Bool {
  blues.any(blue => blue > 220) and blues.any(blue => blue < 120)
}

fn is_marked(tab: BrowserTab, x: F64, y: F64) -> Bool {
  draw_a_frame(tab)
  is_dashed(blues_along(tab, x, y))
}

test "marks, figure and line follow a drag, a ramp, the saw in the dark, Undo and a reload" {
  set_time_limit(20m)
  tab = open_barn()
  expect figure(tab, "Out of reach") == 0 and not tab.is_visible(marking_line)
  rebuild(tab, "Bare barn")
  tab.click("Rails")
  point_at(tab, 20.0, -40.0)
  tab.pointer_down()
  point_at(tab, 40.0, -40.0)
  drawn = perches(tab)
  expect drawn > 150 and figure(tab, "Out of reach") == drawn and tab.is_visible(marking_line)
  expect is_marked(tab, 28.0, -44.5)
  tab.pointer_up()

  tab.click("Ramp")
  drag(tab, (20.0, 5.0), (20.0, -44.0))
  expect perches(tab) == drawn and figure(tab, "Out of reach") == 0
  expect not tab.is_visible(marking_line) and not is_marked(tab, 28.0, -44.5)

  // The marks show over the hens, too.
  wait(25s)
  move_sun(tab, 100)
  tab.click("Saw")
  tap(tab, 20.0, -15.0)
  expect perches(tab) == drawn and figure(tab, "Out of reach") == drawn
  expect figure(tab, "Perched") > 80 and is_marked(tab, 28.0, -43.1)
  tab.click("Look")
  tap(tab, 30.0, -44.8)
  expect tab.is_visible("She's cut off from the floor.")

  tab.click("Undo")
  expect perches(tab) == drawn and figure(tab, "Out of reach") == 0
  expect not tab.is_visible("She's cut off from the floor.") and tab.count(css(".hen")) == 1
  expect not tab.is_visible(marking_line) and not is_marked(tab, 28.0, -43.1)

  tab.click("Undo")
  reload(tab)
  expect figure(tab, "Out of reach") == drawn and figure(tab, "Perched") == 0
  rebuild(tab, "Diamonds")
  expect perches(tab) == 8406 and figure(tab, "Out of reach") == 0
  expect not tab.is_visible(marking_line)
}

test "a stray ramp is marked and explained though no perch is out of reach, on a phone too" {
  set_time_limit(20m)
  tab = open_barn()
  rebuild(tab, "Bare barn")
  tab.click("Ramp")
  drag(tab, (20.0, -30.0), (60.0, -30.0))
  expect perches(tab) == 0 and figure(tab, "Out of reach") == 0 and tab.is_visible(marking_line)
  expect is_marked(tab, 28.0, -30.3)

  tab.resize(390, 800)
  expect tab.is_visible(marking_line)
  expect_usable(tab, [])
}

test "an empty rail within reach stands out from the wall, by day and in the dark" {
  set_time_limit(20m)
  tab = open_barn()
  move_sun(tab, 0)
  rebuild(tab, "Bare barn")
  rebuild(tab, "Great roost")
  for hour in [0, 100] {
    move_sun(tab, hour)
    wait(4s)
    draw_a_frame(tab)
    reds = colors_below(tab, 31.5, -84.0, 13).map(color => color.r)
    expect (reds.max() else 0) > (reds.min() else 0) + 50
  }
}
