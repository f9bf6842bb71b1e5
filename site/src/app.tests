import test_tabs { BoundingBox, BrowserTab, TestColor, becomes_true, css, open_tab, wait }
import ./page_tests/helpers { canvas, color_at, colors_below, drag, draw_a_frame, figure, is_copper, is_golden, is_speckled, is_white, kept_roost, memories, move_sun, open_barn, open_in_the_dark, peck_buttons, peck_line, perched_row, perches, point_at, press_keys, press_middle, rebuild, reload, remembered_names, tap, watched }

with test_tabs

test "a browser without WebGPU is told so" {
  expect open_tab("/").is_visible("This page needs WebGPU.")
}

test "ten thousand hens in three plumages are counted and drawn" {
  set_time_limit(20m)
  tab = open_barn()
  expect figure(tab, "Perched") + figure(tab, "On ramps") + figure(tab, "On the floor") == 10_000
  expect figure(tab, "On ramps") > 500

  draw_a_frame(tab)
  colors = List.filled_by(40, k => color_at(tab, F64(k) * 5.0 - 100.0, 22.0 + F64(k % 2) * 6.0))
  expect colors.any(is_white) and colors.any(is_copper) and colors.any(is_speckled)

  // These points are a hen's height above the lower parts of the ramps that rise to the right.
  on_ramps = List.filled_by(30, k => {
    rise = 14.0 + F64(k % 5) * 1.7
    color_at(tab, -105.0 + F64(k / 5) * 28.0 + rise / 1.2, 6.3 - rise)
  })

  expect on_ramps.count(color => is_white(color) or is_speckled(color)) >= 4
}

fn is_thread_green(color: TestColor) -> Bool { color.g > 200 and color.r < 150 }

test "tapping a hen rings her, and shows whom she remembers" {
  set_time_limit(20m)
  tab = open_in_the_dark()
  wait(1s)
  tap(tab, 0.0, 28.0)
  expect tab.has_text(css(".hen"), "Asleep on the floor")
  friend = remembered_names(tab)[0]
  expect memories(tab)[0] == "Friend of {friend}"

  // The rings have a radius of about two units, and her friends are close by.
  draw_a_frame(tab)
  around = List.filled_by(60, k => color_at(tab, F64(k % 30) / 3.0 - 5.0, 27.5 + F64(k / 30)))
  expect around.any(color => color.r > 240 and color.g > 225) and around.any(is_thread_green)

  name = watched(tab)
  tab.click(friend)
  expect watched(tab) == friend and memories(tab).has("Friend of {name}")
  tab.click("Stop watching")
  expect tab.count(css(".hen")) == 0
}

test "a hen keeps her memories through Rebuild and Morning" {
  set_time_limit(20m)
  tab = open_in_the_dark()
  wait(1s)
  tap(tab, 0.0, 28.0)
  at_dark = memories(tab)
  expect not at_dark.is_empty()

  rebuild(tab, "Bare barn")
  wait(1s)
  expect perched_row(tab) == "0 of 0" and memories(tab) == at_dark

  // She may make new friends on the floor, but only a seventh could crowd out an old one.
  tab.click("Morning")
  wait(7s)
  next_day = memories(tab)
  expect tab.is_visible("Afternoon") and next_day.has(at_dark[0])
  expect next_day.size == 6 or at_dark.all(known => next_day.has(known))
}

test "falling hens leave streaks, and the view can follow a ripple from one hen to the next" {
  set_time_limit(20m)
  tab = open_barn()
  tab.click("Follow a ripple")
  expect tab.is_visible("Nobody is falling just now.")
  move_sun(tab, 50)
  wait(60s)
  expect figure(tab, "Contests") > 100 and figure(tab, "Longest ripple") >= 3

  // Nothing else in the roost is as bright as a streak, once it's dark.
  move_sun(tab, 100)
  draw_a_frame(tab)
  expect any k in 0..240 { is_golden(color_at(tab, F64(k) / 2.0 - 60.0, -90.0)) }

  move_sun(tab, 50)
  wait(3s)

  // About one falling hen in eight finds an empty perch, which ends her ripple.
  var first = ""
  for _ in 0..4 {
    tab.click("Follow a ripple")
    expect tab.has_text(css(".hen"), "Knocked off her perch")
    first = watched(tab)
    if becomes_true(10s, () => watched(tab) != first) { break }
  }

  expect watched(tab) != first
  expect memories(tab).has("Lost to {first}") and tab.is_enabled("Show all")
}

test "every control can be reached on a phone" {
  set_time_limit(20m)
  tab = open_barn()
  tab.resize(390, 800)
  rebuild(tab, "Diamonds")
  for label in ["Zoom in", "Show all", "Look", "Grain", "Undo", "Hold sun"] { tab.click(label) }
  bar = tab.bounding_box(css(".bar"))
  expect bar.x >= 0.0 and bar.x + bar.width <= 390.0
  expect not tab.bounding_box("Show all").overlaps(tab.bounding_box(css(".toolbar")))
}

test "the evening goes on where it was after the GPU is lost" {
  set_time_limit(20m)
  tab = open_barn()
  wait(3s)
  perched = figure(tab, "Perched")
  tab.lose_gpu(missing_for: 1s)
  wait(3s)
  draw_a_frame(tab)
  expect figure(tab, "Perched") > perched and color_at(tab, 128.0, -83.0).g > 240
}

test "Undo takes back one whole drag or Rebuild at a time, and skips what altered nothing" {
  set_time_limit(20m)
  tab = open_barn()
  expect perches(tab) == 9866 and tab.is_disabled("Undo")
  rebuild(tab, "Great roost")
  expect tab.is_disabled("Undo")

  rebuild(tab, "Bare barn")
  tab.click("Rails")
  point_at(tab, -60.0, -30.0)
  tab.pointer_down()
  for k in 1..=6 {
    point_at(tab, -60.0 + F64(k) * 15.0, -30.0 - F64(k % 2) * 20.0)
  }

  tab.pointer_up()
  drawn = perches(tab)
  tab.click("Ramp")
  drag(tab, (-30.0, 5.0), (-45.0, -50.0))
  rebuild(tab, "Rainbow")
  tab.click("Saw")
  tap(tab, 100.0, -120.0)
  tab.click("Ramp")
  drag(tab, (-40.0, -20.0), (-37.0, -23.0))
  expect drawn > 500 and perches(tab) == 9760

  tab.click("Undo")
  wait(5s)
  expect perches(tab) == drawn and figure(tab, "On ramps") > 0
  tab.click("Undo")
  expect perches(tab) == drawn and figure(tab, "On ramps") == 0
  tab.click("Undo")
  expect perches(tab) == 0 and figure(tab, "On the floor") == 10_000
  tab.click("Undo")
  expect perches(tab) == 9866 and tab.is_disabled("Undo")
}

test "Ctrl+Z and Cmd+Z put back sawn rails in the dark, with nobody on them" {
  set_time_limit(20m)
  tab = open_barn()
  wait(10s)
  move_sun(tab, 100)
  tab.click("Saw")
  for (keys, x) in [("ctrl+z", -30.0), ("meta+z", 20.0)] {
    wait(1s)
    perched = figure(tab, "Perched")
    drag(tab, (x, -100.0), (x + 10.0, -100.0))
    expect perches(tab) < 9866 and figure(tab, "Perched") < perched
    titles = ["Perched", "Beside a friend", "On ramps", "On the floor", "Contests"]
    once_sawn = titles.map(title => figure(tab, title))

    tab.press_in("Lower the sun", keys)
    expect perches(tab) == 9866 and titles.map(title => figure(tab, title)) == once_sawn
    expect tab.is_visible("Dark") and tab.is_disabled("Undo")
  }
}

test "each tap or drag is one change, by keyboard or by finger, however it ends" {
  set_time_limit(20m)
  tab = open_in_the_dark()
  rebuild(tab, "Bare barn")
  tab.click("Rails")
  tab.focus(css(canvas))
  var counts: List<Int> = [0]
  for keys in ["left space right enter right space", "up enter", "up space left left escape"] {
    press_keys(tab, keys.words().list())
    counts.push(perches(tab))
  }

  tab.finger_down(css(canvas), 300.0, 340.0)
  tab.finger_move(css(canvas), 400.0, 340.0)
  tab.cancel_touch()
  counts.push(perches(tab))
  tap(tab, 70.0, -20.0)

  for count in reverse counts {
    expect perches(tab) > count
    tab.press("ctrl+z")
    expect perches(tab) == count
  }

  tab.press("ctrl+z")
  expect perches(tab) == 9866 and tab.is_disabled("Undo")
}

const unreadable_notice = "The saved roost couldn't be read."

test "a reload brings back the viewer's rails and ramp, or a bare barn, with nothing to undo" {
  set_time_limit(20m)
  tab = open_barn()
  rebuild(tab, "Bare barn")
  tab.click("Rails")
  drag(tab, (-60.0, -34.0), (-40.0, -34.0))
  unsawn = perches(tab)
  tab.click("Ramp")
  drag(tab, (-30.0, 5.0), (-45.0, -38.0))
  tab.click("Saw")
  tap(tab, -55.0, -40.0)
  (notched, left) = (perches(tab), kept_roost(tab))
  expect 0 < notched < unsawn

  reload(tab)
  expect perches(tab) == notched and tab.is_disabled("Undo")
  expect figure(tab, "On ramps") > 0 and figure(tab, "Perched") > 0

  // Undo saves the timber that this page opened with, which shows that it's the very same.
  rebuild(tab, "Rainbow")
  expect kept_roost(tab) != left
  tab.click("Undo")
  expect kept_roost(tab) == left

  rebuild(tab, "Bare barn")
  reload(tab)
  expect perched_row(tab) == "0 of 0" and not tab.is_visible(unreadable_notice)
}

test "a ramp is kept as soon as it's put up or taken down, and rails even before the drag ends" {
  set_time_limit(20m)
  tab = open_barn()
  rebuild(tab, "Bare barn")
  bare = kept_roost(tab)
  tab.click("Ramp")
  drag(tab, (0.0, 5.0), (0.0, -38.0))
  expect kept_roost(tab) != bare
  tab.click("Saw")
  tap(tab, 0.0, -20.0)
  expect kept_roost(tab) == bare

  tab.click("Rails")
  tab.focus(css(canvas))
  press_keys(tab, ["left", "space", "right"])
  so_far = perches(tab)
  reload(tab)
  expect so_far > 0 and perches(tab) == so_far
}

test "a spoiled roost gives way to the Great roost, and the page says so" {
  set_time_limit(20m)
  tab = open_barn()
  expect not tab.is_visible(unreadable_notice)
  rebuild(tab, "Diamonds")
  kept = kept_roost(tab) else panic("nothing was kept")
  for spoiled in [Text("cluck"), kept.replace(`"foot":{"x":-105`, `"foot":{"x":-145`)] {
    tab.store(:local, "roost", spoiled)
    tab.reload()
    expect perches(tab) == 9866 and tab.is_visible(unreadable_notice) and tab.is_disabled("Undo")
  }
}

test "building and Undo work in a browser that keeps nothing" {
  set_time_limit(20m)
  tab = open_barn()
  tab.set_storage_full(true)
  rebuild(tab, "Diamonds")
  rebuild(tab, "Rainbow")
  expect perches(tab) == 9760 and tab.is_visible("This browser won't keep what you build.")
  tab.click("Undo")
  expect perches(tab) == 8406 and kept_roost(tab) is none
}

test "with two tabs open, the last change is kept, and neither barn follows the other" {
  set_time_limit(20m)
  first = open_barn()
  second = open_tab("/")
  rebuild(first, "Diamonds")
  expect perches(second) == 9866 and second.is_disabled("Undo")
  rebuild(second, "Rainbow")
  expect perches(first) == 8406

  // This alters nothing, so it isn't the last change.
  rebuild(first, "Diamonds")
  reload(first)
  expect perches(first) == 9760
}

const marking_line =
  "Dashed timber is out of reach. Join it to the floor with a ramp or more rails."

// Along a level line, the brightest blue in each short upright strip.
fn blues_along(tab: BrowserTab, x: F64, y: F64) -> List<Int> {
  List.filled_by(
    12,
    k => colors_below(tab, x + F64(k) / 3.0, y, 4).map(color => color.b).max() else 0,
  )
}

// It's broken by dark gaps, and so doesn't depend on its color.
fn is_dashed(blues: [Int]) -> Bool {
  blues.any(blue => blue > 220) and blues.any(blue => blue < 120)
}

fn is_marked(tab: BrowserTab, x: F64, y: F64) -> Bool {
  draw_a_frame(tab)
  is_dashed(blues_along(tab, x, y))
}

test "marks, figure and line follow a drag, a ramp, the saw in the dark, Undo and a reload" {
  set_time_limit(20m)
  tab = open_barn()
  expect figure(tab, "Out of reach") == 0 and not tab.is_visible(marking_line)
  rebuild(tab, "Bare barn")
  tab.click("Rails")
  point_at(tab, 20.0, -40.0)
  tab.pointer_down()
  point_at(tab, 40.0, -40.0)
  drawn = perches(tab)
  expect drawn > 150 and figure(tab, "Out of reach") == drawn and tab.is_visible(marking_line)
  expect is_marked(tab, 28.0, -44.5)
  tab.pointer_up()

  tab.click("Ramp")
  drag(tab, (20.0, 5.0), (20.0, -44.0))
  expect perches(tab) == drawn and figure(tab, "Out of reach") == 0
  expect not tab.is_visible(marking_line) and not is_marked(tab, 28.0, -44.5)

  // The marks show over the hens, too.
  wait(25s)
  move_sun(tab, 100)
  tab.click("Saw")
  tap(tab, 20.0, -15.0)
  expect perches(tab) == drawn and figure(tab, "Out of reach") == drawn
  expect figure(tab, "Perched") > 80 and is_marked(tab, 28.0, -43.1)
  tab.click("Look")
  tap(tab, 30.0, -44.8)
  expect tab.is_visible("She's cut off from the floor.")

  tab.click("Undo")
  expect perches(tab) == drawn and figure(tab, "Out of reach") == 0
  expect not tab.is_visible("She's cut off from the floor.") and tab.count(css(".hen")) == 1
  expect not tab.is_visible(marking_line) and not is_marked(tab, 28.0, -43.1)

  tab.click("Undo")
  reload(tab)
  expect figure(tab, "Out of reach") == drawn and figure(tab, "Perched") == 0
  rebuild(tab, "Diamonds")
  expect perches(tab) == 8406 and figure(tab, "Out of reach") == 0
  expect not tab.is_visible(marking_line)
}

test "a stray ramp is marked and explained though no perch is out of reach, on a phone too" {
  set_time_limit(20m)
  tab = open_barn()
  rebuild(tab, "Bare barn")
  tab.click("Ramp")
  drag(tab, (20.0, -30.0), (60.0, -30.0))
  expect perches(tab) == 0 and figure(tab, "Out of reach") == 0 and tab.is_visible(marking_line)
  expect is_marked(tab, 28.0, -30.3)

  tab.resize(390, 800)
  line = tab.bounding_box(css(".out-of-reach"))
  expect line.x >= 0.0 and line.x + line.width <= 390.0
  expect not tab.bounding_box("Show all").overlaps(tab.bounding_box(css(".toolbar")))
}

test "an empty rail within reach stands out from the wall, by day and in the dark" {
  set_time_limit(20m)
  tab = open_barn()
  move_sun(tab, 0)
  rebuild(tab, "Bare barn")
  rebuild(tab, "Great roost")
  for hour in [0, 100] {
    move_sun(tab, hour)
    wait(4s)
    draw_a_frame(tab)
    reds = colors_below(tab, 31.5, -84.0, 13).map(color => color.r)
    expect (reds.max() else 0) > (reds.min() else 0) + 50
  }
}

// The Great roost with the sun held at 60, once its highest rails have filled.
fn open_at_sunset() -> BrowserTab {
  tab = open_barn()
  move_sun(tab, 60)
  wait(20s)
  tab
}

// Taps along a level line until the card has these words, and returns where.
fn find_hen(tab: BrowserTab, doing: Str, y: F64, from_x: F64 = -30.0) -> F64 {
  for k in 0..80 {
    tap(tab, from_x + F64(k), y)
    if tab.texts(css(".hen")).any(card => card.contains(doing)) { return from_x + F64(k) }
  }

  panic("no card says {doing}")
}

test "only a perched hen can be egged on, and the card, the line and Contests agree at once" {
  set_time_limit(20m)
  tab = open_at_sunset()
  _ = find_hen(tab, "Queuing for a ramp", 20.0)
  expect peck_buttons(tab).is_empty()
  _ = find_hen(tab, "Filing up a ramp", -30.0)
  expect peck_buttons(tab).is_empty()

  // No time passes here, so only the presses change anything.
  var x = -30.0, wins = 0, losses = 0
  while wins < 2 or losses < 2 {
    x = find_hen(tab, "Perched on rail", -100.0, from_x: x + 3.0)
    expect peck_buttons(tab) == ["Peck left", "Peck right"] and peck_line(tab) == ""
    (name, contests) = (watched(tab), figure(tab, "Contests"))
    tab.click("Peck left")
    rival = remembered_names(tab)[0]
    expect watched(tab) == name and tab.is_disabled("Undo")

    // The figures may have been a few ticks old before the first press.
    added = figure(tab, "Contests") - contests
    expect added == 1 or (wins + losses == 0 and added > 1)
    if memories(tab)[0] == "Beat {rival}" {
      wins += 1
      expect peck_line(tab) == "She beat {rival}."
      tab.click(rival)
      expect tab.is_visible("Knocked off her perch, as hen 1 of a ripple")
      expect memories(tab)[0] == "Lost to {name}"
      expect peck_line(tab) == "" and peck_buttons(tab).is_empty()
    } else {
      losses += 1
      expect memories(tab)[0] == "Lost to {rival}"
      expect peck_line(tab) == "She lost to {rival}."
      shown = tab.texts(css(".figures, .hen li"))
      tab.click("Peck left")
      expect peck_line(tab) == "She won't peck {rival}, who has beaten her."
      expect tab.texts(css(".figures, .hen li")) == shown
    }
  }
}

test "on a phone both pecks are in full view, and Tab and Enter press them, each to its own side" {
  set_time_limit(20m)
  tab = open_at_sunset()

  // The saw clears the rails to her left, so only a peck to her right finds anyone.
  x = find_hen(tab, "Perched on rail", -100.0, from_x: 10.5)
  tab.click("Saw")
  drag(tab, (x - 12.0, -100.0), (x - 5.7, -100.0))
  tab.resize(390, 800)
  (left, right) = (tab.bounding_box("Peck left"), tab.bounding_box("Peck right"))
  expect 0.0 <= left.x and left.x + left.width <= right.x and right.x + right.width <= 390.0
  for box in [left, right] {
    expect box.y >= 0.0 and box.y + box.height <= tab.bounding_box(css(".toolbar")).y
  }

  tab.focus("Stop watching")
  press_keys(tab, ["tab", "enter"])
  expect tab.is_focused("Peck left") and peck_line(tab) == "Nobody is near enough on her left."
  press_keys(tab, ["tab", "enter"])
  rival = remembered_names(tab)[0]
  expect peck_line(tab) == "She beat {rival}." or peck_line(tab) == "She lost to {rival}."
  expect tab.is_focused("Peck right") and tab.bounding_box("Peck right") == right
}

test "the pecks are disabled in the dark and gone at Morning, and the line stays while she's watched" {
  set_time_limit(20m)
  tab = open_at_sunset()
  x = find_hen(tab, "Perched on rail", -100.0)
  tab.click("Peck right")
  (name, line) = (watched(tab), peck_line(tab))
  tap(tab, x, -100.0)
  expect line != "" and watched(tab) == name and peck_line(tab) == line

  move_sun(tab, 99)
  expect tab.is_enabled("Peck left") and tab.is_enabled("Peck right")
  move_sun(tab, 100)
  expect tab.is_disabled("Peck left") and tab.is_disabled("Peck right")
  wait(2s)
  tab.click("Morning")
  wait(12s)
  expect tab.is_visible("Scratching about on the floor") and peck_buttons(tab).is_empty()
  expect watched(tab) == name and peck_line(tab) == line
}

test "a hen who was reached by following a ripple is still watched after she wins a peck" {
  set_time_limit(20m)
  tab = open_at_sunset()
  for _ in 0..60 {
    wait(500ms)
    tab.click("Follow a ripple")
    if not becomes_true(3s, () => not peck_buttons(tab).is_empty()) { continue }
    name = watched(tab)
    tab.click("Peck left")
    line = peck_line(tab)
    wait(1s)
    expect watched(tab) == name and peck_line(tab) == line
    if line.starts_with("She beat") { return }
  }

  panic("no followed hen won a peck")
}

// Watches a perched hen who remembers six others, and pecks so that her card has its line.
fn open_longest_card(tab: BrowserTab) {
  move_sun(tab, 60)
  wait(40s)
  for k in 0..240 {
    tap(tab, F64(k % 60) - 30.0, F64(k / 60) * 2.8 - 100.0)
    if memories(tab).size == 6 and not peck_buttons(tab).is_empty() {
      return tab.click("Peck left")
    }
  }

  panic("no perched hen remembers six others")
}

const toolbar_controls: List<Text> = [
  "Look", "Rails", "Ramp", "Saw", "Grain", "Rebuild", "Undo", "Follow a ripple", "Lower the sun",
  "Hold sun", "Zoom in", "Zoom out", "Show all",
]

const card_controls: List<Text> = ["Peck left", "Peck right", "Stop watching"]

fn is_inside(box: BoundingBox, outer: BoundingBox) -> Bool {
  outer.x - 0.5 <= box.x
    and box.x + box.width <= outer.x + outer.width + 0.5
    and outer.y - 0.5 <= box.y
    and box.y + box.height <= outer.y + outer.height + 0.5
}

// `point_at` fails if a press there would land on anything else.
fn expect_usable(tab: BrowserTab, controls: [Text]) {
  window = tab.bounding_box(css(canvas))
  for control in controls {
    box = tab.bounding_box(control)
    expect is_inside(box, window)
    tab.point_at(control, box.width / 2.0, box.height / 2.0)
  }

  expect tab.bounding_boxes(css(".hint")).all(hint => is_inside(hint, window))
}

test "on a small phone, every control is in view and works, even beside the longest card" {
  set_time_limit(20m)
  (width, height) = each((320, 568), (360, 740), (568, 320), (667, 375))
  tab = open_barn()

  // A button that's disabled can't be pointed at, so there has to be a change and a zoom to undo.
  rebuild(tab, "Diamonds")
  rebuild(tab, "Great roost")
  tab.resize(width, height)
  tab.click("Zoom in")
  expect_usable(tab, toolbar_controls)

  tab.click("Show all")
  tab.resize(888, 555)
  wait(250ms)
  open_longest_card(tab)
  tab.resize(width, height)
  tab.click("Zoom in")
  expect peck_line(tab) != ""
  expect_usable(tab, toolbar_controls + card_controls)

  names = remembered_names(tab)
  for name in names {
    tab.focus(name)
    expect_usable(tab, card_controls + [name])
  }

  press_middle(tab, tab.bounding_box(names[5]))
  expect watched(tab) == names[5]
  press_middle(tab, tab.bounding_box("Show all"))
  expect watched(tab) == names[5] and tab.is_disabled("Zoom out")
  press_middle(tab, tab.bounding_box("Stop watching"))
  expect tab.count(css(".hen")) == 0
}

test "no control is cut off or covered in any window, with every hint and the longest card" {
  set_time_limit(20m)
  tab = open_barn(has_touch_screen: each(false, true))
  tab.click("Ramp")
  drag(tab, (97.0, -11.0), (104.0, -11.0))
  tab.click("Look")
  open_longest_card(tab)
  last_name = remembered_names(tab)[5]
  for width in [320, 340, 375, 430, 520, 521, 568, 640, 740, 881, 1131, 1361, 1920] {
    for height in [320, 400, 480, 568, 900] {
      if max(width, height) < 568 { continue }
      tab.resize(width, height)
      tab.press_in(css(canvas), "+")
      expect tab.count(css(".hint")) == 3
      window = tab.bounding_box(css(canvas))
      panels = tab.bounding_boxes(css(".hen, .hint, .bar, .zoom button"))
      expect panels.all(panel => is_inside(panel, window))
      expect panels.all(panel => panels.count(other => other.overlaps(panel)) == 1)
      controls =
        tab.bounding_boxes(css(".bar button, .bar input, .hen header button, .pecks button"))
      expect controls.all(control => panels.any(panel => is_inside(control, panel)))

      tab.focus(last_name)
      expect_usable(tab, [last_name])
    }
  }
}
