import test_tabs { BoundingBox, BrowserTab, TestColor, becomes_true, css, open_tab, wait }
import ./page_tests/helpers { canvas, color_at, drag, draw_a_frame, figure, is_copper, is_golden, is_speckled, is_white, memories, move_sun, open_barn, open_in_the_dark, peck_buttons, peck_line, perched_row, press_keys, press_middle, rebuild, remembered_names, tap, watched }

with test_tabs

test "a browser without WebGPU is told so" {
  expect open_tab("/").is_visible("This page needs WebGPU.")
}

test "ten thousand hens in three plumages are counted and drawn" {
  set_time_limit(20m)
  tab = open_barn()
  expect figure(tab, "Perched") + figure(tab, "On ramps") + figure(tab, "On the floor") == 10_000
  expect figure(tab, "On ramps") > 500

  draw_a_frame(tab)
  colors = List.filled_by(40, k => color_at(tab, F64(k) * 5.0 - 100.0, 22.0 + F64(k % 2) * 6.0))
  expect colors.any(is_white) and colors.any(is_copper) and colors.any(is_speckled)

  // These points are a hen's height above the lower parts of the ramps that rise to the right.
  on_ramps = List.filled_by(30, k => {
    rise = 14.0 + F64(k % 5) * 1.7
    color_at(tab, -105.0 + F64(k / 5) * 28.0 + rise / 1.2, 6.3 - rise)
  })

  expect on_ramps.count(color => is_white(color) or is_speckled(color)) >= 4
}

fn is_thread_green(color: TestColor) -> Bool { color.g > 200 and color.r < 150 }

test "tapping a hen rings her, and shows whom she remembers" {
  set_time_limit(20m)
  tab = open_in_the_dark()
  wait(1s)
  tap(tab, 0.0, 28.0)
  expect tab.has_text(css(".hen"), "Asleep on the floor")
  friend = remembered_names(tab)[0]
  expect memories(tab)[0] == "Friend of {friend}"

  // The rings have a radius of about two units, and her friends are close by.
  draw_a_frame(tab)
  around = List.filled_by(60, k => color_at(tab, F64(k % 30) / 3.0 - 5.0, 27.5 + F64(k / 30)))
  expect around.any(color => color.r > 240 and color.g > 225) and around.any(is_thread_green)

  name = watched(tab)
  tab.click(friend)
  expect watched(tab) == friend and memories(tab).has("Friend of {name}")
  tab.click("Stop watching")
  expect tab.count(css(".hen")) == 0
}

test "a hen keeps her memories through Rebuild and Morning" {
  set_time_limit(20m)
  tab = open_in_the_dark()
  wait(1s)
  tap(tab, 0.0, 28.0)
  at_dark = memories(tab)
  expect not at_dark.is_empty()

  rebuild(tab, "Bare barn")
  wait(1s)
  expect perched_row(tab) == "0 of 0" and memories(tab) == at_dark

  // She may make new friends on the floor, but only a seventh could crowd out an old one.
  tab.click("Morning")
  wait(7s)
  next_day = memories(tab)
  expect tab.is_visible("Afternoon") and next_day.has(at_dark[0])
  expect next_day.size == 6 or at_dark.all(known => next_day.has(known))
}

test "falling hens leave streaks, and the view can follow a ripple from one hen to the next" {
  set_time_limit(20m)
  tab = open_barn()
  tab.click("Follow a ripple")
  expect tab.is_visible("Nobody is falling just now.")
  move_sun(tab, 50)
  wait(60s)
  expect figure(tab, "Contests") > 100 and figure(tab, "Longest ripple") >= 3

  // Nothing else in the roost is as bright as a streak, once it's dark.
  move_sun(tab, 100)
  draw_a_frame(tab)
  expect any k in 0..240 { is_golden(color_at(tab, F64(k) / 2.0 - 60.0, -90.0)) }

  move_sun(tab, 50)
  wait(3s)

  // About one falling hen in eight finds an empty perch, which ends her ripple.
  var first = ""
  for _ in 0..4 {
    tab.click("Follow a ripple")
    expect tab.has_text(css(".hen"), "Knocked off her perch")
    first = watched(tab)
    if becomes_true(10s, () => watched(tab) != first) { break }
  }

  expect watched(tab) != first
  expect memories(tab).has("Lost to {first}") and tab.is_enabled("Show all")
}

test "every control can be reached on a phone" {
  set_time_limit(20m)
  tab = open_barn()
  tab.resize(390, 800)
  rebuild(tab, "Diamonds")
  for label in ["Zoom in", "Show all", "Look", "Grain", "Undo", "Hold sun"] { tab.click(label) }
  bar = tab.bounding_box(css(".bar"))
  expect bar.x >= 0.0 and bar.x + bar.width <= 390.0
  expect not tab.bounding_box("Show all").overlaps(tab.bounding_box(css(".toolbar")))
}

test "the evening goes on where it was after the GPU is lost" {
  set_time_limit(20m)
  tab = open_barn()
  wait(3s)
  perched = figure(tab, "Perched")
  tab.lose_gpu(missing_for: 1s)
  wait(3s)
  draw_a_frame(tab)
  expect figure(tab, "Perched") > perched and color_at(tab, 128.0, -83.0).g > 240
}

// The Great roost with the sun held at 60, once its highest rails have filled.
fn open_at_sunset() -> BrowserTab {
  tab = open_barn()
  move_sun(tab, 60)
  wait(20s)
  tab
}

// Taps along a level line until the card has these words, and returns where.
fn find_hen(tab: BrowserTab, doing: Str, y: F64, from_x: F64 = -30.0) -> F64 {
  for k in 0..80 {
    tap(tab, from_x + F64(k), y)
    if tab.texts(css(".hen")).any(card => card.contains(doing)) { return from_x + F64(k) }
  }

  panic("no card says {doing}")
}

test "only a perched hen can be egged on, and the card, the line and Contests agree at once" {
  set_time_limit(20m)
  tab = open_at_sunset()
  _ = find_hen(tab, "Queuing for a ramp", 20.0)
  expect peck_buttons(tab).is_empty()
  _ = find_hen(tab, "Filing up a ramp", -30.0)
  expect peck_buttons(tab).is_empty()

  // No time passes here, so only the presses change anything.
  var x = -30.0, wins = 0, losses = 0
  while wins < 2 or losses < 2 {
    x = find_hen(tab, "Perched on rail", -100.0, from_x: x + 3.0)
    expect peck_buttons(tab) == ["Peck left", "Peck right"] and peck_line(tab) == ""
    (name, contests) = (watched(tab), figure(tab, "Contests"))
    tab.click("Peck left")
    rival = remembered_names(tab)[0]
    expect watched(tab) == name and tab.is_disabled("Undo")

    // The figures may have been a few ticks old before the first press.
    added = figure(tab, "Contests") - contests
    expect added == 1 or (wins + losses == 0 and added > 1)
    if memories(tab)[0] == "Beat {rival}" {
      wins += 1
      expect peck_line(tab) == "She beat {rival}."
      tab.click(rival)
      expect tab.is_visible("Knocked off her perch, as hen 1 of a ripple")
      expect memories(tab)[0] == "Lost to {name}"
      expect peck_line(tab) == "" and peck_buttons(tab).is_empty()
    } else {
      losses += 1
      expect memories(tab)[0] == "Lost to {rival}"
      expect peck_line(tab) == "She lost to {rival}."
      shown = tab.texts(css(".figures, .hen li"))
      tab.click("Peck left")
      expect peck_line(tab) == "She won't peck {rival}, who has beaten her."
      expect tab.texts(css(".figures, .hen li")) == shown
    }
  }
}

test "on a phone both pecks are in full view, and Tab and Enter press them, each to its own side" {
  set_time_limit(20m)
  tab = open_at_sunset()

  // The saw clears the rails to her left, so only a peck to her right finds anyone.
  x = find_hen(tab, "Perched on rail", -100.0, from_x: 10.5)
  tab.click("Saw")
  drag(tab, (x - 12.0, -100.0), (x - 5.7, -100.0))
  tab.resize(390, 800)
  (left, right) = (tab.bounding_box("Peck left"), tab.bounding_box("Peck right"))
  expect 0.0 <= left.x and left.x + left.width <= right.x and right.x + right.width <= 390.0
  for box in [left, right] {
    expect box.y >= 0.0 and box.y + box.height <= tab.bounding_box(css(".toolbar")).y
  }

  tab.focus("Stop watching")
  press_keys(tab, ["tab", "enter"])
  expect tab.is_focused("Peck left") and peck_line(tab) == "Nobody is near enough on her left."
  press_keys(tab, ["tab", "enter"])
  rival = remembered_names(tab)[0]
  expect peck_line(tab) == "She beat {rival}." or peck_line(tab) == "She lost to {rival}."
  expect tab.is_focused("Peck right") and tab.bounding_box("Peck right") == right
}

test "the pecks are disabled in the dark and gone at Morning, and the line stays while she's watched" {
  set_time_limit(20m)
  tab = open_at_sunset()
  x = find_hen(tab, "Perched on rail", -100.0)
  tab.click("Peck right")
  (name, line) = (watched(tab), peck_line(tab))
  tap(tab, x, -100.0)
  expect line != "" and watched(tab) == name and peck_line(tab) == line

  move_sun(tab, 99)
  expect tab.is_enabled("Peck left") and tab.is_enabled("Peck right")
  move_sun(tab, 100)
  expect tab.is_disabled("Peck left") and tab.is_disabled("Peck right")
  wait(2s)
  tab.click("Morning")
  wait(12s)
  expect tab.is_visible("Scratching about on the floor") and peck_buttons(tab).is_empty()
  expect watched(tab) == name and peck_line(tab) == line
}

test "a hen who was reached by following a ripple is still watched after she wins a peck" {
  set_time_limit(20m)
  tab = open_at_sunset()
  for _ in 0..60 {
    wait(500ms)
    tab.click("Follow a ripple")
    if not becomes_true(3s, () => not peck_buttons(tab).is_empty()) { continue }
    name = watched(tab)
    tab.click("Peck left")
    line = peck_line(tab)
    wait(1s)
    expect watched(tab) == name and peck_line(tab) == line
    if line.starts_with("She beat") { return }
  }

  panic("no followed hen won a peck")
}

// Watches a perched hen who remembers six others, and pecks so that her card has its line.
fn open_longest_card(tab: BrowserTab) {
  move_sun(tab, 60)
  wait(40s)
  for k in 0..240 {
    tap(tab, F64(k % 60) - 30.0, F64(k / 60) * 2.8 - 100.0)
    if memories(tab).size == 6 and not peck_buttons(tab).is_empty() {
      return tab.click("Peck left")
    }
  }

  panic("no perched hen remembers six others")
}

const toolbar_controls: List<Text> = [
  "Look", "Rails", "Ramp", "Saw", "Grain", "Rebuild", "Undo", "Follow a ripple", "Lower the sun",
  "Hold sun", "Zoom in", "Zoom out", "Show all",
]

const card_controls: List<Text> = ["Peck left", "Peck right", "Stop watching"]

fn is_inside(box: BoundingBox, outer: BoundingBox) -> Bool {
  outer.x - 0.5 <= box.x
    and box.x + box.width <= outer.x + outer.width + 0.5
    and outer.y - 0.5 <= box.y
    and box.y + box.height <= outer.y + outer.height + 0.5
}

// `point_at` fails if a press there would land on anything else.
fn expect_usable(tab: BrowserTab, controls: [Text]) {
  window = tab.bounding_box(css(canvas))
  for control in controls {
    box = tab.bounding_box(control)
    expect is_inside(box, window)
    tab.point_at(control, box.width / 2.0, box.height / 2.0)
  }

  expect tab.bounding_boxes(css(".hint")).all(hint => is_inside(hint, window))
}

test "on a small phone, every control is in view and works, even beside the longest card" {
  set_time_limit(20m)
  (width, height) = each((320, 568), (360, 740), (568, 320), (667, 375))
  tab = open_barn()

  // A button that's disabled can't be pointed at, so there has to be a change and a zoom to undo.
  rebuild(tab, "Diamonds")
  rebuild(tab, "Great roost")
  tab.resize(width, height)
  tab.click("Zoom in")
  expect_usable(tab, toolbar_controls)

  tab.click("Show all")
  tab.resize(888, 555)
  wait(250ms)
  open_longest_card(tab)
  tab.resize(width, height)
  tab.click("Zoom in")
  expect peck_line(tab) != ""
  expect_usable(tab, toolbar_controls + card_controls)

  names = remembered_names(tab)
  for name in names {
    tab.focus(name)
    expect_usable(tab, card_controls + [name])
  }

  press_middle(tab, tab.bounding_box(names[5]))
  expect watched(tab) == names[5]
  press_middle(tab, tab.bounding_box("Show all"))
  expect watched(tab) == names[5] and tab.is_disabled("Zoom out")
  press_middle(tab, tab.bounding_box("Stop watching"))
  expect tab.count(css(".hen")) == 0
}

test "no control is cut off or covered in any window, with every hint and the longest card" {
  set_time_limit(20m)
  tab = open_barn(has_touch_screen: each(false, true))
  tab.click("Ramp")
  drag(tab, (97.0, -11.0), (104.0, -11.0))
  tab.click("Look")
  open_longest_card(tab)
  last_name = remembered_names(tab)[5]
  for width in [320, 340, 375, 430, 520, 521, 568, 640, 740, 881, 1131, 1361, 1920] {
    for height in [320, 400, 480, 568, 900] {
      if max(width, height) < 568 { continue }
      tab.resize(width, height)
      tab.press_in(css(canvas), "+")
      expect tab.count(css(".hint")) == 3
      window = tab.bounding_box(css(canvas))
      panels = tab.bounding_boxes(css(".hen, .hint, .bar, .zoom button"))
      expect panels.all(panel => is_inside(panel, window))
      expect panels.all(panel => panels.count(other => other.overlaps(panel)) == 1)
      controls =
        tab.bounding_boxes(css(".bar button, .bar input, .hen header button, .pecks button"))
      expect controls.all(control => panels.any(panel => is_inside(control, panel)))

      tab.focus(last_name)
      expect_usable(tab, [last_name])
    }
  }
}
