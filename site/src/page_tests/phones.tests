// The layout of the controls, on phones and in windows of every size.
import test_tabs { BrowserTab, css, wait }
import ./helpers {
  canvas, drag, expect_usable, memories, move_sun, open_barn, peck_buttons, peck_line, press_middle,
  rebuild, remembered_names, tap, watched,
}

with test_tabs

// Watches a perched hen who remembers six others, and pecks so that her card has its line.
fn open_longest_card(tab: BrowserTab) {
  move_sun(tab, 60)
  wait(40s)
  for k in 0..240 {
    tap(tab, F64(k % 60) - 30.0, F64(k / 60) * 2.8 - 100.0)
    if memories(tab).size == 6 and not peck_buttons(tab).is_empty() {
      return tab.click("Peck left")
    }
  }

  panic("no perched hen remembers six others")
}

const toolbar_controls: List<Text> = [
  "Look", "Rails", "Ramp", "Saw", "Grain", "Rebuild", "Undo", "Follow a ripple", "Lower the sun",
  "Hold sun", "Zoom in", "Zoom out", "Show all",
]

const card_controls: List<Text> = ["Peck left", "Peck right", "Stop watching"]

test "every control can be reached on a phone" {
  set_time_limit(20m)
  tab = open_barn()
  tab.resize(390, 800)
  rebuild(tab, "Diamonds")
  tab.click("Zoom in")
  expect_usable(tab, toolbar_controls)
  for label in ["Show all", "Look", "Grain", "Undo", "Hold sun"] { tab.click(label) }
  expect_usable(tab, [])
}

test "on a small phone, every control is in view and works, even beside the longest card" {
  set_time_limit(20m)
  (width, height) = each((320, 568), (360, 740), (568, 320), (667, 375))
  tab = open_barn()

  // A button that's disabled can't be pointed at, so there has to be a change and a zoom to undo.
  rebuild(tab, "Diamonds")
  rebuild(tab, "Great roost")
  tab.resize(width, height)
  tab.click("Zoom in")
  expect_usable(tab, toolbar_controls)

  tab.click("Show all")
  tab.resize(888, 555)
  wait(250ms)
  open_longest_card(tab)
  tab.resize(width, height)
  tab.click("Zoom in")
  expect peck_line(tab) != ""
  expect_usable(tab, toolbar_controls + card_controls)

  names = remembered_names(tab)
  for name in names {
    tab.focus(name)
    expect_usable(tab, card_controls + [name])
  }

  press_middle(tab, tab.bounding_box(names[5]))
  expect watched(tab) == names[5]
  press_middle(tab, tab.bounding_box("Show all"))
  expect watched(tab) == names[5] and tab.is_disabled("Zoom out")
  press_middle(tab, tab.bounding_box("Stop watching"))
  expect tab.count(css(".hen")) == 0
}

test "no control is cut off or covered in any window, with every hint and the longest card" {
  set_time_limit(20m)
  tab = open_barn(has_touch_screen: each(false, true))
  tab.click("Ramp")
  drag(tab, (97.0, -11.0), (104.0, -11.0))
  tab.click("Look")
  open_longest_card(tab)
  last_name = remembered_names(tab)[5]
  for width in [320, 340, 375, 430, 520, 521, 568, 640, 740, 881, 1131, 1361, 1920] {
    for height in [320, 400, 480, 568, 900] {
      if max(width, height) < 568 { continue }
      tab.resize(width, height)
      tab.press_in(css(canvas), "+")
      expect tab.count(css(".hint")) == 3
      tab.focus(last_name)
      expect_usable(tab, [last_name])
    }
  }
}
