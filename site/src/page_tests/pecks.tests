// Egging a hen on, with Peck left and Peck right.
import test_tabs { BrowserTab, becomes_true, css, wait }
import ./helpers {
  drag, expect_usable, figure, memories, move_sun, open_at_sunset, peck_buttons, peck_line,
  press_keys, remembered_names, tap, watched,
}

with test_tabs

// Taps along a level line until the card has these words, and returns where.
fn find_hen(tab: BrowserTab, doing: Str, y: F64, from_x: F64 = -30.0) -> F64 {
  for k in 0..80 {
    tap(tab, from_x + F64(k), y)
    if tab.texts(css(".hen")).any(card => card.contains(doing)) { return from_x + F64(k) }
  }

  panic("no card says {doing}")
}

test "only a perched hen can be egged on, and the card, the line and Contests agree at once" {
  set_time_limit(20m)
  tab = open_at_sunset()
  _ = find_hen(tab, "Queuing for a ramp", 20.0)
  expect peck_buttons(tab).is_empty()
  _ = find_hen(tab, "Filing up a ramp", -30.0)
  expect peck_buttons(tab).is_empty()

  // No time passes here, so only the presses change anything.
  var x = -30.0, wins = 0, losses = 0
  while wins < 2 or losses < 2 {
    x = find_hen(tab, "Perched on rail", -100.0, from_x: x + 3.0)
    expect peck_buttons(tab) == ["Peck left", "Peck right"] and peck_line(tab) == ""
    (name, contests) = (watched(tab), figure(tab, "Contests"))
    tab.click("Peck left")
    rival = remembered_names(tab)[0]
    expect watched(tab) == name and tab.is_disabled("Undo")

    // The figures may have been a few ticks old before the first press.
    added = figure(tab, "Contests") - contests
    expect added == 1 or (wins + losses == 0 and added > 1)
    if memories(tab)[0] == "Beat {rival}" {
      wins += 1
      expect peck_line(tab) == "She beat {rival}."
      tab.click(rival)
      expect tab.is_visible("Knocked off her perch, as hen 1 of a ripple")
      expect memories(tab)[0] == "Lost to {name}"
      expect peck_line(tab) == "" and peck_buttons(tab).is_empty()
    } else {
      losses += 1
      expect memories(tab)[0] == "Lost to {rival}"
      expect peck_line(tab) == "She lost to {rival}."
      shown = tab.texts(css(".figures, .hen li"))
      tab.click("Peck left")
      expect peck_line(tab) == "She won't peck {rival}, who has beaten her."
      expect tab.texts(css(".figures, .hen li")) == shown
    }
  }
}

test "on a phone both pecks are in full view, and Tab and Enter press them, each to its own side" {
  set_time_limit(20m)
  tab = open_at_sunset()

  // The saw clears the rails to her left, so only a peck to her right finds anyone.
  x = find_hen(tab, "Perched on rail", -100.0, from_x: 10.5)
  tab.click("Saw")
  drag(tab, (x - 12.0, -100.0), (x - 5.7, -100.0))
  tab.resize(390, 800)
  expect_usable(tab, ["Peck left", "Peck right"])
  (left, right) = (tab.bounding_box("Peck left"), tab.bounding_box("Peck right"))
  expect left.x + left.width <= right.x

  tab.focus("Stop watching")
  press_keys(tab, ["tab", "enter"])
  expect tab.is_focused("Peck left") and peck_line(tab) == "Nobody is near enough on her left."
  press_keys(tab, ["tab", "enter"])
  rival = remembered_names(tab)[0]
  expect peck_line(tab) == "She beat {rival}." or peck_line(tab) == "She lost to {rival}."
  expect tab.is_focused("Peck right") and tab.bounding_box("Peck right") == right
}

test "the pecks are disabled in the dark and gone at Morning, and the line stays while she's watched" {
  set_time_limit(20m)
  tab = open_at_sunset()
  x = find_hen(tab, "Perched on rail", -100.0)
  tab.click("Peck right")
  (name, line) = (watched(tab), peck_line(tab))
  tap(tab, x, -100.0)
  expect line != "" and watched(tab) == name and peck_line(tab) == line

  move_sun(tab, 99)
  expect tab.is_enabled("Peck left") and tab.is_enabled("Peck right")
  move_sun(tab, 100)
  expect tab.is_disabled("Peck left") and tab.is_disabled("Peck right")
  wait(2s)
  tab.click("Morning")
  wait(12s)
  expect tab.is_visible("Scratching about on the floor") and peck_buttons(tab).is_empty()
  expect watched(tab) == name and peck_line(tab) == line
}

test "a hen who was reached by following a ripple is still watched after she wins a peck" {
  set_time_limit(20m)
  tab = open_at_sunset()
  for _ in 0..60 {
    wait(500ms)
    tab.click("Follow a ripple")
    if not becomes_true(3s, () => not peck_buttons(tab).is_empty()) { continue }
    name = watched(tab)
    tab.click("Peck left")
    line = peck_line(tab)
    wait(1s)
    expect watched(tab) == name and peck_line(tab) == line
    if line.starts_with("She beat") { return }
  }

  panic("no followed hen won a peck")
}
