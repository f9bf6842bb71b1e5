// The sun: its slider, dragging it, Hold sun and Morning.
import test_tabs { BrowserTab, css, wait }
import ./helpers {
  color_at, drag, draw_a_frame, figure, move_sun, open_barn, open_in_the_dark, press_middle,
}

with test_tabs

fn sun_percent(tab: BrowserTab) -> Int {
  tab.value("Lower the sun").to_int() else panic("the slider has no number")
}

fn is_sun_held(tab: BrowserTab) -> Bool { tab.attribute("Hold sun", "aria-pressed") == "true" }

type Means = pointer | finger | keyboard

fn hold_a_sunrise() -> BrowserTab {
  tab = open_in_the_dark()
  tab.click("Morning")
  wait(2s)
  tab.click("Hold sun")
  tab
}

test "dragging the sun down brings out the moon and the lanterns, and stops the hens" {
  set_time_limit(20m)
  tab = open_barn()
  draw_a_frame(tab)
  expect tab.is_visible("Golden hour") and color_at(tab, 128.0, -83.0).g > 240
  expect color_at(tab, -122.5, -76.0).r < 200 and color_at(tab, 47.0, -62.0).r < 220

  drag(tab, (128.0, -83.0), (128.0, 15.0))
  draw_a_frame(tab)
  expect tab.is_visible("Dark") and color_at(tab, 128.0, -83.0).g < 60
  expect color_at(tab, -122.5, -76.0).r > 220 and color_at(tab, 47.0, -62.0).r > 240

  wait(1s)
  at_dark = tab.texts(css(".figures"))
  wait(3s)
  expect tab.texts(css(".figures")) == at_dark

  tab.click("Morning")
  wait(12s)
  expect tab.is_visible("Afternoon") and figure(tab, "On the floor") == 10_000
}

test "two quick presses of Morning are one, by pointer, finger or keyboard" {
  set_time_limit(20m)
  means = each(Means.pointer, Means.finger, Means.keyboard)
  tab = open_in_the_dark()
  tab.set_frame_rate(20)
  button = tab.bounding_box("Morning")
  tab.focus("Morning")
  for _ in 0..2 {
    match means {
      :pointer => press_middle(tab, button)
      :finger => {
        tab.finger_down(css("html"), button.x + 20.0, button.y + 10.0)
        tab.finger_up()
      }
      :keyboard => tab.press("enter")
    }

    wait(150ms)
  }

  tab.set_frame_rate(4)
  wait(11700ms)
  expect tab.is_visible("Afternoon") and figure(tab, "On the floor") == 10_000
  expect not is_sun_held(tab)
}

test "Hold sun is just where Morning was, at any hour, so a second press lands on nothing else" {
  set_time_limit(20m)
  tab = open_barn()
  for width in [320, 390, 520, 667, 888, 1400] {
    tab.resize(width, 600)
    move_sun(tab, 100)
    morning = tab.bounding_box("Morning")
    for hour in [99, 60, 20, 0] {
      move_sun(tab, hour)
      expect tab.bounding_box("Hold sun") == morning
    }
  }
}

test "a sunrise that's held and let go carries on, and the next evening comes by itself" {
  set_time_limit(20m)
  tab = hold_a_sunrise()
  held_at = sun_percent(tab)
  wait(10s)
  expect 55 <= held_at <= 65 and sun_percent(tab) == held_at and is_sun_held(tab)

  tab.click("Hold sun")
  wait(9s)
  expect tab.is_visible("Afternoon") and figure(tab, "On the floor") == 10_000
  wait(12s)
  expect sun_percent(tab) == 4
}

test "a held sunrise that's moved by hand sinks from there, however often it's held again" {
  set_time_limit(20m)
  tab = hold_a_sunrise()
  move_sun(tab, 50)
  for percent in [50, 52] {
    wait(3s)
    expect sun_percent(tab) == percent
    tab.click("Hold sun")
    wait(5s)
    tab.click("Hold sun")
  }

  expect sun_percent(tab) == 54
}

test "a drag in the field, over where the sun went down, doesn't bring the light back" {
  set_time_limit(20m)
  tab = open_in_the_dark()
  drag(tab, (130.0, 5.0), (130.0, -3.0))
  expect tab.is_visible("Dark")
}

test "the arrow keys step the sun through every notch of its slider, and only the last is dark" {
  set_time_limit(20m)
  tab = open_barn()
  move_sun(tab, 0)
  for notch in 1..=100 {
    tab.press_in("Lower the sun", "right")
    expect tab.value("Lower the sun") == "{notch}" and tab.is_visible("Dark") == (notch == 100)
  }
}

test "the hour's name changes at 10, 55, 80 and 100" {
  set_time_limit(20m)
  tab = open_barn()
  for (first, last, hour) in [
    (0, 9, "Afternoon"),
    (10, 54, "Golden hour"),
    (55, 79, "Sunset"),
    (80, 99, "Twilight"),
    (100, 100, "Dark"),
  ] {
    for percent in [first, last] {
      move_sun(tab, percent)
      expect tab.texts(css(".hour")) == [hour]
    }
  }
}
