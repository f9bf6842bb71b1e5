// Rails, Ramp, Saw and Grain, by pointer and by keyboard.
import test_tabs { BrowserTab, css, wait }
import ../life/blueprint { Blueprint }
import ../page/tools { Tool }
import ./helpers {
  canvas, color_at, colors_below, drag, draw_a_frame, figure, is_copper, is_golden, is_speckled,
  is_white, kept_roost, open_barn, open_in_the_dark, perched_row, press_keys, rebuild, tap,
}

with test_tabs

fn most_red_below(tab: BrowserTab, x: F64, y: F64) -> Int {
  colors_below(tab, x, y, 5).map(color => color.r).max() else 0
}

// The words of all that are showing, without their buttons.
fn notices(tab: BrowserTab) -> Text { tab.texts(css(".toasts")).join("").replace("×", "").trim() }

fn draw_upright_ramp(tab: BrowserTab, number: Int) {
  x = F64(number) * 3.0 - 72.0
  drag(tab, (x, 5.0), (x, -20.0))
}

fn kept_ramps(tab: BrowserTab) -> Int {
  kept = Blueprint.read(kept_roost(tab) else "") else panic("no roost is kept")
  kept.ramps.count(slot => slot is not none)
}

// How many of eight points on a short level line have grain on them.
fn grain_along(tab: BrowserTab, x: F64, y: F64) -> Int {
  List.filled_by(8, k => color_at(tab, x + F64(k) / 2.0, y)).count(is_golden)
}

test "hens climb a ramp that the viewer draws to the viewer's rails, and fall when they're sawn" {
  set_time_limit(20m)
  tab = open_barn()
  rebuild(tab, "Bare barn")
  wait(5s)
  draw_a_frame(tab)
  expect perched_row(tab) == "0 of 0" and figure(tab, "On the floor") == 10_000
  (bare_wall, bare_air) = (most_red_below(tab, -50.0, -35.0), most_red_below(tab, -40.0, -17.0))

  tab.click("Rails")
  drag(tab, (-56.0, -34.0), (-44.0, -34.0))
  tab.click("Ramp")
  drag(tab, (-30.0, 5.0), (-50.0, -38.0))
  draw_a_frame(tab)
  expect most_red_below(tab, -50.0, -35.0) > bare_wall + 15
  expect most_red_below(tab, -40.0, -17.0) > bare_air + 40

  wait(30s)
  draw_a_frame(tab)
  expect figure(tab, "Perched") > 100
  on_rails = List.filled_by(12, k => color_at(tab, F64(k) - 55.5, -36.3))
  expect on_rails.count(color => is_white(color) or is_copper(color) or is_speckled(color)) >= 8

  tab.click("Saw")
  drag(tab, (-60.0, -32.0), (-40.0, -32.0))
  drag(tab, (-60.0, -37.0), (-40.0, -37.0))
  tap(tab, -40.0, -16.5)
  wait(1s)
  expect perched_row(tab) == "0 of 0" and figure(tab, "On the floor") == 10_000
}

// In this window, an arrow moves the aim about 30 units across or 18 up, from (0, -37.5).
test "the keyboard alone can work every tool" {
  set_time_limit(20m)
  tab = open_barn()
  rebuild(tab, "Bare barn")
  wait(5s)
  for tool in Tool.all {
    tab.press_in(tool.title, "enter")
    tab.focus(css(canvas))
    match tool {
      :look => {
        press_keys(tab, ["down", "down", "down", "enter"])
        expect tab.has_text(css(".hen"), "Scratching about on the floor")
        tab.press_in("Stop watching", "enter")
      }
      :rails => {
        press_keys(tab, ["left", "space", "right", "space"])
        wait(1s)
        expect perched_row(tab) != "0 of 0" and figure(tab, "Perched") == 0
      }
      :ramp => {
        press_keys(tab, ["down", "down", "down", "space", "up", "up", "up", "left", "space"])
        wait(20s)
        expect figure(tab, "Perched") > 20
      }
      :saw => {
        press_keys(tab, ["left", "enter", "space", "right", "space"])
        wait(1s)
        expect perched_row(tab) == "0 of 0" and figure(tab, "On the floor") == 10_000
      }
      :grain => {
        press_keys(tab, ["down", "down", "down", "shift+right", "shift+right", "enter"])
        draw_a_frame(tab)
        expect is_white(color_at(tab, 5.9, 15.0))  // The top of the aim's ring.

        tab.press("escape")
        wait(750ms)
        draw_a_frame(tab)
        expect grain_along(tab, 4.0, 17.0) >= 4
      }
    }
  }
}

test "grain lies where it's scattered, until the hens have eaten it" {
  set_time_limit(20m)
  tab = open_barn()
  tab.click("Grain")
  tap(tab, -30.0, 20.0)
  wait(1250ms)
  draw_a_frame(tab)
  expect grain_along(tab, -32.0, 19.5) >= 4

  wait(20s)
  draw_a_frame(tab)
  expect grain_along(tab, -32.0, 19.5) == 0
}

test "a ramp that can't be built is explained" {
  set_time_limit(20m)
  tab = open_barn()
  tab.click("Ramp")
  drag(tab, (-40.0, 10.0), (40.0, 12.0))
  expect tab.is_visible("A ramp has to rise inside the barn.")
  expect not tab.is_visible("That's too short for a ramp.")
  drag(tab, (-40.0, -20.0), (-37.0, -23.0))
  expect tab.is_visible("That's too short for a ramp.")
}

test "grain is refused outside the barn, and after eight handfuls, and is nothing to undo" {
  set_time_limit(20m)
  tab = open_in_the_dark()
  tab.click("Grain")
  tap(tab, -130.0, -30.0)
  expect notices(tab) == "Scatter the grain inside the barn."
  wait(6s)
  for k in 0..8 {
    tap(tab, F64(k) * 10.0 - 60.0, 15.0)
    expect notices(tab) == ""
  }

  tap(tab, 20.0, 15.0)
  expect notices(tab) == "Let them finish what's on the floor first." and tab.is_disabled("Undo")
}

test "a 49th ramp is refused and changes nothing, until Undo makes room for it" {
  set_time_limit(20m)
  tab = open_barn()
  rebuild(tab, "Bare barn")
  tab.click("Ramp")
  for number in 0..48 { draw_upright_ramp(tab, number) }
  expect notices(tab) == ""

  with_48 = kept_roost(tab)
  draw_upright_ramp(tab, 48)
  expect notices(tab) == "There's no timber left. Saw down a ramp first."
  expect kept_roost(tab) == with_48

  wait(6s)
  tab.click("Undo")
  expect kept_ramps(tab) == 47
  draw_upright_ramp(tab, 48)
  expect kept_ramps(tab) == 48 and kept_roost(tab) != with_48 and notices(tab) == ""
}
