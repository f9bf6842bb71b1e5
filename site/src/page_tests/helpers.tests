// What the page tests share. A helper that only one subject needs is at the top of that file.
import test_tabs { BoundingBox, BrowserTab, TestColor, css, open_blank_tab, wait }

pub const canvas = "canvas"

// Opening the page.

// A window that fits the whole barn at three pixels to the unit. Drawing is slow without a real
// GPU, so it's off until a test looks.
pub fn open_window() -> BrowserTab {
  tab = open_blank_tab()
  tab.add_gpu()
  tab.resize(888, 555)
  tab.set_frame_rate(4)
  tab.set_gpu_drawing(false)
  tab
}

// The whole barn, with the sun held still.
pub fn open_barn(has_touch_screen: Bool = false) -> BrowserTab {
  tab = open_window()
  if has_touch_screen { tab.add_touch_screen() }
  tab.visit("/")
  hold_and_show_all(tab)
  tab
}

// The Great roost with the sun held at 60, once its highest rails have filled.
pub fn open_at_sunset() -> BrowserTab {
  tab = open_barn()
  move_sun(tab, 60)
  wait(20s)
  tab
}

pub fn open_in_the_dark() -> BrowserTab {
  tab = open_barn()
  move_sun(tab, 100)
  wait(1s)
  tab
}

pub fn reload(tab: BrowserTab) {
  tab.reload()
  hold_and_show_all(tab)
}

fn hold_and_show_all(tab: BrowserTab) {
  tab.click("Hold sun")
  tab.click("Show all")
  wait(500ms)
}

// Working the controls.

pub fn move_sun(tab: BrowserTab, percent: Int) { tab.type("Lower the sun", "{percent}") }

pub fn rebuild(tab: BrowserTab, plan: Str) {
  tab.click("Rebuild")
  tab.click(plan)
}

pub fn press_keys(tab: BrowserTab, keys: [Str]) {
  for key in keys { tab.press(key) }
}

// Presses whatever is at the middle of a box, as someone would who hasn't moved the pointer.
pub fn press_middle(tab: BrowserTab, box: BoundingBox) {
  tab.point_at(css("html"), box.x + box.width / 2.0, box.y + box.height / 2.0)
  tab.pointer_down()
  tab.pointer_up()
}

// Pointing into the barn. Points are in its units, here and below, with all of it in view.

fn pixel_of(x: F64, y: F64) -> (F64, F64) { ((x + 148.0) * 3.0, (y + 130.0) * 3.0) }

pub fn point_at(tab: BrowserTab, x: F64, y: F64) {
  (across, down) = pixel_of(x, y)
  tab.point_at(css(canvas), across, down)
}

pub fn tap(tab: BrowserTab, x: F64, y: F64) {
  point_at(tab, x, y)
  tab.pointer_down()
  tab.pointer_up()
}

pub fn drag(tab: BrowserTab, from: (F64, F64), to: (F64, F64)) {
  point_at(tab, from.0, from.1)
  tab.pointer_down()
  point_at(tab, to.0, to.1)
  tab.pointer_up()
}

// Looking at the picture.

pub fn draw_a_frame(tab: BrowserTab) {
  wait(250ms)
  tab.set_gpu_drawing(true)
  wait(250ms)
  tab.set_gpu_drawing(false)
}

pub fn color_at(tab: BrowserTab, x: F64, y: F64) -> TestColor {
  (across, down) = pixel_of(x, y)
  tab.color_at(css(canvas), across, down)
}

// A short line of pixels down from a point, which finds a beam that's thinner than one.
pub fn colors_below(tab: BrowserTab, x: F64, y: F64, pixels: Int) -> List<TestColor> {
  List.filled_by(pixels, k => color_at(tab, x, y + F64(k) / 3.0))
}

pub fn is_white(color: TestColor) -> Bool { color.r > 170 and color.g > 160 and color.b > 130 }

pub fn is_copper(color: TestColor) -> Bool {
  color.r > 150 and color.r > color.g + 45 and color.b < 80
}

pub fn is_speckled(color: TestColor) -> Bool { color.r < 120 and color.b > color.r + 10 }

pub fn is_golden(color: TestColor) -> Bool { color.r > 200 and color.g > 170 and color.b < 135 }

// Reading the figures.

// The first number in one row.
pub fn figure(tab: BrowserTab, title: Str) -> Int {
  row = tab.texts(css(".figures div", showing: title))[0]
  number_in(row[title.size..].trim().cut(' ').0)
}

// Such as "12 of 345".
pub fn perched_row(tab: BrowserTab) -> Text { tab.texts(css(".figures dd"))[0] }

// The second number in that row, once the figures have caught up.
pub fn perches(tab: BrowserTab) -> Int {
  wait(750ms)
  number_in(perched_row(tab).cut_last(' ').1 else "")
}

fn number_in(text: Str) -> Int {
  text.replace(",", "").to_int() else panic("{text} is no number")
}

// Reading the card.

pub fn watched(tab: BrowserTab) -> Text { tab.texts(css(".hen h2")).join("") }

// Such as "Lost to Ada Barleybottom".
pub fn memories(tab: BrowserTab) -> List<Text> { tab.texts(css(".hen li")) }

pub fn remembered_names(tab: BrowserTab) -> List<Text> { tab.texts(css(".hen li button")) }

pub fn peck_line(tab: BrowserTab) -> Text { tab.texts(css(".hen [role=status]")).join("") }

pub fn peck_buttons(tab: BrowserTab) -> List<Text> { tab.texts(css(".pecks button")) }

// Checking the layout.

// Every panel is in the window, clear of the others, with its controls inside it. A press on the
// middle of each of these controls would land on it, or `point_at` fails.
pub fn expect_usable(tab: BrowserTab, controls: [Text]) {
  window = tab.bounding_box(css(canvas))
  panels = tab.bounding_boxes(css(".hen, .hint, .bar, .zoom button"))
  expect panels.all(panel => is_inside(panel, window))
  expect panels.all(panel => panels.count(other => other.overlaps(panel)) == 1)
  fittings = tab.bounding_boxes(css(".bar button, .bar input, .hen header button, .pecks button"))
  expect fittings.all(fitting => panels.any(panel => is_inside(fitting, panel)))

  // The toolbar takes in the gaps around its hints. In a low window, it has no box of its own.
  if window.height > 520.0 {
    toolbar = tab.bounding_box(css(".toolbar"))
    expect not tab.bounding_boxes(css(".hen, .zoom button")).any(panel => panel.overlaps(toolbar))
  }

  for control in controls {
    box = tab.bounding_box(control)
    expect is_inside(box, window)
    tab.point_at(control, box.width / 2.0, box.height / 2.0)
  }
}

fn is_inside(box: BoundingBox, outer: BoundingBox) -> Bool {
  outer.x <= box.x
    and box.x + box.width <= outer.x + outer.width
    and outer.y <= box.y
    and box.y + box.height <= outer.y + outer.height
}

// Reading the browser's storage.

pub fn kept_roost(tab: BrowserTab) -> Text? { tab.stored(:local, "roost") }
