import random
import test_tabs { BrowserTab, css, open_blank_tab, open_tab, wait }
import ../model { Choice }
import ../page { expect_figures, point }
import ../sample/floor

with test_tabs

const map = "Hours of the week"

fn press_on(tab: BrowserTab, row: Int, hour: Int) {
  point(tab, row, hour)
  tab.pointer_down()
}

fn chips(tab: BrowserTab) -> List<Text> { tab.texts(css(".filter-chip")) }

test "a drag up and to the left filters the charts, and ends when it's let go" {
  tab = open_tab("/")
  press_on(tab, 3, 11)
  point(tab, 1, 10)
  tab.pointer_up()
  point(tab, 4, 17)
  expect chips(tab) == ["Tue–Thu 10:00–12:00"]
  expect_figures(tab, Choice { weekdays: (1, 3), hours: (10, 11) })

  (outline, cells) = (tab.bounding_box(css(".outline")), tab.bounding_boxes(css(".cell")))
  expect (outline.x - cells[12].x).abs() < 1.0 and (outline.y - cells[12].y).abs() < 1.0
  expect (outline.width - cells[12].width * 2.0).abs() < 1.0
  expect (outline.height - cells[12].height * 3.0).abs() < 1.0

  tab.click("Studio")
  expect_figures(tab, Choice { weekdays: (1, 3), hours: (10, 11), room: floor.studio })
}

test "a drag that leaves the map stops at its edge" {
  tab = open_tab("/")
  press_on(tab, 1, 16)
  point(tab, -1, 19)
  tab.pointer_up()
  expect chips(tab) == ["Mon–Tue 16:00–18:00"]
}

test "a click brushes one hour, and another click there clears it" {
  tab = open_tab("/")
  press_on(tab, 2, 9)
  tab.pointer_up()
  expect chips(tab) == ["Wed 9:00–10:00"]
  press_on(tab, 2, 9)
  tab.pointer_up()
  expect chips(tab) == []
}

test "Escape during a drag puts back the earlier brush" {
  tab = open_tab("/")
  tab.click("Every Friday")
  press_on(tab, 0, 9)
  point(tab, 2, 12)
  expect chips(tab) == ["Mon–Wed 9:00–13:00"]
  tab.press("escape")
  point(tab, 3, 14)
  tab.pointer_up()
  expect chips(tab) == ["Fri 8:00–18:00"]
}

test "a finger can brush" {
  tab = open_blank_tab()
  tab.add_touch_screen()
  tab.visit("/")
  box = tab.bounding_box(map)
  tab.finger_down(map, 5.0, 5.0)
  tab.finger_move(map, box.width * 0.25, box.height * 0.3)
  tab.finger_up()
  expect chips(tab) == ["Mon–Tue 8:00–11:00"]
}

test "the arrow keys move the brush, Shift extends it, and Escape clears it" {
  tab = open_tab("/")
  for key in ["right", "up", "right", "down"] { tab.press_in(map, key) }
  expect chips(tab) == ["Tue 9:00–10:00"]
  for key in ["shift+right", "shift+down"] { tab.press_in(map, key) }
  expect chips(tab) == ["Tue–Wed 9:00–11:00"]
  tab.press_in(map, "escape")
  expect chips(tab) == []
}

test "a second finger is ignored, and an interrupted touch puts back the earlier brush" {
  tab = open_blank_tab()
  tab.add_touch_screen()
  tab.visit("/")
  tab.click("Every Friday")
  box = tab.bounding_box(map)
  tab.finger_down(map, 5.0, 5.0)
  tab.finger_down(map, box.width * 0.55, box.height * 0.5, finger: 2)
  tab.finger_move(map, box.width * 0.75, box.height * 0.5, finger: 2)
  tab.finger_up(finger: 2)
  expect chips(tab) == ["Mon 8:00–9:00"]
  tab.cancel_touch()
  expect chips(tab) == ["Fri 8:00–18:00"]
}

test "a right click brushes nothing" {
  tab = open_tab("/")
  tab.right_click(map)
  expect chips(tab) == []
}

// Drags through these places, which are where the cells were before the press, as a hand would. A
// place is a row and an hour, so (4.5, 15.5) is the middle of Friday 15:00.
fn drag_still_map(tab: BrowserTab, places: [(F64, F64)]) {
  box = tab.bounding_box(map)

  // `point_at` scrolls its target into view, so aim from the first cell, and not from the map.
  (top, left) = (places[0].0.floor(), places[0].1.floor())
  first = css(".cell:nth-child({(top * 10.0 + left - 7.0).to_fixed(0)})")
  for i, (row, hour) in places {
    tab.point_at(first, (hour - left) * box.width / 10.0, (row - top) * box.height / 5.0)
    if i == 0 { tab.pointer_down() }
    expect tab.bounding_box(map) == box
  }

  tab.pointer_up()
  expect tab.bounding_box(map) == box
}

fn scroll_page_to(tab: BrowserTab, top: F64) {
  // The pointer waits on the dock, since a step can hang if a row's edge is scrolled under it.
  dock = css(".dock label")
  tab.hover(dock)
  tab.scroll_by(dock, 0.0, top + tab.bounding_box(css("main")).y)
  wait(1s)
}

fn open_scrolled() -> BrowserTab {
  tab = open_tab("/")
  tab.resize(1280, 900)
  for label in ["Cabin", "1–2 people"] { tab.click(label) }
  scroll_page_to(tab, 95.0)
  expect tab.bounding_box(css("main")).y == -95.0
  tab
}

test "a drag along Friday stays on Friday when the page is scrolled" {
  tab = open_scrolled()
  drag_still_map(tab, [(4.5, 15.5), (4.5, 17.5)])
  expect chips(tab)[0] == "Fri 15:00–18:00"
}

test "a drag from above the middle of Wednesday stays on Wednesday when the page is scrolled" {
  tab = open_scrolled()
  row = 2.5 - 10.0 / (tab.bounding_box(map).height / 5.0)
  drag_still_map(tab, [(row, 13.5), (row, 14.5)])
  expect chips(tab)[0] == "Wed 13:00–15:00"
}

// Each window is tall enough to show the map from the top of the page. The tallest also show the
// end of the page, which a brush can bring nearer.
const windows = [
  (280, 1400), (320, 1400), (390, 1200), (700, 2400), (1024, 1100), (1280, 900), (1200, 1920),
]

// Labels to click, with commas between them.
const filters: List<Text> = ["", "Cabin,1–2 people", "Client call block", "Nook,7 or more", "Loft"]

test "the map never moves during a drag, in any window, scrolled anywhere, under any filter" {
  set_time_limit(10m)
  (width, height) = windows[each(0..windows.size)]
  var rng = random.new(width)
  tab = open_tab("/")
  tab.resize(width, height)
  tab.click("All series")
  for step in 0..=10 {
    for label in filters[rng.below(filters.size)].split(',') {
      if label != "" { tab.click(label) }
    }

    // From the top of the page, in even steps, until little but Friday is left in sight.
    (page_top, box) = (tab.bounding_box(css("main")).y, tab.bounding_box(map))
    scroll_page_to(tab, (box.y - page_top + box.height * 0.75) * F64(step) / 10.0)

    // One hour, a row, a column and all that's in sight change the most around the map.
    top = max(0.5, 0.1 - tab.bounding_box(map).y / box.height * 5.0)
    anywhere = (top + rng.float() * (5.0 - top), 8.0 + rng.float() * 10.0)
    drag_still_map(tab, [(4.5, 8.5), (4.5, 17.5), (top, 8.5), (top, 17.5), anywhere])
    tab.click("Show everything")
  }
}

test "the map doesn't move when a drag along a whole row presses its heading" {
  tab = open_tab("/")
  tab.resize(1280, 900)
  for row in [0.5, 1.5, 2.5, 3.5, 4.5] { drag_still_map(tab, [(row, 8.5), (row, 17.5)]) }
}
