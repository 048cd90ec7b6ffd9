// Where things are on paper. test/colors.py looks at their colors.
import test_tabs { BrowserTab, css, open_tab }

with test_tabs

// An upright sheet of A4, and one of Letter, are this wide within the browser's own margins.
const sheet_widths = [717, 739]

fn print_on(tab: BrowserTab, width: Int) {
  tab.resize(width, 980)
  tab.set_printing(true)
}

test "on paper, the timeline runs from 8:00 to 18:00" {
  tab = open_tab("/")
  print_on(tab, sheet_widths[each(0..2)])
  (frame, track) = (tab.bounding_box("Timeline"), tab.bounding_box(css("[data-room=Nook] .track")))
  names = tab.bounding_box(css(".searches .name"))
  expect names.x + names.width <= track.x and track.x + track.width <= frame.x + frame.width
  expect tab.count(css(".sideways")) == 0
}

test "on paper, the wait and its results show, and cover nothing" {
  tab = open_tab("/")
  print_on(tab, sheet_widths[each(0..2)])
  expect tab.texts(css(".dock strong")) == ["after 15 min", "112", "15"]
  expect tab.count(css("#series .name")) == 7
  dock = tab.bounding_box(css(".dock"))
  expect not tab.bounding_boxes(css("main section")).any(box => box.overlaps(dock))
}
