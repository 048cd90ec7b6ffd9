// Where things are on paper. test/colors.py looks at their colors.
import test_tabs { BrowserTab, css, open_tab }
import ./file/examples { full_quarter, half_counted_book_club, outsized }
import ./page { open_with }

with test_tabs

// An upright sheet of A4, and one of Letter, are this wide within the browser's own margins.
const sheet_widths = [717, 739]

fn print_on(tab: BrowserTab, width: Int) {
  tab.resize(width, 980)
  tab.set_printing(true)
}

test "on paper, the timeline runs from 8:00 to 18:00" {
  tab = open_tab("/")
  print_on(tab, sheet_widths[each(0..2)])
  (frame, track) = (tab.bounding_box("Timeline"), tab.bounding_box(css("[data-room=Nook] .track")))
  names = tab.bounding_box(css(".searches .name"))
  expect names.x + names.width <= track.x and track.x + track.width <= frame.x + frame.width
  expect not tab.is_visible(css(".sideways"))
  tab.set_printing(false)
  expect tab.is_visible(css(".sideways"))
}

test "on paper, the wait and its results show, and cover nothing" {
  tab = open_tab("/")
  print_on(tab, sheet_widths[each(0..2)])
  expect tab.texts(css(".dock strong")) == ["after 15 min", "112", "15"]
  expect tab.count(css("#series .name")) == 7
  dock = tab.bounding_box(css(".dock"))
  expect not tab.bounding_boxes(css("main section")).any(box => box.overlaps(dock))
}

// Paper can't be scrolled or pointed at, so nothing may hold more than it shows.
test "on paper, nothing is cut off or covered, whatever is open and chosen" {
  set_time_limit(3m)
  tab = match each(0..4) {
    0 => open_tab("/")
    1 => open_with(half_counted_book_club)
    2 => open_with(outsized())
    else => open_with(full_quarter())
  }

  for label in ["What goes in a file of records", "All series"] { tab.click(label) }
  for target in [
    ".search-row:first-child > :first-child .search",
    "#series tbody tr:first-child .name",
    "#rooms .rows > :nth-child(2)",
    "#sizes .rows > :nth-child(2)",
    ".hours > button:nth-child(3)",
  ] {
    tab.click(css(target))
  }

  for width in sheet_widths {
    print_on(tab, width)
    for holder in [
      "html", "pre", "dl", "table", ".panel", ".bar-row", ".series-table", ".notches", ".calendar",
      ".scroller", ".timeline .name", ".dock", ".chips", ".filter-chip span",
    ] {
      expect not tab.overflows_horizontally(css(holder))
    }

    parts = tab.bounding_boxes(css("main > header, main section, .dock"))
    expect parts.all(one => parts.count(other => other.overlaps(one)) == 1)
  }
}
