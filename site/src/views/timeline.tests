import test_tabs { BrowserTab, css, open_blank_tab, wait }

with test_tabs

fn open_narrow(width: Int) -> BrowserTab {
  tab = open_blank_tab()
  tab.resize(width, 800)
  tab.visit("/")
  tab
}

// The first and last minutes that the timeline shows, clear of the rooms' names.
fn in_sight(tab: BrowserTab) -> (Int, Int) {
  wait(1s)
  (names, frame) = (tab.bounding_box(css(".searches .name")), tab.bounding_box("Timeline"))
  track = tab.bounding_box(css("[data-room=nook] .track"))
  edges = [names.x + names.width, frame.x + frame.width].map(x => {
    480 + ((x - track.x) / track.width * 600.0).round().to_int_clamped(0, 600)
  })

  (edges[0], edges[1])
}

test "on a phone, the timeline goes to the chosen series' first search, and can be scrolled back" {
  tab = open_narrow(390)
  tab.click("Writing club")
  expect tab.texts(css("#day h2")) == ["Wednesday, week 2, minute by minute"]
  (from, to) = in_sight(tab)
  expect from <= 13 * 60 + 45 < to
  search = tab.bounding_box(css(".search[aria-label^=Kavya][aria-label*=' 13:45–']"))
  names = tab.bounding_box(css(".searches .name"))
  expect names.x + names.width <= search.x < 390.0

  tab.scroll_by("Timeline", -2000.0, 0.0)
  tab.type(css("#grace"), "5")
  expect in_sight(tab).0 == 480
}
