import test_tabs { BrowserTab, css, open_blank_tab, wait }
import ../model { Choice }
import ../page as page_helpers { day_name, set_wait }
import ../rules/building { Building }
import ../sample/made_up
import ../sample/floor

with test_tabs

fn open_narrow(width: Int) -> BrowserTab {
  tab = open_blank_tab()
  tab.resize(width, 800)
  tab.visit("/")
  tab
}

// The first and last minutes that the timeline shows, clear of the rooms' names.
fn in_sight(tab: BrowserTab) -> (Int, Int) {
  wait(1s)
  (names, frame) = (tab.bounding_box(css(".searches .name")), tab.bounding_box("Timeline"))
  track = tab.bounding_box(css("[data-room=Nook] .track"))
  edges = [names.x + names.width, frame.x + frame.width].map(x => {
    480 + ((x - track.x) / track.width * 600.0).round().to_int_clamped(0, 600)
  })

  (edges[0], edges[1])
}

test "on a phone, the timeline goes to the chosen series' first search, and can be scrolled back" {
  tab = open_narrow(390)
  tab.click("Writing club")
  expect tab.texts(css("#day h2")) == ["Wednesday, week 2, minute by minute"]
  (from, to) = in_sight(tab)
  expect from <= 13 * 60 + 45 < to
  search = tab.bounding_box(css(".search[aria-label^=Kavya][aria-label*=' 13:45–']"))
  names = tab.bounding_box(css(".searches .name"))
  expect names.x + names.width <= search.x < 390.0

  tab.scroll_by("Timeline", -2000.0, 0.0)
  set_wait(tab, 30)
  expect in_sight(tab).0 == 480
}

// The timeline has come to rest with this choice's first minute near the names, or else at its end.
fn expect_first_minute(tab: BrowserTab, weeks: Building, choice: Choice) {
  title = tab.texts(css("#day h2"))[0]
  day = weeks.days.first_where(one => title.starts_with(day_name(one))) else panic("it's a day")
  (minute, (from, to)) = (model.first_minute(day, choice), in_sight(tab))
  expect from <= minute < to and (minute - from <= 30 or to == 1080)
}

test "a narrow timeline goes to the first thing that's picked, at each change of day or filter" {
  set_time_limit(3m)
  weeks = made_up.building(1)
  tab = open_narrow(each(320, 390, 700))
  expect_first_minute(tab, weeks, Choice {})

  // No search failed on Friday of week 5, and series 0 meets on Tuesdays.
  steps: List<(Text, Choice)> = [
    ("Every day at 15:00", Choice { hours: (15, 15) }),
    ("7 or more", Choice { hours: (15, 15), people: (7, 999) }),
    ("Stop showing only Mon–Fri 15:00–16:00", Choice { people: (7, 999) }),
    ("Friday, week 5", Choice { people: (7, 999) }),
    ("Nook", Choice { people: (7, 999), room: floor.nook }),
    ("Show everything", Choice {}),
    ("Every day at 17:00", Choice { hours: (17, 17) }),
    ("Every Monday", Choice { weekdays: (0, 0) }),
    ("Show everything", Choice {}),
    (weeks.series[0].title, Choice { series: 0 }),
    ("Tuesday, week 4", Choice { series: 0 }),
    ("Tuesday, week 1", Choice { series: 0 }),
    ("Show everything", Choice {}),
  ]

  for i, (label, choice) in steps {
    tab.scroll_by("Timeline", if i % 2 == 0 { -2000.0 } else { 2000.0 }, 0.0)
    tab.click(label)
    expect_first_minute(tab, weeks, choice)
  }

  tab.scroll_by("Timeline", 2000.0, 0.0)
  tab.click("Make up other weeks")
  expect_first_minute(tab, made_up.building(2), Choice {})
}

test "the slider, canceling and choosing a search leave the timeline where it was put" {
  tab = open_narrow(390)
  tab.click("Writing club")
  tab.scroll_by("Timeline", -60.0, 0.0)
  before = in_sight(tab)
  kavya = css(".search[aria-label^=Kavya][aria-label*=' 13:45–']")
  for target in [
    "Release after 40 min",
    "Cancel Writing club",
    "Cancel the abandoned",
    kavya,
    kavya,
  ] {
    tab.click(target)
    expect in_sight(tab) == before
  }
}

test "the timeline scrolls only itself, and not the page" {
  tab = open_narrow(390)
  expect in_sight(tab).0 > 480 and tab.bounding_box(css("main")).y == 0.0
}
