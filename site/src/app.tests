import test_tabs { BrowserTab, css, open_tab, wait }
import ./file/examples { full_quarter, long_name, outsized }
import ./model { forever }
import ./page { attributes, day_name, open_with, set_wait, times_shown }
import ./sample/floor
import ./sample/made_up

with test_tabs

test "other weeks keep the slider and the room, and drop what belonged to the old weeks" {
  tab = open_tab("/")
  set_wait(tab, 5)
  tab.click("Cancel the abandoned")
  tab.click("Loft")
  tab.click("Writing club")
  tab.click("Tuesday, week 4")
  tab.click(css(".search[aria-label^=Tilda]"))
  tab.click("Make up other weeks")
  expect tab.texts(css(".filter-chip")) == ["Loft"]
  expect tab.texts(css(".dock label strong")) == ["after 5 min"]
  expect tab.count(css(".outcome")) == 0

  // The Loft is large enough for every search.
  days = made_up.building(2).days
  worst = days.sorted_by(day => -day.searches.size)[0]
  expect tab.texts(css("#day h2")) == ["{day_name(worst)}, minute by minute"]
  rescued = days.sum(day => model.rescues(day, 5).count(room => room == floor.loft))
  expect tab.texts(css(".gain"))
    == ["{rescued} of {days.sum(day => day.searches.size)} failed searches rescued in the Loft"]
}

test "the page fits a phone, with filters and an explanation showing" {
  tab = open_tab("/")
  tab.resize(360, 740)
  expect not tab.overflows_horizontally(css("html"))
  for label in ["Every Tuesday", "Snug", "1–2 people", "Tuesday, week 4"] { tab.click(label) }
  tab.click(css(".search[aria-label^=Tilda]"))
  expect not tab.overflows_horizontally(css("html"))
}

// How far down the page the heat map is, at each width of the window.
fn map_tops(tab: BrowserTab, widths: [Int]) -> List<(Int, F64)> {
  widths.map(width => {
    tab.resize(width, 900)
    (width, tab.bounding_box(css(".cells")).y - tab.bounding_box(css("main")).y)
  })
}

// The brushes give the shortest and the longest words: no search failed on Monday at 8:00.
test "the heat map stays where it is as the filters change the words above it" {
  set_time_limit(3m)
  tab = open_tab("/")
  widths = List.filled_by(28, i => 320 + i * 40) + [490, 1024]
  tops = map_tops(tab, widths)
  tab.press_in("Hours of the week", "down")
  expect map_tops(tab, widths) == tops
  tab.click("Every Wednesday")
  expect map_tops(tab, widths) == tops
  for label in ["Nook", "7 or more"] { tab.click(label) }
  expect map_tops(tab, widths) == tops
}

test "what's tabbed to is brought clear of the dock, even at its tallest" {
  set_time_limit(3m)
  tab = open_tab("/")
  tab.click("Cancel the abandoned")

  // The first has the most chips, and the second the most words.
  filters = each("Writing club,Every Wednesday,Loft,3–4 people", "Library")
  for label in filters.split(',') { tab.click(label) }

  for width in [320, 360, 650, 700, 900, 1280] {
    tab.resize(width, 600)
    tab.focus("5–6 people")

    // This leaves the next row two pixels behind the dock.
    tab.scroll_by(css(".dock label"), 0.0, hidden_height(tab, "7 or more") - 2.0)
    wait(1s)
    expect hidden_height(tab, "7 or more") > 0.0
    tab.press("tab")
    expect tab.is_focused("7 or more") and hidden_height(tab, "7 or more") <= 0.0
  }
}

fn hidden_height(tab: BrowserTab, target: Str) -> F64 {
  box = tab.bounding_box(target)
  box.y + box.height - tab.bounding_box(css(".dock")).y
}

// The browser doesn't scroll sideways to something that's partly in sight.
test "a search that's tabbed back to isn't wholly behind the timeline's names" {
  set_time_limit(3m)
  tab = open_tab("/")
  tab.resize(each(360, 700), 800)
  tab.focus(css(".search-row:last-child > :last-child .search"))
  for _ in 1..tab.count(css(".search")) {
    tab.press("shift+tab")
    (box, names) = (tab.bounding_box(css(":focus")), tab.bounding_box(css(".searches .name")))
    expect box.x + box.width > names.x + names.width
  }
}

// Brushing a cell or choosing a row shows its figures, and a rescue has its search's tip.
test "every tip can take the focus, unless the keyboard has another way to it" {
  tab = open_tab("/")
  expect tab.count(css("[data-tip]")) > 0
  expect tab.count(css("[data-tip]:not(button, [tabindex], .cell, .use-bar span, .rescue)")) == 0
}

test "the page survives random clicks" {
  set_time_limit(3m)
  tab = open_tab("/")
  tab.run_random_steps(40)
}

test "no column of the series is cut off, however wide the window is" {
  tab = open_tab("/")
  tab.resize(each(360, 780, 1000, 1140), 900)
  expect not tab.overflows_horizontally(css(".series-table"))
}

test "a full quarter gives its figures" {
  set_time_limit(3m)
  tab = open_with(full_quarter())
  expect tab.has_text(css(".file-summary"), ": 39,532 rows used (0 cut), 0 left out.")
  expect times_shown(tab) == ["390 h", "0 h", "7,410 h", "0 h", "0 h"]
  expect tab.texts(css(".gain")) == ["390 of 520 failed searches rescued"]
  expect tab.texts(css("#rooms .rescued")) == List.filled_by(12, i => "{i % 2 * 65}")
  expect tab.texts(css("#series .name")) == List.filled_by(6, i => "Daily {i * 2 + 2}")
  expect tab.texts(css("#series .meetings small")) == List.filled(6, "Never came")
  expect tab.texts(css("#series td.turned-away")) == List.filled(6, "65")
  expect tab.texts(css(".summary strong")) == ["6 abandoned series", "390 h", "65 searches"]
  tab.click("Release after 20 min")
  expect tab.texts(css(".gain")) == ["0 of 520 failed searches rescued"]
}

test "a full quarter fits the window, and each of its days can be picked" {
  set_time_limit(5m)
  tab = open_with(full_quarter())
  tab.resize(each(390, 1280), 800)
  expect not tab.overflows_horizontally(css("html, .series-table, .calendar"))
  labels = List
    .filled_by(13, i => ".calendar > :nth-child({i + 1})")
    .flat_map(week => attributes(tab, week, "button", "aria-label"))
  expect Set.of(labels).size == 65 and labels[64] == "Friday, 2 April 2027"
  for label in labels {
    tab.click(label)
    expect tab.texts(css("#day h2")) == ["{label}, minute by minute"]
  }
}

fn choose_the_long_names(tab: BrowserTab) {
  for target in [css("#rooms .bar-row"), css("#series .name")] { tab.click(target) }
}

test "long names and large numbers fit the window" {
  set_time_limit(3m)
  tab = open_with(outsized())
  choose_the_long_names(tab)
  tab.click("Cancel the abandoned")
  tab.click(css("summary", text: "Lines left out"))
  tab.click(css(".search-row > :first-child .search"))
  expect tab.has_text(css(".outcome"), long_name)
  for width in [320, 390, 780, 1000, 1140, 1280] {
    tab.resize(width, 800)
    expect not tab.overflows_horizontally(
      css("html, .panel, .bar-row, .series-table, .lines, .timeline .name")
    )

    // This is the room that style.css leaves for the dock when it scrolls.
    expect tab.bounding_box(css(".dock")).height <= 192.0
  }

  expect tab.bounding_box(css(".count")).height <= tab.bounding_box(css(".track")).height
}

// No search failed at 17:00.
test "the heat map stays where it is under a brush, even with long names and large numbers" {
  set_time_limit(3m)
  tab = open_with(outsized())
  choose_the_long_names(tab)
  widths = List.filled_by(25, i => 320 + i * 40)
  tops = map_tops(tab, widths)
  tab.click("Every day at 17:00")
  expect map_tops(tab, widths) == tops
}

test "the slider stays where it is as the rescues pass 1,000" {
  set_time_limit(3m)
  tab = open_with(outsized())
  expect tab.texts(css(".gain strong")) == ["1040"]
  before = tab.bounding_box(css("#wait"))
  set_wait(tab, forever)
  expect tab.bounding_box(css("#wait")) == before
}
