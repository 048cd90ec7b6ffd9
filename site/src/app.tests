import test_tabs { BrowserTab, css, open_tab }
import ./model
import ./sample/made_up

with test_tabs

test "other weeks keep the slider and the room, and drop what belonged to the old weeks" {
  tab = open_tab("/")
  tab.type(css("#grace"), "0")
  tab.click("Cancel the abandoned")
  tab.click("Loft")
  tab.click("Writing club")
  tab.click("Tuesday, week 4")
  tab.click(css(".search[aria-label^=Tilda]"))
  tab.click("Make up other weeks")
  expect tab.texts(css(".filter-chip")) == ["Loft"]
  expect tab.texts(css(".dock label strong")) == ["after 5 min"]
  expect tab.count(css(".outcome")) == 0

  // The Loft is large enough for every search.
  days = made_up.building(2).days
  worst = days.sorted_by(day => -day.searches.size)[0]
  expect tab.texts(css("#day h2")) == ["{worst.date.text()}, minute by minute"]
  expect tab.texts(css(".gain")) == [
    "{model.count_rescued(days, 5)} of {days.sum(day => day.searches.size)} failed searches rescued",
  ]
}

test "the page fits a phone, with filters and an explanation showing" {
  tab = open_tab("/")
  tab.resize(360, 740)
  expect not tab.overflows_horizontally(css("html"))
  for label in ["Every Tuesday", "Snug", "1–2 people", "Tuesday, week 4"] { tab.click(label) }
  tab.click(css(".search[aria-label^=Tilda]"))
  expect not tab.overflows_horizontally(css("html"))
}

// How far down the page the heat map is, at each width of the window.
fn map_tops(tab: BrowserTab, widths: [Int]) -> List<(Int, F64)> {
  widths.map(width => {
    tab.resize(width, 900)
    (width, tab.bounding_box(css(".cells")).y - tab.bounding_box(css("main")).y)
  })
}

// The brushes give the shortest and the longest words: no search failed on Monday at 8:00.
test "the heat map stays where it is as the filters change the words above it" {
  set_time_limit(3m)
  tab = open_tab("/")
  widths = List.filled_by(28, i => 320 + i * 40) + [490, 1024]
  tops = map_tops(tab, widths)
  tab.press_in("Hours of the week", "down")
  expect map_tops(tab, widths) == tops
  tab.click("Every Wednesday")
  expect map_tops(tab, widths) == tops
}

test "the page survives random clicks" {
  set_time_limit(3m)
  tab = open_tab("/")
  tab.run_random_steps(40)
}

test "no column of the series is cut off, however wide the window is" {
  tab = open_tab("/")
  tab.resize(each(360, 780, 1000, 1140), 900)
  expect not tab.overflows_horizontally(css(".series-table"))
}
