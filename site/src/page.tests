// Helpers for the tests that open the page.
import test_tabs { BrowserTab, css }
import ./rules/building { Building }
import ./model { Choice, size_bands }
import ./rules/day { Day }
import ./rules/rooms { Room }
import ./sample/made_up
import ./views/words { failed_searches, duration, percent }

// The weeks that the page opens with.
pub fn first_weeks() -> Building { made_up.building(1) }

// One attribute of everything that matches, in the order of the page.
pub fn attributes(tab: BrowserTab, parent: Str, child: Str, name: Str) -> List<Text> {
  List.filled_by(tab.count(css("{parent} > {child}")), i => {
    tab.attribute(css("{parent} > :nth-child({i + 1} of {child})"), name) else ""
  })
}

// Moves the pointer to the middle of a cell of the heat map.
pub fn point(tab: BrowserTab, row: Int, hour: Int) {
  map = "Hours of the week"
  box = tab.bounding_box(map)
  tab.point_at(map, (F64(hour - 8) + 0.5) * box.width / 10.0, (F64(row) + 0.5) * box.height / 5.0)
}

// Reads back the figures that answer to a filter, and compares them with the model's.
pub fn expect_figures(tab: BrowserTab, choice: Choice) {
  days = first_weeks().days
  [proper, no_show, left_early, unbooked, vacant] =
    model.minutes(days, choice) else panic("five classes")
  shown = [no_show, left_early, proper, unbooked, vacant]
  expect tab.texts(css(".division dd"))
    == shown.map(n => "{duration(n)} {percent(n, shown.sum())}%")

  searches = model.searches(days, choice)
  rescued = searches.count(is_rescued => is_rescued)
  expect tab.texts(css(".gain")) == ["{rescued} of {failed_searches(searches.size)} rescued"]
  expect tab.texts(css(".cost strong")) == ["{model.count_chosen_late(days, choice)}"]

  expect_rows(tab, "#rooms", days, Room.all.map(room => Choice { ..choice, room }))
  expect_rows(tab, "#sizes", days, size_bands.map(people => Choice { ..choice, people }))
}

fn expect_rows(tab: BrowserTab, chart: Str, days: [Day], rows: [Choice]) {
  expect tab.texts(css("{chart} .empty-time"))
    == rows.map(row => duration(model.empty_minutes(days, row)))
  expect tab.texts(css("{chart} .failed")) == rows.map(row => "{model.searches(days, row).size}")
}
