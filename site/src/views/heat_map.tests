import test_tabs { css, open_tab }
import ../model { Choice }
import ../page { attributes, expect_figures, expect_heat_map, first_weeks }
import ../sample/floor

with test_tabs

test "each cell has its own hour's figures, for the chosen room" {
  set_time_limit(2m)
  tab = open_tab("/")
  tab.click("Library")
  expect_heat_map(tab, first_weeks().days, Choice { room: floor.library })
}

test "a heading brushes its row or its column, and a second click clears that" {
  tab = open_tab("/")
  tab.click("Every Tuesday")
  expect_figures(tab, Choice { weekdays: (1, 1) })
  tab.click("Every day at 14:00")
  expect_figures(tab, Choice { hours: (14, 14) })
  expect tab.count(css(".cell.outside")) == 45
  tab.click("Every day at 14:00")
  expect tab.count(css(".cell.outside")) == 0
}

test "the shading follows the empty time, and a ring the share that's rescued" {
  tab = open_tab("/")
  days = first_weeks().days
  choices =
    List.filled_by(50, i => Choice { weekdays: (i / 10, i / 10), hours: (8 + i % 10, 8 + i % 10) })
  empty = choices.map(choice => model.empty_minutes(days, choice))
  most = empty.max() else 0
  expect attributes(tab, ".cells", ".cell", "style")
    == empty.map(n => "--heat: {percent(n, most)}%;")
  expect tab.is_visible("Booked but empty, up to {duration(most)}")

  searches = model.searches(days, choices[13])
  ring = tab.attribute(css(".cell:nth-child(14) .disc"), "style") else ""
  expect ring.ends_with("--share: {percent(searches.count(it => it), searches.size)}%;")
}

test "a disc's area follows its number of searches" {
  tab = open_tab("/")
  counts = tab.texts(css(".disc")).map(text => F64(text.to_int() else panic("it's a count")))
  sizes = List
    .filled_by(50, i => ".cell:nth-child({i + 1}) .disc")
    .filter(disc => tab.count(css(disc)) == 1)
    .map(disc => {
      style = tab.attribute(css(disc), "style") else ""
      (style.cut_text("--size: ").1 else "").cut(';').0.to_float() else panic("it has a size")
    })

  most = F64(tab.texts(css(".disc")).filter_map(text => text.to_int()).max() else 0)
  expect sizes.map(size => (size * size * most).round()) == counts
}

test "a heading is pressed for its column, and clears it, if that was brushed from the bottom" {
  tab = open_tab("/")
  page.point(tab, 4, 10)
  tab.pointer_down()
  page.point(tab, 0, 10)
  tab.pointer_up()
  expect tab.texts(css(".map [aria-pressed=true]")) == ["10:00"]
  tab.click("Every day at 10:00")
  expect tab.count(css(".filter-chip")) == 0
}
