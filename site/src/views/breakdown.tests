import test_tabs { css, open_tab }
import ../file/examples { uneven_days }
import ../model { Choice, size_bands }
import ../page { attributes, expect_figures, first_weeks, open_with }
import ../sample/floor

with test_tabs

test "choosing a room and a group size filters the figures, and choosing again undoes it" {
  tab = open_tab("/")
  expect_figures(tab, Choice {})
  tab.click("Snug")
  expect_figures(tab, Choice { room: floor.snug })
  tab.click("3–4 people")
  expect_figures(tab, Choice { room: floor.snug, people: (3, 4) })
  tab.click("Snug")
  expect_figures(tab, Choice { people: (3, 4) })
}

test "the dock names each filter, and can remove one or all" {
  tab = open_tab("/")
  tab.click("Snug")
  tab.click("Loft")
  tab.click("7 or more")
  expect tab.texts(css(".filter-chip")) == ["Loft", "7 or more"]
  tab.click("Stop showing only Loft")
  expect_figures(tab, Choice { people: (7, 999) })
  tab.click("Show everything")
  expect tab.count(css(".filter-chip")) == 0
  expect_figures(tab, Choice {})
}

test "a group that can't fit the room has nothing to show" {
  tab = open_tab("/")
  tab.click("Nook")
  tab.click("7 or more")
  expect tab.texts(css(".finding"))
    == ["No booking matches the filters, and 0 searches for a room found nothing."]
  expect tab.texts(css(".dock .results strong")) == ["0", "0"]
  expect_figures(tab, Choice { room: floor.nook, people: (7, 999) })
}

test "a room's bar is drawn to scale, with the waste first" {
  tab = open_tab("/")
  minutes = model.minutes(first_weeks().days, Choice { room: floor.nook })
  bar = "#rooms [aria-label=Nook] .use-bar"
  whole = tab.bounding_box(css(bar)).width
  for i, part in tab.bounding_boxes(css("{bar} span")) {
    expect (part.width - whole * F64(minutes[[1, 2, 0, 3, 4][i]]) / 18_000.0).abs() < 0.5
  }
}

test "the rooms share one scale, on which a room that's known on half as many days is half full" {
  tab = open_with(uneven_days)
  for (room, share) in [("Attic", 0.5), ("Hall", 1.0)] {
    bar = "#rooms [aria-label={room}] .use-bar"
    parts = tab.bounding_boxes(css("{bar} span"))
    expect parts.size == 5
    expect (parts.sum(part => part.width) - share * tab.bounding_box(css(bar)).width).abs() < 0.5

    // Parts that overflow are shrunk to fit, so a bar that's too long would look full too.
    expect attributes(tab, bar, "span", "style").sum(percent_wide).round() == share * 100.0
  }
}

fn percent_wide(style: Text) -> F64 {
  (style.strip_prefix("width: ") else "").cut('%').0.to_float() else panic("it has a width")
}

test "the group sizes share one scale, on which the longest bar is full" {
  tab = open_tab("/")
  days = first_weeks().days
  totals = size_bands.map(people => model.minutes(days, Choice { people }).sum())
  for i, size in ["1–2 people", "3–4 people", "5–6 people", "7 or more"] {
    bar = "#sizes [aria-label='{size}'] .use-bar"
    drawn = tab.bounding_boxes(css("{bar} span")).sum(part => part.width)
    share = F64(totals[i]) / F64(totals.max() else 0)
    expect (drawn - share * tab.bounding_box(css(bar)).width).abs() < 0.5
  }
}

test "each room has its own rescues, which follow the filters, the slider and what's canceled" {
  tab = open_tab("/")
  (column, total) = (css("#rooms .rescued"), css(".gain"))
  expect tab.texts(column) == ["9", "23", "29", "14", "16", "21"]
  expect tab.texts(total) == ["112 of 395 failed searches rescued"]
  tab.click("5–6 people")
  expect tab.texts(column) == ["0", "0", "0", "9", "7", "1"]
  expect tab.texts(total) == ["17 of 73 failed searches rescued"]
  for label in ["5–6 people", "Cancel the abandoned", "Release never"] { tab.click(label) }
  expect tab.texts(column) == ["0", "10", "19", "9", "0", "18"]
  tab.click("Studio")
  expect tab.texts(column) == ["0", "10", "19", "9", "0", "18"]
}

test "a room's bar has room beside its figures, or below them" {
  tab = open_tab("/")
  tab.resize(each(320, 390, 440, 960, 1040), 800)
  expect not tab.overflows_horizontally(css("#rooms"))
  expect tab.bounding_box(css("#rooms [aria-label=Nook] .use-bar")).width > 60.0
}
