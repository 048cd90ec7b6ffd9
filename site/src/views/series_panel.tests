import test_tabs { css, open_tab }
import ../file/examples { book_club_and, file_of }
import ../model { Choice, forever }
import ../page { attributes, expect_figures, first_weeks, open_with, set_wait }
import ../rules/building { Building }
import ../rules/series { Series }

with test_tabs

// The abandoned series, with the one that turned the most searches away first.
fn worst_first(weeks: Building) -> List<Series> {
  abandoned = weeks.series.filter(series => model.attendance(weeks.days, series).ends_with("..."))
  abandoned.sorted_by(series => -model.count_rescued(weeks.days, forever, [series.id]))
}

test "the abandoned series are listed worst first, with their figures" {
  tab = open_tab("/")
  weeks = first_weeks()
  listed = worst_first(weeks)
  empty = listed.map(series => model.empty_minutes(weeks.days, Choice { series: series.id }))
  expect tab.texts(css("#series .name")) == listed.map(series => series.title)
  expect tab.texts(css("#series td.holds")) == listed.map(series => {
    (from, to) = (model.clock(series.span.from), model.clock(series.span.to))
    "{series.room.title}, {series.weekday.short} {from}–{to}"
  })

  expect tab.texts(css("#series .meetings small")) == listed.map(series => {
    last = model.attendance(weeks.days, series).find_last('x') else return "Never came"
    "Missed the last {5 - last}"
  })

  expect tab.texts(css("#series td.empty-time")) == empty.map(duration)
  expect tab.texts(css("#series td.turned-away"))
    == listed.map(series => "{model.count_rescued(weeks.days, forever, [series.id])}")

  turned_away = weeks.days.sum(day => {
    alone = listed.map(series => model.rescues(day, forever, [series.id]))
    List.filled_by(day.searches.size, i => alone.any(rooms => rooms[i] is not none)).count(it => it)
  })

  expect tab.texts(css(".summary")) == [
    "{listed.size} abandoned series held rooms empty for {duration(empty.sum())} "
      + "and turned away {turned_away} searches.",
  ]

  expect tab.texts(css(".lead"))
    == ["See the abandoned repeat reservations that turned away {turned_away} searches ↓"]
}

test "the series can be sorted by their empty time, either way, and ties keep their order" {
  tab = open_tab("/")
  tab.click("Empty")
  expect tab.texts(css("#series .name")) == [
    "Team retro", "Sprint planning", "Grant writing", "User interviews", "Client call block",
    "Podcast taping", "Writing club",
  ]

  tab.click("Empty")
  expect tab.texts(css("#series .name")) == [
    "Podcast taping", "Writing club", "Client call block", "User interviews", "Grant writing",
    "Sprint planning", "Team retro",
  ]
}

test "every series shows who came to each meeting, and a meeting leads to its day" {
  tab = open_tab("/")
  weeks = first_weeks()
  tab.click("All series")
  tab.click("Holds")
  in_order = weeks.series.sorted_by(series => (Int(series.weekday), series.span.from))
  expect tab.texts(css("#series .name")) == in_order.map(series => series.title)
  expect tab.count(css("#series [role=switch]")) == worst_first(weeks).size
  for series in in_order {
    strip = "#series .meetings:has([aria-label^=\"{series.title},\"])"
    marks = attributes(tab, strip, ".meeting", "class")
      .map(c => if c.contains("missed") { "." } else { "x" })
    expect marks.join("") == model.attendance(weeks.days, series)
  }

  worst = worst_first(weeks)[0]
  tab.click("{worst.title}, week 5: nobody came")
  expect tab.texts(css("#day h2")) == ["{worst.weekday.title}, week 5, minute by minute"]
}

test "canceling one series rescues just as many searches as it turned away" {
  tab = open_tab("/")
  set_wait(tab, forever)
  worst = worst_first(first_weeks())[0]
  tab.click("Cancel {worst.title}")
  expect tab.texts(css(".gain strong")) == tab.texts(css("#series td.turned-away"))[..1]
  tab.click("Cancel {worst.title}")
  expect tab.texts(css(".gain strong")) == ["0"]
}

test "canceling them all works together with the slider, and can be undone" {
  tab = open_tab("/")
  weeks = first_weeks()
  listed = worst_first(weeks)
  tab.click("Cancel {listed[1].title}")
  tab.click("Cancel the abandoned")
  expect listed.all(series => tab.is_checked("Cancel {series.title}"))
  expect tab.texts(css(".dock label strong")) == ["after 15 min", "{listed.size} series canceled"]
  expect tab.texts(css(".gain strong"))
    == ["{model.count_rescued(weeks.days, 15, listed.map(series => series.id))}"]

  tab.click("Restore the abandoned")
  expect tab.texts(css(".gain strong")) == ["{model.count_rescued(weeks.days, 15)}"]
}

test "restoring one series leaves the others canceled" {
  tab = open_tab("/")
  weeks = first_weeks()
  listed = worst_first(weeks)
  tab.click("Cancel the abandoned")
  tab.click("Cancel {listed[0].title}")
  expect tab.texts(css(".gain strong"))
    == ["{model.count_rescued(weeks.days, 15, listed[1..].map(series => series.id))}"]
}

test "a series filters the charts, and the other series stay listed" {
  tab = open_tab("/")
  listed = worst_first(first_weeks())
  tab.click(listed[2].title)
  expect_figures(tab, Choice { series: listed[2].id })
  expect tab.texts(css(".filter-chip")) == [listed[2].title]
  expect tab.count(css("#series .name")) == listed.size
  expect tab.texts(css(".booking.chosen")) == ["↻ {listed[2].title}"]
}

test "a brush filters the series, and canceling leaves the hidden ones alone" {
  tab = open_tab("/")
  weeks = first_weeks()
  tab.click("Every day at 15:00")
  tab.click("Series")
  in_the_hour = worst_first(weeks).filter(series => {
    turned_away = model.searches(weeks.days, Choice { hours: (15, 15), series: series.id })
    (series.span.from < 960 and series.span.to > 900) or not turned_away.is_empty()
  })

  listed = in_the_hour.sorted_by(series => series.title)
  choices = listed.map(series => Choice { hours: (15, 15), series: series.id })
  expect tab.texts(css("#series .name")) == listed.map(series => series.title)
  expect tab.texts(css("#series td.empty-time"))
    == choices.map(choice => duration(model.empty_minutes(weeks.days, choice)))
  expect tab.texts(css("#series td.turned-away"))
    == choices.map(choice => "{model.searches(weeks.days, choice).size}")

  tab.click("Cancel the abandoned")
  expect tab.is_visible("{listed.size} series canceled")
  tab.click("Every Friday")
  expect tab.is_visible("No abandoned series matches the filters.")
  expect tab.is_disabled("Cancel the abandoned")
}

test "a series counts only its own late groups" {
  tab = open_tab("/")
  weeks = first_weeks()
  set_wait(tab, 5)
  tab.click("All series")
  most_late =
    weeks.series.max_by(series => count_late(weeks, series)) else panic("there are series")
  tab.click(most_late.title)
  expect count_late(weeks, most_late) > 0
  expect tab.texts(css(".cost strong")) == ["{count_late(weeks, most_late)}"]
}

fn count_late(weeks: Building, series: Series) -> Int {
  weeks.days.count(day => {
    day.date.weekday == series.weekday
      and model.is_late(day.diary(series.room), series.booking(), 5)
  })
}

test "the meters are drawn to the scale of the worst series" {
  tab = open_tab("/")
  weeks = first_weeks()
  counts = worst_first(weeks).map(series => model.count_rescued(weeks.days, forever, [series.id]))
  full = tab.bounding_boxes(css(".meter"))[0].width
  for i, bar in tab.bounding_boxes(css(".meter i")) {
    expect (bar.width - full * F64(counts[i]) / F64(counts[0])).abs() < 1.0
  }
}

// No abandoned series is booked for five or six, but some turned such groups away.
test "a group size lists the series that turned it away, whatever size they booked for" {
  tab = open_tab("/")
  tab.click("5–6 people")
  expect tab.texts(css(".summary strong"))[2] == "6 searches"
  expect tab.texts(css("#series .name")).has("Writing club")
  expect tab.texts(css(".lead"))
    == ["See the abandoned repeat reservations that turned away 6 searches ↓"]
}

test "a meeting takes the keyboard along to its day" {
  tab = open_tab("/")
  tab.press_in("Podcast taping, week 4: nobody came", "enter")
  expect 0.0 <= tab.bounding_box(css("#day")).y < 50.0
  tab.press("tab")
  expect tab.is_focused("Monday, week 1")
}

test "a series has missed only the meetings since the last that anybody came to" {
  tab = open_tab("/")
  tab.click("Make up other weeks")
  strip = "#series .meetings:has([aria-label^='Grant writing,'])"
  expect attributes(tab, strip, ".meeting", "class").map(class => class.contains("missed"))
    == [true, false, true, true, true, true]
  expect tab.texts(css("{strip} small")) == ["Missed the last 4"]
}

test "the footnote explains why canceling them all rescues more than they turned away" {
  tab = open_tab("/")
  for label in ["Release never", "Cancel the abandoned"] { tab.click(label) }
  expect tab.texts(css(".summary strong"))[2] == "52 searches"
    and tab.texts(css(".gain strong")) == ["56"]
  expect tab.has_text(
    css("#series .footnote"),
    "Canceling several series together can rescue more searches than they turned away one by one.",
  )
}

// Book club has the Attic three times and then the Hall, and here also turns a pair away.
test "a room lists a series that meets there, even if its latest booking is elsewhere" {
  tab = open_with(book_club_and([
    "count,2027-03-08,10:00,11:00,Hall,1,,", "room,,,,Den,2,,",
    "count,2027-03-08,8:00,18:00,Den,1,,",
  ]))
  for label in ["Attic", "1–2 people"] { tab.click(label) }
  expect tab.texts(css(".summary strong")) == ["1 abandoned series", "0 h", "1 search"]
  tab.click("Den")
  expect tab.texts(css(".summary strong")) == ["0 abandoned series", "0 h", "0 searches"]
}

test "a series that nobody has come to yet isn't in use, or abandoned" {
  tab = open_with(file_of([
    "room,,,,Attic,4,,",
    "booking,2027-03-01,10:00,11:00,Attic,2,Bo,Chess",
    "count,2027-03-01,8:00,18:00,Attic,0,,",
    "booking,2027-03-08,10:00,11:00,Attic,2,Bo,Chess",
    "count,2027-03-08,8:00,18:00,Attic,0,,",
  ]))

  expect tab.is_visible("No series is abandoned.") and tab.is_disabled("Cancel the abandoned")
  tab.click("All series")
  expect tab.texts(css("#series tbody td")).filter(text => text != "")
    == ["Chess Bo, 2 people", "Attic, Mon 10:00–11:00", "Not used yet", "2.0 h", "0"]
  expect tab.count(css("#series [role=switch]")) == 0
}
