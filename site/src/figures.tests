// A chart can ignore a control and still be right while that control is at its default. So these
// tests move several controls at once, and read back every chart.
import test_tabs { BrowserTab, css, open_tab }
import zone
import ./file/examples { weeks_that_run_over }
import ./file/opening
import ./file/row { Row }
import ./file/saving
import ./model { Choice, forever, size_bands }
import ./page {
  day_name, expect_figures, expect_heat_map, expect_replay, first_weeks, set_wait, waits,
}
import ./rules/building { Building }
import ./rules/day { Day }
import ./rules/rooms { Room }
import ./sample/floor
import ./sample/made_up
import ./views/words { duration, failed_searches }

with test_tabs

// Series 0, 1, 3, 4 and 6 are abandoned. Series 0 is two people in the Snug on Tuesday afternoon,
// series 3 has been late twice, and series 8 is still in use.
const choices: List<Choice> = [
  Choice { wait: 5, canceled: [0, 3, 6] },
  Choice { wait: 10, canceled: [4], weekdays: (1, 3), hours: (10, 14), people: (1, 2) },
  Choice { wait: 5, canceled: [1], hours: (9, 15), room: floor.library, people: (3, 4) },
  Choice { wait: forever, canceled: [0], series: 0, hours: (14, 15), room: floor.snug },
  Choice { wait: 5, canceled: [3], series: 3 },
  Choice { wait: 30, series: 8 },
]

test "every chart answers to the slider, the canceled series and all the filters together" {
  set_time_limit(5m)
  choice = choices[each(0..choices.size)]
  expect_every_chart(open_tab("/"), first_weeks(), choice, day_name)
}

// Made-up weeks that are made irregular. The Cabin and every third date have no counts, there's a
// new room that's counted on one date, and the series are merged by their initials, so that they
// meet all over the place.
fn irregular_file() -> Text {
  rows = saving.list_rows(made_up.building(1), made_up.first_monday)
    .filter(
      row => row.kind != :count or (row.room != "Cabin" and (row.period?.date.day else 0) % 3 != 1)
    )
    .map(row => Row {
      ..row,
      series: if row.series == "" { "" } else { "Series {row.series.first_bytes(1)}" },
    })

  saving.write_rows(rows.reversed()) + "room,,,,Booth,1\ncount,2027-01-05,8:00,18:00,Booth,1\n"
}

test "every chart answers to them on a file's own rooms, dates and series too" {
  set_time_limit(5m)
  opened = opening.open(irregular_file())
  weeks = opened.building
  unused = model.abandoned(weeks, Choice {}).map(series => series.id)
  expect weeks.rooms.map(room => room.title)
    == ["Booth", "Nook", "Snug", "Library", "Studio", "Loft"]
  choice = each(
    Choice { wait: 5, canceled: unused },
    Choice {
      wait: 10,
      canceled: unused[..1],
      weekdays: (1, 3),
      hours: (9, 15),
      room: weeks.rooms[2],
      people: (1, 2),
    },
    Choice { wait: forever, canceled: unused, series: unused[0] },
  )

  expect_every_chart(page.open_with(irregular_file()), weeks, choice, day => {
    zone.format("%A, %-d %B %Y", day.date.real(opened.first_monday).start_of_day())
  })
}

test "every chart answers to them when meetings run over" {
  set_time_limit(5m)
  file = saving.write_rows(saving.list_rows(weeks_that_run_over(1), made_up.first_monday))
  choice = each(
    Choice { wait: 5, canceled: [0, 3, 6] },
    Choice { wait: 10, canceled: [4], hours: (10, 14), people: (3, 4) },
  )

  expect_every_chart(page.open_with(file), opening.open(file).building, choice, day => {
    zone.format("%A, %-d %B %Y", day.date.real(made_up.first_monday).start_of_day())
  })
}

fn expect_every_chart(tab: BrowserTab, weeks: Building, choice: Choice, name_of: fn(Day) -> Text) {
  choose(tab, weeks, choice)
  expect_figures(tab, choice, weeks: weeks)
  expect_waits(tab, weeks.days, choice)
  expect_heat_map(tab, weeks.days, choice)
  expect_calendar(tab, weeks.days, choice, name_of)
  expect_blame(tab, weeks, choice)
  expect_timeline(tab, weeks, choice, name_of)
}

fn choose(tab: BrowserTab, weeks: Building, choice: Choice) {
  set_wait(tab, choice.wait)
  for id in choice.canceled { tab.click("Cancel {weeks.series[id].title}") }
  if choice.series is some(id) {
    tab.click("All series")
    tab.click(weeks.series[id].title)
    tab.click("Abandoned")
  }

  if choice.room is some(room) { tab.click(room.title) }
  for i, band in size_bands {
    if choice.people == band { tab.click(GroupSize.all[i].title) }
  }

  if choice.weekdays != (0, 4) or choice.hours != (8, 17) {
    page.point(tab, choice.weekdays.0, choice.hours.0)
    tab.pointer_down()
    page.point(tab, choice.weekdays.1, choice.hours.1)
    tab.pointer_up()
  }
}

fn count_true(flags: [Bool]) -> Int { flags.count(flag => flag) }

fn expect_waits(tab: BrowserTab, days: [Day], choice: Choice) {
  by_wait = waits.map(wait => Choice { ..choice, wait })
  expect tab.texts(css(".above")) == by_wait.map(one => "{count_true(model.searches(days, one))}")
  expect tab.texts(css(".below")) == by_wait.map(one => "{model.count_chosen_late(days, one)}")
  expect tab.attribute(css(".notches [aria-pressed=true]"), "aria-description")
    == "{count_true(model.searches(days, choice))} rescued, {model.count_chosen_late(days, choice)} late"
}

fn expect_calendar(tab: BrowserTab, days: [Day], choice: Choice, name_of: fn(Day) -> Text) {
  for day in days {
    searches = model.searches([day], choice)
    button = ".calendar [aria-label='{name_of(day)}']"
    squares = "{button} i"
    expect tab.attribute(css(button), "data-tip")
      == "{name_of(day)}: {failed_searches(searches.size)}, {count_true(searches)} rescued"
    expect tab.count(css(squares)) == searches.size
    expect tab.count(css("{squares}.rescued")) == count_true(searches)
  }
}

data SeriesRow { title: Text, held: Int, empty: Int, turned_away: Int }

// The link under the headline answers to every filter, and the series' own panel to all but the
// series. Neither answers to the slider or to what's canceled.
fn expect_blame(tab: BrowserTab, weeks: Building, choice: Choice) {
  culprits = model.abandoned(weeks, choice)
  lead = if choice.series is some(id) {
    searches = model.searches(weeks.days, choice).size.with_noun("search", "searches")
    "See {weeks.series[id].title}, which turned away {searches} ↓"
  } else {
    match model.count_turned_away(weeks.days, choice, culprits) {
      0 => "See the repeat reservations ↓"
      1 => "See the abandoned repeat reservations that turned away 1 search ↓"
      count => "See the abandoned repeat reservations that turned away {count} searches ↓"
    }
  }

  expect tab.texts(css(".lead")) == [lead]

  rows = culprits
    .map(series => {
      own = Choice { ..choice, series: series.id }
      SeriesRow {
        title: series.title,
        held: model.minutes(weeks.days, own).sum(),
        empty: model.empty_minutes(weeks.days, own),
        turned_away: model.searches(weeks.days, own).size,
      }
    })
    .filter(row => row.held > 0 or row.turned_away > 0)
    .sorted_by(row => -row.turned_away)
  expect tab.texts(css("#series .name")) == rows.map(row => row.title)
  expect tab.texts(css("#series td.empty-time")) == rows.map(row => duration(row.empty))
  expect tab.texts(css("#series td.turned-away")) == rows.map(row => "{row.turned_away}")

  total = model.count_turned_away(weeks.days, Choice { ..choice, series: none }, culprits)
  expect tab.texts(css(".summary strong")) == [
    "{rows.size} abandoned series",
    duration(rows.sum(row => row.empty)),
    total.with_noun("search", "searches"),
  ]
}

// The timeline shows the first of the days on which the most of the chosen searches failed.
fn expect_timeline(tab: BrowserTab, weeks: Building, choice: Choice, name_of: fn(Day) -> Text) {
  worst = weeks.days.sorted_by(one => -model.searches([one], choice).size)[0]
  expect tab.texts(css("#day h2")) == ["{name_of(worst)}, minute by minute"]
  expect tab.count(css(".search-row > :not(.dimmed) > .search"))
    == model.searches([worst], choice).size
  expect_replay(tab, worst, choice)
  expect_explanations(tab, weeks.rooms, worst, choice)
}

// Opens each of the day's searches, and reads who got which room.
fn expect_explanations(tab: BrowserTab, rooms: [Room], shown: Day, choice: Choice) {
  given = model.rescues(shown, choice.wait, choice.canceled)
  for i, search in shown.searches {
    (from, to) = (search.span.from, search.span.to)
    wish = "{search.people.with_noun("person", "people")}, {model.clock(from)}–{model.clock(to)}"
    outcome = given[i].map(room => "rescued in the {room.title}") else "not rescued"
    tab.click(css(".search[aria-label='{search.member}, {wish}: {outcome}']"))
    expect page.times_within(tab, ".overlay", css(".band")) == [(from, to)]
    expect tab.texts(css("#explanation .given dt"))
      == shown.rooms.filter(room => given[i] == room).map(room => copy room.title)

    reasons = tab.texts(css("#explanation dd"))
    for r, room in rooms {
      expect (reasons[r] == "No count") == not shown.rooms.has(room)
      if not shown.rooms.has(room) { continue }
      free = model.free_minutes(shown.diary(room), choice.wait, choice.canceled)
      suits = room.seats >= search.people and not free[from..to].has(false)
      rivals = List.filled_by(i, earlier => earlier).filter(earlier => {
        other = shown.searches[earlier].span
        given[earlier] == room and max(other.from, from) < min(other.to, to)
      })

      if suits and model.classes(shown.diary(room))[from..to].all(class => class == :vacant) {
        expect reasons[r] == "Vacant for the whole time"
      } else if suits and rivals.first() is some(first) {
        expect reasons[r] == "Freed, but {shown.searches[first].member} asked first"
      } else {
        expect reasons[r].starts_with("Free") == (given[i] == room)
        expect reasons[r].starts_with("Also free") == (suits and given[i] != room)
      }
    }
  }
}

test "a chosen room counts only the searches that were given that room" {
  tab = open_tab("/")
  tab.click("Nook")
  expect tab.texts(css(".dock .results strong")) == ["9", "0"]
  expect tab.texts(css(".above")) == [13, 11, 9, 9, 7, 5, 5, 5, 4, 2, 2, 2, 0].map(n => "{n}")
  expect tab.count(
    css(".cell[aria-label^='Wed 14:00'][aria-label$=' 7 failed searches, 0 rescued']")
  ) == 1
  squares = ".calendar [aria-label='Tuesday, week 4'] i"
  expect tab.count(css(squares)) == 8 and tab.count(css("{squares}.rescued")) == 1

  // Each search still has its own outcome.
  tab.click("Tuesday, week 4")
  tab.click(css(".search.rescued[aria-label^='Oskar, 2 people, 14:45'][aria-label$='in the Snug']"))
  expect tab.texts(css(".outcome strong")) == ["Rescued in the Snug."]
}
