import test_tabs { css, open_tab, role, wait }
import ../model { Choice }
import ../page { attributes, day_name, expect_replay, first_weeks, set_wait, times_within }
import ../rules/diary { Diary }
import ../rules/calendar
import ../sample/floor

with test_tabs

fn expected_stretches(diary: Diary) -> List<Text> {
  var from = 480, labels = List<Text>()
  for run in model.classes(diary)[480..1080].chunks_by(class => class) {
    labels.push("{model.clock(from)}–{model.clock(from + run.size)} {run[0].title}")
    from += run.size
  }

  labels
}

test "the page opens on the day when the most searches failed" {
  tab = open_tab("/")
  worst = first_weeks().days.sorted_by(day => -day.searches.size)[0]
  expect tab.texts(css("#day h2")) == ["{day_name(worst)}, minute by minute"]
}

test "a chosen day shows each room's stretches and bookings" {
  tab = open_tab("/")
  tab.click("Thursday, week 2")
  weeks = first_weeks()
  for room in floor.all_rooms {
    diary = weeks.days[8].diary(room)
    track = "[data-room={room.title}] .track"
    expect attributes(tab, track, ".stretch", "aria-label") == expected_stretches(diary)
    expect tab.texts(css("{track} .booking")) == diary.bookings.map(booking => {
      if booking.series is some(id) { "↻ {weeks.series[id].title}" } else { booking.host }
    })
  }
}

test "bookings and headcounts are drawn at their times, and to scale" {
  tab = open_tab("/")
  tab.click("Thursday, week 2")
  weeks = first_weeks()
  diary = weeks.days[8].diary(floor.library)
  track = tab.bounding_box(css("[data-room=Library] .track"))
  frames = tab.bounding_boxes(css("[data-room=Library] .booking"))
  for i, booking in diary.bookings {
    expect (480.0 + (frames[i].x - track.x) / track.width * 600.0).round() == F64(booking.span.from)
    expect (frames[i].width / track.width * 600.0).round() == F64(booking.span.length())
  }

  // A full room, which is six people here, fills three fifths of the track.
  bars = tab.bounding_boxes(css("[data-room=Library] .count"))
  var drawn = List.filled(24 * 60, 0.0)
  for i, (from, to) in times_within(
    tab,
    "[data-room=Library] .track",
    css("[data-room=Library] .count"),
  ) {
    for minute in from..to {
      drawn[minute] += (bars[i].height / track.height * 10.0).round()
    }
  }

  expect drawn == model.heads(diary).map(people => F64(people))
}

test "the timeline follows the filter until a day is chosen" {
  tab = open_tab("/")
  tab.click("Every Monday")
  worst = first_weeks().days
    .filter(day => day.date.weekday == :monday)
    .sorted_by(day => -day.searches.size)[0]
  expect tab.texts(css("#day h2")) == ["{day_name(worst)}, minute by minute"]
  tab.click("Friday, week 6")
  tab.click("Every Tuesday")
  expect tab.texts(css("#day h2")) == ["Friday, week 6, minute by minute"]
}

test "the calendar has a square for each filtered search, and a green one for each rescue" {
  tab = open_tab("/")
  tab.click("3–4 people")
  for day in first_weeks().days {
    searches = model.searches([day], Choice { people: (3, 4) })
    squares = ".calendar [aria-label='{day_name(day)}'] i"
    expect tab.count(css(squares)) == searches.size
    expect tab.count(css("{squares}.rescued")) == searches.count(is_rescued => is_rescued)
  }
}

test "each rescue is drawn in its room, and the hatching covers just the released minutes" {
  tab = open_tab("/")
  tab.click("Wednesday, week 3")
  set_wait(tab, 10)
  expect_replay(tab, first_weeks().days[12], Choice { wait: 10 })
}

test "the timeline dims the rooms and searches that the filters leave out" {
  tab = open_tab("/")
  tab.click("Tuesday, week 4")
  expect tab.count(css(".dimmed")) == 0
  tab.click("Cabin")
  expect tab.texts(css("[data-room]:not(.dimmed) .name small")) == ["4 seats"]
  expect tab.count(css(".dimmed > .search"))
    == first_weeks().days[16].searches.count(s => s.people > 4)
}

test "each failed search is drawn at the time that it asked for" {
  tab = open_tab("/")
  tab.click("Tuesday, week 4")
  expect times_within(tab, ".search-row:first-child", css(".search-row > div")).sorted()
    == first_weeks().days[16].searches
      .map(search => (Int(search.span.from), Int(search.span.to)))
      .sorted()
}

test "the timeline follows a filter under which nothing went wrong" {
  tab = open_tab("/")
  tab.click("Nook")
  page.point(tab, 4, 8)
  tab.pointer_down()
  tab.pointer_up()
  expect tab.texts(css("#day h2")) == ["Friday, week 1, minute by minute"]
}

test "the timeline keeps to the brushed weekday, even if nothing matches the filters" {
  tab = open_tab("/")
  for label in ["Nook", "7 or more"] { tab.click(label) }
  for weekday in calendar.Weekday.all {
    tab.click("Every {weekday.title}")
    expect tab.texts(css("#day h2")) == ["{weekday.title}, week 1, minute by minute"]
  }
}

test "the keyboard can read each stretch's times, as the pointer can" {
  tab = open_tab("/")
  tab.click("Thursday, week 2")
  expected = expected_stretches(first_weeks().days[8].diary(floor.nook))

  // This scrolls the page, and a scroll closes any tip, so it has to be over before the first.
  tab.focus("Timeline")
  wait(1s)
  tab.press("tab")
  for label in expected {
    wait(1s)
    expect tab.texts(role(:tooltip)) == [label]
    tab.press("right")
  }
}

test "each room is one stop for Tab, even after a day with fewer stretches is chosen" {
  tab = open_tab("/")
  tab.click("Friday, week 5")
  tab.press_in("Timeline", "tab")
  tab.press("end")
  before = tab.count(css("[data-room=Nook] .stretch"))
  tab.click("Wednesday, week 3")
  expect tab.count(css("[data-room=Nook] .stretch")) < before
  tab.focus("Timeline")
  for room in floor.all_rooms {
    tab.press("tab")
    expect tab.count(css("[data-room={room.title}] .stretch:focus")) == 1
  }
}
