import ./helpers { booked, diary_of, monday, seen, span }

// Each character is a week, in which "x" is a meeting that was held and "." one that was missed.
fn history(weeks: Str) -> List<Meeting> {
  series = Series {
    id: 7,
    title: "Sync",
    host: "Ada",
    people: 2,
    room: :snug,
    weekday: :monday,
    span: span(900, 1000),
  }

  var days = List<Day>()
  for i, mark in weeks.bytes {
    var day = Day(monday(i + 1))

    // The booking that follows is always used, and mustn't count for the series.
    counts = if mark == 'x' { [seen(955, 1100)] } else { [seen(1000, 1100)] }
    day.diaries[Int(Room.snug)] = diary_of([series.booking(), booked(1000, 1100)], counts)
    days.push(day)
  }

  series.meetings(days)
}

test "three misses in a row at the end make a series abandoned" {
  expect is_abandoned(history("xxx..."))
  expect is_abandoned(history("..."))
  expect missed_in_a_row(history(".x....")) == 4
}

test "a series that came back, or is too new to tell, isn't abandoned" {
  expect not is_abandoned(history(".....x"))
  expect not is_abandoned(history("...x.."))
  expect not is_abandoned(history(".."))
  expect not is_abandoned(history(""))
}
