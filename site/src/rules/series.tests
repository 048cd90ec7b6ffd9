import ../sample/floor
import ./helpers { booked, diary_of, monday, seen, sync }

const weekly = sync(7, room: floor.snug)

// Each character is a week, in which "x" is a meeting that was held and "." one that was missed.
fn history(weeks: Str, room: Room = floor.snug) -> List<Meeting> {
  var days = List<Day>()
  for i, mark in weeks.bytes {
    var day = Day(monday(i + 1), floor.all_rooms)

    // The booking that follows is always used, and mustn't count for the series.
    counts = if mark == 'x' { [seen(949, 1100)] } else { [seen(1000, 1100)] }
    day.diary(room) = diary_of([weekly.booking(), booked(1000, 1100)], counts)
    days.push(day)
  }

  weekly.meetings(days)
}

test "three misses in a row at the end make a series abandoned" {
  expect is_abandoned(history("xxx..."))
  expect is_abandoned(history("..."))
  expect missed_in_a_row(history(".x....")) == 4
}

test "a series that came back, or is too new to tell, isn't abandoned" {
  expect not is_abandoned(history(".....x"))
  expect not is_abandoned(history("...x.."))
  expect not is_abandoned(history(".."))
  expect not is_abandoned(history(""))
}

test "a meeting that was moved to another room counts all the same" {
  expect history("...x", room: floor.loft) == history("...x")
  expect is_abandoned(history("x...", room: floor.loft))
}

test "two bookings on one day are one meeting, which was held if anybody came to either" {
  var day = Day(monday(1), floor.all_rooms)
  day.diary(floor.snug) =
    diary_of([booked(1400, 1500, series: 7), weekly.booking()], [seen(1400, 1500)])
  expect weekly.meetings([day]) == [Meeting { date: monday(1), was_attended: true }]
}
