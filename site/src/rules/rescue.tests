import ../model { forever }
import ../sample/floor
import ./diary { Booking, Diary, Headcount }
import ./release { Wait }
import ./helpers { booked, busy_day, diary_of, monday, seen, wanted }

// The room is used all day, except for a booking that nobody comes to.
fn no_show(from: Int, to: Int) -> Diary {
  diary_of([booked(from, to)], [seen(800, from), seen(to, 1800)])
}

fn outcomes(day: Day) -> List<Text> {
  replay(day, Policy { wait: 10 }).map(room => room?.title else "failed")
}

test "a search needs enough seats" {
  searches = [wanted(910, 940, people: 5), wanted(910, 940, people: 4)]
  expect outcomes(busy_day([(floor.cabin, no_show(900, 1000))], searches)) == ["failed", "Cabin"]
}

test "a search that's one minute too long at either end still fails" {
  searches = [wanted(909, 1000), wanted(910, 1001), wanted(910, 1000)]
  expect outcomes(busy_day([(floor.loft, no_show(900, 1000))], searches))
    == ["failed", "failed", "Loft"]
}

test "two rooms can't each serve half of a search" {
  day = busy_day(
    [(floor.cabin, no_show(900, 1000)), (floor.snug, no_show(950, 1100))],
    [wanted(930, 1030)],
  )
  expect outcomes(day) == ["failed"]
}

test "a freed minute goes to whoever asked first, and the next search can start as that one ends" {
  searches = [wanted(910, 940), wanted(910, 940), wanted(939, 1000), wanted(940, 1000)]
  day = busy_day([(floor.nook, no_show(900, 1000))], searches)
  expect outcomes(day) == ["Nook", "failed", "failed", "Nook"]
}

test "a small group takes the small room, and leaves the large one" {
  rooms = [(floor.loft, no_show(900, 1000)), (floor.nook, no_show(900, 1000))]
  day = busy_day(rooms, [wanted(910, 940), wanted(910, 940, people: 12)])
  expect outcomes(day) == ["Nook", "Loft"]
}

test "a search that had a vacant room takes no time from one that needs it" {
  loft = diary_of([booked(900, 1000)], [seen(800, 900), seen(1100, 1800)])
  day = busy_day([(floor.loft, loft)], [wanted(1000, 1030), wanted(959, 1030)])
  expect outcomes(day) == ["failed", "Loft"]
}

test "a vacant room that's too small doesn't stop a rescue" {
  searches = [wanted(910, 940, people: 2), wanted(910, 940, people: 3)]
  day = busy_day([(floor.nook, Diary()), (floor.loft, no_show(900, 1000))], searches)
  expect outcomes(day) == ["failed", "Loft"]
}

test "a day without searches has no rescues" {
  expect outcomes(Day(monday(1), floor.all_rooms)) == []
}

test "of two equal rooms, a search gets the one that's listed first" {
  rooms = [(floor.snug, no_show(900, 1000)), (floor.cabin, no_show(900, 1000))]
  expect outcomes(busy_day(rooms, [wanted(910, 940), wanted(910, 940)])) == ["Cabin", "Snug"]
}

test "any day is replayed as the plain model replays it" (
  bookings: List<Booking>,
  headcounts: List<Headcount>,
  searches: List<Search>,
  wait: Wait?,
  canceled: List<Int>,
) {
  day = busy_day(
    [(floor.cabin, diary_of(bookings, headcounts)), (floor.loft, diary_of(bookings, []))],
    searches,
  )
  expect replay(day, Policy { wait, canceled }) == model.rescues(day, wait else forever, canceled)
}
