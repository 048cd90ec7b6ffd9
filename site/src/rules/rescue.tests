import ../model
import ./diary { Booking, Diary, Headcount }
import ./release { Grace }
import ./helpers { booked, diary_of, monday, seen, wanted }

// Every room is booked and used all day, apart from those that are given.
fn busy_day(others: [(Room, Diary)], searches: List<Search>) -> Day {
  var day = Day {
    date: monday(1),
    diaries: [diary_of([booked(800, 1800)], [seen(800, 1800)]); 6],
    searches,
  }

  for (room, diary) in others { day.diaries[Int(room)] = diary }
  day
}

// The room is used all day, except for a booking that nobody comes to.
fn no_show(from: Int, to: Int) -> Diary {
  diary_of([booked(from, to)], [seen(800, from), seen(to, 1800)])
}

fn outcomes(day: Day) -> List<Text> {
  replay(day, Policy { grace: 10 }).map(room => room?.name else "failed")
}

test "a search needs enough seats" {
  searches = [wanted(910, 940, people: 5), wanted(910, 940, people: 4)]
  expect outcomes(busy_day([(:cabin, no_show(900, 1000))], searches)) == ["failed", "cabin"]
}

test "a search that's one minute too long at either end still fails" {
  searches = [wanted(909, 1000), wanted(910, 1001), wanted(910, 1000)]
  expect outcomes(busy_day([(:loft, no_show(900, 1000))], searches)) == ["failed", "failed", "loft"]
}

test "two rooms can't each serve half of a search" {
  day = busy_day([(:cabin, no_show(900, 1000)), (:snug, no_show(950, 1100))], [wanted(930, 1030)])
  expect outcomes(day) == ["failed"]
}

test "a freed minute goes to whoever asked first, and the next search can start as that one ends" {
  searches = [wanted(910, 940), wanted(910, 940), wanted(939, 1000), wanted(940, 1000)]
  day = busy_day([(:nook, no_show(900, 1000))], searches)
  expect outcomes(day) == ["nook", "failed", "failed", "nook"]
}

test "a small group takes the small room, and leaves the large one" {
  rooms = [(Room.loft, no_show(900, 1000)), (Room.nook, no_show(900, 1000))]
  day = busy_day(rooms, [wanted(910, 940), wanted(910, 940, people: 12)])
  expect outcomes(day) == ["nook", "loft"]
}

test "a search that had a vacant room takes no time from one that needs it" {
  loft = diary_of([booked(900, 1000)], [seen(800, 900), seen(1100, 1800)])
  day = busy_day([(:loft, loft)], [wanted(1000, 1030), wanted(959, 1030)])
  expect outcomes(day) == ["failed", "loft"]
}

test "a vacant room that's too small doesn't stop a rescue" {
  searches = [wanted(910, 940, people: 2), wanted(910, 940, people: 3)]
  day = busy_day([(:nook, Diary()), (:loft, no_show(900, 1000))], searches)
  expect outcomes(day) == ["failed", "loft"]
}

test "a day without searches has no rescues" { expect outcomes(Day(monday(1))) == [] }

// The replay takes the first room that will do, and relies on this to make that the smallest.
expect Room.all.is_sorted_by(room => room.seats)

test "any day is replayed as the plain model replays it" (
  bookings: List<Booking>,
  headcounts: List<Headcount>,
  searches: List<Search>,
  grace: Grace?,
  canceled: List<Int>,
) {
  day = busy_day(
    [(:cabin, diary_of(bookings, headcounts)), (:loft, diary_of(bookings, []))],
    searches,
  )
  expect replay(day, Policy { grace, canceled }) == model.rescues(day, grace else 0, canceled)
}
