// Short ways to write records by hand. A time is written as on a clock, so 930 is 9:30.
import ../sample/floor
import ./calendar { Date }
import ./day { Day, Search }
import ./diary { Booking, Diary, Headcount }
import ./hours { Span }
import ./rooms { Room }
import ./series { Series }

pub fn at(clock: Int) -> Int { clock / 100 * 60 + clock % 100 }

pub fn span(from: Int, to: Int) -> Span { Span { from: at(from), to: at(to) } }

pub fn booked(from: Int, to: Int, people: Int = 2, series: Int? = none) -> Booking {
  Booking { span: span(from, to), host: "Ada", people, series }
}

pub fn seen(from: Int, to: Int, people: Int = 2) -> Headcount {
  Headcount { span: span(from, to), people }
}

// A booking that clashes with an earlier one is left out.
pub fn diary_of(bookings: [Booking], headcounts: [Headcount]) -> Diary {
  var diary = Diary()
  for booking in bookings { _ = diary.book(booking) }
  for count in headcounts { diary.record(count) }
  diary
}

pub fn wanted(from: Int, to: Int, people: Int = 2) -> Search {
  Search { span: span(from, to), member: "Bo", people }
}

pub fn monday(week: Int) -> Date { Date { week, weekday: :monday } }

// A series that meets on Mondays.
pub fn sync(id: Int, room: Room = floor.loft) -> Series {
  Series {
    id,
    title: "Sync",
    host: "Ada",
    people: 2,
    room,
    weekday: :monday,
    span: span(900, 1000),
  }
}

// A Monday on which every room is booked all day, apart from those that are given. Those bookings
// are in use throughout, or else nobody comes to them.
pub fn busy_day(
  others: [(Room, Diary)],
  take searches: List<Search> = [],
  are_used: Bool = true,
) -> Day {
  all_day = diary_of([booked(800, 1800)], if are_used { [seen(800, 1800)] } else { [] })
  var day = Day(monday(1), floor.all_rooms)
  for room in floor.all_rooms { day.diary(room) = all_day }
  for (room, diary) in others { day.diary(room) = diary }
  day.searches = searches
  day
}
