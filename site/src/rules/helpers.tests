// Short ways to write records by hand. A time is written as on a clock, so 930 is 9:30.
import ./calendar { Date }
import ./day { Search }
import ./diary { Booking, Diary, Headcount }
import ./hours { Span }

pub fn at(clock: Int) -> Int { clock / 100 * 60 + clock % 100 }

pub fn span(from: Int, to: Int) -> Span { Span { from: at(from), to: at(to) } }

pub fn booked(from: Int, to: Int, people: Int = 2, series: Int? = none) -> Booking {
  Booking { span: span(from, to), host: "Ada", people, series }
}

pub fn seen(from: Int, to: Int, people: Int = 2) -> Headcount {
  Headcount { span: span(from, to), people }
}

// A booking that clashes with an earlier one is left out.
pub fn diary_of(bookings: [Booking], headcounts: [Headcount]) -> Diary {
  var diary = Diary()
  for booking in bookings { _ = diary.book(booking) }
  for count in headcounts { diary.record(count) }
  diary
}

pub fn wanted(from: Int, to: Int, people: Int = 2) -> Search {
  Search { span: span(from, to), member: "Bo", people }
}

pub fn monday(week: Int) -> Date { Date { week, weekday: :monday } }
