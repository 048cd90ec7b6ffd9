// Files for the tests to open.
import random { Rng }
import time
import ../model { clock }
import ../rules/building { Building }
import ../rules/diary { Headcount }
import ../rules/hours { Span, closes }
import ../sample/made_up

// Two rooms on four days, with a count for only one of them on each day. The header is line 1.
pub const half_counted_book_club = """
  kind,date,from,to,room,people,who,series
  room,,,,Hall,10,,
  room,,,,Attic,4,,
  booking,2027-03-01,10:00,11:00,Attic,3,Ana,Book club
  count,2027-03-01,10:05,10:40,Attic,3,,
  booking,2027-03-03,10:00,11:00,Attic,3,Ana,Book club
  count,2027-03-03,09:00,12:00,Hall,6,,
  search,2027-03-03,10:20,10:50,,2,Cy,
  search,2027-03-03,10:00,10:30,,4,"Bo, Jr.",
  booking,2027-03-17,14:00,15:00,Hall,5,Eve,Book club
  count,2027-03-17,14:00,15:00,Attic,2,,
  search,2027-03-17,14:15,15:00,,8,Fay,
  search,2027-03-17,14:15,15:00,,11,Gus,
  booking,2027-03-08,10:00,11:00,Attic,3,Ana,Book club
  count,2027-03-08,8:00,18:00,Attic,0,,
  search,2027-03-08,10:15,10:45,,2,Di,
  """

// The same with both rooms known throughout, which has nothing untidy.
pub const book_club = """
  {half_counted_book_club}
  count,2027-03-01,8:00,18:00,Hall,0,,
  count,2027-03-03,8:00,18:00,Attic,0,,
  count,2027-03-08,8:00,18:00,Hall,0,,
  count,2027-03-17,8:00,18:00,Hall,0,,
  """

// The first of the added lines is line 21.
pub fn book_club_and(lines: [Text]) -> Text { "{book_club}\n{lines.join("\n")}\n" }

// The first of these is line 2.
pub fn file_of(lines: [Text]) -> Text {
  "kind,date,from,to,room,people,who,series\n{lines.join("\n")}\n"
}

// Lines 21 to 29 of the book club, which have each kind of untidiness.
pub const untidy_lines: List<Text> = [
  "booking,2027-03-06,10:00,11:00,Hall,4,Hal,",
  "booking,2027-03-01,10:30,11:30,Attic,2,Ivy,",
  "booking,2027-03-01,11:00,12:00,Attic,2,Jo,",
  "booking,2027-03-01,17:00,19:00,Hall,6,Kit,",
  "search,2027-03-01,17:30,18:30,,2,Lee,",
  "booking,2027-09-06,10:00,11:00,Attic,3,Ana,Book club",
  "room,,,,Shed,2,,",
  "booking,2027-03-03,9:00,10:00,Shed,2,Max,",
  "count,2027-03-03,11:00,13:00,Hall,8,,",
]

// The Hall is known on both days, and the Attic only on the second, when one short visit lies
// across its two bookings. Line 4 is left out and line 6 is cut.
pub const uneven_days = """
  kind,date,from,to,room,people,who,series
  room,,,,Attic,4,,
  room,,,,Hall,8,,
  booking,2027-03-01,10:00,11:00,Attic,2,Bo,Chess
  booking,2027-03-01,14:00,15:00,Hall,6,Bo,Chess
  count,2027-03-01,07:00,18:00,Hall,0,,
  search,2027-03-01,14:20,14:50,,5,Cy,
  count,2027-03-02,10:57,11:03,Attic,2,,
  count,2027-03-02,8:00,18:00,Hall,3,,
  booking,2027-03-02,10:00,11:00,Attic,2,Di,
  booking,2027-03-02,11:00,12:00,Attic,4,Eve,
  search,2027-03-02,11:15,11:45,,2,Fay,
  search,2027-03-02,10:30,11:00,,2,Gus,
  """

// The first of the added lines is line 14.
pub fn uneven_days_and(lines: [Text]) -> Text { "{uneven_days}\n{lines.join("\n")}\n" }

// Up to 60 untidy rows, of so few rooms, dates and times that they often meet. It's never refused
// for a bad line. The dates are a Friday, a Saturday, a Monday, and a Tuesday 12 weeks on.
pub fn odd_file(edit rng: Rng) -> Text {
  rooms = ["Hall", "Attic", "Den", "Shed"]
  times = ["0:00", "7:59", "8:00", "8:01", "9:00", "9:20", "10:00", "17:59", "18:00", "24:00"]
  dates = ["2026-12-25", "2026-12-26", "2026-12-28", "2027-03-16"]
  var lines = rooms.map(room => "room,,,,{room},{rng.between(1, 3)},,")
  for i in 0..rng.below(57) {
    kind = ["booking", "booking", "count", "search"][rng.below(4)]
    from = rng.below(times.size - 1)
    to = min(times.size - 1, from + rng.between(1, 3))
    (date, room, series) =
      (dates[rng.below(4)], rooms[rng.below(4)], ["", "Club", "Choir"][rng.below(3)])
    people = rng.between(Int(kind != "count"), 3)
    lines.push("{kind},{date},{times[from]},{times[to]},{room},{people},Member {i},{series}")
  }

  rng.shuffle(edit lines)
  file_of(lines)
}

// The weeks that the page opens with, but three in ten of the meetings that last to their end run
// 1 to 8 minutes over.
pub fn weeks_that_run_over(seed: Int) -> Building {
  var rng = random.new(seed)
  weeks = made_up.building(1)
  var days = copy weeks.days
  for edit day in days {
    for _, edit diary in day.diaries {
      people = model.heads(diary)
      for booking in copy diary.bookings {
        end = booking.span.to
        if end + 8 > closes or people[end - 1] == 0 or not rng.chance(0.3) { continue }
        span = Span { from: end, to: end + rng.between(1, 8) }
        diary.record(Headcount { span, people: people[end - 1] })
      }
    }
  }

  Building { ..weeks, days }
}

// 13 weeks of 12 rooms that are booked all day. In the even rooms, nobody comes at 10:00.
pub fn full_quarter() -> Text {
  var lines = List.filled_by(12, i => "room,,,,R{i + 1},{i + 2},,")
  for day in 0..65 {
    date = time.Date { year: 2027, month: 1, day: 4 }.plus_days(day / 5 * 7 + day % 5)
      else panic("it's in 2027")
    for n in 1..=12 {
      for hour in 8..18 {
        series = if hour == 10 { "Daily {n}" } else { "" }
        lines.push("booking,{date},{hour}:00,{hour + 1}:00,R{n},2,Host {n},{series}")
        people = if hour == 10 and n % 2 == 0 { 0 } else { 2 }
        for from in hour * 60..hour * 60 + 60 by 15 {
          lines.push("count,{date},{clock(from)},{clock(from + 15)},R{n},{people},,")
        }
      }
    }

    for member in 1..=8 { lines.push("search,{date},10:15,10:45,,2,Member {member},") }
  }

  file_of(lines)
}

pub const long_name =
  "The boardroom that overlooks the river from the top of WWWWWWWWWWWWWWWWWWWWWWWWWWWWWWWWWWWWWWWW"

// Every name is long, a crowd is far over its room's seats, and over 1,000 searches fail.
pub fn outsized() -> Text {
  var lines: List<Text> = [
    "room,,,,{long_name},1,,",
    "booking,2027-03-06,9:00,10:00,{long_name},1,{long_name},",
  ]
  for day in [1, 2, 3, 4, 5, 8, 9, 10, 11, 12] {
    date = "2027-03-{day.zero_pad(2)}"
    lines.push("count,{date},17:00,18:00,{long_name},999,,")
    lines.push("booking,{date},8:00,17:00,{long_name},1,{long_name},{long_name}")
    for from in 500..1020 by 5 {
      lines.push("search,{date},{clock(from)},{clock(from + 5)},,1,{long_name},")
    }
  }

  file_of(lines)
}
