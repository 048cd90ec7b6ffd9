// Turns a file into the building's records.
import time
import ../rules/building { Building }
import ../rules/calendar { Date }
import ../rules/day { Day, Search }
import ../rules/diary { Booking, Diary, Headcount, SeriesId }
import ../rules/hours { Span, clock_text, closes, opens }
import ../rules/rooms { Room, Rooms }
import ../rules/series { Series }
import ./reading { read_rows }
import ./row { Period, Refusal, Row }
import ./tidying { Tidied, tidy }

pub const most_rooms = 12
pub const most_weeks = 13

// The building is made from the rows that are used, and from nothing else.
pub data Opened { rows: Tidied, first_monday: time.Date, building: Building }

pub fn open(text: Str) -> Opened {
  rows = tidy(read_rows(text))
  dated = rows.used.filter(row => row.kind != :room)
  by_date = dated.group_by(row => period_of(row).date)
  dates = by_date.keys().sorted()
  (some(first), some(last)) = (dates.first(), dates.last()) else fail Refusal {
    why: "Nothing remains, since the file has no count on a weekday between {clock_text(opens)} and {clock_text(closes)}.",
  }

  rooms = list_rooms(rows.used)
  if rooms.size > most_rooms {
    fail Refusal { why: "It has {rooms.size} rooms, and the most is {most_rooms}." }
  }

  first_monday = first.monday()
  weeks = Date.from_real(last, first_monday).week
  if weeks > most_weeks {
    fail Refusal {
      why: "Its dates, from {first} to {last}, stretch over {weeks} calendar weeks, and the most is {most_weeks}.",
    }
  }

  series = list_series(dated, rooms, first_monday)
  ids = Map.of(series, one => (one.title, one.id))
  days = dates.map(date => make_day(Date.from_real(date, first_monday), by_date[date], rooms, ids))
  Opened { rows, first_monday, building: Building { rooms, days, series } }
}

// The sort is stable, so equal rooms stay in the order of the file.
fn list_rooms(rows: [Row]) -> Rooms {
  listed = rows.filter(row => row.kind == :room).sorted_by(row => row.people)
  List.filled_by(listed.size, id => Room { id, title: listed[id].room, seats: listed[id].people })
}

// The series are in the order that the file first names them. Each is described by its latest
// booking, and of two that start together, by the one that's lower in the file.
fn list_series(rows: [Row], rooms: Rooms, first_monday: time.Date) -> List<Series> {
  var series = List<Series>()
  for title, bookings in rows.filter(row => row.series != "").group_by(row => row.series) {
    latest = bookings.max_by(row => (period_of(row).date, period_of(row).from, row.line))
      else panic("no group is empty")
    series.push(Series {
      id: series.size,
      title,
      host: latest.who,
      people: latest.people,
      room: rooms.first_where(room => room.title == latest.room) else panic("its room is listed"),
      weekday: Date.from_real(period_of(latest).date, first_monday).weekday,
      span: span_of(latest),
    })
  }

  series
}

// `rows` are those of that date.
fn make_day(date: Date, rows: [Row], rooms: Rooms, ids: Map<Text, SeriesId>) -> Day {
  // Every figure comes from a day's rooms, so a room that reported nothing mustn't be among them.
  claim every room: Room {
    result.rooms.has(room)
      == (rooms.has(room) and any row in rows { row.kind == :count and row.room == room.title })
  }

  known = rooms.filter(room => rows.any(row => row.kind == :count and row.room == room.title))
  Day {
    date,
    rooms: known,
    diaries: Map.of(known, room => {
      (room.id, make_diary(rows.filter(row => row.room == room.title), ids))
    }),
    searches: rows
      .filter(row => row.kind == :search)
      .map(row => Search { span: span_of(row), member: row.who, people: row.people })
      .sorted_by(search => search.span.from),
  }
}

spec fn covers(row: Row, minute: Int) -> Bool {
  row.period is some(period) and period.from <= minute < period.to
}

// `rows` are one room's bookings and counts, on one date.
fn make_diary(rows: [Row], ids: Map<Text, SeriesId>) -> Diary {
  claim every minute: Int {
    result.is_booked(minute) == any row in rows { row.kind == :booking and covers(row, minute) }
  }

  claim every minute: Int {
    result.is_occupied(minute) == any row in rows {
      row.kind == :count and row.people > 0 and covers(row, minute)
    }
  }

  var diary = Diary()
  for row in rows {
    if row.kind == :booking {
      booking = Booking {
        span: span_of(row),
        host: row.who,
        people: row.people,
        series: ids.get(row.series),
      }

      if not diary.book(booking) { panic("a booking that overlaps another is left out") }
    } else if row.kind == :count and row.people > 0 {
      diary.record(Headcount { span: span_of(row), people: row.people })
    }
  }

  diary
}

fn period_of(row: Row) -> Period { row.period else panic("only a room has no date") }

fn span_of(row: Row) -> Span { Span { from: period_of(row).from, to: period_of(row).to } }
