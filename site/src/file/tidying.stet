// Decides which of a file's rows are used, which are cut and which are left out.
import time
import ../rules/hours { closes, opens }
import ./row { Period, Row }

pub type Reason =
  | weekend
  | outside_hours
  | search_partly_outside
  | unknown_date
  | unknown_room
  | unknown_room_that_day
  | overlaps(line: Int)

pub data LeftOut { row: Row, reason: Reason }

// Each list is in the order of the file. `used` has its rows as they are after cutting, and `cut`
// has those of them that were cut, as they were written.
pub data Tidied { used: List<Row>, cut: List<Row>, left_out: List<LeftOut> }

// Some of it is in a weekday's opening hours, and all of it if it's a search.
spec fn is_in_hours(row: Row) -> Bool {
  period = row.period else return true
  period.date.weekday() <= 5
    and max(period.from, opens) < min(period.to, closes)
    and if row.kind == :search { opens <= period.from and period.to <= closes }
}

spec fn is_counted(date: time.Date, rows: [Row]) -> Bool {
  any count in rows {
    count.kind == :count and is_in_hours(count) and count.period?.date == date
  }
}

spec fn has_a_count(room: Text, rows: [Row]) -> Bool {
  any count in rows {
    count.kind == :count and is_in_hours(count) and count.room == room
  }
}

spec fn is_counted_in(room: Text, date: time.Date, rows: [Row]) -> Bool {
  any count in rows {
    count.kind == :count
      and is_in_hours(count)
      and count.room == room
      and count.period?.date == date
  }
}

// There's a count for whichever of a date and a room the row has, and for both together.
spec fn is_known(row: Row, rows: [Row]) -> Bool {
  period = row.period else return has_a_count(row.room, rows)
  if row.kind == :search {
    is_counted(period.date, rows)
  } else {
    is_counted_in(row.room, period.date, rows)
  }
}

// Both book the same room for some of the same open time.
spec fn clash(a: Row, b: Row) -> Bool {
  a.kind == :booking
    and b.kind == :booking
    and a.room == b.room
    and a.period is some(one)
    and b.period is some(other)
    and one.date == other.date
    and max(max(one.from, other.from), opens) < min(min(one.to, other.to), closes)
}

spec fn have_no_clash(rows: [Row]) -> Bool {
  every later in 0..rows.size {
    every earlier in 0..later { not clash(rows[earlier], rows[later]) }
  }
}

// There's nothing to cut or leave out. Which lines the rows are on makes no difference.
pub spec fn is_tidy(rows: [Row]) -> Bool {
  have_no_clash(rows) and every row in rows {
    is_in_hours(row) and not runs_over(row) and is_known(row, rows)
  }
}

// It's the row as it was written, but with only the time that's in the opening hours.
spec fn is_cut_from(used: Row, written: Row) -> Bool {
  used.line == written.line
    and used.kind == written.kind
    and used.room == written.room
    and used.people == written.people
    and used.who == written.who
    and used.series == written.series
    and if written.period is some(whole) {
      used.period is some(part)
        and part.date == whole.date
        and part.from == max(whole.from, opens)
        and part.to == min(whole.to, closes)
    }
}

pub fn tidy(rows: [Row]) -> Tidied {
  // Each row is either used or left out, and never both.
  claim every line: Int {
    result.used.count(row => row.line == line)
        + result.left_out.count(left => left.row.line == line)
      == rows.count(row => row.line == line)
  }

  // Which of the two it is goes by the steps of tidying, and cutting is the only change.
  spec judged = find_reasons(rows)
  claim every i, row in rows {
    match judged[i] {
      some(reason) => result.left_out.has(LeftOut { row, reason })
      none => any used in result.used { is_cut_from(used, row) }
    }
  }

  claim every used in result.used {
    any row in rows { is_cut_from(used, row) }
  }

  // What's used is tidy, and what's tidy is used just as it is. So rows that were saved come back
  // with none cut or left out.
  claim is_tidy(result.used)
  claim if is_tidy(rows) {
    result.used == rows and result.cut.is_empty() and result.left_out.is_empty()
  }

  reasons = find_reasons(rows)
  var tidied = Tidied { used: [], cut: [], left_out: [] }
  for i, row in rows {
    invariant every used in tidied.used {
      any j in 0..i { reasons[j] is none and is_cut_from(used, rows[j]) }
    }

    invariant every j in 0..i {
      if reasons[j] is none {
        any used in tidied.used { is_cut_from(used, rows[j]) }
      }
    }

    invariant have_no_clash(tidied.used)

    if reasons[i] is some(reason) {
      tidied.left_out.push(LeftOut { row, reason })
    } else {
      tidied.used.push(cut_to_hours(row))
      if runs_over(row) { tidied.cut.push(row) }
    }
  }

  // The count that made a date or a room known is itself used.
  prove every date: time.Date {
    if is_counted(date, rows) { is_counted(date, tidied.used) }
  }

  prove every room: Text {
    if has_a_count(room, rows) { has_a_count(room, tidied.used) }
  }

  prove every room: Text {
    every date: time.Date {
      if is_counted_in(room, date, rows) { is_counted_in(room, date, tidied.used) }
    }
  }

  tidied
}

// The first three steps of tidying keep the row at this position, given what became of those above.
spec fn is_kept(rows: [Row], reasons: [Reason?], position: Int) -> Bool {
  require 0 <= position < rows.size and position <= reasons.size

  is_in_hours(rows[position]) and is_known(rows[position], rows) and every higher in 0..position {
    not (reasons[higher] is none and clash(rows[higher], rows[position]))
  }
}

// Why each row is left out, or none if it's used.
fn find_reasons(rows: [Row]) -> List<Reason?> {
  claim result.size == rows.size
  claim every i in 0..rows.size { (result[i] is none) == is_kept(rows, result, i) }

  counted = find_counted(rows)

  // The positions of the bookings that are kept, for each date and room.
  var kept = Map<Place, List<Int>>()
  var reasons = List<Reason?>()
  for i, row in rows {
    invariant every j in 0..i { (reasons[j] is none) == is_kept(rows, reasons, j) }
    invariant every place, positions in kept {
      every j in positions {
        0 <= j < i and reasons[j] is none and place_booked(rows[j]) == place
      }
    }

    invariant every j in 0..i {
      if reasons[j] is none and place_booked(rows[j]) is some(place) {
        kept.get(place) is some(positions) and positions.has(j)
      }
    }

    var reason = why_closed(row) else why_unknown(row, counted)
    if reason is none and place_booked(row) is some(place) {
      edit higher = kept.get_or_insert(place, [])
      match higher.first_where(other => overlap(rows[other], row)) {
        some(other) => reason = Reason.overlaps(rows[other].line)
        none => higher.push(i)
      }
    }

    prove (reason is none) == is_kept(rows, reasons, i)
    reasons.push(reason)
  }

  reasons
}

data Place { date: time.Date, room: Text }

fn place_booked(row: Row) -> Place? {
  if row.kind == :booking {
    row.period.map(period => Place { date: period.date, room: row.room })
  } else {
    none
  }
}

fn why_closed(row: Row) -> Reason? {
  claim (result is none) == is_in_hours(row)

  period = try row.period
  if period.date.weekday() > 5 { return :weekend }
  if period.to <= opens or period.from >= closes { return :outside_hours }
  if row.kind == :search and runs_over(row) { :search_partly_outside } else { none }
}

// The dates, the rooms and the pairs of them that have a count in the opening hours, even one of 0.
data Counted { dates: Set<time.Date> = Set(), rooms: Set<Text> = Set(), places: Set<Place> = Set() }

fn find_counted(rows: [Row]) -> Counted {
  claim every date: time.Date { result.dates.has(date) == is_counted(date, rows) }
  claim every room: Text { result.rooms.has(room) == has_a_count(room, rows) }
  claim every place: Place {
    result.places.has(place) == is_counted_in(place.room, place.date, rows)
  }

  var counted = Counted {}
  for row in rows {
    if row.kind == :count and why_closed(row) is none and row.period is some(period) {
      _ = counted.dates.add(period.date)
      _ = counted.rooms.add(row.room)
      _ = counted.places.add(Place { date: period.date, room: row.room })
    }
  }

  counted
}

fn why_unknown(row: Row, counted: Counted) -> Reason? {
  if row.period is some(period) and not counted.dates.has(period.date) { return :unknown_date }
  if row.kind != :search and not counted.rooms.has(row.room) { return :unknown_room }
  if counted.places.has(try place_booked(row)) { none } else { :unknown_room_that_day }
}

// Two rows that both reach into the opening hours overlap there, if they overlap at all. So they
// needn't be cut first.
fn overlap(a: Row, b: Row) -> Bool {
  a.period is some(one) and b.period is some(other) and one.from < other.to and other.from < one.to
}

fn runs_over(row: Row) -> Bool {
  row.period is some(period) and (period.from < opens or period.to > closes)
}

fn cut_to_hours(row: Row) -> Row {
  require why_closed(row) is none
  claim is_cut_from(result, row)

  period = row.period else return row
  Row {
    ..row,
    period: Period { ..period, from: max(period.from, opens), to: min(period.to, closes) },
  }
}
