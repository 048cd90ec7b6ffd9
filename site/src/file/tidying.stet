// Decides which of a file's rows are used, which are cut and which are left out, by the first three
// steps in README.md. The fourth, that the highest count is believed, drops no row, and is taken by
// `Diary.people_at`.
import time
import ../rules/hours { closes, opens }
import ./row { Period, Row }
import ./tidying_spec {
  date_has_count, have_no_clash, is_cut_from, is_in_hours, is_kept, is_tidy, room_has_count,
  room_has_count_on,
}

pub type Reason =
  | weekend
  | outside_hours
  | search_partly_outside
  | unknown_date
  | unknown_room
  | unknown_room_that_day
  | overlaps(line: Int)

pub data LeftOut { row: Row, reason: Reason }

// Each list is in the order of the file. `used` has its rows as they are after cutting, and `cut`
// has those of them that were cut, as they were written.
pub data Tidied { used: List<Row>, cut: List<Row>, left_out: List<LeftOut> }

pub fn tidy(rows: [Row]) -> Tidied {
  // Each row is either used or left out, and never both.
  claim every line: Int {
    result.used.count(row => row.line == line)
        + result.left_out.count(left => left.row.line == line)
      == rows.count(row => row.line == line)
  }

  // Which of the two it is goes by the steps of tidying, and cutting is the only change.
  spec judged = find_reasons(rows)
  claim every i, row in rows {
    match judged[i] {
      some(reason) => result.left_out.has(LeftOut { row, reason })
      none => any used in result.used { is_cut_from(used, row) }
    }
  }

  claim every used in result.used {
    any row in rows { is_cut_from(used, row) }
  }

  // What's used is tidy, and what's tidy is used just as it is. So rows that were saved come back
  // with none cut or left out.
  claim is_tidy(result.used)
  claim if is_tidy(rows) {
    result.used == rows and result.cut.is_empty() and result.left_out.is_empty()
  }

  reasons = find_reasons(rows)
  var tidied = Tidied { used: [], cut: [], left_out: [] }
  for i, row in rows {
    invariant every used in tidied.used {
      any j in 0..i { reasons[j] is none and is_cut_from(used, rows[j]) }
    }

    invariant have_no_clash(tidied.used)

    if reasons[i] is some(reason) {
      tidied.left_out.push(LeftOut { row, reason })
    } else {
      tidied.used.push(cut_to_hours(row))
      if reaches_outside_hours(row) { tidied.cut.push(row) }
    }
  }

  // The count that made a date or a room known is itself used.
  prove every date: time.Date {
    if date_has_count(date, rows) { date_has_count(date, tidied.used) }
  }

  prove every room: Text {
    if room_has_count(room, rows) { room_has_count(room, tidied.used) }
  }

  tidied
}

// Why each row is left out, or none if it's used. The first step to leave it out gives the reason.
fn find_reasons(rows: [Row]) -> List<Reason?> {
  claim result.size == rows.size
  claim every i in 0..rows.size { (result[i] is none) == is_kept(rows, result, i) }

  counted = find_counted(rows)

  // The positions of the bookings that have been kept so far.
  var kept = Map<Place, List<Int>>()
  var reasons = List<Reason?>()
  for i, row in rows {
    invariant every j in 0..i { (reasons[j] is none) == is_kept(rows, reasons, j) }
    invariant every place, positions in kept {
      every j in positions {
        0 <= j < i and reasons[j] is none and place_booked(rows[j]) == place
      }
    }

    invariant every j in 0..i {
      if reasons[j] is none and place_booked(rows[j]) is some(place) {
        kept.get(place) is some(positions) and positions.has(j)
      }
    }

    reason = why_closed(row) else why_unknown(row, counted) else why_overlapping(row, rows, kept)
    if reason is none and place_booked(row) is some(place) { kept.get_or_insert(place, []).push(i) }
    reasons.push(reason)
  }

  reasons
}

// Step 1 leaves out what's outside a weekday's opening hours, and cuts what's partly inside.
fn why_closed(row: Row) -> Reason? {
  claim (result is none) == is_in_hours(row)

  period = try row.period
  if period.date.weekday() > 5 { return :weekend }
  if period.to <= opens or period.from >= closes { return :outside_hours }
  if row.kind == :search and reaches_outside_hours(row) { :search_partly_outside } else { none }
}

fn reaches_outside_hours(row: Row) -> Bool {
  row.period is some(period) and (period.from < opens or period.to > closes)
}

fn cut_to_hours(row: Row) -> Row {
  require why_closed(row) is none
  claim is_cut_from(result, row)

  period = row.period else return row
  Row {
    ..row,
    period: Period { ..period, from: max(period.from, opens), to: min(period.to, closes) },
  }
}

// Step 2 leaves out the dates, the rooms and the rooms' days that have no count.
fn why_unknown(row: Row, counted: Counted) -> Reason? {
  if row.period is some(period) and not counted.dates.has(period.date) { return :unknown_date }
  if row.kind != :search and not counted.rooms.has(row.room) { return :unknown_room }
  if counted.places.has(try place_booked(row)) { none } else { :unknown_room_that_day }
}

// One room on one date.
data Place { date: time.Date, room: Text }

fn place_booked(row: Row) -> Place? {
  if row.kind == :booking {
    row.period.map(period => Place { date: period.date, room: row.room })
  } else {
    none
  }
}

// The dates, the rooms and the pairs of them that have a count in the opening hours, even one of 0.
data Counted { dates: Set<time.Date> = Set(), rooms: Set<Text> = Set(), places: Set<Place> = Set() }

fn find_counted(rows: [Row]) -> Counted {
  claim every date: time.Date { result.dates.has(date) == date_has_count(date, rows) }
  claim every room: Text { result.rooms.has(room) == room_has_count(room, rows) }
  claim every place: Place {
    result.places.has(place) == room_has_count_on(place.room, place.date, rows)
  }

  var counted = Counted {}
  for row in rows {
    if row.kind == :count and why_closed(row) is none and row.period is some(period) {
      _ = counted.dates.add(period.date)
      _ = counted.rooms.add(row.room)
      _ = counted.places.add(Place { date: period.date, room: row.room })
    }
  }

  counted
}

// Step 3 leaves out a booking that overlaps a kept one, higher in the file, in the same room.
fn why_overlapping(row: Row, rows: [Row], kept: Map<Place, List<Int>>) -> Reason? {
  higher = try kept.get(try place_booked(row))
  other = try higher.first_where(position => overlap(rows[position], row))
  :overlaps(rows[other].line)
}

// Two rows that both reach into the opening hours overlap there, if they overlap at all. So they
// needn't be cut first.
fn overlap(a: Row, b: Row) -> Bool {
  a.period is some(one) and b.period is some(other) and one.from < other.to and other.from < one.to
}
