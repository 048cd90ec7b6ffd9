// Decides which of a file's rows are used, which are cut and which are left out.
import time
import ../rules/hours { closes, opens }
import ./row { Period, Row }

pub type Reason =
  | weekend
  | outside_hours
  | search_partly_outside
  | unknown_date
  | unknown_room
  | overlaps(line: Int)

pub data LeftOut { row: Row, reason: Reason }

// Each list is in the order of the file. `used` has its rows as they are after cutting, and `cut`
// has those of them that were cut, as they were written.
pub data Tidied { used: List<Row>, cut: List<Row>, left_out: List<LeftOut> }

pub fn tidy(rows: [Row]) -> Tidied {
  reasons = find_reasons(rows)
  var tidied = Tidied { used: [], cut: [], left_out: [] }
  for i, row in rows {
    if reasons[i] is some(reason) {
      tidied.left_out.push(LeftOut { row, reason })
    } else {
      tidied.used.push(cut_to_hours(row))
      if runs_over(row) { tidied.cut.push(row) }
    }
  }

  tidied
}

// Why each row is left out, or none if it's used.
fn find_reasons(rows: [Row]) -> List<Reason?> {
  counted = find_counted(rows)

  // The positions of the bookings that are kept, for each date and room.
  var kept = Map<(time.Date, Text), List<Int>>()
  var reasons = List<Reason?>()
  for i, row in rows {
    var reason = why_closed(row) else why_unknown(row, counted)
    if reason is none and row.kind == :booking and row.period is some(period) {
      edit higher = kept.get_or_insert((period.date, row.room), [])
      match higher.first_where(other => overlap(rows[other], row)) {
        some(other) => reason = Reason.overlaps(rows[other].line)
        none => higher.push(i)
      }
    }

    reasons.push(reason)
  }

  reasons
}

fn why_closed(row: Row) -> Reason? {
  period = try row.period
  if period.date.weekday() > 5 { return :weekend }
  if period.to <= opens or period.from >= closes { return :outside_hours }
  if row.kind == :search and runs_over(row) { :search_partly_outside } else { none }
}

// The dates and rooms that have a count in the opening hours, even one of 0.
data Counted { dates: Set<time.Date> = Set(), rooms: Set<Text> = Set() }

fn find_counted(rows: [Row]) -> Counted {
  var counted = Counted {}
  for row in rows {
    if row.kind == :count and why_closed(row) is none and row.period is some(period) {
      _ = counted.dates.add(period.date)
      _ = counted.rooms.add(row.room)
    }
  }

  counted
}

fn why_unknown(row: Row, counted: Counted) -> Reason? {
  if row.period is some(period) and not counted.dates.has(period.date) { return :unknown_date }
  if row.kind != :search and not counted.rooms.has(row.room) { :unknown_room } else { none }
}

// Two rows that both reach into the opening hours overlap there, if they overlap at all. So they
// needn't be cut first.
fn overlap(a: Row, b: Row) -> Bool {
  a.period is some(one) and b.period is some(other) and one.from < other.to and other.from < one.to
}

fn runs_over(row: Row) -> Bool {
  row.period is some(period) and (period.from < opens or period.to > closes)
}

fn cut_to_hours(row: Row) -> Row {
  require why_closed(row) is none

  period = row.period else return row
  Row {
    ..row,
    period: Period { ..period, from: max(period.from, opens), to: min(period.to, closes) },
  }
}
