// What tidying has to do. The claims in tidying.stet hold its code to this, so nothing here may
// call that code.
import time
import ../rules/hours { closes, opens }
import ./row { Row }
import ./tidying { Reason }

// Some of it is in a weekday's opening hours, and all of it if it's a search.
pub spec fn is_in_hours(row: Row) -> Bool {
  period = row.period else return true
  period.date.weekday() <= 5
    and max(period.from, opens) < min(period.to, closes)
    and if row.kind == :search { is_wholly_in_hours(row) }
}

spec fn is_wholly_in_hours(row: Row) -> Bool {
  if row.period is some(period) { opens <= period.from and period.to <= closes }
}

pub spec fn date_has_count(date: time.Date, rows: [Row]) -> Bool {
  any count in rows {
    count.kind == :count and is_in_hours(count) and count.period?.date == date
  }
}

pub spec fn room_has_count(room: Text, rows: [Row]) -> Bool {
  any count in rows {
    count.kind == :count and is_in_hours(count) and count.room == room
  }
}

pub spec fn room_has_count_on(room: Text, date: time.Date, rows: [Row]) -> Bool {
  any count in rows {
    count.kind == :count
      and is_in_hours(count)
      and count.room == room
      and count.period?.date == date
  }
}

// There's a count for whichever of a date and a room the row has, and for both together.
spec fn is_known(row: Row, rows: [Row]) -> Bool {
  period = row.period else return room_has_count(row.room, rows)
  if row.kind == :search {
    date_has_count(period.date, rows)
  } else {
    room_has_count_on(row.room, period.date, rows)
  }
}

// Both book the same room for some of the same open time.
spec fn clash(a: Row, b: Row) -> Bool {
  a.kind == :booking
    and b.kind == :booking
    and a.room == b.room
    and a.period is some(one)
    and b.period is some(other)
    and one.date == other.date
    and max(max(one.from, other.from), opens) < min(min(one.to, other.to), closes)
}

pub spec fn have_no_clash(rows: [Row]) -> Bool {
  every later in 0..rows.size {
    every earlier in 0..later { not clash(rows[earlier], rows[later]) }
  }
}

// The first three steps of tidying keep the row at this position, given what became of those above.
pub spec fn is_kept(rows: [Row], reasons: [Reason?], position: Int) -> Bool {
  require 0 <= position < rows.size and position <= reasons.size

  is_in_hours(rows[position]) and is_known(rows[position], rows) and every higher in 0..position {
    not (reasons[higher] is none and clash(rows[higher], rows[position]))
  }
}

// There's nothing to cut or leave out. Which lines the rows are on makes no difference.
pub spec fn is_tidy(rows: [Row]) -> Bool {
  have_no_clash(rows) and every row in rows {
    is_in_hours(row) and is_wholly_in_hours(row) and is_known(row, rows)
  }
}

// It's the row as it was written, but with only the time that's in the opening hours.
pub spec fn is_cut_from(used: Row, written: Row) -> Bool {
  used.line == written.line
    and used.kind == written.kind
    and used.room == written.room
    and used.people == written.people
    and used.who == written.who
    and used.series == written.series
    and if written.period is some(whole) {
      used.period is some(part)
        and part.date == whole.date
        and part.from == max(whole.from, opens)
        and part.to == min(whole.to, closes)
    }
}
