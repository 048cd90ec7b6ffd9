// One row of a file of records.
import time
import ../rules/hours { clock_text }

pub type Column = kind | date | from | to | room | people | who | series

pub const header: List<Text> = Column.all.map(column => Text(column.name))

pub const most_people = 999

pub type Kind = room | booking | count | search

// In minutes since midnight. Unlike a Minute, it may be outside the opening hours.
pub type ClockTime = Int where 0 <= it <= 24 * 60

pub data Period { date: time.Date, from: ClockTime, to: ClockTime } where from < to

// `line` is where the row starts in its file. What its kind doesn't need is left empty.
pub data Row {
  line: Int = 0,
  kind: Kind,
  period: Period? = none,
  room: Text = "",
  people: Int,
  who: Text = "",
  series: Text = "",
} where (period is none) == (kind == :room) and (people >= 1 or (people == 0 and kind == :count))

// The row as it's written, with a cell for each column.
pub fn Row.cells(self) -> List<Text> {
  (date, from, to) = match @period {
    some(period) => ("{period.date}", clock_text(period.from), clock_text(period.to))
    none => ("", "", "")
  }

  [@kind.name, date, from, to, @room, "{@people}", @who, @series]
}

// Why a file can't be opened. Some faults are the whole file's, and have no line.
pub data Refusal { line: Int? = none, why: Text }

pub fn Refusal.text(self) -> Text {
  if @line is some(line) { "Line {line}: {@why}" } else { @why }
}
