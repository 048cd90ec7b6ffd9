// One row of a file of records.
import time

pub type Column = kind | date | from | to | room | people | who | series

pub const header: List<Text> = Column.all.map(column => Text(column.name))

pub const most_people = 999

pub type Kind = room | booking | count | search

// In minutes since midnight. Unlike a Minute, it may be outside the opening hours.
pub type ClockTime = Int where 0 <= it <= 24 * 60

pub data Period { date: time.Date, from: ClockTime, to: ClockTime } where from < to

// `line` is where the row starts in its file. What its kind doesn't need is left empty.
pub data Row {
  line: Int = 0,
  kind: Kind,
  period: Period? = none,
  room: Text = "",
  people: Int,
  who: Text = "",
  series: Text = "",
} where (period is none) == (kind == :room) and (people >= 1 or (people == 0 and kind == :count))

// Why a file can't be opened. Some faults are the whole file's, and have no line.
pub data Refusal { line: Int? = none, why: Text }

pub fn Refusal.text(self) -> Text {
  if @line is some(line) { "Line {line}: {@why}" } else { @why }
}
