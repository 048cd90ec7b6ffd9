// A rectangle of the weekly heat map.
import ../rules/calendar { Weekday }
import ../rules/hours { clock_text, closing_hour, opening_hour }

pub const hour_count = closing_hour - opening_hour

pub type Hour = Int where opening_hour <= it < closing_hour

// One hour of the week.
pub data Cell { weekday: Weekday, hour: Hour }

// The cell in this row and column, or the nearest one if that's off the map.
pub fn Cell.nearest(row: Int, column: Int) -> Cell {
  Cell {
    weekday: Weekday.all[row.clamp(0, Weekday.all.size - 1)],
    hour: opening_hour + column.clamp(0, hour_count - 1),
  }
}

pub fn Cell.row(self) -> Int { Int(@weekday) }

pub fn Cell.column(self) -> Int { @hour - opening_hour }

// A brush is drawn from its anchor to its tip, which may be in any direction.
pub data Brush { anchor: Cell, tip: Cell }

pub fn Brush.on(cell: Cell) -> Brush { Brush { anchor: cell, tip: cell } }

pub fn Brush.all_day(weekday: Weekday) -> Brush {
  Brush {
    anchor: Cell { weekday, hour: opening_hour },
    tip: Cell { weekday, hour: closing_hour - 1 },
  }
}

pub fn Brush.all_week(hour: Hour) -> Brush {
  Brush { anchor: Cell { weekday: :monday, hour }, tip: Cell { weekday: :friday, hour } }
}

// The top left corner.
pub fn Brush.first(self) -> Cell {
  Cell.nearest(min(@anchor.row(), @tip.row()), min(@anchor.column(), @tip.column()))
}

// The bottom right corner.
pub fn Brush.last(self) -> Cell {
  Cell.nearest(max(@anchor.row(), @tip.row()), max(@anchor.column(), @tip.column()))
}

pub fn Brush.has(self, weekday: Weekday, minute: Int) -> Bool {
  // A brush holds just the times between the corners that its outline and its label show.
  claim result
    == (@first().row() <= Int(weekday) <= @last().row()
      and @first().hour * 60 <= minute < (@last().hour + 1) * 60)

  is_between(Int(weekday), @anchor.row(), @tip.row())
    and is_between(minute / 60, @anchor.hour, @tip.hour)
}

pub fn Brush.holds_the_same_as(self, other: Brush) -> Bool {
  claim result == every weekday: Weekday {
    every hour in opening_hour..closing_hour {
      @has(weekday, hour * 60) == other.has(weekday, hour * 60)
    }
  }

  @first() == other.first() and @last() == other.last()
}

fn is_between(n: Int, a: Int, b: Int) -> Bool { a <= n <= b or b <= n <= a }

pub fn Brush.text(self) -> Text {
  (first, last) = (@first(), @last())
  times = "{clock_text(first.hour * 60)}–{clock_text((last.hour + 1) * 60)}"
  if first.weekday == last.weekday { return "{first.weekday.short} {times}" }
  "{first.weekday.short}–{last.weekday.short} {times}"
}

test "a brush covers the same hours whichever way it's drawn" {
  brush = Brush {
    anchor: Cell { weekday: :thursday, hour: 10 },
    tip: Cell { weekday: :tuesday, hour: 11 },
  }

  expect brush.text() == "Tue–Thu 10:00–12:00"
  expect [599, 600, 719, 720].map(minute => brush.has(:tuesday, minute))
    == [false, true, true, false]
  expect Weekday.all.map(weekday => brush.has(weekday, 600)) == [false, true, true, true, false]
}

expect Cell.nearest(-3, 99) == Cell { weekday: :monday, hour: 17 }
