// The building's opening hours, and spans of time within them.

pub const opening_hour = 8
pub const closing_hour = 18
pub const opens = opening_hour * 60
pub const closes = closing_hour * 60
pub const minutes_open = closes - opens

// A time of day, in minutes since midnight.
pub type Minute = Int where opens <= it <= closes

// A span includes the minute `from`, and stops just before the minute `to`.
pub data Span { from: Minute, to: Minute } where from < to

pub const whole_day = Span { from: opens, to: closes }

pub fn Span.length(self) -> Int {
  claim result == range_list(@from, @to).size

  @to - @from
}

pub fn Span.has(self, minute: Int) -> Bool {
  claim result == any held in @from..@to { held == minute }

  @from <= minute < @to
}

pub fn Span.overlaps(self, other: Span) -> Bool {
  // Two spans overlap if the later one starts within both.
  spec later_start = max(@from, other.from)
  claim result == (@has(later_start) and other.has(later_start))

  @from < other.to and other.from < @to
}

pub fn Span.text(self) -> Text { "{clock_text(@from)}–{clock_text(@to)}" }

pub fn clock_text(minute: Int) -> Text { "{minute / 60}:{(minute % 60).zero_pad(2)}" }

expect Span { from: 545, to: 840 }.text() == "9:05–14:00"
