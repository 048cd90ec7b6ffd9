// How dates are written. A file's days have real dates, and the made-up weeks only have numbers.
import time
import ../rules/calendar { Date }
import ../state

pub fn real(date: Date) -> time.Date? {
  state.file.map(file => date.real(file.records.first_monday))
}

// "3 March 2027", or "week 1".
pub fn short(date: Date) -> Text { real(date).map(in_words) else "week {date.week}" }

// "Wednesday, 3 March 2027", or "Wednesday, week 1".
pub fn long(date: Date) -> Text { "{date.weekday.title}, {short(date)}" }

// "Week of 1 Mar", or "Week 1".
pub fn week(date: Date) -> Text {
  monday = real(Date { ..date, weekday: :monday }) else return "Week {date.week}"
  "Week of {monday.day} {month_name(monday).first_bytes(3)}"
}

fn in_words(date: time.Date) -> Text { "{date.day} {month_name(date)} {date.year}" }

fn month_name(date: time.Date) -> Str { time.month_names[date.month - 1] }
