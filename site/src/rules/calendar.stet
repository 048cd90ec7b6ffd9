// The building is open on weekdays. Its weeks are numbered, from the first that's on record.
import time

pub table Weekday | title: Str  | short: Str {
  monday          | "Monday"    | "Mon"
  tuesday         | "Tuesday"   | "Tue"
  wednesday       | "Wednesday" | "Wed"
  thursday        | "Thursday"  | "Thu"
  friday          | "Friday"    | "Fri"
}

// The first week is week 1.
pub data Date { week: Int, weekday: Weekday }

pub fn Date.is_before(self, other: Date) -> Bool {
  @week < other.week or (@week == other.week and Int(@weekday) < Int(other.weekday))
}

// `first_monday` is the real date on which week 1 begins.
pub fn Date.from_real(real: time.Date, first_monday: time.Date) -> Date {
  require real >= first_monday and real.weekday() <= 5

  Date {
    week: time.days_between(first_monday, real) / 7 + 1,
    weekday: Weekday.all[real.weekday() - 1],
  }
}

pub fn Date.real(self, first_monday: time.Date) -> time.Date {
  first_monday.plus_days((@week - 1) * 7 + Int(@weekday)) else panic("it came from a real date")
}
