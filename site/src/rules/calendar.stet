// The building is open on weekdays. Its weeks are made up, so they have numbers in place of dates.

pub table Weekday | title: Str  | short: Str {
  monday          | "Monday"    | "Mon"
  tuesday         | "Tuesday"   | "Tue"
  wednesday       | "Wednesday" | "Wed"
  thursday        | "Thursday"  | "Thu"
  friday          | "Friday"    | "Fri"
}

// The first week is week 1.
pub data Date { week: Int, weekday: Weekday }

pub fn Date.is_before(self, other: Date) -> Bool {
  @week < other.week or (@week == other.week and Int(@weekday) < Int(other.weekday))
}

pub fn Date.text(self) -> Text { "{@weekday.title}, week {@week}" }
