// Where the records came from. All that differs between made-up weeks and a file is decided here.
import time
import ./file/opening { Opened }
import ./file/row { Row }
import ./file/saving
import ./rules/building { Building }
import ./rules/calendar { Date }
import ./sample/made_up
import ./views/words { capitalized, full_date, month_name, spelled }

pub data OpenFile { name: Text, records: Opened }

pub type Source = made_up(Building) | file(OpenFile)

pub fn Source.from_seed(seed: Int) -> Source { :made_up(made_up.building(seed)) }

pub fn Source.building(self) -> read Building {
  match self {
    :made_up(building) => building
    :file(file) => file.records.building
  }
}

pub fn Source.rows_to_save(self) -> List<Row> {
  match self {
    :made_up(building) => saving.list_rows(building, made_up.first_monday)
    :file(file) => file.records.rows.used
  }
}

// The rooms and the days that the records cover.
pub fn Source.scope(self) -> Text {
  (rooms, days) = (@building().rooms, @building().days)
  match self {
    :made_up(_) => {
      weeks = capitalized(spelled(made_up.week_count))
      "{weeks} made-up weeks in a coworking space's {spelled(rooms.size)} meeting rooms"
    }
    :file(_) => {
      (first, last) = (@short_date(days[0].date), @short_date(days[days.size - 1].date))
      period = if days.size == 1 { first } else { "{days.size} days, {first} to {last}" }
      "{rooms.size.with_noun("room", "rooms")} on {period}"
    }
  }
}

// What the heat map's one week is made of.
pub fn Source.folded(self) -> Text {
  match self {
    :made_up(_) => "All {spelled(made_up.week_count)} weeks, folded into one"
    :file(_) => "The file's {@building().days.size.with_noun("day", "days")}, folded into one week"
  }
}

// A file's days have real dates, and the made-up weeks only have numbers.
pub fn Source.real_date(self, date: Date) -> time.Date? {
  match self {
    :made_up(_) => none
    :file(file) => date.real(file.records.first_monday)
  }
}

// "3 March 2027", or "week 1".
pub fn Source.short_date(self, date: Date) -> Text {
  @real_date(date).map(full_date) else "week {date.week}"
}

// "Wednesday, 3 March 2027", or "Wednesday, week 1".
pub fn Source.long_date(self, date: Date) -> Text { "{date.weekday.title}, {@short_date(date)}" }

// "Week of 1 Mar", or "Week 1".
pub fn Source.week_title(self, date: Date) -> Text {
  monday = @real_date(Date { ..date, weekday: :monday }) else return "Week {date.week}"
  "Week of {monday.day} {month_name(monday).first_bytes(3)}"
}
