// What the person has chosen, and the records that the choices apply to.
import ./rules/calendar { Date }
import ./rules/release { Grace }
import ./sample/made_up

var seed = 1
pub live building = made_up.building(@seed)

var chosen_date: Date? = none

// Until a day is chosen, the page shows the one on which the most searches failed.
pub live day = @building.days.first_where(day => @chosen_date == day.date)
  else @building.days.max_by(day => day.searches.size)
  else panic("the made-up weeks have days")

pub fn show_day(date: Date) { @chosen_date = date }

// The slider's notches. At the last one, no room is ever released.
pub const graces: List<Grace?> = [5, 10, 15, 20, 25, 30, 35, 40, 45, 50, 55, 60, none]

pub var notch = 2

pub fn move_slider(to: Int) { @notch = to.clamp(0, graces.size - 1) }
