// All that's on record.
import ./day { Day }
import ./diary { Booking }
import ./rooms { Rooms }
import ./series { Series }

// The page finds a day by its date, and judges a series by its last meetings, so the days have to
// be in the order of the calendar, with no date twice. Each has only the building's rooms.
pub data Building { rooms: Rooms, days: List<Day>, series: List<Series> }
  where are_in_order(days) and days.all(day => day.rooms.all(room => rooms.has(room)))

fn are_in_order(days: [Day]) -> Bool {
  claim result == every later in 0..days.size {
    every earlier in 0..later { days[earlier].date.is_before(days[later].date) }
  }

  for i in 1..days.size {
    if not days[i - 1].date.is_before(days[i].date) { return false }
  }

  true
}

// A booking goes by the name of its series, or else by that of its host.
pub fn Building.title_of(self, booking: Booking) -> Text {
  @series.first_where(series => booking.series == series.id)?.title else booking.host
}
