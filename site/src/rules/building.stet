// All that's on record.
import ./day { Day }
import ./diary { Booking }
import ./series { Series }

// The days are in the order of the calendar.
pub data Building { days: List<Day>, series: List<Series> }

// A booking goes by the name of its series, or else by that of its host.
pub fn Building.title_of(self, booking: Booking) -> Text {
  @series.first_where(series => booking.series == series.id)?.title else booking.host
}
