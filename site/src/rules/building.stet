// All that's on record.
import ./day { Day }
import ./series { Series }

// The days are in the order of the calendar.
pub data Building { days: List<Day>, series: List<Series> }
