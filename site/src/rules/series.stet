// Repeating reservations, and when one counts as abandoned.
import ./attendance { is_attending, was_attended }
import ./calendar { Date, Weekday }
import ./day { Day }
import ./diary { Booking, SeriesId }
import ./hours { Span }
import ./rooms { People, Room }

pub const misses_to_abandon = 3

// A series may meet on any days and in any rooms. These details are those of its latest booking.
pub data Series {
  key id: SeriesId,
  title: Text,
  host: Text,
  people: People,
  room: Room,
  weekday: Weekday,
  span: Span,
}

pub fn Series.booking(self) -> Booking {
  Booking { span: @span, host: @host, people: @people, series: @id }
}

pub fn Series.schedule(self) -> Text { "{@weekday.short} {@span.text()}" }

pub data Meeting { date: Date, was_attended: Bool }

// A day on which the series booked any room is one meeting, which was attended if anybody was there
// during one of those bookings, other than in its overrun or early arrival.
pub spec fn Series.meetings_on(self, day: Day) -> [Meeting] {
  is_booked = any room in day.rooms {
    any b in day.diary(room).bookings { b.series == @id }
  }

  was_attended = any room in day.rooms {
    any b in day.diary(room).bookings {
      b.series == @id
        and any minute in b.span.from..b.span.to { is_attending(day.diary(room), b, minute) }
    }
  }

  if is_booked { [Meeting { date: day.date, was_attended }] } else { [] }
}

// The series' meetings, in the order of the days.
pub fn Series.meetings(self, days: [Day]) -> List<Meeting> {
  claim result == days.flat_map(day => @meetings_on(day))

  days.flat_map(day => @find_meeting(day))
}

// The series has a booking in this room, on one of these days.
pub spec fn Series.meets_in(self, room: Room, days: [Day]) -> Bool {
  any day in days {
    day.rooms.has(room) and any b in day.diary(room).bookings { b.series == @id }
  }
}

pub fn Series.rooms(self, days: [Day]) -> Set<Room> {
  claim every room: Room { result.has(room) == @meets_in(room, days) }

  Set.of(days.flat_map(day => @rooms_on(day)))
}

// The rooms that the series booked on this day.
fn Series.rooms_on(self, day: Day) -> List<Room> {
  day.rooms.filter(room => day.diary(room).bookings.any(booking => booking.series == @id))
}

fn Series.find_meeting(self, day: Day) -> List<Meeting> {
  claim result == @meetings_on(day)

  rooms = @rooms_on(day)
  if rooms.is_empty() { return [] }
  came = rooms.any(room => {
    diary = day.diary(room)
    diary.bookings.any(booking => booking.series == @id and was_attended(diary, booking))
  })

  [Meeting { date: day.date, was_attended: came }]
}

pub fn is_abandoned(meetings: [Meeting]) -> Bool {
  // A series is abandoned if nobody came to any of its last three meetings.
  claim result
    == (meetings.size >= 3
      and every i in meetings.size - 3..meetings.size { not meetings[i].was_attended })

  missed_in_a_row(meetings) >= misses_to_abandon
}

// How many meetings have been missed since the last one that anybody came to.
pub fn missed_in_a_row(meetings: [Meeting]) -> Int {
  last_attended = meetings.find_last_where(meeting => meeting.was_attended) else -1
  meetings.size - 1 - last_attended
}
