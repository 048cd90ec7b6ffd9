// Whether anybody came for a booking. Those who only spill into it didn't.
import ./diary { Booking, Diary }
import ./spillover { early_arrival_start, is_spillover, overrun_end }

// Someone is in the room for the booking, and not as part of its overrun or early arrival.
pub spec fn is_attending(diary: Diary, booking: Booking, minute: Int) -> Bool {
  diary.is_occupied(minute) and not is_spillover(diary, booking, minute)
}

// The booking that the minute's use belongs to. An overrun or an early arrival belongs to none.
pub fn owner_at(diary: Diary, minute: Int) -> read Booking? {
  claim (result is none) == every booking in diary.bookings {
    not booking.span.has(minute) or is_spillover(diary, booking, minute)
  }

  claim if result is some(booking) { diary.booking_at(minute) == booking }

  diary.bookings.first_where(booking => {
    booking.span.has(minute)
      and overrun_end(diary, booking) <= minute < early_arrival_start(diary, booking)
  })
}

// Whether anyone had come for the booking before this minute.
pub fn came_before(diary: Diary, booking: Booking, minute: Int) -> Bool {
  require minute <= booking.span.to
  claim result == any earlier in booking.span.from..minute { is_attending(diary, booking, earlier) }

  diary.saw_anyone(overrun_end(diary, booking), min(minute, early_arrival_start(diary, booking)))
}

pub fn was_attended(diary: Diary, booking: Booking) -> Bool {
  spec from = booking.span.from
  spec to = booking.span.to

  // Overruns and early arrivals alone never make a meeting count as attended.
  claim if result {
    any minute in from..to {
      diary.is_occupied(minute) and not is_spillover(diary, booking, minute)
    }
  }

  // A meeting is never called missed if somebody came to an empty room, or was there after its
  // first ten minutes, unless that was in its last ten and the room stayed in use past its end.
  claim every minute in from..to {
    came = diary.is_occupied(minute) and (not diary.is_occupied(minute - 1) or minute >= from + 10)
    stayed_on = minute >= to - 10 and every later in minute..to + 1 { diary.is_occupied(later) }
    if came and not stayed_on { result }
  }

  // In a booking of under 30 minutes, anybody at all will do.
  claim if to - from < 30 {
    result == any minute in from..to { diary.is_occupied(minute) }
  }

  came_before(diary, booking, booking.span.to)
}
