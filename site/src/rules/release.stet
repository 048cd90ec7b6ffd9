// Which minutes a policy would have made free for other members.
import ./attendance { came_before, is_attending, was_attended }
import ./diary { Booking, Diary, SeriesId }
import ./hours { Minute, Span }
import ./usage { use_at }

// How many minutes a booking waits for someone to arrive.
pub type Wait = Int where 1 <= it <= 60

// If `wait` is none, a room is held to the end of its booking. A canceled series loses the
// bookings that nobody came to.
pub data Policy { wait: Wait? = none, canceled: List<SeriesId> = [] }

// The minute from which the booking no longer holds its room, or none if it keeps it.
pub fn released_at(diary: Diary, booking: Booking, policy: Policy) -> Int? {
  if booking.series is some(id) and policy.canceled.has(id) and not was_attended(diary, booking) {
    return booking.span.from
  }

  deadline = booking.span.from + try policy.wait
  if deadline >= booking.span.to or came_before(diary, booking, deadline) { return none }
  deadline
}

// Whether the group did come, but only after its booking had been released.
pub fn came_too_late(diary: Diary, booking: Booking, policy: Policy) -> Bool {
  claim result == is_late(diary, booking, policy.wait)

  released_at(diary, booking, policy) is not none and was_attended(diary, booking)
}

// Nobody came during the wait, and somebody came after it. What's canceled makes no difference.
pub spec fn is_late(diary: Diary, booking: Booking, wait: Wait?) -> Bool {
  minutes = wait else return false
  (from, to) = (booking.span.from, booking.span.to)
  (every minute in from..from + minutes { not is_attending(diary, booking, minute) })
    and any minute in from + minutes..to { is_attending(diary, booking, minute) }
}

spec fn is_canceled(diary: Diary, booking: Booking, policy: Policy) -> Bool {
  booking.series is some(id)
    and policy.canceled.has(id)
    and every minute in booking.span.from..booking.span.to {
      not is_attending(diary, booking, minute)
    }
}

spec fn is_unclaimed_by(diary: Diary, booking: Booking, minute: Int, policy: Policy) -> Bool {
  policy.wait is some(wait)
    and minute >= booking.span.from + wait
    and every waited in booking.span.from..booking.span.from + wait {
      not is_attending(diary, booking, waited)
    }
}

spec fn is_held(diary: Diary, minute: Int, policy: Policy) -> Bool {
  any booking in diary.bookings {
    booking.span.has(minute)
      and not is_canceled(diary, booking, policy)
      and not is_unclaimed_by(diary, booking, minute, policy)
  }
}

pub fn is_free(diary: Diary, minute: Minute, policy: Policy) -> Bool {
  // A minute is free if the room isn't in use, and no booking holds it any longer.
  spec is_in_use = use_at(diary, minute) is :proper | :unbooked
  claim result == (not is_in_use and not is_held(diary, minute, policy))

  // Nobody is walked in on.
  claim if result { not diary.is_occupied(minute) }

  // A group that arrives on time keeps the whole of its booking, whatever the policy, unless it
  // looks like an overrun.
  claim every b in diary.bookings {
    if b.span.has(minute) and is_attending(diary, b, b.span.from) { not result }
  }

  // That never costs a group its booking if it finds the room empty, or stays for over ten minutes.
  claim every b in diary.bookings {
    from = b.span.from
    came_in = diary.is_occupied(from) and not diary.is_occupied(from - 1)
    stayed = every held in from..from + 11 { diary.is_occupied(held) }
    if b.span.has(minute) and (came_in or stayed) { not result }
  }

  if use_at(diary, minute) is :proper | :unbooked { return false }
  booking = diary.booking_at(minute) else return true
  released_at(diary, booking, policy) is some(release) and release <= minute
}

pub fn is_free_throughout(diary: Diary, span: Span, policy: Policy) -> Bool {
  claim result == every minute in span.from..span.to { is_free(diary, minute, policy) }

  // Once the room is known to be empty, a booking that's free for one minute is free from then on.
  // So it's enough to try the first minute that each booking shares with the span.
  not diary.saw_anyone(span.from, span.to) and diary.bookings.all(booking => {
    not booking.span.overlaps(span) or is_free(diary, max(booking.span.from, span.from), policy)
  })
}
