// The proofs that an overrun or an early arrival changes what it should, and nothing else.
import ./attendance { came_before, is_attending, was_attended }
import ./diary { Booking, Diary }
import ./hours { Minute }
import ./release { Policy, came_too_late, is_free, released_at }
import ./spillover { early_arrival_start, is_spillover, overrun_end }
import ./usage { Use, use_at }

spec fn is_in_a_spillover(diary: Diary, minute: Int) -> Bool {
  any booking in diary.bookings { is_spillover(diary, booking, minute) }
}

// `emptied` has the same records, but with nobody in the room during any spillover.
spec fn is_emptied(diary: Diary, emptied: Diary) -> Bool {
  emptied.bookings == diary.bookings and every minute: Int {
    emptied.is_occupied(minute)
      == (diary.is_occupied(minute) and not is_in_a_spillover(diary, minute))
  }
}

pub proof fn a_booking_is_judged_as_if_empty(
  diary: Diary,
  emptied: Diary,
  booking: Booking,
  policy: Policy,
) {
  require is_emptied(diary, emptied) and diary.bookings.has(booking)
  claim was_attended(diary, booking) == was_attended(emptied, booking)
  claim released_at(diary, booking, policy) == released_at(emptied, booking, policy)
  claim came_too_late(diary, booking, policy) == came_too_late(emptied, booking, policy)

  the_same_people_are_attending(diary, emptied, booking)
}

pub proof fn only_its_own_minutes_differ(
  diary: Diary,
  emptied: Diary,
  minute: Minute,
  policy: Policy,
) {
  require is_emptied(diary, emptied)
  claim if is_in_a_spillover(diary, minute) {
    use_at(diary, minute) == Use.unbooked and not is_free(diary, minute, policy)
  } else {
    use_at(diary, minute) == use_at(emptied, minute)
      and is_free(diary, minute, policy) == is_free(emptied, minute, policy)
  }

  if diary.booking_at(minute) is some(booking) {
    the_same_people_are_attending(diary, emptied, booking)
    a_booking_is_judged_as_if_empty(diary, emptied, booking, policy)
    prove emptied.booking_at(minute) == booking
    prove diary.saw_anyone(minute, booking.span.to) == emptied.saw_anyone(minute, booking.span.to)
      or not came_before(diary, booking, minute + 1)
    prove came_before(diary, booking, minute + 1) == came_before(emptied, booking, minute + 1)
  }
}

proof fn the_same_people_are_attending(diary: Diary, emptied: Diary, booking: Booking) {
  require is_emptied(diary, emptied) and diary.bookings.has(booking)
  claim overrun_end(emptied, booking) == booking.span.from
  claim early_arrival_start(emptied, booking) == booking.span.to
  claim every minute in booking.span.from..booking.span.to {
    emptied.is_occupied(minute) == is_attending(diary, booking, minute)
  }
}
