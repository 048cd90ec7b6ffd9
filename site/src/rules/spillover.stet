// Overruns and early arrivals, which are use that spills into a booking from outside it. What they
// do and don't change is proved in spillover_proofs.stet.
import ./diary { Booking, Diary }
import ./hours { Minute }

pub const longest_spillover = 10
pub const shortest_booking_to_spill_into = 30

// The booking starts with an overrun, and this is one of its minutes. Nothing is on record before
// 8:00, so a booking that starts then has none.
pub spec fn is_overrun(diary: Diary, booking: Booking, minute: Int) -> Bool {
  from = booking.span.from
  booking.span.to - from >= 30 and any end in from + 1..from + 11 {
    from <= minute < end
      and (every used in from - 1..end { diary.is_occupied(used) })
      and not diary.is_occupied(end)
  }
}

// The booking ends with an early arrival, and this is one of its minutes. Nothing is on record from
// 18:00, so a booking that ends then has none.
pub spec fn is_early_arrival(diary: Diary, booking: Booking, minute: Int) -> Bool {
  (from, to) = (booking.span.from, booking.span.to)
  to - from >= 30 and any start in to - 10..to {
    start <= minute < to
      and (every used in start..to + 1 { diary.is_occupied(used) })
      and every earlier in from..start {
        not diary.is_occupied(earlier) or is_overrun(diary, booking, earlier)
      }
  }
}

pub spec fn is_spillover(diary: Diary, booking: Booking, minute: Int) -> Bool {
  is_overrun(diary, booking, minute) or is_early_arrival(diary, booking, minute)
}

// The minute that the booking's overrun stops just before. Without one, it's the booking's start.
pub fn overrun_end(diary: Diary, booking: Booking) -> Minute {
  claim booking.span.from <= result < booking.span.to
  claim every minute: Int {
    is_overrun(diary, booking, minute) == (booking.span.from <= minute < result)
  }

  from = booking.span.from
  if booking.span.length() < shortest_booking_to_spill_into { return from }
  if not diary.saw_anyone_at(from - 1) { return from }
  for minute in from..=from + longest_spillover {
    if not diary.saw_anyone_at(minute) { return minute }
  }

  from
}

// The first minute of the booking's early arrival. Without one, it's the booking's end.
pub fn early_arrival_start(diary: Diary, booking: Booking) -> Minute {
  claim booking.span.from < result <= booking.span.to
  claim every minute: Int {
    is_early_arrival(diary, booking, minute) == (result <= minute < booking.span.to)
  }

  to = booking.span.to
  if booking.span.length() < shortest_booking_to_spill_into { return to }

  // The first to come, after any overrun, have to come in the last minutes and stay past the end.
  arrival = diary.next_use(overrun_end(diary, booking))
  if not (to - longest_spillover <= arrival < to) { return to }
  for minute in arrival..=to {
    if not diary.saw_anyone_at(minute) { return to }
  }

  arrival
}
