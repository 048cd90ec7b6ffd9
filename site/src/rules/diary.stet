// What's on record for one room on one day: who booked it, and what its sensor counted.
import ./hours { Minute, Span, closes, minutes_open, opens }
import ./rooms { People }

// A spillover is an overrun or an early arrival, which is use that belongs outside its booking.
pub const longest_spillover = 10
pub const shortest_booking_to_spill_into = 30

pub type SeriesId = Int

pub data Booking { span: Span, host: Text, people: People, series: SeriesId? = none }

// The sensor saw this many people throughout the span. It records nothing for an empty room.
pub data Headcount { span: Span, people: People }

pub type Diary {
  pub readonly bookings: List<Booking> = [],
  pub readonly headcounts: List<Headcount> = [],

  // An item for each open minute. Spillover is looked for too often to go through the counts.
  in_use: [Bool; minutes_open] = [false; minutes_open],
}
  claim every i in 0..minutes_open { @in_use[i] == @is_occupied(opens + i) }

  // No minute is booked twice.
  claim every later in 0..@bookings.size {
    every earlier in 0..later { not @bookings[earlier].span.overlaps(@bookings[later].span) }
  }

pub fn Diary.new() -> Diary { Diary {} }

pub spec fn Diary.is_booked(self, minute: Int) -> Bool {
  any booking in @bookings { booking.span.from <= minute < booking.span.to }
}

pub spec fn Diary.is_occupied(self, minute: Int) -> Bool {
  any count in @headcounts { count.span.from <= minute < count.span.to }
}

// The booking starts with an overrun, and this is one of its minutes. Nothing is on record before
// 8:00, so a booking that starts then has none.
pub spec fn Diary.is_overrun(self, booking: Booking, minute: Int) -> Bool {
  from = booking.span.from
  booking.span.to - from >= 30 and any end in from + 1..from + 11 {
    from <= minute < end
      and (every used in from - 1..end { @is_occupied(used) })
      and not @is_occupied(end)
  }
}

// The booking ends with an early arrival, and this is one of its minutes. Nothing is on record from
// 18:00, so a booking that ends then has none.
pub spec fn Diary.is_early_arrival(self, booking: Booking, minute: Int) -> Bool {
  (from, to) = (booking.span.from, booking.span.to)
  to - from >= 30 and any start in to - 10..to {
    start <= minute < to
      and (every used in start..to + 1 { @is_occupied(used) })
      and every earlier in from..start {
        not @is_occupied(earlier) or @is_overrun(booking, earlier)
      }
  }
}

pub spec fn Diary.is_spillover(self, booking: Booking, minute: Int) -> Bool {
  @is_overrun(booking, minute) or @is_early_arrival(booking, minute)
}

// Someone is in the room, and not as part of the booking's overrun or early arrival.
pub spec fn Diary.is_present(self, booking: Booking, minute: Int) -> Bool {
  @is_occupied(minute) and not @is_spillover(booking, minute)
}

pub fn Diary.is_bookable(self, span: Span) -> Bool {
  claim result == every minute in span.from..span.to { not @is_booked(minute) }

  // A booking that overlaps the span holds the minute where the later of the two starts.
  prove every b in @bookings {
    if b.span.overlaps(span) { @is_booked(max(b.span.from, span.from)) }
  }

  not @bookings.any(booking => booking.span.overlaps(span))
}

// Returns false, and books nothing, if any of the time is taken.
pub fn Diary.book(edit self, booking: Booking) -> Bool {
  claim result == old @is_bookable(booking.span)
  claim if result { @bookings == old @bookings + [booking] } else { identical(self, old self) }

  if not @is_bookable(booking.span) { return false }
  @bookings.push(booking)
  true
}

pub fn Diary.record(edit self, count: Headcount) {
  @headcounts.push(count)
  @in_use[count.span.from - opens..count.span.to - opens].fill(true)
}

pub fn Diary.booking_at(self, minute: Int) -> read Booking? {
  claim (result is none) == not @is_booked(minute)
  claim every booking in @bookings {
    if booking.span.has(minute) { result == booking }
  }

  @bookings.first_where(booking => booking.span.has(minute))
}

// The number of people in the room. Where counts overlap, the highest is believed.
pub fn Diary.people_at(self, minute: Int) -> People? {
  claim (result is none) == not @is_occupied(minute)
  claim if result is some(people) {
    (any count in @headcounts { count.span.has(minute) and count.people == people })
      and every count in @headcounts {
        if count.span.has(minute) { count.people <= people }
      }
  }

  var highest = 0
  for count in @headcounts {
    if count.span.has(minute) { highest = max(highest, count.people) }
  }

  People.of(highest)
}

// Whether anyone was in the room at any time from the minute `from` until just before `to`.
pub fn Diary.saw_anyone(self, from: Int, to: Int) -> Bool {
  claim result == any minute in from..to { @is_occupied(minute) }

  for count in @headcounts {
    first_minute = max(from, count.span.from)
    if first_minute < min(to, count.span.to) {
      prove @is_occupied(first_minute)
      return true
    }
  }

  false
}

// Whether the room was neither booked nor in use at any time in the span.
pub fn Diary.is_vacant(self, span: Span) -> Bool {
  claim result
    == every minute in span.from..span.to { not @is_booked(minute) and not @is_occupied(minute) }

  @is_bookable(span) and not @saw_anyone(span.from, span.to)
}

// The minute that the booking's overrun stops just before. Without one, it's the booking's start.
pub fn Diary.overrun_end(self, booking: Booking) -> Minute {
  claim booking.span.from <= result < booking.span.to
  claim every minute: Int {
    @is_overrun(booking, minute) == (booking.span.from <= minute < result)
  }

  from = booking.span.from
  if booking.span.length() < shortest_booking_to_spill_into or from == opens { return from }
  if not @in_use[from - 1 - opens] { return from }
  for minute in from..=from + longest_spillover {
    if not @in_use[minute - opens] { return minute }
  }

  from
}

// The first minute of the booking's early arrival. Without one, it's the booking's end.
pub fn Diary.early_arrival_start(self, booking: Booking) -> Minute {
  claim booking.span.from < result <= booking.span.to
  claim every minute: Int {
    @is_early_arrival(booking, minute) == (result <= minute < booking.span.to)
  }

  to = booking.span.to
  if booking.span.length() < shortest_booking_to_spill_into or to == closes { return to }
  if not @in_use[to - opens] or not @in_use[to - 1 - opens] { return to }

  // This settles a meeting that's held to its end, which most are, without the loop.
  if @in_use[to - longest_spillover - 1 - opens] { return to }
  for start in reverse to - longest_spillover..to {
    if @in_use[start - 1 - opens] { continue }
    return if @saw_anyone(@overrun_end(booking), start) { to } else { start }
  }

  to
}

// The booking that the minute's use belongs to. An overrun or an early arrival belongs to none.
pub fn Diary.owner_at(self, minute: Int) -> read Booking? {
  claim (result is none) == every booking in @bookings {
    not booking.span.has(minute) or @is_spillover(booking, minute)
  }

  claim if result is some(booking) { @booking_at(minute) == booking }

  @bookings.first_where(booking => {
    booking.span.has(minute) and @overrun_end(booking) <= minute < @early_arrival_start(booking)
  })
}

// Whether anyone had come for the booking before this minute.
pub fn Diary.came_before(self, booking: Booking, minute: Int) -> Bool {
  require minute <= booking.span.to
  claim result == any earlier in booking.span.from..minute { @is_present(booking, earlier) }

  @saw_anyone(@overrun_end(booking), min(minute, @early_arrival_start(booking)))
}

pub fn Diary.was_attended(self, booking: Booking) -> Bool {
  spec from = booking.span.from
  spec to = booking.span.to

  // Overruns and early arrivals alone never make a meeting count as attended.
  claim if result {
    any minute in from..to { @is_occupied(minute) and not @is_spillover(booking, minute) }
  }

  // A meeting is never called missed if somebody came to an empty room, or was there after its
  // first ten minutes, unless that was in its last ten and the room stayed in use past its end.
  claim every minute in from..to {
    came = @is_occupied(minute) and (not @is_occupied(minute - 1) or minute >= from + 10)
    stayed_on = minute >= to - 10 and every later in minute..to + 1 { @is_occupied(later) }
    if came and not stayed_on { result }
  }

  // In a booking of under 30 minutes, anybody at all will do.
  claim if to - from < 30 {
    result == any minute in from..to { @is_occupied(minute) }
  }

  @came_before(booking, booking.span.to)
}
