// What's on record for one room on one day: who booked it, and what its sensor counted.
import ./hours { Minute, Span, closes, minutes_open, opens }
import ./rooms { People }

pub type SeriesId = Int

pub data Booking { span: Span, host: Text, people: People, series: SeriesId? = none }

// The sensor saw this many people throughout the span. It records nothing for an empty room.
pub data Headcount { span: Span, people: People }

pub type Diary {
  pub readonly bookings: List<Booking> = [],
  pub readonly headcounts: List<Headcount> = [],

  // The answers of `next_use`, for each open minute. It's asked too often to go through the counts.
  next_uses: [Minute; minutes_open] = [closes; minutes_open],
}
  claim every i in 0..minutes_open { @is_next_use(opens + i, @next_uses[i]) }

  // No minute is booked twice.
  claim every later in 0..@bookings.size {
    every earlier in 0..later { not @bookings[earlier].span.overlaps(@bookings[later].span) }
  }

pub fn Diary.new() -> Diary { Diary {} }

pub spec fn Diary.is_booked(self, minute: Int) -> Bool {
  any booking in @bookings { booking.span.from <= minute < booking.span.to }
}

pub spec fn Diary.is_occupied(self, minute: Int) -> Bool {
  any count in @headcounts { count.span.from <= minute < count.span.to }
}

// The room is empty from the minute `from` until `next`, when it's in use or the building closes.
pub spec fn Diary.is_next_use(self, from: Int, next: Int) -> Bool {
  from <= next
    and (next == closes or @is_occupied(next))
    and every minute in from..next { not @is_occupied(minute) }
}

pub fn Diary.is_bookable(self, span: Span) -> Bool {
  claim result == every minute in span.from..span.to { not @is_booked(minute) }

  // A booking that overlaps the span holds the minute where the later of the two starts.
  prove every b in @bookings {
    if b.span.overlaps(span) { @is_booked(max(b.span.from, span.from)) }
  }

  not @bookings.any(booking => booking.span.overlaps(span))
}

// Returns false, and books nothing, if any of the time is taken.
pub fn Diary.book(edit self, booking: Booking) -> Bool {
  claim result == old @is_bookable(booking.span)
  claim if result { @bookings == old @bookings + [booking] } else { identical(self, old self) }

  if not @is_bookable(booking.span) { return false }
  @bookings.push(booking)
  true
}

pub fn Diary.record(edit self, count: Headcount) {
  @headcounts.push(count)

  // Each of its own minutes is in use, and it's the next use for the empty ones that lead up to it.
  for minute in reverse opens..count.span.to {
    next = max(minute, count.span.from)
    if minute < count.span.from and @next_uses[minute - opens] <= next { break }
    @next_uses[minute - opens] = next
  }
}

pub fn Diary.booking_at(self, minute: Int) -> read Booking? {
  claim (result is none) == not @is_booked(minute)
  claim every booking in @bookings {
    if booking.span.has(minute) { result == booking }
  }

  @bookings.first_where(booking => booking.span.has(minute))
}

// The number of people in the room. Where counts overlap, the highest is believed.
pub fn Diary.people_at(self, minute: Int) -> People? {
  claim (result is none) == not @is_occupied(minute)
  claim if result is some(people) {
    (any count in @headcounts { count.span.has(minute) and count.people == people })
      and every count in @headcounts {
        if count.span.has(minute) { count.people <= people }
      }
  }

  var highest = 0
  for count in @headcounts {
    if count.span.has(minute) { highest = max(highest, count.people) }
  }

  People.of(highest)
}

// The first minute, from this one on, that has anyone in the room. Without one, it's closing time.
pub fn Diary.next_use(self, from: Minute) -> Minute {
  claim @is_next_use(from, result)

  if from == closes { closes } else { @next_uses[from - opens] }
}

// Whether anyone was in the room at any time from the minute `from` until just before `to`.
pub fn Diary.saw_anyone(self, from: Minute, to: Minute) -> Bool {
  claim result == any minute in from..to { @is_occupied(minute) }

  @next_use(from) < to
}

// Nobody is on record outside the opening hours.
pub fn Diary.saw_anyone_at(self, minute: Int) -> Bool {
  claim result == @is_occupied(minute)

  opens <= minute < closes and @next_use(minute) == minute
}

// Whether the room was neither booked nor in use at any time in the span.
pub fn Diary.is_vacant(self, span: Span) -> Bool {
  claim result
    == every minute in span.from..span.to { not @is_booked(minute) and not @is_occupied(minute) }

  @is_bookable(span) and not @saw_anyone(span.from, span.to)
}
