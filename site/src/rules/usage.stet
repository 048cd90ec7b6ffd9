// Divides a room's day into five classes of use.
import ./attendance { came_before, is_attending, owner_at }
import ./diary { Booking, Diary }
import ./hours { Minute, Span }
import ./runs { cut_into_runs }
import ./spillover { is_spillover }

pub table Use | title: Str        | meaning: Str {
  proper      | "Proper use"      | "Booked and in use, counting any break in the middle"
  no_show     | "No-show"         | "Booked, but nobody had come yet, or ever did"
  left_early  | "Early departure" | "Still booked, after the last person had left"
  unbooked    | "Unbooked use"    | "In use without a booking, or by an overrun or an early arrival"
  vacant      | "Vacant"          | "Neither booked nor in use"
}

pub fn Use.is_booked_but_empty(self) -> Bool { self is :no_show | :left_early }

// Whether someone has come since the booking began, up to and including this minute.
spec fn has_come(diary: Diary, booking: Booking, minute: Int) -> Bool {
  any earlier in booking.span.from..minute + 1 { is_attending(diary, booking, earlier) }
}

// Whether someone is in the room at this minute, or will be before the booking ends.
spec fn is_still_to_leave(diary: Diary, booking: Booking, minute: Int) -> Bool {
  any later in minute..booking.span.to { diary.is_occupied(later) }
}

// Each class is defined here by itself, so nothing here makes the classes exclude each other.
pub spec fn is_in_class(diary: Diary, minute: Int, class: Use) -> Bool {
  match class {
    :proper => any b in diary.bookings {
      b.span.has(minute) and has_come(diary, b, minute) and is_still_to_leave(diary, b, minute)
    }
    :no_show => any b in diary.bookings {
      b.span.has(minute) and not is_spillover(diary, b, minute) and not has_come(diary, b, minute)
    }
    :left_early => any b in diary.bookings {
      b.span.has(minute) and has_come(diary, b, minute) and not is_still_to_leave(diary, b, minute)
    }
    :unbooked => (not diary.is_booked(minute) and diary.is_occupied(minute))
      or any b in diary.bookings { is_spillover(diary, b, minute) }
    :vacant => not diary.is_booked(minute) and not diary.is_occupied(minute)
  }
}

pub fn use_at(diary: Diary, minute: Minute) -> Use {
  // The minute is in exactly one class, which is the one that's returned.
  claim every class: Use { is_in_class(diary, minute, class) == (class == result) }

  // A room with someone in it is never called empty.
  claim if diary.is_occupied(minute) { result is :proper | :unbooked }

  booking = owner_at(diary, minute) else {
    return if diary.saw_anyone_at(minute) { :unbooked } else { :vacant }
  }

  if not came_before(diary, booking, minute + 1) { return :no_show }
  if diary.saw_anyone(minute, booking.span.to) { :proper } else { :left_early }
}

pub data Stretch { span: Span, class: Use }

// Divides a part of the day into stretches, each of a single class.
pub fn divide(diary: Diary, part: Span) -> List<Stretch> {
  // The stretches follow each other without a gap or an overlap, from the start to the end.
  claim result.size > 0 and result[0].span.from == part.from
  claim every i in 1..result.size { result[i - 1].span.to == result[i].span.from }
  claim result[result.size - 1].span.to == part.to
  claim every stretch in result {
    every minute in stretch.span.from..stretch.span.to { use_at(diary, minute) == stretch.class }
  }

  cut_into_runs(part, minute => use_at(diary, minute))
    .map(run => Stretch { span: run.span, class: run.value })
}
