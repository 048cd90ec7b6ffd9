// A slow, plain version of the rules, which paints arrays one minute at a time. The tests compare
// the page with it, so it must use nothing but the records themselves.
import ./rules/diary { Diary }
import ./rules/usage { Use }

// Each list here has an item for every minute since midnight.
const day_length = 24 * 60

pub fn heads(diary: Diary) -> List<Int> {
  var people = List.filled(day_length, 0)
  for count in reverse diary.headcounts {
    people[count.span.from..count.span.to].fill(count.people)
  }

  people
}

pub fn classes(diary: Diary) -> List<Use> {
  people = heads(diary)
  var painted = people.map(n => if n > 0 { Use.unbooked } else { Use.vacant })
  for booking in diary.bookings {
    (from, to) = (booking.span.from, booking.span.to)
    painted[from..to].fill(:no_show)
    first = people[from..to].find_where(n => n > 0) else continue
    last = people[from..to].find_last_where(n => n > 0) else continue
    painted[from + first..to].fill(:left_early)
    painted[from + first..from + last + 1].fill(:proper)
  }

  painted
}

pub fn clock(minute: Int) -> Text { "{minute / 60}:{minute % 60 / 10}{minute % 10}" }
