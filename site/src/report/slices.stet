// Cuts the records into slices, each small enough to be wholly inside or outside any filter.
import ../rules/calendar { Date }
import ../rules/day { Day }
import ../rules/diary { Diary, SeriesId }
import ../rules/hours { Minute, Span, closes, opens }
import ../rules/rooms { People, Room }
import ../rules/usage { Use, divide }

// `people` is the number booked for, or without a booking the number counted.
pub data TimeSlice {
  date: Date,
  room: Room,
  span: Span,
  class: Use,
  people: People?,
  series: SeriesId?,
}

pub fn slice_days(days: [Day]) -> List<TimeSlice> {
  days.flat_map(day => Room.all.flat_map(room => slice_diary(day.diary(room), day.date, room)))
}

fn slice_diary(diary: Diary, date: Date, room: Room) -> List<TimeSlice> {
  var slices = List<TimeSlice>()
  for part in parts(diary) {
    booking = diary.booking_at(part.from)
    people = if booking is some(held) { some(held.people) } else { diary.people_at(part.from) }
    for stretch in divide(diary, part) {
      (span, class) = (stretch.span, stretch.class)
      slices.push(TimeSlice { date, room, span, class, people, series: booking?.series })
    }
  }

  slices
}

// The day, cut on each hour and wherever a booking or a headcount begins or ends.
fn parts(diary: Diary) -> List<Span> {
  var cuts = List<Minute>()
  for minute in opens..=closes by 60 { cuts.push(minute) }
  for booking in diary.bookings { cuts.extend([booking.span.from, booking.span.to]) }
  for count in diary.headcounts { cuts.extend([count.span.from, count.span.to]) }
  cuts.sort()

  var spans = List<Span>()
  for i in 1..cuts.size {
    if cuts[i - 1] < cuts[i] { spans.push(Span { from: cuts[i - 1], to: cuts[i] }) }
  }

  spans
}
