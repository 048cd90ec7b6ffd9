// Cuts the records into slices, each small enough to be wholly inside or outside any filter.
import ../rules/calendar { Date }
import ../rules/day { Day }
import ../rules/diary { Diary, SeriesId }
import ../rules/hours { Minute, Span, closes, closing_hour, minutes_open, opening_hour, opens }
import ../rules/rooms { People, Room }
import ../rules/usage { Use, divide, use_at }

// `people` is the number booked for, or without a booking the number counted.
pub data TimeSlice {
  date: Date,
  room: Room,
  span: Span,
  class: Use,
  people: People?,
  series: SeriesId?,
}

// The slice says what's on record for this minute, and the minute is in the hour that it starts in.
pub spec fn TimeSlice.describes(self, diary: Diary, minute: Minute) -> Bool {
  @class == use_at(diary, minute)
    and @people == group_at(diary, minute)
    and @series == diary.booking_at(minute)?.series
    and @span.from / 60 == minute / 60
}

pub spec fn group_at(diary: Diary, minute: Int) -> People? {
  if diary.booking_at(minute) is some(booking) {
    some(booking.people)
  } else {
    diary.people_at(minute)
  }
}

pub spec fn total_length(slices: [TimeSlice]) -> Int { slices.sum(slice => slice.span.length()) }

pub fn slice_days(days: [Day]) -> List<TimeSlice> {
  claim total_length(result) == days.sum(day => day.rooms.size) * minutes_open

  days.flat_map(day => slice_day(day))
}

pub fn slice_day(day: Day) -> List<TimeSlice> {
  claim total_length(result) == day.rooms.size * minutes_open

  day.rooms.flat_map(room => slice_diary(day.diary(room), day.date, room))
}

// The slices follow each other without a gap or an overlap, from `from` until `to`.
pub spec fn run_through(slices: [TimeSlice], from: Int, to: Int) -> Bool {
  if slices.is_empty() { return from == to }
  slices[0].span.from == from
    and (every i in 1..slices.size { slices[i - 1].span.to == slices[i].span.from })
    and slices[slices.size - 1].span.to == to
}

pub spec fn TimeSlice.is_true_to(self, diary: Diary, date: Date, room: Room) -> Bool {
  @date == date
    and @room == room
    and every minute in @span.from..@span.to { @describes(diary, minute) }
}

pub fn slice_diary(diary: Diary, date: Date, room: Room) -> List<TimeSlice> {
  claim run_through(result, opens, closes)
  claim total_length(result) == minutes_open
  claim every slice in result { slice.is_true_to(diary, date, room) }

  var slices = List<TimeSlice>()
  spans = parts(diary)
  for i, part in spans {
    invariant run_through(slices, opens, if i == 0 { opens } else { spans[i - 1].to })

    slices.append(slice_part(diary, date, room, part))
  }

  proof run_has_length(slices, opens, closes)
  slices
}

proof fn run_has_length(slices: [TimeSlice], from: Int, to: Int) {
  require run_through(slices, from, to)
  claim total_length(slices) == to - from

  if slices.last() is some(last) {
    run_has_length(slices[..slices.size - 1], from, last.span.from)
  }
}

fn slice_part(diary: Diary, date: Date, room: Room, part: Span) -> List<TimeSlice> {
  proved require is_uncut(diary, part)
  claim run_through(result, part.from, part.to)
  claim every slice in result { slice.is_true_to(diary, date, room) }

  booking = diary.booking_at(part.from)
  people = if booking is some(held) { some(held.people) } else { diary.people_at(part.from) }
  divide(diary, part).map(stretch => {
    TimeSlice {
      date,
      room,
      span: stretch.span,
      class: stretch.class,
      people,
      series: booking?.series,
    }
  })
}

// Nothing begins or ends partway through the span.
spec fn is_uncut(diary: Diary, part: Span) -> Bool {
  part.from / 60 == (part.to - 1) / 60
    and (every b in diary.bookings { not is_cut_by(part, b.span) })
    and (every count in diary.headcounts { not is_cut_by(part, count.span) })
}

spec fn is_cut_by(part: Span, other: Span) -> Bool {
  part.from < other.from < part.to or part.from < other.to < part.to
}

// The day, cut on each hour and wherever a booking or a headcount begins or ends.
fn parts(diary: Diary) -> List<Span> {
  claim result.size > 0 and result[0].from == opens
  claim every i in 1..result.size { result[i - 1].to == result[i].from }
  claim result[result.size - 1].to == closes
  claim every part in result { is_uncut(diary, part) }

  cuts = list_cuts(diary)
  var spans = List<Span>()
  for i in 1..cuts.size {
    invariant if spans.is_empty() {
      cuts[i - 1] == opens
    } else {
      spans[0].from == opens and spans[spans.size - 1].to == cuts[i - 1]
    }

    if cuts[i - 1] < cuts[i] { spans.push(Span { from: cuts[i - 1], to: cuts[i] }) }
  }

  spans
}

fn list_cuts(diary: Diary) -> List<Minute> {
  claim every later in 0..result.size {
    every earlier in 0..later { result[earlier] <= result[later] }
  }

  claim every hour in opening_hour..=closing_hour { result.has(hour * 60) }
  claim every b in diary.bookings { result.has(b.span.from) and result.has(b.span.to) }
  claim every count in diary.headcounts {
    result.has(count.span.from) and result.has(count.span.to)
  }

  var cuts = List<Minute>()
  for hour in opening_hour..closing_hour + 1 { cuts.push(hour * 60) }
  for booking in diary.bookings { cuts.extend([booking.span.from, booking.span.to]) }
  for count in diary.headcounts { cuts.extend([count.span.from, count.span.to]) }
  cuts.sort()
  cuts
}
