// Cuts the records into slices, each small enough to be wholly inside or outside any filter.
import ../rules/attendance { owner_at }
import ../rules/calendar { Date }
import ../rules/day { Day }
import ../rules/diary { Diary, SeriesId }
import ../rules/hours { Minute, Span, closes, minutes_open, opens, whole_day }
import ../rules/rooms { People, Room }
import ../rules/runs { cut_into_runs }
import ../rules/usage { Use, use_at }

// `people` is the number booked for, or in unbooked use the number counted.
pub data TimeSlice {
  date: Date,
  room: Room,
  span: Span,
  class: Use,
  people: People?,
  series: SeriesId?,
}

// The slice says what's on record for this minute, and the minute is in the hour that it starts in.
pub spec fn TimeSlice.describes(self, diary: Diary, minute: Minute) -> Bool {
  @class == use_at(diary, minute)
    and @people == group_at(diary, minute)
    and @series == owner_at(diary, minute)?.series
    and @span.from / 60 == minute / 60
}

pub spec fn group_at(diary: Diary, minute: Int) -> People? {
  if owner_at(diary, minute) is some(booking) {
    some(booking.people)
  } else {
    diary.people_at(minute)
  }
}

pub spec fn total_length(slices: [TimeSlice]) -> Int { slices.sum(slice => slice.span.length()) }

pub fn slice_days(days: [Day]) -> List<TimeSlice> {
  claim total_length(result) == days.sum(day => day.rooms.size) * minutes_open

  days.flat_map(day => slice_day(day))
}

pub fn slice_day(day: Day) -> List<TimeSlice> {
  claim total_length(result) == day.rooms.size * minutes_open

  day.rooms.flat_map(room => slice_diary(day.diary(room), day.date, room))
}

// The slices follow each other without a gap or an overlap, from `from` until `to`.
pub spec fn run_through(slices: [TimeSlice], from: Int, to: Int) -> Bool {
  if slices.is_empty() { return from == to }
  slices[0].span.from == from
    and (every i in 1..slices.size { slices[i - 1].span.to == slices[i].span.from })
    and slices[slices.size - 1].span.to == to
}

pub spec fn TimeSlice.is_true_to(self, diary: Diary, date: Date, room: Room) -> Bool {
  @date == date
    and @room == room
    and every minute in @span.from..@span.to { @describes(diary, minute) }
}

pub fn slice_diary(diary: Diary, date: Date, room: Room) -> List<TimeSlice> {
  claim run_through(result, opens, closes)
  claim total_length(result) == minutes_open
  claim every slice in result { slice.is_true_to(diary, date, room) }

  slices = cut_into_runs(whole_day, minute => facts_at(diary, minute)).map(run => {
    facts = run.value
    TimeSlice {
      date,
      room,
      span: run.span,
      class: facts.class,
      people: facts.people,
      series: facts.series,
    }
  })

  proof run_has_length(slices, opens, closes)
  slices
}

proof fn run_has_length(slices: [TimeSlice], from: Int, to: Int) {
  require run_through(slices, from, to)
  claim total_length(slices) == to - from

  if slices.last() is some(last) {
    run_has_length(slices[..slices.size - 1], from, last.span.from)
  }
}

// A slice runs on until one of these changes. So a sensor that reports every minute makes no more
// work for the filters than one that reports only changes.
data Facts { hour: Int, class: Use, people: People?, series: SeriesId? }

fn facts_at(diary: Diary, minute: Minute) -> Facts {
  booking = owner_at(diary, minute)
  people = if booking is some(held) { some(held.people) } else { diary.people_at(minute) }
  Facts { hour: minute / 60, class: use_at(diary, minute), people, series: booking?.series }
}
