// What the page's totals of time mean, minute by minute, and the proof that the slices add up to
// it.
import ../rules/building { Building }
import ../rules/calendar { Date }
import ../rules/day { Day }
import ../rules/diary { Diary }
import ../rules/hours { closes, minutes_open, opens }
import ../rules/rooms { Room }
import ../rules/spillover { is_spillover }
import ../rules/usage { Use, is_in_class }
import ./filter { Filter, size_of }
import ./ledger { Ledger }
import ./slices { TimeSlice, group_at, run_through, slice_day, slice_diary }

// This minute of the room is in the class, and the filter picks it.
spec fn minute_matches(
  diary: Diary,
  date: Date,
  room: Room,
  minute: Int,
  filter: Filter,
  class: Use,
) -> Bool {
  is_in_class(diary, minute, class)
    and (if filter.brush is some(brush) { brush.has(date.weekday, minute) })
    and (if filter.room is some(chosen) { room == chosen })
    and (if filter.size is some(size) {
      group_at(diary, minute) is some(people) and size_of(people) == size
    })
    and (if filter.series is some(id) {
      any b in diary.bookings {
        b.span.has(minute) and not is_spillover(diary, b, minute) and b.series == id
      }
    })
}

spec fn minutes_in_room(day: Day, room: Room, filter: Filter, class: Use) -> Int {
  require day.rooms.has(room)

  range_list(opens, closes)
    .count(minute => minute_matches(day.diary(room), day.date, room, minute, filter, class))
}

spec fn minutes_on_record(days: [Day], filter: Filter, class: Use) -> Int {
  days.sum(day => day.rooms.sum(room => minutes_in_room(day, room, filter, class)))
}

spec fn minutes_in(slices: [TimeSlice], filter: Filter, class: Use) -> Int {
  slices.sum(slice => if filter.has_slice(slice) and slice.class == class {
    slice.span.length()
  } else {
    0
  })
}

proof fn run_adds_up(
  slices: [TimeSlice],
  to: Int,
  diary: Diary,
  date: Date,
  room: Room,
  filter: Filter,
  class: Use,
) {
  require run_through(slices, opens, to)
  require every slice in slices { slice.is_true_to(diary, date, room) }
  claim minutes_in(slices, filter, class) == range_list(opens, to)
    .count(minute => minute_matches(diary, date, room, minute, filter, class))

  if slices.last() is some(last) {
    run_adds_up(slices[..slices.size - 1], last.span.from, diary, date, room, filter, class)
    range_list_join(opens, last.span.from, to)
    prove every minute in last.span.from..to {
      minute_matches(diary, date, room, minute, filter, class)
        == (filter.has_slice(last) and last.class == class)
    }
  }
}

proof fn rooms_add_up(day: Day, rooms: [Room], filter: Filter, class: Use) {
  require every room in rooms { day.rooms.has(room) }
  require every room in rooms { slice_diary(day.diary(room), day.date, room) returns _ }
  claim minutes_in(
    rooms.flat_map(room => slice_diary(day.diary(room), day.date, room)),
    filter,
    class,
  ) == rooms.sum(room => minutes_in_room(day, room, filter, class))

  if rooms.last() is some(last) {
    rooms_add_up(day, rooms[..rooms.size - 1], filter, class)
    spec slices = slice_diary(day.diary(last), day.date, last)
    run_adds_up(slices, closes, day.diary(last), day.date, last, filter, class)
  }
}

proof fn days_add_up(days: [Day], filter: Filter, class: Use) {
  require every day in days { slice_day(day) returns _ }
  claim minutes_in(days.flat_map(day => slice_day(day)), filter, class)
    == minutes_on_record(days, filter, class)

  if days.last() is some(last) {
    days_add_up(days[..days.size - 1], filter, class)
    rooms_add_up(last, last.rooms, filter, class)
  }
}

pub proof fn totals_match_the_records(building: Building, filter: Filter, class: Use) {
  claim Ledger(building).within(filter).tally().minutes(class)
    == minutes_on_record(building.days, filter, class)

  spec slices = Ledger(building).slices
  days_add_up(building.days, filter, class)
  filter_sum(
    slices,
    slice => filter.has_slice(slice),
    slice => if slice.class == class { slice.span.length() } else { 0 },
  )
}

pub proof fn every_minute_is_counted_once(building: Building) {
  claim Ledger(building).tally().total() == building.days.sum(day => day.rooms.size) * minutes_open
}
