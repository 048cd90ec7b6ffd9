// Which part of the records the charts are about.
import ../rules/calendar { Weekday }
import ../rules/diary { SeriesId }
import ../rules/rooms { People, Room }
import ./brush { Brush }
import ./scenario { LateGroup }
import ./searches { FailedSearch }
import ./slices { TimeSlice }

pub table GroupSize | title: Str {
  pair              | "1–2 people"
  small             | "3–4 people"
  medium            | "5–6 people"
  large             | "7 or more"
}

pub table size_of(people: People) -> GroupSize {
  1..=2 => :pair
  3..=4 => :small
  5..=6 => :medium
  else  => :large
}

// A part that's none lets everything through.
pub data Filter {
  brush: Brush? = none,
  room: Room? = none,
  size: GroupSize? = none,
  series: SeriesId? = none,
}

pub fn Filter.is_empty(self) -> Bool { self == Filter {} }

pub fn Filter.is_brushing(self, hours: Brush) -> Bool {
  @brush is some(brush) and brush.holds_the_same_as(hours)
}

// Vacant time has no group, so choosing a size leaves it out.
pub fn Filter.has_slice(self, slice: TimeSlice) -> Bool {
  @has_time(slice.date.weekday, slice.span.from)
    and @has_room(slice.room)
    and @has_group(slice.people)
    and @has_series(slice.series)
}

// A search asks for no room in particular, so it belongs to each room that's large enough. It
// belongs to each series that turned it away.
pub fn Filter.has_search(self, failed: FailedSearch) -> Bool {
  people = failed.search.people
  @has_time(failed.date.weekday, failed.search.span.from)
    and @has_group(people)
    and (@room is none or @room is some(room) and room.seats >= people)
    and (@series is none or failed.turned_away_by.any(id => @series == id))
}

pub fn Filter.has_late_group(self, late: LateGroup) -> Bool {
  @has_time(late.date.weekday, late.booking.span.from)
    and @has_room(late.room)
    and @has_group(late.booking.people)
    and @has_series(late.booking.series)
}

pub fn Filter.has_time(self, weekday: Weekday, minute: Int) -> Bool {
  brush = @brush else return true
  brush.has(weekday, minute)
}

pub fn Filter.has_weekday(self, weekday: Weekday) -> Bool {
  brush = @brush else return true
  brush.first().row() <= Int(weekday) <= brush.last().row()
}

pub fn Filter.has_room(self, room: Room) -> Bool { @room is none or @room == room }

fn Filter.has_group(self, people: People?) -> Bool { @size is none or @size == people.map(size_of) }

fn Filter.has_series(self, series: SeriesId?) -> Bool { @series is none or @series == series }
