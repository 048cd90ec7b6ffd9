// A slow, plain version of the rules, which paints arrays one minute at a time. The tests compare
// the page with it, so it must use nothing but the records themselves.
import time
import ./file/row { Period, Row }
import ./rules/building { Building }
import ./rules/day { Day, Search }
import ./rules/diary { Booking, Diary }
import ./rules/hours { Span }
import ./rules/rooms { Room }
import ./rules/series { Series }
import ./rules/usage { Use }

// Each list here has an item for every minute since midnight.
const day_length = 24 * 60

pub fn heads(diary: Diary) -> List<Int> {
  var people = List.filled(day_length, 0)

  // The highest count is painted last.
  for count in diary.headcounts.sorted_by(count => count.people) {
    people[count.span.from..count.span.to].fill(count.people)
  }

  people
}

// How many of the booking's first minutes are an overrun. `people` is its diary's `heads`.
pub fn overrun(people: [Int], booking: Booking) -> Int {
  (from, to) = (booking.span.from, booking.span.to)
  if to - from < 30 or from == 480 or people[from - 1] == 0 { return 0 }
  people[from..from + 11].find(0) else 0
}

// How many of the booking's last minutes are an early arrival.
pub fn early_arrival(people: [Int], booking: Booking) -> Int {
  (from, to) = (booking.span.from, booking.span.to)
  if to - from < 30 or to == 1080 or people[to] == 0 { return 0 }
  used = people[from + overrun(people, booking)..to].count(n => n > 0)
  if used <= 10 and not people[to - used..to].has(0) { used } else { 0 }
}

// The people in each minute, as if the room had been empty during overruns and early arrivals.
pub fn heads_but_spillover(diary: Diary) -> List<Int> {
  counted = heads(diary)
  var people = copy counted
  for b in diary.bookings {
    people[b.span.from..b.span.from + overrun(counted, b)].fill(0)
    people[b.span.to - early_arrival(counted, b)..b.span.to].fill(0)
  }

  people
}

pub fn classes(diary: Diary) -> List<Use> {
  (counted, people) = (heads(diary), heads_but_spillover(diary))
  var painted = people.map(n => if n > 0 { Use.unbooked } else { Use.vacant })
  for booking in diary.bookings {
    (from, to) = (booking.span.from, booking.span.to)
    painted[from..to].fill(:no_show)
    painted[from..from + overrun(counted, booking)].fill(:unbooked)
    painted[to - early_arrival(counted, booking)..to].fill(:unbooked)
    first = people[from..to].find_where(n => n > 0) else continue
    last = people[from..to].find_last_where(n => n > 0) else continue
    painted[from + first..to].fill(:left_early)
    painted[from + first..from + last + 1].fill(:proper)
  }

  painted
}

pub fn clock(minute: Int) -> Text { "{minute / 60}:{minute % 60 / 10}{minute % 10}" }

// The wait at the slider's last notch, "Never", where nothing is released.
pub const forever = 0

// What the slider and the canceled series leave free.
pub fn free_minutes(diary: Diary, wait: Int, canceled: [Int]) -> List<Bool> {
  painted = classes(diary)
  var free = painted.map(class => class == :vacant)
  for booking in diary.bookings {
    (from, to) = (booking.span.from, booking.span.to)
    waited = painted[from..to].count(class => class is :no_show | :unbooked)
    is_canceled = waited == to - from and canceled.any(id => booking.series == id)
    for minute in from..to {
      is_released = wait != forever and waited >= wait and minute >= from + wait
      free[minute] = painted[minute] is :no_show | :left_early and (is_canceled or is_released)
    }
  }

  free
}

// The room that each search gets. Its minutes are crossed off, so that they can't be used again.
// A search that a vacant room would have served gets none.
pub fn rescues(day: Day, wait: Int, canceled: [Int] = []) -> List<Room?> {
  var free = Map.of(day.rooms, r => (r.id, free_minutes(day.diary(r), wait, canceled)))
  painted = Map.of(day.rooms, r => (r.id, classes(day.diary(r))))
  var given = List<Room?>()
  for search in day.searches {
    (from, to) = (search.span.from, search.span.to)
    large = day.rooms.filter(r => r.seats >= search.people)
    had_room = large.any(r => painted[r.id][from..to].all(class => class == :vacant))
    open = large.filter(r => not had_room and not free[r.id][from..to].has(false))
    room = open.min_by(r => r.seats)
    if room is some(r) { free[r.id][from..to].fill(false) }
    given.push(room)
  }

  given
}

pub fn count_rescued(days: [Day], wait: Int, canceled: [Int] = []) -> Int {
  days.sum(day => rescues(day, wait, canceled).count(room => room is not none))
}

pub fn is_late(diary: Diary, booking: Booking, wait: Int) -> Bool {
  arrival = heads_but_spillover(diary)[booking.span.from..booking.span.to].find_where(n => n > 0)
  wait != forever and (arrival else 0) >= wait
}

pub fn count_late(days: [Day], wait: Int) -> Int {
  days.sum(
    day => day.diaries.values().sum(diary => diary.bookings.count(b => is_late(diary, b, wait)))
  )
}

// What a test has chosen on the page, which opens with these defaults. The ranges include both of
// their ends.
pub data Choice {
  weekdays: (Int, Int) = (0, 4),
  hours: (Int, Int) = (8, 17),
  room: Room? = none,
  people: (Int, Int)? = none,
  series: Int? = none,
  wait: Int = 15,
  canceled: List<Int> = [],
}

pub const size_bands: List<(Int, Int)> = [(1, 2), (3, 4), (5, 6), (7, 999)]

fn Choice.has_time(self, day: Day, minute: Int) -> Bool {
  @weekdays.0 <= Int(day.date.weekday) <= @weekdays.1
    and @hours.0 * 60 <= minute < @hours.1 * 60 + 60
}

fn Choice.has_people(self, people: Int) -> Bool {
  (fewest, most) = @people else return true
  fewest <= people <= most
}

// The day's chosen minutes, room by room, each with its class.
fn chosen_minutes(day: Day, choice: Choice) -> List<(Int, Use)> {
  var chosen = List<(Int, Use)>()
  for room in day.rooms {
    if room != (choice.room else room) or not choice.has_time(day, choice.hours.0 * 60) { continue }

    diary = day.diary(room)
    painted = classes(diary)
    counted = heads(diary)
    var people = copy counted
    var in_series = List.filled(day_length, choice.series is none)
    for b in diary.bookings {
      (from, to) = (b.span.from + overrun(counted, b), b.span.to - early_arrival(counted, b))
      people[from..to].fill(b.people)
      if b.series == choice.series { in_series[from..to].fill(true) }
    }

    for minute in 480..1080 {
      if in_series[minute] and choice.has_time(day, minute) and choice.has_people(people[minute]) {
        chosen.push((minute, painted[minute]))
      }
    }
  }

  chosen
}

// The chosen minutes of each class, in the order of `Use.all`.
pub fn minutes(days: [Day], choice: Choice) -> List<Int> {
  var counted = List.filled(5, 0)
  for day in days {
    for (_, class) in chosen_minutes(day, choice) { counted[Int(class)] += 1 }
  }

  counted
}

pub fn empty_minutes(days: [Day], choice: Choice) -> Int {
  counted = minutes(days, choice)
  counted[Int(Use.no_show)] + counted[Int(Use.left_early)]
}

// The positions of the day's chosen searches.
fn chosen_searches(day: Day, choice: Choice) -> List<Int> {
  if not choice.has_time(day, choice.hours.0 * 60) { return [] }
  var chosen = List<Int>()
  without_series = choice.series.map(id => rescues(day, forever, [id]))
  for i, search in day.searches {
    is_chosen = choice.has_time(day, search.span.from)
      and choice.has_people(search.people)
      and search.people <= (choice.room?.seats else 999)
    if without_series is some(rooms) and rooms[i] is none { continue }
    if is_chosen { chosen.push(i) }
  }

  chosen
}

// When the earliest of the day's chosen searches starts, or else its chosen time, or else 8:00.
pub fn first_minute(day: Day, choice: Choice) -> Int {
  starts = chosen_searches(day, choice).map(i => Int(day.searches[i].span.from))
  starts.min() else chosen_minutes(day, choice).map(chosen => chosen.0).min() else 480
}

// The room that each of the chosen searches gets.
pub fn rooms_given(days: [Day], choice: Choice) -> List<Room?> {
  days.flat_map(day => {
    chosen = chosen_searches(day, choice)
    if chosen.is_empty() { return [] }
    given = rescues(day, choice.wait, choice.canceled)
    chosen.map(i => given[i])
  })
}

// For each of the chosen searches, whether it counts as rescued. A chosen room has only its own.
pub fn searches(days: [Day], choice: Choice) -> List<Bool> {
  rooms_given(days, choice).map(given => given is some(room) and room == (choice.room else room))
}

// How many of the chosen searches were turned away by at least one of these series.
pub fn count_turned_away(days: [Day], choice: Choice, series: [Series]) -> Int {
  days.sum(day => {
    alone = series.map(one => rescues(day, forever, [one.id]))
    chosen_searches(day, choice).count(i => alone.any(rooms => rooms[i] is not none))
  })
}

// A late group belongs to the hour that its booking starts in.
pub fn count_chosen_late(days: [Day], choice: Choice) -> Int {
  days.sum(day => day.rooms.sum(room => {
    day.diary(room).bookings.count(booking => {
      room == (choice.room else room)
        and choice.has_time(day, booking.span.from)
        and choice.has_people(booking.people)
        and (choice.series is none or booking.series == choice.series)
        and is_late(day.diary(room), booking, choice.wait)
    })
  }))
}

// The series that have any booking in the chosen room.
pub fn series_in_room(weeks: Building, choice: Choice) -> List<Series> {
  weeks.series.filter(series => {
    minutes(weeks.days, Choice { room: choice.room, series: series.id }).sum() > 0
  })
}

pub fn abandoned(weeks: Building, choice: Choice) -> List<Series> {
  series_in_room(weeks, choice).filter(series => attendance(weeks.days, series).ends_with("..."))
}

// A mark for each day that the series booked: "x" if anybody came, and "." if not.
pub fn attendance(days: [Day], series: Series) -> Text {
  var marks = ""
  for day in days {
    var counted = List<Int>()
    for _, diary in day.diaries {
      for b in diary.bookings {
        if b.series == series.id {
          counted.extend(heads_but_spillover(diary)[b.span.from..b.span.to])
        }
      }
    }

    if not counted.is_empty() {
      marks += if counted.sum() > 0 { "x" } else { "." }
    }
  }

  marks
}

fn minutes_of(row: Row) -> List<Int> {
  period = row.period else return []
  List.filled_by(period.to - period.from, i => period.from + i)
}

pub fn has_reported(rows: [Row], date: time.Date?, room: Str) -> Bool {
  rows.any(row => row.kind == :count and row.period?.date == date and row.room == room)
}

// The rows of a file that are left after the first three steps of tidying, taken one at a time.
pub fn used_rows(rows: [Row]) -> List<Row> {
  in_hours = rows.filter_map(row => {
    period = row.period else return row
    open = minutes_of(row).filter(minute => 480 <= minute < 1080)
    if period.date.weekday() is 6 | 7 or open.is_empty() { return none }
    if row.kind == :search and open != minutes_of(row) { return none }
    Row { ..row, period: Period { ..period, from: open[0], to: open[0] + open.size } }
  })

  counts = in_hours.filter(row => row.kind == :count)
  known = in_hours
    .filter(row => row.kind == :room or counts.any(count => count.period?.date == row.period?.date))
    .filter(row => row.kind == :search or counts.any(count => count.room == row.room))
    .filter(row => row.kind != :booking or has_reported(counts, row.period?.date, row.room))
  var taken = Set<Text>(), used = List<Row>()
  for row in known {
    if row.kind == :booking and row.period is some(period) {
      wanted = minutes_of(row).map(minute => "{period.date} {minute} {row.room}")
      if wanted.any(minute => taken.has(minute)) { continue }
      for minute in wanted { _ = taken.add(minute) }
    }

    used.push(row)
  }

  used
}

// Each room's name and seats.
pub fn rooms_in(rows: [Row]) -> List<(Text, Int)> {
  rows
    .filter(row => row.kind == :room)
    .sorted_by(row => (row.people, row.line))
    .map(row => (row.room, row.people))
}

pub fn heads_in(rows: [Row], date: time.Date, room: Str) -> List<Int> {
  var people = List.filled(day_length, 0)
  for row in rows {
    if row.kind != :count or row.room != room or row.period?.date != date { continue }
    for minute in minutes_of(row) { people[minute] = max(people[minute], row.people) }
  }

  people
}

pub fn searches_in(rows: [Row], date: time.Date) -> List<Search> {
  rows
    .filter(row => row.kind == :search and row.period?.date == date)
    .sorted_by(row => (minutes_of(row)[0], row.line))
    .map(row => {
      wanted = minutes_of(row)
      Search {
        span: Span { from: wanted[0], to: wanted[0] + wanted.size },
        member: row.who,
        people: row.people,
      }
    })
}
