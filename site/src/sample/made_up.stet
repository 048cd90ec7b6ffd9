// Makes up six weeks in a busy coworking space. The same seed always gives the same weeks.
import random { Rng }
import time
import ../rules/building { Building }
import ../rules/calendar { Date, Weekday }
import ../rules/day { Day, Search }
import ../rules/diary { Booking }
import ../rules/hours { Span, closes, opens }
import ../rules/rooms { People, Room }
import ../rules/series { Series }
import ./floor
import ./names
import ./sensors

// The weeks have no dates until they're saved.
pub const first_monday = time.Date { year: 2027, month: 1, day: 4 }

pub const week_count = 6
const abandoned_count = 7

// How much members want a room in each hour from 8:00, and on each day from Monday.
const hour_demand: List<F64> = [1.0, 5.0, 10.0, 9.0, 3.0, 4.0, 9.0, 8.0, 4.0, 1.5]
const day_demand: List<F64> = [0.7, 1.0, 1.0, 0.95, 0.45]

// Only the maker of the data knows when a group stopped coming. The page has to work that out.
data Habit { series: Series, last_week: Int }

pub fn building(seed: Int) -> Building {
  var rng = random.new(seed)
  habits = make_habits(edit rng)
  var days = List<Day>()
  for week in 1..=week_count {
    for weekday in Weekday.all {
      days.push(make_day(edit rng, Date { week, weekday }, habits))
    }
  }

  Building { rooms: floor.all_rooms, days, series: habits.map(habit => habit.series) }
}

fn make_habits(edit rng: Rng) -> List<Habit> {
  var titles = copy names.series_titles
  rng.shuffle(edit titles)
  var habits = List<Habit>()
  for id, title in titles {
    var series = make_series(edit rng, id, title)
    while habits.any(habit => clash(habit.series, series)) {
      series = make_series(edit rng, id, title)
    }

    last_week = if id < abandoned_count { rng.between(0, 3) } else { week_count }
    habits.push(Habit { series, last_week })
  }

  habits
}

fn make_series(edit rng: Rng, id: Int, title: Str) -> Series {
  room = pick(edit rng, floor.all_rooms)
  Series {
    id,
    title,
    host: pick(edit rng, names.members),
    people: rng.between(max(2, room.seats / 2), room.seats),
    room,
    weekday: Weekday.all[draw(edit rng, day_demand)],
    span: make_span(edit rng, step: 30, lengths: [60, 90, 90, 120, 120]),
  }
}

fn clash(a: Series, b: Series) -> Bool {
  a.room == b.room and a.weekday == b.weekday and a.span.overlaps(b.span)
}

fn make_day(edit rng: Rng, date: Date, habits: [Habit]) -> Day {
  var day = Day(date, floor.all_rooms)
  for habit in habits {
    if habit.series.weekday != date.weekday { continue }
    _ = day.diary(habit.series.room).book(habit.series.booking())
  }

  demand = day_demand[Int(date.weekday)]
  for _ in 0..(demand * 46.0).to_int_clamped(0, 100) { book_ahead(edit rng, edit day) }
  for _ in 0..(demand * 24.0).to_int_clamped(0, 100) { walk_up(edit rng, edit day) }
  day.searches.sort_by(search => search.span.from)
  for room in floor.all_rooms { use_room(edit rng, edit day, room, habits) }
  day
}

// Someone who plans ahead and finds nothing meets elsewhere, and leaves no record.
fn book_ahead(edit rng: Rng, edit day: Day) {
  span = make_span(edit rng, step: 30, lengths: [30, 60, 60, 60, 90, 120])
  _ = book_any_room(edit day, make_request(edit rng, span))
}

// Someone who needs a room at once and finds nothing is logged as a failed search.
fn walk_up(edit rng: Rng, edit day: Day) {
  request = make_request(edit rng, make_span(edit rng, step: 5, lengths: [20, 25, 30, 30, 45, 60]))
  if not book_any_room(edit day, request) { day.searches.push(request) }
}

fn book_any_room(edit day: Day, request: Search) -> Bool {
  booking = Booking { span: request.span, host: request.member, people: request.people }
  for room in floor.all_rooms {
    if room.seats >= request.people and day.diary(room).book(booking) { return true }
  }

  false
}

fn use_room(edit rng: Rng, edit day: Day, room: Room, habits: [Habit]) {
  week = day.date.week
  edit diary = day.diary(room)
  for booking in copy diary.bookings {
    if rng.chance(turnout(booking, week, habits)) { sensors.attend(edit rng, edit diary, booking) }
  }

  for _ in 0..4 { sensors.drop_in(edit rng, edit diary, room) }
}

// The chance that anybody comes.
fn turnout(booking: Booking, week: Int, habits: [Habit]) -> F64 {
  id = booking.series else return 0.78
  if week > habits[id].last_week { 0.0 } else { 0.88 }
}

fn make_request(edit rng: Rng, span: Span) -> Search {
  people: People = pick(edit rng, [1, 2, 2, 2, 2, 3, 3, 3, 4, 4, 4, 5, 5, 6, 7, 8, 10])
  Search { span, member: pick(edit rng, names.members), people }
}

fn make_span(edit rng: Rng, step: Int, lengths: [Int]) -> Span {
  length = pick(edit rng, lengths)
  wanted = opens + draw(edit rng, hour_demand) * 60 + rng.below(60 / step) * step
  from = min(wanted, closes - length)
  Span { from, to: from + length }
}

fn pick<T: Copy>(edit rng: Rng, choices: [T]) -> T { choices[rng.below(choices.size)] }

fn draw(edit rng: Rng, weights: [F64]) -> Int {
  rng.weighted(weights) else panic("the weights are positive")
}
