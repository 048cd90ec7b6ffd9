// The made-up weeks are tidy, and real records wouldn't be. These have searches out of order,
// searches that had a vacant room, counts that overlap, crowded rooms, unknown rooms, overruns,
// early arrivals, and series that meet anywhere.
import random { Rng }
import ../model { Choice, forever }
import ../rules/attendance { was_attended }
import ../rules/calendar { Weekday }
import ../rules/day { Day, Search }
import ../rules/diary { Booking, Diary, Headcount }
import ../rules/helpers { booked, diary_of, monday, seen, sync }
import ../rules/hours { Span, closes, opens }
import ../rules/release { Policy }
import ../rules/usage { Use }
import ../sample/floor
import ./brush { Brush, Cell }
import ./filter { GroupSize }
import ./heat { heat_map }
import ./scenario { Scenario }
import ./standings { list_histories, list_standings }

// Most times are on the quarter hour, so that they often touch, and the rest are a minute off it.
fn odd_span(edit rng: Rng, most_quarters: Int) -> Span {
  from = opens + rng.below(40) * 15
  to = min(closes, from + rng.between(1, most_quarters) * 15)
  Span { from: from + Int(rng.chance(0.2)), to: to - Int(rng.chance(0.2)) }
}

// The room is in use around the booking's start, in a way that's an overrun or nearly one.
fn crowd_the_start(edit rng: Rng, edit diary: Diary, booking: Booking) {
  from = max(opens, booking.span.from - rng.below(4))
  to = min(closes, booking.span.from + rng.between(1, 12))
  diary.record(Headcount { span: Span { from, to }, people: rng.between(1, 8) })
  returns = to + rng.below(8)
  if rng.chance(0.3) and returns < booking.span.to {
    diary.record(Headcount { span: Span { from: returns, to: booking.span.to }, people: 2 })
  }
}

// The same around its end, for an early arrival.
fn crowd_the_end(edit rng: Rng, edit diary: Diary, booking: Booking) {
  from = booking.span.to - rng.between(1, 12)
  to = min(closes, booking.span.to + rng.below(4))
  diary.record(Headcount { span: Span { from, to }, people: rng.between(1, 8) })
}

fn odd_day(edit rng: Rng, date: Date) -> Day {
  known = floor.all_rooms.filter(_ => rng.chance(0.85))
  var day = Day(date, known)
  for room in known {
    for _ in 0..25 {
      series = if rng.chance(0.6) { some(rng.below(3)) } else { none }
      booking = Booking {
        span: odd_span(edit rng, 10),
        host: "Ada",
        people: rng.between(1, 8),
        series,
      }

      if not day.diary(room).book(booking) { continue }
      if rng.chance(0.25) { crowd_the_start(edit rng, edit day.diary(room), booking) }
      if rng.chance(0.25) { crowd_the_end(edit rng, edit day.diary(room), booking) }
    }

    for _ in 0..rng.below(10) {
      day.diary(room).record(Headcount { span: odd_span(edit rng, 5), people: rng.between(1, 8) })
    }
  }

  for _ in 0..rng.below(25) {
    day.searches.push(Search {
      span: odd_span(edit rng, 5),
      member: "Bo",
      people: rng.between(1, 15),
    })
  }

  day
}

fn odd_records(edit rng: Rng) -> Building {
  var days = List<Day>()
  for (week, weekday) in [(1, Weekday.monday), (1, :wednesday), (1, :friday), (3, :monday)] {
    days.push(odd_day(edit rng, Date { week, weekday }))
  }

  Building { rooms: floor.all_rooms, days, series: List.filled_by(3, id => sync(id)) }
}

// The same choice, for the model and for the page's code.
fn odd_choice(edit rng: Rng) -> (Choice, Filter, Policy) {
  wait = [forever, 1, 15, 16, 60][rng.below(5)]
  var choice = Choice { wait, canceled: [0, 1, 2].filter(_ => rng.chance(0.3)) }
  var filter = Filter {}
  if rng.chance(0.4) {
    (anchor, tip) =
      (Cell.nearest(rng.below(5), rng.below(10)), Cell.nearest(rng.below(5), rng.below(10)))
    filter.brush = Brush { anchor, tip }
    (a, b) = (Int(anchor.weekday), Int(tip.weekday))
    choice.weekdays = (min(a, b), max(a, b))
    choice.hours = (min(anchor.hour, tip.hour), max(anchor.hour, tip.hour))
  }

  if rng.chance(0.4) { filter.room = floor.all_rooms[rng.below(6)] }
  if rng.chance(0.4) { filter.series = rng.below(3) }
  if rng.chance(0.4) {
    band = rng.below(4)
    filter.size = GroupSize.all[band]
    choice.people = model.size_bands[band]
  }

  policy = Policy { wait: if wait == forever { none } else { wait }, canceled: choice.canceled }
  (Choice { ..choice, room: filter.room, series: filter.series }, filter, policy)
}

test "odd records give the model's figures, under any filter and policy" (seed: Int) {
  set_time_limit(2m)
  var rng = random.new(seed)
  building = odd_records(edit rng)
  days = building.days
  everything = Ledger(building)
  for _ in 0..4 {
    (choice, filter, policy) = odd_choice(edit rng)
    (ledger, scenario) = (everything.within(filter), Scenario(days, policy))
    expect Use.all.map(class => ledger.tally().minutes(class)) == model.minutes(days, choice)
    expect ledger.searches.map(failed => scenario.room_for(failed))
      == model.rooms_given(days, choice)
    expect scenario.count_rescued(ledger.searches, filter.room)
      == model.searches(days, choice).count(it => it)
    expect scenario.late_groups.count(late => filter.has_late_group(late))
      == model.count_chosen_late(days, choice)
    expect days.map(day => Int(ledger.first_minute_on(day.date) else opens))
      == days.map(day => model.first_minute(day, choice))
    expect everything.searches.map(failed => scenario.room_for(failed))
      == days.flat_map(day => model.rescues(day, choice.wait, choice.canceled))
  }
}

test "odd records give the model's table of series, under any filter" (seed: Int) {
  set_time_limit(2m)
  var rng = random.new(seed)
  building = odd_records(edit rng)
  days = building.days
  (choice, chosen, _) = odd_choice(edit rng)
  filter = Filter { ..chosen, series: none }
  rows = list_standings(list_histories(building), Ledger(building).within(filter), filter)
  expect rows.map(row => row.series) == model.series_in_room(building, choice).filter(series => {
    own = Choice { ..choice, series: series.id }
    model.minutes(days, own).sum() > 0 or not model.searches(days, own).is_empty()
  })

  for row in rows {
    expect row.meetings.map(meeting => if meeting.was_attended { "x" } else { "." }).join("")
      == model.attendance(days, row.series)
  }
}

test "the odd records have searches that are blamed, rescued, still failed and never in need" {
  var rng = random.new(1)
  building = odd_records(edit rng)
  searches = Ledger(building).searches
  rescued = Scenario(building.days, Policy { wait: 15 }).count_rescued(searches, none)
  had_room = building.days.sum(day => day.searches.count(search => day.had_room_for(search)))
  expect searches.any(failed => not failed.turned_away_by.is_empty())
  expect rescued > 0 and had_room > 0 and rescued + had_room < searches.size
}

test "the odd records have overruns of every length, before meetings both held and missed" {
  var rng = random.new(1)
  var lengths = Set<Int>(), attended = Set<Bool>()
  for _ in 0..20 {
    for _, diary in odd_day(edit rng, monday(1)).diaries {
      for booking in diary.bookings {
        length = model.overrun(model.heads(diary), booking)
        _ = lengths.add(length)
        if length > 0 { _ = attended.add(was_attended(diary, booking)) }
      }
    }
  }

  expect lengths.size == 11 and attended.size == 2
}

test "the odd records have early arrivals of every length, with and without an overrun" {
  var rng = random.new(1)
  var lengths = Set<Int>(), after_overrun = Set<Bool>()
  for _ in 0..60 {
    for _, diary in odd_day(edit rng, monday(1)).diaries {
      people = model.heads(diary)
      for booking in diary.bookings {
        length = model.early_arrival(people, booking)
        _ = lengths.add(length)
        if length > 0 { _ = after_overrun.add(model.overrun(people, booking) > 0) }
      }
    }
  }

  expect lengths.size == 11 and after_overrun.size == 2
}

test "records with no days have nothing to count" {
  ledger = Ledger(Building { rooms: floor.all_rooms, days: [], series: [] })
  expect ledger.tally().total() == 0 and ledger.worst_date() is none
  expect heat_map(ledger).all(heat => heat.empty_minutes == 0 and heat.searches.is_empty())
}

test "without a failed search, the worst day is the first with an empty booking" {
  var days = [
    Day(monday(1), floor.all_rooms),
    Day(monday(2), floor.all_rooms),
    Day(monday(3), floor.all_rooms),
  ]
  days[0].diary(floor.nook) = diary_of([booked(900, 1000)], [seen(900, 1000)])
  for i in 1..3 {
    days[i].diary(floor.nook) = diary_of([booked(900, 1000)], [])
  }

  expect Ledger(Building { rooms: floor.all_rooms, days, series: [] }).worst_date() == monday(2)
}
