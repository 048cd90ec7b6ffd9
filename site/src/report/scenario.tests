import ../rules/building { Building }
import ../rules/helpers { booked, busy_day, diary_of, monday, seen, sync, wanted }
import ../sample/floor
import ./searches { list_searches }

const weekly = sync(4, room: floor.cabin)

// Nobody comes to the series in the Cabin, and the group in the Loft is 20 minutes late.
fn two_mondays() -> Building {
  var first = busy_day([
    (floor.cabin, diary_of([weekly.booking()], [])),
    (floor.loft, diary_of([booked(900, 1000)], [seen(920, 1000)])),
  ])

  var second = Day { ..first, date: monday(2) }
  first.searches = [wanted(900, 930), wanted(915, 945), wanted(930, 1000, people: 9)]
  second.searches = [wanted(930, 1000)]
  Building { rooms: floor.all_rooms, days: [first, second], series: [weekly] }
}

test "a series turned away only as many searches as its room could have held" {
  expect list_searches(two_mondays()).map(failed => failed.turned_away_by) == [[4], [], [], [4]]
}

test "a scenario gives each search its own day's room, and lists who was late" {
  building = two_mondays()
  searches = list_searches(building)
  strict = Scenario(building.days, Policy { wait: 15 })
  expect searches.map(failed => strict.room_for(failed)) == [none, floor.cabin, none, floor.cabin]
  expect strict.late_groups.map(late => (late.date.week, late.room))
    == [(1, floor.loft), (2, floor.loft)]

  patient = Scenario(building.days, Policy { wait: 25 })
  expect patient.count_rescued(searches, none) == 1 and patient.late_groups.is_empty()
}

test "a search that a vacant room would have served is neither blamed nor rescued" {
  var day = Day(monday(1), floor.all_rooms)
  day.diary(floor.cabin) = diary_of([weekly.booking()], [seen(900, 1000)])
  day.searches = [wanted(1500, 1530)]
  building = Building { rooms: floor.all_rooms, days: [day], series: [weekly] }
  searches = list_searches(building)
  expect searches.map(failed => failed.turned_away_by) == [[]]
  for policy in [Policy {}, Policy { wait: 5, canceled: [weekly.id] }] {
    expect Scenario(building.days, policy).count_rescued(searches, none) == 0
  }
}

test "days without searches don't shift the rooms of the days after them" {
  [first, second] = two_mondays().days else panic("two days")
  days = [
    Day(monday(0), floor.all_rooms),
    first,
    Day(Date { week: 1, weekday: :friday }, floor.all_rooms),
    second,
  ]
  scenario = Scenario(days, Policy { wait: 15 })
  searches = list_searches(Building { rooms: floor.all_rooms, days, series: [weekly] })
  expect searches.map(failed => (failed.date.week, scenario.room_for(failed)))
    == [(1, none), (1, floor.cabin), (1, none), (2, floor.cabin)]
}
