import ../rules/helpers { at, booked, diary_of, monday, seen, wanted }
import ../sample/floor

test "each room gives its own reason" {
  var day = Day(monday(1), floor.all_rooms)
  day.diary(floor.cabin) = diary_of([booked(900, 1100)], [])
  day.diary(floor.snug) = diary_of([booked(900, 1100)], [seen(900, 905)])
  day.diary(floor.library) = diary_of([booked(900, 945)], [seen(900, 905), seen(950, 955)])
  day.diary(floor.studio) = diary_of([booked(900, 1100)], [])
  day.diary(floor.loft) = diary_of([booked(900, 1100)], [])
  day.searches = [wanted(915, 945, people: 3), wanted(930, 1000, people: 3)]
  policy = Policy { wait: 10 }
  given = replay(day, policy)
  expect floor.all_rooms.map(room => judge(day, given, 1, room, policy)) == [
    :too_small, :taken("Bo"), :held(at(930), booked(900, 1100)), :in_use(at(950)), :given, :spare,
  ]
}

test "a room that stood vacant says so, even if an earlier search was given some of it" {
  var day = Day(monday(1), floor.all_rooms)
  day.diary(floor.loft) = diary_of([booked(900, 1000)], [])
  day.searches = [wanted(930, 1030, people: 9), wanted(1000, 1030, people: 9)]
  policy = Policy { wait: 10 }
  expect judge(day, replay(day, policy), 1, floor.loft, policy) == :vacant
}

test "the member who asked first is one who has the room at the same time" {
  var day = Day(monday(1), floor.all_rooms)
  day.diary(floor.loft) = diary_of([booked(900, 1200)], [])
  day.searches = [
    Search { ..wanted(910, 940, people: 9), member: "Cy" },
    Search { ..wanted(940, 1010, people: 9), member: "Di" },
    wanted(1000, 1030, people: 9),
  ]

  policy = Policy { wait: 10 }
  expect judge(day, replay(day, policy), 2, floor.loft, policy) == :taken("Di")
}

test "a room that an earlier search has finished with is spare" {
  var day = Day(monday(1), floor.all_rooms)
  day.diary(floor.studio) = diary_of([booked(900, 1200)], [])
  day.diary(floor.loft) = diary_of([booked(900, 1200)], [])
  day.searches = [wanted(910, 940, people: 9), wanted(940, 1010, people: 8)]
  policy = Policy { wait: 10 }
  expect judge(day, replay(day, policy), 1, floor.loft, policy) == :spare
}
