import ../sample/floor
import ./calendar { Date }
import ./diary { Diary }
import ./helpers { booked, diary_of, monday, seen, span, wanted }

fn series(id: SeriesId) -> Series {
  Series {
    id,
    title: "Sync",
    host: "Ada",
    people: 2,
    room: floor.loft,
    weekday: :monday,
    span: span(900, 1000),
  }
}

// The four smaller rooms are booked all day.
fn blamed(studio: Diary, loft: Diary, search: Search) -> List<SeriesId> {
  var day = Day {
    date: monday(1),
    rooms: floor.all_rooms,
    diaries: Map.of(floor.all_rooms, room => (room.id, diary_of([booked(800, 1800)], []))),
    searches: [search],
  }

  day.diary(floor.studio) = studio
  day.diary(floor.loft) = loft
  blame(day, [series(1), series(2)])[0]
}

fn missed(id: SeriesId) -> Diary { diary_of([booked(900, 1000, series: id)], []) }

test "two series share the blame, unless one's room is too small or its group came" {
  expect blamed(missed(1), missed(2), wanted(930, 1030)) == [1, 2]
  expect blamed(missed(1), missed(2), wanted(930, 1030, people: 9)) == [2]
  came_briefly = diary_of([booked(900, 1000, series: 2)], [seen(900, 901)])
  expect blamed(missed(1), came_briefly, wanted(930, 1030)) == [1]
}

test "nobody is blamed if a room was vacant, or if it would take two cancellations" {
  expect blamed(missed(1), Diary(), wanted(930, 1030)) == []
  expect blamed(missed(1), missed(2), wanted(1000, 1030)) == []
  both = diary_of([booked(900, 1000, series: 1), booked(1000, 1100, series: 2)], [])
  expect blamed(both, both, wanted(930, 1030)) == []
}

test "a meeting that was moved to another weekday is blamed all the same" {
  var day = Day(Date { week: 1, weekday: :friday }, floor.all_rooms)
  day.diary(floor.loft) = missed(1)
  day.searches = [wanted(900, 1000, people: 9)]
  expect blame(day, [series(1)]) == [[1]]
}
