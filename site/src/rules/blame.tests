import ../sample/floor
import ./calendar { Date }
import ./diary { Diary }
import ./helpers { booked, busy_day, diary_of, seen, sync, wanted }

// Any wait would free the four smaller rooms, and blame has to take no notice of that.
fn blamed(studio: Diary, loft: Diary, search: Search) -> List<SeriesId> {
  day = busy_day([(floor.studio, studio), (floor.loft, loft)], [search], are_used: false)
  blame(day, [sync(1), sync(2)])[0]
}

fn missed(id: SeriesId) -> Diary { diary_of([booked(900, 1000, series: id)], []) }

test "two series share the blame, unless one's room is too small or its group came" {
  expect blamed(missed(1), missed(2), wanted(930, 1030)) == [1, 2]
  expect blamed(missed(1), missed(2), wanted(930, 1030, people: 9)) == [2]
  came_briefly = diary_of([booked(900, 1000, series: 2)], [seen(900, 901)])
  expect blamed(missed(1), came_briefly, wanted(930, 1030)) == [1]
}

test "nobody is blamed if a room was vacant, or if it would take two cancellations" {
  expect blamed(missed(1), Diary(), wanted(930, 1030)) == []
  expect blamed(missed(1), missed(2), wanted(1000, 1030)) == []
  both = diary_of([booked(900, 1000, series: 1), booked(1000, 1100, series: 2)], [])
  expect blamed(both, both, wanted(930, 1030)) == []
}

test "a meeting that was moved to another weekday is blamed all the same" {
  var day = Day(Date { week: 1, weekday: :friday }, floor.all_rooms)
  day.diary(floor.loft) = missed(1)
  day.searches = [wanted(900, 1000, people: 9)]
  expect blame(day, [sync(1)]) == [[1]]
}
