import ../rules/helpers { booked, monday, wanted }
import ../sample/floor
import ./searches { SearchId }

fn hours_with(has: fn(Filter) -> Bool) -> List<Int> {
  [8, 9, 10, 11, 12].filter(hour => has(Filter { brush: Brush.all_week(hour) }))
}

test "a late group and a search belong to the hour that they start in, and no other" {
  late = LateGroup { date: monday(1), room: floor.cabin, booking: booked(959, 1130) }
  expect hours_with(filter => filter.has_late_group(late)) == [9]

  failed = FailedSearch {
    id: SearchId { day: 0, position: 0 },
    date: monday(1),
    search: wanted(959, 1130),
    turned_away_by: [],
  }

  expect hours_with(filter => filter.has_search(failed)) == [9]
}

expect [1, 2, 3, 4, 5, 6, 7, 500].map(people => size_of(people))
  == [:pair, :pair, :small, :small, :medium, :medium, :large, :large]
