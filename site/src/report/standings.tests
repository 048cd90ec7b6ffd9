import ../rules/helpers { busy_day, diary_of, span, sync, wanted }
import ../sample/floor
import ./brush { Brush }

// A series has the Loft from 10:00 and doesn't come. A group asks for a room from 9:45.
fn figures_within(filter: Filter, people: Int = 10) -> List<(Int, Int)> {
  series = Series { ..sync(0), people: 8, span: span(1000, 1130) }
  day = busy_day(
    [(floor.loft, diary_of([series.booking()], []))],
    [wanted(945, 1015, people: people)],
    are_used: false,
  )
  building = Building { rooms: floor.all_rooms, days: [day], series: [series] }
  standings = list_standings(list_histories(building), Ledger(building).within(filter), filter)
  standings.map(standing => (standing.empty_minutes, standing.turned_away))
}

test "a series is listed for the hours that it holds, and for the hour of a search it turned away" {
  expect figures_within(Filter {}) == [(90, 1)]
  expect figures_within(Filter { brush: Brush.all_week(8) }) == []
  expect figures_within(Filter { brush: Brush.all_week(9) }) == [(0, 1)]
  expect figures_within(Filter { brush: Brush.all_week(11) }) == [(30, 0)]
}

test "a series in another room, or with nothing of the chosen size, isn't listed" {
  expect figures_within(Filter { room: floor.loft, size: :large }) == [(90, 1)]
  expect figures_within(Filter { room: floor.studio }) == []
  expect figures_within(Filter { size: :pair }) == []
}

test "a series' empty time goes by its own size, and a search that it turned away by the search's" {
  expect figures_within(Filter { size: :large }, people: 2) == [(90, 0)]
  expect figures_within(Filter { size: :pair }, people: 2) == [(0, 1)]
}
