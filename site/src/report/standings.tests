import ../rules/day { Day }
import ../rules/helpers { diary_of, monday, span, wanted }
import ./brush { Brush }

// A series has the Loft from 10:00 and doesn't come. Ten people ask for a room from 9:45.
fn figures_within(filter: Filter) -> List<(Int, Int)> {
  series = Series {
    id: 0,
    title: "Sync",
    host: "Ada",
    people: 8,
    room: :loft,
    weekday: :monday,
    span: span(1000, 1130),
  }

  var day = Day(monday(1))
  day.diary(:loft) = diary_of([series.booking()], [])
  day.searches = [wanted(945, 1015, people: 10)]
  building = Building { days: [day], series: [series] }
  standings = list_standings(building, Ledger(building).within(filter), filter)
  standings.map(standing => (standing.empty_minutes, standing.turned_away))
}

test "a series is listed for the hours that it holds, and for the hour of a search it turned away" {
  expect figures_within(Filter {}) == [(90, 1)]
  expect figures_within(Filter { brush: Brush.all_week(8) }) == []
  expect figures_within(Filter { brush: Brush.all_week(9) }) == [(0, 1)]
  expect figures_within(Filter { brush: Brush.all_week(11) }) == [(30, 0)]
}

test "a series in another room, or of another size, isn't listed" {
  expect figures_within(Filter { room: :loft, size: :large }) == [(90, 1)]
  expect figures_within(Filter { room: :studio }) == []
  expect figures_within(Filter { size: :pair }) == []
}
