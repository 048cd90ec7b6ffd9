// Folds the weeks into one, an hour at a time.
import ../rules/calendar { Weekday }
import ../rules/hours { opening_hour }
import ./brush { Brush, Cell, hour_count }
import ./filter { Filter }
import ./ledger { Ledger }
import ./searches { FailedSearch }
import ./slices { TimeSlice }

// A search is counted in the hour that it wanted to start in.
pub data Heat { key cell: Cell, empty_minutes: Int = 0, searches: List<FailedSearch> = [] }

spec fn brushing(cell: Cell) -> Filter { Filter { brush: Brush.on(cell) } }

spec fn empty_minutes_in(cell: Cell, slice: TimeSlice) -> Int {
  if brushing(cell).has_slice(slice) and slice.class is :no_show | :left_early {
    slice.span.length()
  } else {
    0
  }
}

// The cells are listed row by row, from Monday morning.
pub fn heat_map(ledger: Ledger) -> List<Heat> {
  // Every hour of the week has one cell, which shows just what brushing that cell would select.
  claim result.size == Weekday.all.size * hour_count
  claim every i, heat in result { heat.cell.row() * hour_count + heat.cell.column() == i }
  claim every heat in result {
    heat.empty_minutes == ledger.slices.sum(slice => empty_minutes_in(heat.cell, slice))
  }

  claim every heat in result {
    heat.searches == ledger.searches.filter(failed => brushing(heat.cell).has_search(failed))
  }

  var cells = List.filled_by(Weekday.all.size * hour_count, i => {
    Heat { cell: Cell.nearest(i / hour_count, i % hour_count) }
  })

  for slice in ledger.slices {
    if not slice.class.is_booked_but_empty() { continue }
    cells[position(slice.date.weekday, slice.span.from)].empty_minutes += slice.span.length()
  }

  for failed in ledger.searches {
    cells[position(failed.date.weekday, failed.search.span.from)].searches.push(failed)
  }

  cells
}

fn position(weekday: Weekday, minute: Int) -> Int {
  Int(weekday) * hour_count + minute / 60 - opening_hour
}
