// Folds the weeks into one, an hour at a time.
import ../rules/calendar { Weekday }
import ../rules/hours { opening_hour }
import ./brush { Cell, hour_count }
import ./ledger { Ledger }
import ./searches { FailedSearch }

// A search is counted in the hour that it wanted to start in.
pub data Heat { key cell: Cell, empty_minutes: Int = 0, searches: List<FailedSearch> = [] }

// The cells are listed row by row, from Monday morning.
pub fn heat_map(ledger: Ledger) -> List<Heat> {
  var cells = List.filled_by(Weekday.all.size * hour_count, i => {
    Heat { cell: Cell.nearest(i / hour_count, i % hour_count) }
  })

  for slice in ledger.slices {
    if not slice.class.is_booked_but_empty() { continue }
    cells[position(slice.date.weekday, slice.span.from)].empty_minutes += slice.span.length()
  }

  for failed in ledger.searches {
    cells[position(failed.date.weekday, failed.search.span.from)].searches.push(failed)
  }

  cells
}

fn position(weekday: Weekday, minute: Int) -> Int {
  Int(weekday) * hour_count + minute / 60 - opening_hour
}
