// How each repeating series has treated its room, and what that cost other members.
import ../rules/building { Building }
import ../rules/rooms { Room }
import ../rules/series { Meeting, Series, is_abandoned }
import ./filter { Filter }
import ./ledger { Ledger }
import ./slices { TimeSlice }
import ./tally { Tally }

// What no filter changes about a series, so it's worked out only once.
pub data History { series: Series, meetings: List<Meeting>, rooms: Set<Room> }

// Without a chosen room, any room will do.
fn History.meets_in(self, chosen: Room?) -> Bool {
  room = chosen else return true
  @rooms.has(room)
}

pub fn list_histories(building: Building) -> List<History> {
  claim result.size == building.series.size
  claim every i, history in result {
    history.series == building.series[i]
      and history.meetings == building.days.flat_map(day => history.series.meetings_on(day))
  }

  claim every history in result {
    every room: Room {
      history.rooms.has(room) == history.series.meets_in(room, building.days)
    }
  }

  building.series.map(series => History {
    series,
    meetings: series.meetings(building.days),
    rooms: series.rooms(building.days),
  })
}

// The meetings are the series' whole history. The two figures are for the ledger that was given.
pub data Standing {
  series: Series,
  meetings: List<Meeting>,
  is_abandoned: Bool,
  empty_minutes: Int,
  turned_away: Int,
}

pub spec fn empty_minutes_of(series: Series, slice: TimeSlice) -> Int {
  if slice.series == series.id and slice.class is :no_show | :left_early {
    slice.span.length()
  } else {
    0
  }
}

// The series that hold time in the ledger, and those that meet in the filter's room and turned away
// one of its searches. A search can start before the series does, or be for another size, so
// neither implies the other.
pub fn list_standings(histories: [History], ledger: Ledger, filter: Filter) -> List<Standing> {
  // Each row has its own series' figures.
  claim every row in result {
    histories.any(history => history.series == row.series and history.meetings == row.meetings)
      and row.is_abandoned == is_abandoned(row.meetings)
  }

  claim every row in result {
    row.turned_away == ledger.searches.count(failed => failed.turned_away_by.has(row.series.id))
  }

  claim every row in result {
    row.empty_minutes == ledger.slices.sum(slice => empty_minutes_of(row.series, slice))
  }

  // Every series that meets in the chosen room is listed if it turned one of the searches away.
  claim every history in histories {
    if (if filter.room is some(room) { history.rooms.has(room) })
        and ledger.searches.any(failed => failed.turned_away_by.has(history.series.id)) {
      result.any(row => row.series == history.series)
    }
  }

  // A file can have thousands of series, so each one looks only at what may be its own.
  by_series = ledger.slices.group_by(slice => slice.series)
  blamed = ledger.searches.filter(failed => not failed.turned_away_by.is_empty())
  histories.filter_map(history => {
    (series, meetings) = (history.series, history.meetings)
    own = by_series.get(series.id) else []
    prove own == ledger.slices.filter(slice => slice.series == series.id)
    tally = Tally.of(own)
    turned_away = blamed.count(failed => failed.turned_away_by.has(series.id))
    is_to_blame = turned_away > 0 and history.meets_in(filter.room)
    if tally.total() == 0 and not is_to_blame { return none }
    Standing {
      series,
      meetings,
      is_abandoned: is_abandoned(meetings),
      empty_minutes: tally.booked_but_empty(),
      turned_away,
    }
  })
}

// A search that several of these series turned away is counted once.
pub fn count_turned_away(standings: [Standing], ledger: Ledger) -> Int {
  claim result == ledger.searches.count(failed => {
    any id in failed.turned_away_by {
      any row in standings { row.series.id == id }
    }
  })

  ledger.searches.count(failed => {
    failed.turned_away_by.any(id => standings.any(standing => standing.series.id == id))
  })
}
