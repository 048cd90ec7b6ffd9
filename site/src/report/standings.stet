// How each repeating series has treated its room, and what that cost other members.
import ../rules/building { Building }
import ../rules/series { Meeting, Series, is_abandoned }
import ./filter { Filter }
import ./ledger { Ledger }
import ./tally { Tally }

// The meetings are the series' whole history. The two figures are for the ledger that was given.
pub data Standing {
  series: Series,
  meetings: List<Meeting>,
  is_abandoned: Bool,
  empty_minutes: Int,
  turned_away: Int,
}

// The series in the filter's room and of its size, which hold time in the ledger or turned away one
// of its searches. A search can start before the series does, so neither implies the other.
pub fn list_standings(building: Building, ledger: Ledger, filter: Filter) -> List<Standing> {
  repeating = ledger.slices.filter(slice => slice.series is not none)
  building.series.filter_map(series => {
    if not filter.has_room(series.room) or not filter.has_group(series.people) { return none }
    tally = Tally.of(repeating.filter(slice => slice.series == series.id))
    turned_away = ledger.searches.count(failed => failed.turned_away_by.has(series.id))
    if tally.total() == 0 and turned_away == 0 { return none }
    meetings = series.meetings(building.days)
    Standing {
      series,
      meetings,
      is_abandoned: is_abandoned(meetings),
      empty_minutes: tally.booked_but_empty(),
      turned_away,
    }
  })
}

// A search that several of these series turned away is counted once.
pub fn count_turned_away(standings: [Standing], ledger: Ledger) -> Int {
  ledger.searches.count(failed => {
    standings.any(standing => failed.turned_away_by.has(standing.series.id))
  })
}
