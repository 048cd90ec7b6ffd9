// How each repeating series has treated its room, and what that cost other members.
import ../rules/building { Building }
import ../rules/series { Meeting, Series, is_abandoned }
import ./ledger { Ledger }
import ./tally { Tally }

// The meetings are the series' whole history. The two figures are for the ledger that was given.
pub data Standing {
  series: Series,
  meetings: List<Meeting>,
  is_abandoned: Bool,
  empty_minutes: Int,
  turned_away: Int,
}

// A series with no time in the ledger is left out.
pub fn list_standings(building: Building, ledger: Ledger) -> List<Standing> {
  repeating = ledger.slices.filter(slice => slice.series is not none)
  building.series.filter_map(series => {
    tally = Tally.of(repeating.filter(slice => slice.series == series.id))
    if tally.total() == 0 { return none }
    meetings = series.meetings(building.days)
    Standing {
      series,
      meetings,
      is_abandoned: is_abandoned(meetings),
      empty_minutes: tally.booked_but_empty(),
      turned_away: ledger.searches.count(failed => failed.turned_away_by.has(series.id)),
    }
  })
}

// A search that several of these series turned away is counted once.
pub fn count_turned_away(standings: [Standing], ledger: Ledger) -> Int {
  ledger.searches.count(failed => {
    standings.any(standing => failed.turned_away_by.has(standing.series.id))
  })
}
