// Every failed search in one list, with the series that stood in its way.
import ../rules/building { Building }
import ../rules/calendar { Date }
import ../rules/day { Search }
import ../rules/diary { SeriesId }
import ../rules/release { Policy }
import ../rules/rescue { replay }

// `id` is the search's position in the list. It was turned away by a series if canceling that
// series, and changing nothing else, would have rescued it.
pub data FailedSearch { key id: Int, date: Date, search: Search, turned_away_by: List<SeriesId> }

pub fn list_searches(building: Building) -> List<FailedSearch> {
  var listed = List<FailedSearch>()
  for day in building.days {
    meeting = building.series.filter(series => series.weekday == day.date.weekday)
    replays = meeting.map(series => (series.id, replay(day, Policy { canceled: [series.id] })))
    for i, search in day.searches {
      turned_away_by = replays.filter_map(((id, rooms)) => rooms[i].map(_ => id))
      listed.push(FailedSearch { id: listed.size, date: day.date, search, turned_away_by })
    }
  }

  listed
}
