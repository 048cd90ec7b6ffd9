// Every failed search in one list, with the series that stood in its way.
import ../rules/building { Building }
import ../rules/calendar { Date }
import ../rules/day { Day, Search }
import ../rules/diary { SeriesId }
import ../rules/release { Policy }
import ../rules/rescue { replay }

// The positions of a day in the records, and of a search in that day.
pub data SearchId { day: Int, position: Int }

// A search was turned away by a series if canceling that series, and changing nothing else, would
// have rescued it.
pub data FailedSearch {
  key id: SearchId,
  date: Date,
  search: Search,
  turned_away_by: List<SeriesId>,
}

// The id leads to this very search, on its own date.
pub spec fn FailedSearch.is_from(self, days: [Day]) -> Bool {
  0 <= @id.day < days.size
    and days[@id.day].date == @date
    and days[@id.day].searches.get(@id.position) == @search
}

pub fn list_searches(building: Building) -> List<FailedSearch> {
  // Each search on record is listed, and just once.
  claim result.size == building.days.sum(day => day.searches.size)
  claim every failed in result { failed.is_from(building.days) }
  claim every later in 0..result.size {
    every earlier in 0..later { result[earlier].id != result[later].id }
  }

  var listed = List<FailedSearch>()
  for index, day in building.days {
    invariant every failed in listed { failed.id.day < index }

    meeting = building.series.filter(series => series.weekday == day.date.weekday)
    replays = meeting.map(series => (series.id, replay(day, Policy { canceled: [series.id] })))
    for position, search in day.searches {
      invariant every failed in listed {
        failed.id.day < index or (failed.id.day == index and failed.id.position < position)
      }

      turned_away_by = replays.filter_map(((id, rooms)) => rooms[position].map(_ => id))
      id = SearchId { day: index, position }
      listed.push(FailedSearch { id, date: day.date, search, turned_away_by })
    }
  }

  listed
}
