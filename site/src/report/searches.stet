// Every failed search in one list, with the series that stood in its way.
import ../rules/blame { blame, stood_in_the_way, turned_away }
import ../rules/building { Building }
import ../rules/calendar { Date }
import ../rules/day { Day, Search }
import ../rules/diary { SeriesId }

// The positions of a day in the records, and of a search in that day.
pub data SearchId { day: Int, position: Int }

pub data FailedSearch {
  key id: SearchId,
  date: Date,
  search: Search,
  turned_away_by: List<SeriesId>,
}

// The id leads to this very search, on its own date.
pub spec fn FailedSearch.is_from(self, days: [Day]) -> Bool {
  0 <= @id.day < days.size
    and days[@id.day].date == @date
    and days[@id.day].searches.get(@id.position) == @search
}

pub fn list_searches(building: Building) -> List<FailedSearch> {
  // Each search on record is listed, and just once.
  claim result.size == building.days.sum(day => day.searches.size)
  claim every failed in result { failed.is_from(building.days) }
  claim every later in 0..result.size {
    every earlier in 0..later { result[earlier].id != result[later].id }
  }

  // Each one has its own blame, and no series is blamed that wasn't in its way.
  claim every failed in result {
    every series in building.series {
      failed.turned_away_by.has(series.id)
        == turned_away(building.days[failed.id.day], series.id, failed.id.position)
    }
  }

  claim every failed in result {
    every id in failed.turned_away_by {
      stood_in_the_way(building.days[failed.id.day], id, failed.search)
    }
  }

  var listed = List<FailedSearch>()
  for index, day in building.days {
    blamed = blame(day, building.series)
    for position, search in day.searches {
      invariant every failed in listed {
        failed.id.day < index or (failed.id.day == index and failed.id.position < position)
      }

      id = SearchId { day: index, position }
      listed.push(FailedSearch { id, date: day.date, search, turned_away_by: blamed[position] })
    }
  }

  listed
}
