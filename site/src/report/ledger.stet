// The records in the form that the charts need, which is lists that can be filtered and added up.
import ../rules/building { Building }
import ../rules/calendar { Date }
import ../rules/hours { Minute }
import ./filter { Filter }
import ./searches { FailedSearch, list_searches }
import ./slices { TimeSlice, slice_days }
import ./tally { Tally }

pub data Ledger { slices: List<TimeSlice>, searches: List<FailedSearch> }

pub fn Ledger.new(building: Building) -> Ledger {
  Ledger { slices: slice_days(building.days), searches: list_searches(building) }
}

pub fn Ledger.within(self, filter: Filter) -> Ledger {
  Ledger {
    slices: @slices.filter(slice => filter.has_slice(slice)),
    searches: @searches.filter(failed => filter.has_search(failed)),
  }
}

pub fn Ledger.tally(self) -> Tally { Tally.of(@slices) }

// The day on which the most searches failed. Without any, it's the day of the first booking that
// stood empty, or else the first day.
pub fn Ledger.worst_date(self) -> Date? {
  // There's a day to show unless the ledger is empty, and it's one that the ledger has.
  claim (result is none) == (@slices.is_empty() and @searches.is_empty())
  claim if result is some(date) {
    @slices.any(slice => slice.date == date) or @searches.any(failed => failed.date == date)
  }

  by_day = @searches.chunks_by(failed => failed.date)
  if by_day.max_by(searches => searches.size) is some(worst) { return worst[0].date }
  @slices.first_where(slice => slice.class.is_booked_but_empty())?.date else @slices.first()?.date
}

// When that day's earliest search starts. Without any, it's when that day's earliest time starts.
pub fn Ledger.first_minute_on(self, date: Date) -> Minute? {
  spec has_search = @searches.any(failed => failed.date == date)
  claim (result is none) == (not has_search and not @slices.any(slice => slice.date == date))
  claim if result is some(minute) and has_search {
    @searches.any(failed => failed.date == date and failed.search.span.from == minute)
      and @searches.all(failed => failed.date != date or failed.search.span.from >= minute)
  }

  claim if result is some(minute) and not has_search {
    @slices.any(slice => slice.date == date and slice.span.from == minute)
      and @slices.all(slice => slice.date != date or slice.span.from >= minute)
  }

  @searches.filter(failed => failed.date == date).map(failed => failed.search.span.from).min()
    else @slices.filter(slice => slice.date == date).map(slice => slice.span.from).min()
}
