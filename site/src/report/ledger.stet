// The records in the form that the charts need, which is lists that can be filtered and added up.
import ../rules/building { Building }
import ../rules/calendar { Date }
import ./filter { Filter }
import ./searches { FailedSearch, list_searches }
import ./slices { TimeSlice, slice_days }
import ./tally { Tally }

pub data Ledger { slices: List<TimeSlice>, searches: List<FailedSearch> }

pub fn Ledger.new(building: Building) -> Ledger {
  Ledger { slices: slice_days(building.days), searches: list_searches(building) }
}

pub fn Ledger.within(self, filter: Filter) -> Ledger {
  Ledger {
    slices: @slices.filter(slice => filter.has_slice(slice)),
    searches: @searches.filter(failed => filter.has_search(failed)),
  }
}

pub fn Ledger.tally(self) -> Tally { Tally.of(@slices) }

// The day on which the most searches failed. Without any, it's the day of the first booking that
// stood empty, or else the first day.
pub fn Ledger.worst_date(self) -> Date? {
  // There's a day to show unless the ledger is empty, and it's one that the ledger has.
  claim (result is none) == (@slices.is_empty() and @searches.is_empty())
  claim if result is some(date) {
    @slices.any(slice => slice.date == date) or @searches.any(failed => failed.date == date)
  }

  by_day = @searches.chunks_by(failed => failed.date)
  if by_day.max_by(searches => searches.size) is some(worst) { return worst[0].date }
  @slices.first_where(slice => slice.class.is_booked_but_empty())?.date else @slices.first()?.date
}
