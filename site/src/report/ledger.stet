// The records in the form that the charts need, which is lists that can be filtered and added up.
import ../rules/building { Building }
import ./filter { Filter }
import ./searches { FailedSearch, list_searches }
import ./slices { TimeSlice, slice_days }
import ./tally { Tally }

pub data Ledger { slices: List<TimeSlice>, searches: List<FailedSearch> }

pub fn Ledger.new(building: Building) -> Ledger {
  Ledger { slices: slice_days(building.days), searches: list_searches(building) }
}

pub fn Ledger.within(self, filter: Filter) -> Ledger {
  Ledger {
    slices: @slices.filter(slice => filter.has_slice(slice)),
    searches: @searches.filter(failed => filter.has_search(failed)),
  }
}

pub fn Ledger.tally(self) -> Tally { Tally.of(@slices) }
