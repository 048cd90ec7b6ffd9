// The figures that follow from the records and the person's choices.
import ./report/slices { slice_days }
import ./report/tally { Tally }
import ./state

live slices = slice_days(state.building.days)

pub live tally = Tally.of(@slices)
