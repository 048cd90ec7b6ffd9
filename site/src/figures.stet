// The figures that follow from the records and the person's choices.
import ./report/scenario { Scenario }
import ./report/searches { list_searches }
import ./report/slices { slice_days }
import ./report/tally { Tally }
import ./rules/release { Policy }
import ./state

live slices = slice_days(state.building.days)
pub live searches = list_searches(state.building)

// There's one for each notch of the slider, so moving it replays nothing.
pub live scenarios = state.graces.map(grace => Scenario(state.building.days, Policy { grace }))
pub live scenario = @scenarios[state.notch]

pub live tally = Tally.of(@slices)
