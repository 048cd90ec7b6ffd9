// The figures that follow from the records and the person's choices.
import ./report/filter { Filter, GroupSize }
import ./report/heat { heat_map }
import ./report/ledger { Ledger }
import ./report/scenario { Scenario }
import ./report/searches { FailedSearch }
import ./report/standings { list_histories, list_standings }
import ./rules/release { Policy }
import ./state

live everything = Ledger(state.building)
live histories = list_histories(state.building)
pub live selected = @everything.within(state.filter)

// There's one for each notch of the slider, so moving it replays nothing. A replay always has all
// the searches competing for all the rooms, and a filter only picks which results are counted.
pub live scenarios =
  state.waits.map(wait => Scenario(state.building.days, Policy { wait, canceled: state.canceled }))

pub live scenario = @scenarios[state.notch]

pub fn count_rescued(outcome: Scenario, searches: [FailedSearch]) -> Int {
  outcome.count_rescued(searches, state.filter.room)
}

pub fn count_late(outcome: Scenario) -> Int {
  outcome.late_groups.count(late => state.filter.has_late_group(late))
}

// Each chart leaves out its own part of the filter, so that the other choices stay in sight.
live unbrushed = Filter { ..state.filter, brush: none }
pub live heat = heat_map(@everything.within(@unbrushed))

pub live by_room =
  state.building.rooms.map(room => @everything.within(Filter { ..state.filter, room }))

pub live by_size = GroupSize.all.map(size => @everything.within(Filter { ..state.filter, size }))
pub live across_series = @everything.within(Filter { ..state.filter, series: none })
pub live standings = list_standings(@histories, @across_series, state.filter)
pub live abandoned = @standings.filter(standing => standing.is_abandoned)

// Until a day is chosen, the timeline follows the filter to its worst day. If nothing matches, it
// still keeps to the brush.
live first_brushed =
  state.building.days.first_where(day => state.filter.has_weekday(day.date.weekday))?.date

live date = state.chosen_date else @selected.worst_date() else @first_brushed
pub live day = state.building.days.first_where(day => @date == day.date) else state.building.days[0]
pub live day_searches = @everything.searches.filter(failed => failed.date == @day.date)
pub live chosen_search = @day_searches.first_where(failed => state.chosen_search_id == failed.id)
