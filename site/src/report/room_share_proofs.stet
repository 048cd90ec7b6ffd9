// The proof that the rooms share out the rescues, so that none is credited with another's.
import ../rules/building { Building }
import ../rules/release { Policy }
import ../rules/rooms { Rooms }
import ./filter { Filter }
import ./ledger { Ledger }
import ./scenario { Scenario, rescues_keep_the_rule, was_given }
import ./searches { FailedSearch }

// What `Scenario.count_rescued` gives under this filter.
spec fn count_rescues(ledger: Ledger, scenario: Scenario, filter: Filter) -> Int {
  ledger.within(filter).searches.count(failed => was_given(scenario, failed, filter.room))
}

pub proof fn rooms_share_the_rescues(building: Building, policy: Policy, filter: Filter) {
  spec ledger = Ledger(building)
  spec scenario = Scenario(building.days, policy)
  claim building.rooms.sum(room => count_rescues(ledger, scenario, Filter { ..filter, room }))
    == count_rescues(ledger, scenario, Filter { ..filter, room: none })

  rescues_keep_the_rule(building, policy)
  rooms_add_up(building.rooms, ledger.searches, scenario, filter)
  prove every room in building.rooms {
    count_rescues(ledger, scenario, Filter { ..filter, room })
      == count_given(ledger.searches, scenario, Filter { ..filter, room })
  } by {
    count_in_one_pass(ledger.searches, scenario, Filter { ..filter, room })
  }

  prove building.rooms.sum(room => count_rescues(ledger, scenario, Filter { ..filter, room }))
    == count_given(ledger.searches, scenario, Filter { ..filter, room: none })
}

spec fn count_given(searches: [FailedSearch], scenario: Scenario, filter: Filter) -> Int {
  searches.count(failed => filter.has_search(failed) and was_given(scenario, failed, filter.room))
}

proof fn count_in_one_pass(searches: [FailedSearch], scenario: Scenario, filter: Filter) {
  require every failed in searches { scenario.room_for(failed) returns _ }
  claim searches
      .filter(failed => filter.has_search(failed))
      .count(failed => was_given(scenario, failed, filter.room))
    == count_given(searches, scenario, filter)

  if not searches.is_empty() {
    count_in_one_pass(searches[..searches.size - 1], scenario, filter)
  }
}

// A room's filter picks every search that was given the room, since it has seats enough for them.
proof fn rooms_add_up(rooms: Rooms, searches: [FailedSearch], scenario: Scenario, filter: Filter) {
  require every failed in searches {
    scenario.room_for(failed) returns _
      and if scenario.room_for(failed) is some(room) {
        rooms.has(room) and room.seats >= failed.search.people
      }
  }

  claim rooms.sum(room => count_given(searches, scenario, Filter { ..filter, room }))
    == count_given(searches, scenario, Filter { ..filter, room: none })

  if not searches.is_empty() {
    rooms_add_up(rooms, searches[..searches.size - 1], scenario, filter)
  }
}
