// What would have happened over all the weeks under one policy.
import ../rules/building { Building }
import ../rules/calendar { Date }
import ../rules/day { Day }
import ../rules/diary { Booking }
import ../rules/release { Policy, came_too_late, is_late }
import ../rules/rescue { replay, suits }
import ../rules/rooms { Room }
import ./searches { FailedSearch, list_searches }

pub data LateGroup { date: Date, room: Room, booking: Booking }

// `replays` has an item for each day.
pub type Scenario {
  pub readonly policy: Policy,
  replays: List<List<Room?>>,
  pub readonly late_groups: List<LateGroup>,
}

pub fn Scenario.new(days: [Day], policy: Policy) -> Scenario {
  claim result.policy == policy

  // Every booking whose group was late is listed once, with its own date and room, and no other is.
  claim result.late_groups.size == days.sum(day => count_late_on(day, policy))
  claim every late: LateGroup {
    result.late_groups.has(late) == any day in days { was_late_on(day, late, policy) }
  }

  Scenario {
    policy,
    replays: days.map(day => replay(day, policy)),
    late_groups: days.flat_map(day => find_late_groups(day, policy)),
  }
}

// What each search of this search's day was given.
pub fn Scenario.replay_with(self, failed: FailedSearch) -> [Room?] { @replays[failed.id.day] }

pub fn Scenario.room_for(self, failed: FailedSearch) -> Room? {
  @replay_with(failed)[failed.id.position]
}

pub fn Scenario.rescues(self, failed: FailedSearch) -> Bool { @room_for(failed) is not none }

pub spec fn was_given(scenario: Scenario, failed: FailedSearch, room: Room?) -> Bool {
  if room is none {
    scenario.room_for(failed) is not none
  } else {
    scenario.room_for(failed) == room
  }
}

// How many of the searches were given this room, or any room if it's none.
pub fn Scenario.count_rescued(self, searches: [FailedSearch], room: Room?) -> Int {
  claim result == searches.count(failed => was_given(self, failed, room))

  searches.count(failed => @rescues(failed) and (room is none or @room_for(failed) == room))
}

pub spec fn was_late_on(day: Day, late: LateGroup, policy: Policy) -> Bool {
  late.date == day.date
    and day.rooms.has(late.room)
    and day.diary(late.room).bookings.has(late.booking)
    and is_late(day.diary(late.room), late.booking, policy.wait)
}

pub spec fn count_late_on(day: Day, policy: Policy) -> Int {
  day.rooms.sum(
    room => day.diary(room).bookings
      .count(booking => is_late(day.diary(room), booking, policy.wait))
  )
}

fn find_late_groups(day: Day, policy: Policy) -> List<LateGroup> {
  claim result.size == count_late_on(day, policy)
  claim every late: LateGroup { result.has(late) == was_late_on(day, late, policy) }

  day.rooms.flat_map(room => find_late_in_room(day, room, policy))
}

fn find_late_in_room(day: Day, room: Room, policy: Policy) -> List<LateGroup> {
  proved require day.rooms.has(room)
  claim result.size
    == day.diary(room).bookings.count(booking => is_late(day.diary(room), booking, policy.wait))
  claim every late: LateGroup {
    result.has(late) == (late.room == room and was_late_on(day, late, policy))
  }

  diary = day.diary(room)
  bookings = diary.bookings.filter(booking => came_too_late(diary, booking, policy))
  bookings.map(booking => LateGroup { date: day.date, room, booking })
}

// The rule for rescues, as it holds of the list and the scenario that the page counts from.
pub proof fn rescues_keep_the_rule(building: Building, policy: Policy) {
  spec searches = list_searches(building)
  spec scenario = Scenario(building.days, policy)

  // A search gets just what its own day's replay gave it.
  claim every failed in searches {
    scenario.room_for(failed) == replay(building.days[failed.id.day], policy)[failed.id.position]
  }

  // Its room is large enough, and free for its whole length on its date.
  claim every failed in searches {
    every day in building.days {
      if day.date == failed.date and scenario.room_for(failed) is some(room) {
        suits(day, room, failed.search, policy)
      }
    }
  }

  // No minute of any room, on any date, is given out twice.
  claim every later in 0..searches.size {
    every earlier in 0..later {
      (a, b) = (searches[earlier], searches[later])
      if a.date == b.date and scenario.rescues(a) and scenario.room_for(a) == scenario.room_for(b) {
        every minute: Int {
          not (a.search.span.has(minute) and b.search.span.has(minute))
        }
      }
    }
  }
}
