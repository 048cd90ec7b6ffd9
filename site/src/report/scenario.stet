// What would have happened over all the weeks under one policy.
import ../rules/calendar { Date }
import ../rules/day { Day }
import ../rules/diary { Booking }
import ../rules/release { Policy, came_too_late }
import ../rules/rescue { replay }
import ../rules/rooms { Room }
import ./searches { FailedSearch }

pub data LateGroup { date: Date, room: Room, booking: Booking }

// `rooms` has an item for each failed search, in the order that `list_searches` gives them.
pub type Scenario { pub policy: Policy, rooms: List<Room?>, pub late_groups: List<LateGroup> }

pub fn Scenario.new(days: [Day], policy: Policy) -> Scenario {
  Scenario {
    policy,
    rooms: days.flat_map(day => replay(day, policy)),
    late_groups: days.flat_map(day => find_late_groups(day, policy)),
  }
}

pub fn Scenario.room_for(self, failed: FailedSearch) -> Room? { @rooms[failed.id] }

pub fn Scenario.rescues(self, failed: FailedSearch) -> Bool { @room_for(failed) is not none }

pub fn Scenario.count_rescued(self, searches: [FailedSearch]) -> Int {
  searches.count(failed => @rescues(failed))
}

fn find_late_groups(day: Day, policy: Policy) -> List<LateGroup> {
  Room.all.flat_map(room => {
    diary = day.diary(room)
    late = diary.bookings.filter(booking => came_too_late(diary, booking, policy))
    late.map(booking => LateGroup { date: day.date, room, booking })
  })
}
