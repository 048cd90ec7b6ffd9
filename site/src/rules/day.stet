// One day's records for the whole building.
import ./calendar { Date }
import ./diary { Diary }
import ./hours { Span }
import ./rooms { People, Room, Rooms }

// A member looked for a room for this time, and didn't get one.
pub data Search { span: Span, member: Text, people: People }

// `rooms` are those whose sensors reported that day, and each has a diary under its id. Any other
// room is unknown, and has no diary that could be taken for an empty one. The searches are in the
// order that they were made.
pub data Day { date: Date, rooms: Rooms, diaries: Map<Int, Diary>, searches: List<Search> = [] }
  where diaries.size == rooms.size and rooms.all(room => diaries.has(room.id))

pub fn Day.new(date: Date, rooms: Rooms) -> Day {
  Day { date, rooms, diaries: Map.of(rooms, room => (room.id, Diary())) }
}

pub fn Day.diary(self, room: Room) -> edit Diary { @diaries[room.id] }

// Whether a large enough room stood vacant for the whole search. If so, no booking was in its way.
pub fn Day.had_room_for(self, search: Search) -> Bool {
  claim result == any room in @rooms {
    room.seats >= search.people and every minute in search.span.from..search.span.to {
      not @diary(room).is_booked(minute) and not @diary(room).is_occupied(minute)
    }
  }

  @rooms.any(room => room.seats >= search.people and @diary(room).is_vacant(search.span))
}
