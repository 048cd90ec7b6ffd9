// One day's records for the whole building.
import ./calendar { Date }
import ./diary { Diary }
import ./hours { Span }
import ./rooms { People, Room }

// A member looked for a room for this time, and didn't get one.
pub data Search { span: Span, member: Text, people: People }

// The searches are in the order that they were made.
pub data Day { date: Date, diaries: [Diary; 6], searches: List<Search> = [] }

pub fn Day.new(date: Date) -> Day { Day { date, diaries: [Diary(); 6] } }

pub fn Day.diary(self, room: Room) -> edit Diary { @diaries[Int(room)] }

// Whether a large enough room stood vacant for the whole search. If so, no booking was in its way.
pub fn Day.had_room_for(self, search: Search) -> Bool {
  claim result == any room: Room {
    room.seats >= search.people and every minute in search.span.from..search.span.to {
      not @diary(room).is_booked(minute) and not @diary(room).is_occupied(minute)
    }
  }

  Room.all.any(room => room.seats >= search.people and @diary(room).is_vacant(search.span))
}
