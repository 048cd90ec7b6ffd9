// One day's records for the whole building.
import ./calendar { Date }
import ./diary { Diary }
import ./hours { Span }
import ./rooms { People, Room }

// A member looked for a room for this time, and the booking system had none.
pub data Search { span: Span, member: Text, people: People }

// The searches are in the order that they were made.
pub data Day { date: Date, diaries: [Diary; 6], searches: List<Search> = [] }

pub fn Day.new(date: Date) -> Day { Day { date, diaries: [Diary(); 6] } }

pub fn Day.diary(self, room: Room) -> edit Diary { @diaries[Int(room)] }
