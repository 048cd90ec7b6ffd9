// Why a room could or couldn't take a failed search.
import ../rules/day { Day, Search }
import ../rules/diary { Booking, Diary }
import ../rules/hours { Minute, Span }
import ../rules/release { Policy, is_free }
import ../rules/rescue { replay, suits, went_to_earlier }
import ../rules/rooms { Room }
import ../rules/usage { use_at }

pub type Verdict =
  | given
  | no_count
  | too_small
  | in_use(at: Minute)
  | held(at: Minute, booking: Booking)
  | vacant
  | taken(by: Text)
  | spare

pub spec fn holds_empty(diary: Diary, booking: Booking, minute: Minute, policy: Policy) -> Bool {
  diary.bookings.has(booking)
    and booking.span.has(minute)
    and not diary.is_occupied(minute)
    and not is_free(diary, minute, policy)
}

// What the page says for each verdict has to be so.
pub spec fn is_true(
  verdict: Verdict,
  day: Day,
  given: [Room?],
  index: Int,
  room: Room,
  policy: Policy,
) -> Bool {
  require given.size == day.searches.size and 0 <= index < given.size

  if not day.rooms.has(room) { return verdict is :no_count }
  (search, diary) = (day.searches[index], day.diary(room))
  match verdict {
    :given => given[index] == room
    :no_count => false
    :too_small => room.seats < search.people
    :in_use(minute) => search.span.has(minute) and use_at(diary, minute) is :proper | :unbooked
    :held(minute, booking) =>
      search.span.has(minute) and holds_empty(diary, booking, minute, policy)
    :vacant => room.seats >= search.people and diary.is_vacant(search.span)
    :taken(member) => suits(day, room, search, policy) and any earlier in 0..index {
      given[earlier] == room
        and day.searches[earlier].member == member
        and day.searches[earlier].span.overlaps(search.span)
    }
    :spare => suits(day, room, search, policy)
      and given[index] != room
      and not went_to_earlier(day, given, room, index)
  }
}

// A search that still fails is never told that a room was free but not needed.
pub proof fn a_spare_room_was_not_needed(day: Day, index: Int, room: Room, policy: Policy) {
  require 0 <= index < day.searches.size

  spec given = replay(day, policy)
  claim if judge(day, given, index, room, policy) is :spare {
    given[index] is not none or day.had_room_for(day.searches[index])
  }
}

// `given` is the day's replay, and `index` the search's position in the day. Of several reasons
// in a known room, the one that's hardest to change is returned.
pub fn judge(day: Day, given: [Room?], index: Int, room: Room, policy: Policy) -> Verdict {
  require given.size == day.searches.size and 0 <= index < given.size
  require given[index] != room or day.rooms.has(room)
  claim is_true(result, day, given, index, room, policy)
  claim (result is :given) == (given[index] == room)

  search = day.searches[index]
  if given[index] == room { return :given }
  if not day.rooms.has(room) { return :no_count }
  if room.seats < search.people { return :too_small }
  if obstacle(day.diary(room), search.span, policy) is some(verdict) { return verdict }
  if day.diary(room).is_vacant(search.span) { return :vacant }
  if find_rival(day, given, index, room) is some(rival) {
    :taken(day.searches[rival].member)
  } else {
    :spare
  }
}

// The position of the first search that was given the room for some of this one's time.
fn find_rival(day: Day, given: [Room?], index: Int, room: Room) -> Int? {
  require given.size == day.searches.size and 0 <= index < given.size
  claim (result is none) == not went_to_earlier(day, given, room, index)
  claim if result is some(rival) {
    0 <= rival < index
      and given[rival] == room
      and day.searches[rival].span.overlaps(day.searches[index].span)
  }

  span = day.searches[index].span
  for earlier in 0..index {
    if given[earlier] == room and day.searches[earlier].span.overlaps(span) { return earlier }
  }

  none
}

fn obstacle(diary: Diary, span: Span, policy: Policy) -> Verdict? {
  claim match result {
    none => every minute in span.from..span.to { is_free(diary, minute, policy) }
    some(:in_use(minute)) => span.has(minute) and use_at(diary, minute) is :proper | :unbooked
    some(:held(minute, booking)) => span.has(minute) and holds_empty(diary, booking, minute, policy)
    else => false
  }

  for minute in span.from..span.to {
    if use_at(diary, minute) is :proper | :unbooked { return :in_use(minute) }
  }

  for minute in span.from..span.to {
    booking = diary.booking_at(minute) else continue
    if not is_free(diary, minute, policy) { return :held(minute, booking) }
  }

  none
}
