// Why a room could or couldn't take a failed search.
import ../rules/day { Day, Search }
import ../rules/diary { Booking, Diary }
import ../rules/hours { Minute, Span }
import ../rules/release { Policy, is_free }
import ../rules/rooms { Room }
import ../rules/usage { use_at }

pub type Verdict =
  | given
  | too_small
  | in_use(at: Minute)
  | held(at: Minute, booking: Booking)
  | vacant
  | taken(by: Text)
  | spare

// `given` is the day's replay, and `index` the search's position in the day. Of several reasons,
// the one that's hardest to change is returned.
pub fn judge(day: Day, given: [Room?], index: Int, room: Room, policy: Policy) -> Verdict {
  search = day.searches[index]
  if given[index] == room { return :given }
  if room.seats < search.people { return :too_small }
  if obstacle(day.diary(room), search.span, policy) is some(verdict) { return verdict }
  if day.diary(room).is_vacant(search.span) { return :vacant }
  for earlier in 0..index {
    rival = day.searches[earlier]
    if given[earlier] == room and rival.span.overlaps(search.span) { return :taken(rival.member) }
  }

  :spare
}

fn obstacle(diary: Diary, span: Span, policy: Policy) -> Verdict? {
  for minute in span.from..span.to {
    if use_at(diary, minute) is :proper | :unbooked { return :in_use(minute) }
  }

  for minute in span.from..span.to {
    booking = diary.booking_at(minute) else continue
    if not is_free(diary, minute, policy) { return :held(minute, booking) }
  }

  none
}
