// Makes up what the rooms' sensors saw.
import random { Rng }
import ../rules/diary { Booking, Diary, Headcount }
import ../rules/hours { Span, closes, opens }
import ../rules/rooms { Room }

// The group comes, though perhaps late, and may leave early or run over.
pub fn attend(edit rng: Rng, edit diary: Diary, booking: Booking) {
  arrives = booking.span.from + min(lateness(edit rng), booking.span.length() / 2)
  var leaves: Int = booking.span.to
  if rng.chance(0.3) {
    leaves -= (leaves - arrives) * rng.between(20, 60) / 100
  } else if rng.chance(0.3) {
    overrun = rng.between(3, 15)
    if is_unbooked(diary, leaves, leaves + overrun) { leaves += overrun }
  }

  // Some of the group often slip out before the end.
  thins_out = rng.between((arrives + leaves) / 2, leaves - 1)
  people = max(1, booking.people - rng.below(2))
  diary.record(Headcount { span: Span { from: arrives, to: thins_out }, people })
  remaining = max(1, people - rng.below(3))
  diary.record(Headcount { span: Span { from: thins_out, to: leaves }, people: remaining })
}

fn lateness(edit rng: Rng) -> Int {
  match rng.below(100) {
    0..=59 => 0
    60..=87 => rng.between(1, 4)
    88..=95 => rng.between(5, 9)
    96..=98 => rng.between(10, 16)
    else => rng.between(17, 28)
  }
}

// People duck into a room that nobody has booked, mostly to take a call.
pub fn drop_in(edit rng: Rng, edit diary: Diary, room: Room) {
  from = rng.between(opens, closes - 15)
  to = from + rng.between(15, 50)
  if not is_unbooked(diary, from, to) or diary.saw_anyone(from, to) { return }
  people = min(room.seats, rng.between(1, 3))
  diary.record(Headcount { span: Span { from, to }, people })
}

fn is_unbooked(diary: Diary, from: Int, to: Int) -> Bool {
  to <= closes and diary.is_bookable(Span { from, to })
}
