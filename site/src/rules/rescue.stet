// Replays a day's failed searches, to see which of them a policy would have rescued.
import ./day { Day, Search }
import ./hours { Span }
import ./release { Policy, is_free, is_free_throughout }
import ./rooms { Room }

// The room is one of the day's, is large enough, and is free for every minute of the search.
pub spec fn suits(day: Day, room: Room, search: Search, policy: Policy) -> Bool {
  day.rooms.has(room)
    and room.seats >= search.people
    and every minute in search.span.from..search.span.to {
      is_free(day.diary(room), minute, policy)
    }
}

// One of the searches before this one was given the room for some of the same time.
pub spec fn went_to_earlier(day: Day, given: [Room?], room: Room, index: Int) -> Bool {
  any earlier in 0..index {
    given[earlier] == room and day.searches[earlier].span.overlaps(day.searches[index].span)
  }
}

// Returns the room that each of the day's searches gets, or none if it still fails. The first to
// ask is the first served, and gets the smallest room that will do. A search that a vacant room
// would have served didn't fail for want of a room, so it isn't rescued and takes none.
pub fn replay(day: Day, policy: Policy) -> List<Room?> {
  claim result.size == day.searches.size

  // A search is rescued only by one large enough room that's free for its whole length.
  claim every i in 0..result.size {
    if result[i] is some(room) { suits(day, room, day.searches[i], policy) }
  }

  // No minute of any room is given out twice.
  claim every later in 0..result.size {
    every earlier in 0..later {
      if result[later] is not none and result[later] == result[earlier] {
        every minute: Int {
          not (day.searches[later].span.has(minute) and day.searches[earlier].span.has(minute))
        }
      }
    }
  }

  // A search that had a vacant room is never rescued, and without a policy no search is.
  claim every i in 0..result.size {
    if day.had_room_for(day.searches[i]) { result[i] is none }
  }

  claim if policy.wait is none and policy.canceled.is_empty() {
    every room in result { room is none }
  }

  // Any other search is rescued if a room suits it that hasn't gone to an earlier one, and by a
  // room that's no larger, and no later in the list.
  claim every i in 0..result.size {
    every room in day.rooms {
      if not day.had_room_for(day.searches[i])
          and suits(day, room, day.searches[i], policy)
          and not went_to_earlier(day, result, room, i) {
        result[i] is some(chosen) and chosen.seats <= room.seats and chosen.id <= room.id
      }
    }
  }

  var given = List<Room?>()
  for search in day.searches { given.push(best_room(day, search, given, policy)) }
  given
}

fn best_room(day: Day, search: Search, given: [Room?], policy: Policy) -> Room? {
  require given.size <= day.searches.size
  claim if result is some(room) {
    not day.had_room_for(search)
      and suits(day, room, search, policy)
      and not is_given_out(day, given, room, search.span)
  }

  claim every room in day.rooms {
    if not day.had_room_for(search)
        and suits(day, room, search, policy)
        and not is_given_out(day, given, room, search.span) {
      result is some(chosen) and chosen.seats <= room.seats and chosen.id <= room.id
    }
  }

  for room in day.rooms {
    if room.seats < search.people or is_given_out(day, given, room, search.span) { continue }
    if not is_free_throughout(day.diary(room), search.span, policy) { continue }

    // Most searches find no room, so it's quicker to ask this last.
    return if day.had_room_for(search) { none } else { room }
  }

  none
}

fn is_given_out(day: Day, given: [Room?], room: Room, span: Span) -> Bool {
  require given.size <= day.searches.size

  for i in 0..given.size {
    if given[i] == room and day.searches[i].span.overlaps(span) { return true }
  }

  false
}
