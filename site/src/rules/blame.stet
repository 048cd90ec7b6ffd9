// Which series turned a failed search away.
import ./attendance { is_attending, was_attended }
import ./day { Day, Search }
import ./diary { SeriesId }
import ./release { Policy }
import ./rescue { replay, suits }
import ./series { Series }

// Canceling this series, and changing nothing else, would have rescued the search at this position.
pub spec fn turned_away(day: Day, id: SeriesId, position: Int) -> Bool {
  replay(day, Policy { canceled: [id] }).get(position) is some(some(_))
}

// The series had booked a large enough room for some of the time that the search asked for, and
// nobody came to that booking.
pub spec fn stood_in_the_way(day: Day, id: SeriesId, search: Search) -> Bool {
  any room in day.rooms {
    room.seats >= search.people and any booking in day.diary(room).bookings {
      booking.series == id
        and booking.span.overlaps(search.span)
        and every minute in booking.span.from..booking.span.to {
          not is_attending(day.diary(room), booking, minute)
        }
    }
  }
}

// For each of the day's searches, the series that turned it away.
pub fn blame(day: Day, all_series: [Series]) -> List<List<SeriesId>> {
  claim result.size == day.searches.size

  // A series is blamed just when canceling it alone would have rescued the search.
  claim every i in 0..result.size {
    every id: SeriesId {
      result[i].has(id) == (all_series.any(series => series.id == id) and turned_away(day, id, i))
    }
  }

  // Nobody is blamed for a meeting that was held, or for one that wasn't in the search's way.
  claim every i in 0..result.size {
    every id in result[i] {
      stood_in_the_way(day, id, day.searches[i]) and not day.had_room_for(day.searches[i])
    }
  }

  // A file can have thousands of series, and few of them hold an empty room on any one day.
  suspects = find_suspects(day)
  prove every i in 0..day.searches.size {
    every id: SeriesId {
      if turned_away(day, id, i) { suspects.has(id) }
    }
  } by {
    only_what_stands_in_the_way(day, id, i)
  }

  tried = all_series.filter(series => suspects.has(series.id))
  replays = tried.map(series => (series.id, rescued_without(day, series.id)))
  prove every one in replays { all_series.any(series => series.id == one.0) }
  List.filled_by(day.searches.size, i => {
    replays.filter(((_, rescued)) => rescued[i]).map(((id, _)) => id)
  })
}

// The series with a booking that nobody came to, at a time that a search asked for.
fn find_suspects(day: Day) -> List<SeriesId> {
  claim every search in day.searches {
    every id: SeriesId {
      if stood_in_the_way(day, id, search) { result.has(id) }
    }
  }

  day.rooms.flat_map(room => {
    diary = day.diary(room)
    diary.bookings
      .filter(
        booking => day.searches.any(search => booking.span.overlaps(search.span))
          and not was_attended(diary, booking)
      )
      .filter_map(booking => booking.series)
  })
}

// For each of the day's searches, whether canceling this series would have rescued it.
fn rescued_without(day: Day, id: SeriesId) -> List<Bool> {
  claim result.size == day.searches.size
  claim every i in 0..result.size { result[i] == turned_away(day, id, i) }
  claim every i in 0..result.size {
    if result[i] {
      stood_in_the_way(day, id, day.searches[i]) and not day.had_room_for(day.searches[i])
    }
  }

  prove every search in day.searches {
    every room in day.rooms {
      if suits(day, room, search, Policy { canceled: [id] }) and not day.had_room_for(search) {
        stood_in_the_way(day, id, search)
      }
    }
  }

  replay(day, Policy { canceled: [id] }).map(room => room is not none)
}

// A room that suits a search only once a series is canceled must have been held by that series.
proof fn only_what_stands_in_the_way(day: Day, id: SeriesId, position: Int) {
  require 0 <= position < day.searches.size and turned_away(day, id, position)
  claim stood_in_the_way(day, id, day.searches[position])
}
