import ../rules/release { Policy }
import ../rules/rescue { replay }
import ../rules/series { is_abandoned }

test "a seed always gives the same weeks, and another seed gives others" {
  expect building(1) == building(1)
  expect building(1) != building(2)
}

test "the made-up records are believable" {
  made = building(each(1..9))
  expect made.days.size == 30
  for day in made.days {
    expect day.searches.is_sorted_by(search => search.span.from)
    for room in floor.all_rooms {
      diary = day.diary(room)
      expect diary.bookings.all(booking => booking.people <= room.seats)
      for i, count in diary.headcounts {
        expect count.people <= room.seats
        expect not diary.headcounts[..i].any(other => other.span.overlaps(count.span))
      }
    }
  }
}

test "every failed search really had nowhere to go" {
  for day in building(each(1..9)).days {
    for search in day.searches {
      expect floor.all_rooms.all(room => {
        room.seats < search.people or not day.diary(room).is_bookable(search.span)
      })
    }

    expect replay(day, Policy {}).all(room => room is none)
  }
}

test "every series is booked each week, and the ones that stopped coming are found" {
  made = building(each(1..9))
  expect made.series.all(series => series.meetings(made.days).size == 6)
  expect made.series[..abandoned_count].all(series => is_abandoned(series.meetings(made.days)))
}
