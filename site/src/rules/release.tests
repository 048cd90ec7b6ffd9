import ../model { forever }
import ./diary { Headcount }
import ./helpers { at, booked, diary_of, seen, span }

const ten_minutes = Policy { wait: 10 }

test "a no-show is free once the wait is over, and not a minute sooner" {
  diary = diary_of([booked(900, 1000)], [])
  expect is_free_throughout(diary, span(910, 1100), ten_minutes)
  expect not is_free_throughout(diary, span(909, 930), ten_minutes)
  expect not is_free_throughout(diary, span(959, 1000), Policy {})
}

test "a group that comes in the last minute of the wait keeps its room, even after it leaves" {
  diary = diary_of([booked(900, 1000)], [seen(909, 920)])
  expect not is_free_throughout(diary, span(930, 1000), ten_minutes)
  expect not came_too_late(diary, booked(900, 1000), ten_minutes)
}

test "a late group loses its booking, but its meeting and its break are never handed out" {
  diary = diary_of([booked(900, 1100)], [seen(920, 940), seen(1000, 1030)])
  expect came_too_late(diary, booked(900, 1100), ten_minutes)
  expect is_free_throughout(diary, span(910, 920), ten_minutes)
  expect not is_free_throughout(diary, span(910, 921), ten_minutes)
  expect not is_free_throughout(diary, span(945, 955), ten_minutes)
  expect is_free_throughout(diary, span(1030, 1100), ten_minutes)
}

test "a late group is late whichever series is canceled, even its own" {
  booking = booked(900, 1000, series: 1)
  policy = Policy { wait: 10, canceled: [each(1, 2)] }
  expect came_too_late(diary_of([booking], [seen(910, 1000)]), booking, policy)
  expect not came_too_late(diary_of([booking], []), booking, policy)
}

test "a booking that's over within the wait is never released" {
  diary = diary_of([booked(900, 910)], [])
  expect released_at(diary, booked(900, 910), ten_minutes) is none
}

test "canceling a series frees only its own bookings, and only those that nobody came to" {
  bookings = [
    booked(900, 1000, series: 1),
    booked(1000, 1100, series: 2),
    booked(1100, 1200, series: 1),
  ]
  diary = diary_of(bookings, [seen(1150, 1200)])
  policy = Policy { canceled: [1] }
  expect is_free_throughout(diary, span(900, 1000), policy)
  expect not is_free_throughout(diary, span(1030, 1100), policy)
  expect not is_free_throughout(diary, span(1100, 1130), policy)
}

test "after an overrun, the wait still runs from the booking's start" {
  booking = booked(1000, 1100)
  expect released_at(diary_of([booking], [seen(900, 1008)]), booking, ten_minutes) == at(1010)
  are_late = [1009, 1010].map(comes => {
    came_too_late(diary_of([booking], [seen(900, 1008), seen(comes, 1100)]), booking, ten_minutes)
  })

  expect are_late == [false, true]
}

test "an overrun is never handed out, and nobody is late for being part of it" {
  booking = booked(1000, 1100, series: 1)
  diary = diary_of([booking], [seen(900, 1008)])
  policy = each(Policy { wait: 5 }, Policy { canceled: [1] })
  expect is_free_throughout(diary, span(1008, 1100), policy)
  expect not is_free_throughout(diary, span(1007, 1100), policy)
  expect not came_too_late(diary, booking, policy)
}

test "a span is free just when the plain model has each of its minutes free" (
  bookings: List<Booking>,
  headcounts: List<Headcount>,
  wanted: Span,
  policy: Policy,
) {
  diary = diary_of(bookings, headcounts)
  free = model.free_minutes(diary, policy.wait else forever, policy.canceled)
  expect is_free_throughout(diary, wanted, policy) == not free[wanted.from..wanted.to].has(false)
}
