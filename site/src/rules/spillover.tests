import ./diary { Headcount }
import ./helpers { booked, diary_of, seen }

fn overrun_minutes(booking: Booking, counts: [Headcount]) -> Int {
  overrun_end(diary_of([booking], counts), booking) - booking.span.from
}

test "an overrun lasts from 1 to 10 minutes" {
  lengths =
    [1000, 1001, 1010, 1011, 1100].map(end => overrun_minutes(booked(1000, 1100), [seen(900, end)]))
  expect lengths == [0, 1, 10, 0, 0]
}

test "an overrun needs the room in use just before, and empty just after" {
  booking = booked(1000, 1100)
  expect overrun_minutes(booking, [seen(959, 1004)]) == 4
  expect overrun_minutes(booking, [seen(900, 959), seen(1000, 1004)]) == 0
  expect overrun_minutes(booking, [seen(900, 1000), seen(1001, 1004)]) == 0
  expect overrun_minutes(booking, [seen(900, 1004), seen(1004, 1100)]) == 0
  expect overrun_minutes(booking, [seen(900, 1004), seen(1005, 1008)]) == 4
}

test "an overrun can be made of any counts, of any size and in any order" {
  counts = [seen(1005, 1007, people: 9), seen(1000, 1006, people: 1), seen(900, 1000, people: 4)]
  expect overrun_minutes(booked(1000, 1100), counts) == 7
}

test "a booking of under 30 minutes, or one at 8:00, has no overrun" {
  expect overrun_minutes(booked(1000, 1029), [seen(900, 1004)]) == 0
  expect overrun_minutes(booked(1000, 1030), [seen(900, 1004)]) == 4
  expect overrun_minutes(booked(800, 900), [seen(800, 804)]) == 0
  expect overrun_minutes(booked(801, 900), [seen(800, 804)]) == 3
  expect overrun_minutes(booked(1730, 1800), [seen(1700, 1740)]) == 10
}

fn early_minutes(booking: Booking, counts: [Headcount]) -> Int {
  booking.span.to - early_arrival_start(diary_of([booking], counts), booking)
}

test "an early arrival lasts from 1 to 10 minutes" {
  lengths = [1100, 1059, 1050, 1049, 1000].map(start => {
    early_minutes(booked(1000, 1100), [seen(start, 1200)])
  })

  expect lengths == [0, 1, 10, 0, 0]
}

test "an early arrival needs the room in use just after, and before it only by an overrun" {
  booking = booked(1000, 1100)
  expect early_minutes(booking, [seen(1058, 1101, people: 1), seen(1056, 1058, people: 9)]) == 4
  expect early_minutes(booking, [seen(1056, 1100), seen(1101, 1200)]) == 0
  expect early_minutes(booking, [seen(1054, 1055), seen(1056, 1200)]) == 0
  expect early_minutes(booking, [seen(959, 1010), seen(1056, 1200)]) == 4
  expect early_minutes(booking, [seen(959, 1011), seen(1056, 1200)]) == 0
  expect early_minutes(booking, [seen(1000, 1001), seen(1056, 1200)]) == 0
}

test "a booking of under 30 minutes, or one that ends at 18:00, has no early arrival" {
  expect early_minutes(booked(1031, 1100), [seen(1056, 1200)]) == 0
  expect early_minutes(booked(1030, 1100), [seen(1056, 1200)]) == 4
  expect early_minutes(booked(1700, 1800), [seen(1756, 1800)]) == 0
  expect early_minutes(booked(1700, 1759), [seen(1756, 1800)]) == 3
  expect early_minutes(booked(800, 830), [seen(820, 900)]) == 10
}
