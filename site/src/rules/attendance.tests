import ./helpers { booked, diary_of, seen }

test "a booking is attended if it holds a count's last minute, and not if it starts as that ends" {
  diary = diary_of([], [seen(900, 930)])
  expect not was_attended(diary, booked(930, 1000))
  expect was_attended(diary, booked(929, 958))

  // In a longer booking, that last minute is an overrun.
  expect not was_attended(diary, booked(929, 1000))
}

test "one short visit can be an early arrival in one booking and an overrun into the next" {
  diary = diary_of([booked(1000, 1100), booked(1100, 1200)], [seen(1057, 1103)])
  expect not diary.bookings.any(booking => was_attended(diary, booking))
}
