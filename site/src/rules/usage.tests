import ./helpers { booked, diary_of, seen, span }

fn divided(diary: Diary, part: Span) -> List<Text> {
  divide(diary, part).map(stretch => "{stretch.span.text()} {stretch.class.name}")
}

test "a day with nothing on record is vacant throughout" {
  expect divided(Diary(), span(800, 1800)) == ["8:00–18:00 vacant"]
}

test "a late start is a no-show, a break is proper use, and the end is an early departure" {
  diary = diary_of([booked(900, 1100)], [seen(1000, 1020), seen(910, 940)])
  expect divided(diary, span(900, 1100))
    == ["9:00–9:10 no_show", "9:10–10:20 proper", "10:20–11:00 left_early"]
}

test "a meeting that runs over its booking becomes unbooked use" {
  diary = diary_of([booked(900, 1000)], [seen(855, 1010)])
  expect divided(diary, span(800, 1100)) == [
    "8:00–8:55 vacant",
    "8:55–9:00 unbooked",
    "9:00–10:00 proper",
    "10:00–10:10 unbooked",
    "10:10–11:00 vacant",
  ]
}

test "meetings on either side don't make up for a no-show" {
  bookings = [booked(800, 900), booked(900, 1000), booked(1000, 1800)]
  diary = diary_of(bookings, [seen(800, 900), seen(1000, 1759)])
  expect divided(diary, span(800, 1800))
    == ["8:00–9:00 proper", "9:00–10:00 no_show", "10:00–17:59 proper", "17:59–18:00 left_early"]
}

test "an overrun is unbooked use, and its booking is a no-show until somebody comes" {
  bookings = [booked(900, 1000), booked(1000, 1100)]
  diary = diary_of(bookings, [seen(900, 1004), seen(1005, 1008)])
  expect divided(diary, span(900, 1100)) == [
    "9:00–10:00 proper",
    "10:00–10:04 unbooked",
    "10:04–10:05 no_show",
    "10:05–10:08 proper",
    "10:08–11:00 left_early",
  ]
}
