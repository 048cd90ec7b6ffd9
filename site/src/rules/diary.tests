import ../model
import ./helpers { at, booked, diary_of, seen }

test "a booking may touch another, but not overlap it" {
  var diary = diary_of([booked(900, 1000)], [])
  expect not diary.book(booked(959, 1030))
  expect not diary.book(booked(800, 1100))
  expect diary.book(booked(1000, 1030))
  expect diary.book(booked(830, 900))
  expect diary.bookings.size == 3
}

test "a count covers its first minute, and not the minute it ends at" {
  diary = diary_of([], [seen(900, 930, people: 3)])
  expect [859, 900, 929, 930].map(clock => diary.people_at(at(clock)) else 0) == [0, 3, 3, 0]
}

test "the next use is the model's, whatever order the counts come in" (counts: List<Headcount>) {
  diary = diary_of([], counts)
  people = model.heads(diary)
  var next = 1080
  for minute in reverse 480..=1080 {
    if people[minute] > 0 { next = minute }
    expect diary.next_use(minute) == next
  }
}

test "where counts overlap, the highest is believed, whichever was recorded first" {
  counts = [seen(900, 1200, people: 6), seen(1100, 1300, people: 8), seen(930, 1400, people: 1)]
  diary = diary_of([], counts)
  expect [930, 1100, 1259, 1300].map(clock => diary.people_at(at(clock)) else 0) == [6, 8, 8, 1]
}
