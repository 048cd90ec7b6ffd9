import ../model
import ../rules/diary { Booking, Headcount }
import ../rules/helpers { booked, diary_of, monday, seen }
import ../sample/floor
import ./tally { Tally }

test "a day is tallied as it is by hand" {
  bookings = [booked(900, 1030, people: 4, series: 3), booked(1400, 1445)]
  diary = diary_of(bookings, [seen(905, 1000), seen(1200, 1220, people: 1)])
  slices = slice_diary(diary, monday(1), floor.cabin)
  tally = Tally.of(slices)
  expect Use.all.map(class => tally.minutes(class)) == [55, 50, 30, 20, 445]
  expect (tally.booked_but_empty(), tally.booked(), tally.total()) == (80, 135, 600)
  expect Tally.of(slices.filter(slice => slice.series == 3)).total() == 90
  expect Tally.of(slices.filter(slice => slice.people == 4)).total() == 90
  expect Tally.of(slices.filter(slice => slice.people == 1)).minutes(:unbooked) == 20
}

test "any diary's slices cover each minute once, and agree with the plain model" (
  bookings: List<Booking>,
  headcounts: List<Headcount>,
) {
  diary = diary_of(bookings, headcounts)
  (classes, heads) = (model.classes(diary), model.heads(diary))
  var next = 480
  for slice in slice_diary(diary, monday(1), floor.cabin) {
    expect slice.span.from == next and slice.span.from / 60 == (slice.span.to - 1) / 60
    for minute in slice.span.from..slice.span.to {
      booking = diary.bookings.first_where(b => {
        b.span.from + model.overrun(heads, b) <= minute < b.span.to - model.early_arrival(heads, b)
      })

      expect slice.class == classes[minute]
      expect slice.series == booking?.series
      expect (slice.people else 0) == (booking?.people else heads[minute])
    }

    next = slice.span.to
  }

  expect next == 1080
}

test "counts that repeat themselves make no more slices" {
  by_minute =
    List.filled_by(120, i => Headcount { span: Span { from: 540 + i, to: 541 + i }, people: 2 })
  expect slice_diary(diary_of([booked(900, 1000)], by_minute), monday(1), floor.cabin).size == 10
}

test "an overrun belongs to the sizes that were counted, and to no series" {
  counts = [seen(900, 1002, people: 4), seen(1002, 1005, people: 1)]
  diary = diary_of([booked(1000, 1100, people: 6, series: 3)], counts)
  slices = slice_diary(diary, monday(1), floor.cabin).filter(slice => slice.span.from / 60 == 10)
  expect slices.map(slice => (slice.span.length(), slice.class, slice.people else 0, slice.series))
    == [(2, :unbooked, 4, none), (3, :unbooked, 1, none), (55, :no_show, 6, 3)]
}
