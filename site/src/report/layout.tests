import ../rules/helpers { booked, diary_of, monday, seen, wanted }
import ./searches { SearchId }

test "the freed spans leave out the wait, the late group's meeting and unbooked time" {
  diary = diary_of([booked(900, 1000), booked(1100, 1200)], [seen(1125, 1140)])
  expect freed_spans(diary, Policy { wait: 10 }).map(span => span.text())
    == ["9:10–10:00", "11:10–11:25", "11:40–12:00"]
  expect freed_spans(diary, Policy {}).is_empty()
}

test "only the highest count is drawn for each minute" {
  counts = [seen(1100, 1300, people: 8), seen(900, 1200, people: 6), seen(1400, 1800, people: 8)]
  expect believed_counts(diary_of([], counts))
    == [seen(900, 1100, people: 6), seen(1100, 1300, people: 8), seen(1400, 1800, people: 8)]
}

test "searches share a row unless they overlap" {
  searches = [wanted(900, 1000), wanted(930, 1030), wanted(1000, 1100)]
  listed = List.filled_by(3, position => FailedSearch {
    id: SearchId { day: 0, position },
    date: monday(1),
    search: searches[position],
    turned_away_by: [],
  })

  expect stack_in_rows(listed).map(row => row.map(failed => failed.id.position)) == [[0, 2], [1]]
}
