// Works out the spans that a day's timeline draws.
import ../rules/diary { Diary }
import ../rules/hours { Span }
import ../rules/release { Policy, is_free }
import ./searches { FailedSearch }

// The booked time that the policy gives back.
pub fn freed_spans(diary: Diary, policy: Policy) -> List<Span> {
  var spans = List<Span>()
  for booking in diary.bookings {
    for minute in booking.span.from..booking.span.to {
      if not is_free(diary, minute, policy) { continue }
      if edit spans.last() is some(last) and last.to == minute {
        last.to = minute + 1
      } else {
        spans.push(Span { from: minute, to: minute + 1 })
      }
    }
  }

  spans
}

// Puts each search in the first row where it overlaps no other.
pub fn stack_in_rows(searches: [FailedSearch]) -> List<List<FailedSearch>> {
  var rows = List<List<FailedSearch>>()
  for failed in searches {
    span = failed.search.span
    match rows.find_where(row => not row.any(other => other.search.span.overlaps(span))) {
      some(i) => rows[i].push(failed)
      none => rows.push([failed])
    }
  }

  rows
}
