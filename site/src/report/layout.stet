// Works out the spans that a day's timeline draws.
import ../rules/diary { Diary, Headcount }
import ../rules/hours { Span, closes, opens, whole_day }
import ../rules/release { Policy, is_free }
import ../rules/runs { cut_into_runs }
import ./searches { FailedSearch }

// The booked time that the policy gives back.
pub fn freed_spans(diary: Diary, policy: Policy) -> List<Span> {
  claim every minute in opens..closes {
    result.any(span => span.has(minute))
      == (diary.is_booked(minute) and is_free(diary, minute, policy))
  }

  var spans = List<Span>()
  for i, booking in diary.bookings {
    for minute in booking.span.from..booking.span.to {
      invariant every m in opens..closes {
        spans.any(span => span.has(m))
          == ((diary.bookings[..i].any(b => b.span.has(m)) or booking.span.from <= m < minute)
            and is_free(diary, m, policy))
      }

      if not is_free(diary, minute, policy) { continue }
      if edit spans.last() is some(last) and last.to == minute {
        last.to = minute + 1
      } else {
        spans.push(Span { from: minute, to: minute + 1 })
      }
    }
  }

  spans
}

// The counts that are believed, in the order of the day. No two of them overlap.
pub fn believed_counts(diary: Diary) -> List<Headcount> {
  cut_into_runs(whole_day, minute => diary.people_at(minute))
    .filter_map(run => Headcount { span: run.span, people: try run.value })
}

// Puts each search in the first row where it overlaps no other.
pub fn stack_in_rows(searches: [FailedSearch]) -> List<List<FailedSearch>> {
  var rows = List<List<FailedSearch>>()
  for failed in searches {
    span = failed.search.span
    match rows.find_where(row => not row.any(other => other.search.span.overlaps(span))) {
      some(i) => rows[i].push(failed)
      none => rows.push([failed])
    }
  }

  rows
}
