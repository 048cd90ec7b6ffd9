import ../page { first_weeks }
import ../rules/helpers { monday }
import ../rules/series { is_abandoned }

test "every history of up to six meetings gets its own words" {
  count = each(1..7)
  series = first_weeks().series[0]
  for bits in 0..(1 << count) {
    meetings = List.filled_by(count, i => Meeting {
      date: monday(i + 1),
      was_attended: (bits >> (count - 1 - i)) & 1 == 1,
    })

    standing = Standing {
      series,
      meetings,
      is_abandoned: is_abandoned(meetings),
      empty_minutes: 0,
      turned_away: 0,
    }

    marks = meetings.map(meeting => if meeting.was_attended { "x" } else { "." }).join("")
    expect attendance_text(standing) == match marks.cut_last('x').1 {
      none => if count < 3 { "Not used yet" } else { "Never came" }
      some(since) => if since.size < 3 { "In use" } else { "Missed the last {since.size}" }
    }
  }
}
