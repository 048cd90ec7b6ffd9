// Writes records as a file that opens to give the same ones.
import csv
import time
import ../rules/building { Building }
import ../rules/hours { Span, whole_day }
import ./row { Period, Row, header }

// The writer marks any name that a spreadsheet would run as a formula, and reading takes the mark
// off. Excel needs the byte-order mark to know that it's UTF-8.
pub fn write_rows(rows: [Row]) -> Text {
  var writer = csv.Writer.for_people(',')
  writer.write_row(header)
  for row in rows { writer.write_row(row.cells()) }
  "\u{feff}{writer.take_text()}"
}

// The rows for records that didn't come from a file.
pub fn list_rows(building: Building, first_monday: time.Date) -> List<Row> {
  var bookings = List<(Int, Row)>(), others = List<Row>()
  for day in building.days {
    date = day.date.real(first_monday)
    for room in day.rooms {
      diary = day.diary(room)
      for booking in diary.bookings {
        bookings.push(
          (
            booking.series else building.series.size,
            Row {
              kind: :booking,
              period: period_on(date, booking.span),
              room: room.title,
              people: booking.people,
              who: booking.host,
              series: if booking.series is none { "" } else { building.title_of(booking) },
            },
          )
        )
      }

      // Without any count, the room would be unknown that day.
      nobody = Row { kind: :count, period: period_on(date, whole_day), room: room.title, people: 0 }
      if diary.headcounts.is_empty() { others.push(nobody) }
      for count in diary.headcounts {
        others.push(Row { ..nobody, period: period_on(date, count.span), people: count.people })
      }
    }

    for search in day.searches {
      period = period_on(date, search.span)
      others.push(Row { kind: :search, period, people: search.people, who: search.member })
    }
  }

  // The bookings go by series, since a file lists its series in the order that it first names them.
  building.rooms.map(room => Row { kind: :room, room: room.title, people: room.seats })
    + bookings.sorted_by(((series, _)) => series).map(((_, row)) => row)
    + others
}

fn period_on(date: time.Date, span: Span) -> Period {
  Period { date, from: span.from, to: span.to }
}
