import ./examples { book_club, book_club_and, half_counted_book_club, untidy_lines }
import ./reading { read_rows }

fn reasons_for(lines: [Text]) -> List<(Int, Reason)> {
  tidy(read_rows(book_club_and(lines))).left_out.map(left => (left.row.line, left.reason))
}

test "a tidy file is used just as it is" {
  rows = read_rows(book_club)
  expect tidy(rows) == Tidied { used: rows, cut: [], left_out: [] }
}

test "an untidy file has each row used or left out, with its reason" {
  tidied = tidy(read_rows(book_club_and(untidy_lines)))
  expect tidied.used.map(row => row.line) == List.filled_by(19, i => i + 2) + [23, 24, 29]
  expect tidied.cut.map(row => (row.line, row.period?.to)) == [(24, 19 * 60)]
  expect tidied.used[20].period?.to == 18 * 60
  expect reasons_for(untidy_lines) == [
    (21, :weekend), (22, :overlaps(4)), (25, :search_partly_outside), (26, :unknown_date),
    (27, :unknown_room), (28, :unknown_room),
  ]
}

test "a row that only touches the opening hours is outside them" {
  expect reasons_for([
    "booking,2027-03-01,7:00,8:00,Hall,2,Jo,",
    "count,2027-03-01,18:00,24:00,Hall,2,,",
    "search,2027-03-01,7:59,9:00,,2,Jo,",
    "search,2027-03-01,8:00,18:00,,2,Jo,",
    "booking,2027-03-01,7:00,8:01,Hall,2,Jo,",
  ]) == [(21, :outside_hours), (22, :outside_hours), (23, :search_partly_outside)]
}

test "a count that's left out makes no date or room known, and one of 0 does" {
  expect reasons_for([
    "room,,,,Shed,2,,",
    "count,2027-03-07,9:00,10:00,Shed,2,,",
    "count,2027-03-02,6:00,8:00,Shed,2,,",
    "search,2027-03-02,9:00,10:00,,2,Jo,",
    "search,2027-03-04,9:00,10:00,,2,Jo,",
    "count,2027-03-04,17:59,20:00,Den,0,,",
    "room,,,,Den,2,,",
  ]) == [(21, :unknown_room), (22, :weekend), (23, :outside_hours), (24, :unknown_date)]
}

test "a booking is left out if its own room has no count in its own date's open hours" {
  rows = read_rows("{half_counted_book_club}\ncount,2027-03-03,6:00,8:00,Attic,2,,")
  expect tidy(rows).left_out.map(left => (left.row.line, left.reason))
    == [(6, :unknown_room_that_day), (10, :unknown_room_that_day), (17, :outside_hours)]
}

test "a booking gives way only to a kept one, higher in the file, in its own room and date" {
  expect reasons_for([
    "booking,2027-03-01,9:00,10:01,Attic,2,Jo,",
    "booking,2027-03-01,7:00,10:00,Attic,2,Jo,",
    "booking,2027-03-01,7:00,8:30,Attic,2,Jo,",
    "booking,2027-03-01,10:00,11:00,Hall,2,Jo,",
    "booking,2027-03-17,10:00,11:00,Attic,2,Jo,",
  ]) == [(21, :overlaps(4)), (23, :overlaps(22))]
}

test "a row that's left out isn't also counted as cut" {
  expect tidy(read_rows(book_club_and(["booking,2027-03-01,7:00,10:30,Attic,2,Jo,"]))).cut == []
}
