import random
import ./examples { book_club, book_club_and, file_of, odd_file, uneven_days_and }

fn refusal_of(text: Str) -> Text {
  _ = read_rows(text) catch refusal { return refusal.text() }
  "read"
}

test "each kind keeps the cells that it needs, and ignores the rest" {
  date = time.Date { year: 2027, month: 3, day: 1 }
  rows = read_rows(file_of([
    "booking,2027-03-01,0:00,24:00,Hall,999,Ana,Club,a note",
    "count,2027-03-01,09:05,10:00:00,Hall,0,Ana,Club",
    "search,2027-03-01,9:05,10:00,Nowhere,1,Bo,Club",
    "room,never,x,y,Hall,10,Ana,Club",
  ]))

  (all_day, period) = (Period { date, from: 0, to: 1440 }, Period { date, from: 545, to: 600 })
  expect rows == [
    Row {
      line: 2,
      kind: :booking,
      period: all_day,
      room: "Hall",
      people: 999,
      who: "Ana",
      series: "Club",
    },
    Row { line: 3, kind: :count, period, room: "Hall", people: 0 },
    Row { line: 4, kind: :search, period, people: 1, who: "Bo" },
    Row { line: 5, kind: :room, room: "Hall", people: 10 },
  ]
}

test "a byte-order mark, other line ends, spaces and empty columns change nothing" {
  rows = read_rows(book_club)
  expect rows.size == 19 and rows[7].who == "Bo, Jr."
  expect read_rows("\u{feff}{book_club.replace("\n", "\r\n")}\r\n") == rows
  expect read_rows("\u{feff}{book_club.replace("kind", `"kind"`)}") == rows
  expect read_rows(book_club.replace("\n", "\r")) == rows
  expect read_rows(book_club.replace("\n", ",,\n")) == rows
  expect read_rows(book_club.replace(",\n", "\n")) == rows
  expect read_rows(book_club.replace(",", " ,\t").replace("Bo ,\t", "Bo,")) == rows
  expect read_rows(book_club.replace("Ana", "Ana\u{a0}")) == rows
}

test "blank rows count as lines" {
  text = "\n" + file_of(["", ",,,,,,,", "  ", `room,,,,"Great Hall",9`, `room,,,,The 5" nook,1`])
  expect read_rows(text).map(row => (row.line, row.room)) == [(6, "Great Hall"), (7, `The 5" nook`)]
}

test "a line break is refused even if it would be trimmed or ignored" {
  row = each(
    "room,,,,\"Great\nHall\",9",
    "room,,,,\"Great\rHall\",9",
    "room,,,,\"Shed\n\",9",
    "room,,,,Shed,9,\"not\nneeded\"",
    "room,,,,Shed,9,,,\"a\nnote\"",
    "\"\n\",,",
  )
  expect why(row) == "A cell holds a line break. Look for a stray quote."
}

test "a wrong header is refused" {
  wrong = each(
    "",
    "room,,,,Hall,10,,",
    book_club.replace(",series", ""),
    book_club.replace(",", ";"),
    book_club.replace("from,to", "to,from"),
    book_club.replace("series", "series,notes"),
    book_club.replace("kind", `"kind"s`),
  )
  expect refusal_of(wrong)
    == "Line 1: The header has to be kind,date,from,to,room,people,who,series."
}

fn why(line: Str) -> Text { refusal_of(book_club_and([line])).replace("Line 21: ", "") }

test why {
  "desk,,,,Hall,1,,"                            => "The kind “desk” isn't room, booking, count or search."
  ",,,,Hall,1,,"                                => "The “kind” cell is empty."
  "room,,,,,1,,"                                => "The “room” cell is empty."
  "room,,,,Shed"                                => "The “people” cell is empty."
  "count,,9:00,10:00,Hall,1,,"                  => "The “date” cell is empty."
  "count,2027-03-01,9:00,,Hall,1,,"             => "The “to” cell is empty."
  "booking,2027-03-01,9:00,10:00,Hall,1, ,Club" => "The “who” cell is empty."
  "search,2027-03-01,9:00,10:00,,1,,"           => "The “who” cell is empty."
  "count,2027-02-29,9:00,10:00,Hall,1,,"        => "“2027-02-29” isn't a real date, written like 2027-03-01."
  "count,1/3/2027,9:00,10:00,Hall,1,,"          => "“1/3/2027” isn't a real date, written like 2027-03-01."
  "count,2027-03-01,9:00,24:01,Hall,1,,"        => "“24:01” isn't a time from 0:00 to 24:00."
  "count,2027-03-01,9:00,09:00,Hall,1,,"        => "The end, 09:00, isn't after the start, 9:00."
  "count,2027-03-01,9:00,10:00,Hall,-1,,"       => "“-1” isn't a number of people from 0 to 999."
  "search,2027-03-01,9:00,10:00,,0,Bo,"         => "“0” isn't a number of people from 1 to 999."
  "room,,,,Shed,1000,,"                         => "“1000” isn't a number of people from 1 to 999."
  "room,,,,Shed,2.5,,"                          => "“2.5” isn't a number of people from 1 to 999."
  "room,,,,Hall,8,,"                            => "The room “Hall” is already listed, on line 2."
  "count,2027-03-06,6:00,7:00,hall,1,,"         => "The room “hall” is never listed."
  "count,2027-03-06,6:00,7:00,hall,x,,"         => "“x” isn't a number of people from 0 to 999."
  `search,2027-03-01,9:00,10:00,,1,"Bo,`        => "A quote or a line break is out of place."
}

expect ["9", "9:5", "9:60", "25:00", ":30", "+9:00", "009:00", "9:00:30", "9:00 AM", "9.00"].all(
  text => parse_time(text) is none
)

fn bad_line(lines: [Text]) -> Int? {
  _ = read_rows(file_of(lines)) catch refusal { return refusal.line }
  none
}

test "the first bad line is named, wherever the rooms are listed" {
  (count, hall) = ("count,2027-03-01,9:00,10:00,Hall,1,,", "room,,,,Hall,8,,")
  bad = each("desk", `room,,,,"Shed,2,,`, `room,,,,"Shed"s,2,,`)
  expect bad_line([count, hall]) is none
  expect bad_line([count, bad]) == 2
  expect bad_line([count, bad, hall]) == 3
  expect bad_line([count, bad, hall, `room,,,,"Den",2,,`]) == 3
  expect bad_line([hall, hall, bad]) == 3
  expect bad_line([count, "room,,,,Hall,0,,"]) == 3

  stray = `room,,,,Den,2,,"`
  expect bad_line([count, stray, hall, stray]) == 3
  expect bad_line([hall, bad, count, "room,,,,Shed,2,,\"\n\""]) == 3
}

test "a file with a line break is refused at its first fault, but never for an unlisted room" {
  (count, desk) = ("count,2027-03-01,9:00,10:00,Den,1,,", "desk,,,,Den,2,,")
  broken = "room,,,,\"Great\nHall\",9,,"
  expect refusal_of(uneven_days_and([count, desk, broken]))
    == "Line 15: The kind “desk” isn't room, booking, count or search."
  expect refusal_of(uneven_days_and([count, broken]))
    == "Line 15: A cell holds a line break. Look for a stray quote."
  expect refusal_of(uneven_days_and([count, desk])) == "Line 14: The room “Den” is never listed."
}

const line_ends: List<Text> = ["\n", "\r\n", "\r"]

// An odd file's lines as cells. Each line has a ninth, which no kind needs.
fn odd_cells(edit rng: random.Rng) -> List<List<Text>> {
  odd_file(edit rng).lines().map(line => "{line},".split(',').map(cell => Text(cell)))
}

fn text_of(lines: [List<Text>], line_end: Str) -> Text {
  lines.map(cells => cells.join(",")).join(line_end)
}

test "wherever quotes fall, each line is read as a row or the file is refused" (seed: Int) {
  var rng = random.new(seed)
  var lines = odd_cells(edit rng)
  for _ in 0..rng.between(1, 4) {
    edit cell = lines[rng.below(lines.size)][rng.between(4, 8)]
    cell = if rng.chance(0.5) { "\"{cell}" } else { "{cell}\"" }
  }

  rows = read_rows(text_of(lines, line_ends[rng.below(3)])) catch _ { return }
  expect rows.map(row => row.line) == List.filled_by(lines.size - 1, i => i + 2)
}

test "quotes around any line break are refused at the line that opens them" (seed: Int) {
  var rng = random.new(seed)
  var lines = odd_cells(edit rng)
  first = rng.below(lines.size - 1)
  edit opening = lines[first][rng.below(9)]
  opening = "\"{opening}"
  lines[rng.between(first + 1, lines.size - 1)][rng.below(9)] += "\""
  expect refusal_of(text_of(lines, line_ends[rng.below(3)]))
    == "Line {first + 1}: A cell holds a line break. Look for a stray quote."
}
