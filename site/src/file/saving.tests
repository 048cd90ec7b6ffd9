import random
import unicode
import ../rules/day { Day }
import ../rules/helpers { monday }
import ../sample/floor
import ../sample/made_up
import ./examples { book_club, odd_file }
import ./opening { open }
import ./reading { read_rows }

fn reopened(building: Building) -> Building {
  opened = open(write_rows(list_rows(building, made_up.first_monday)))
  expect opened.rows.cut == [] and opened.rows.left_out == []
  expect "{opened.first_monday}" == "2027-01-04"
  opened.building
}

test "made-up weeks are saved and opened as just the same records" {
  weeks = made_up.building(each(1..9))
  expect reopened(weeks) == weeks
}

test "a day and rooms in which nobody was counted are still there after saving" {
  empty = Building { rooms: floor.all_rooms, days: [Day(monday(1), floor.all_rooms)], series: [] }
  expect reopened(empty) == empty
}

test "an odd file is saved and opened as just the same records, with nothing to tidy" (seed: Int) {
  var rng = random.new(seed)
  first = open(odd_file(edit rng) + "count,2026-12-28,9:00,9:01,Hall,0,,")
  second = open(write_rows(first.rows.used))
  expect second.building == first.building and second.first_monday == first.first_monday
  expect second.rows.used.map(row => row.cells()) == first.rows.used.map(row => row.cells())
  expect second.rows.cut == [] and second.rows.left_out == []
}

// Pieces of a name that mean something to CSV, or to a spreadsheet.
const marks: List<Text> = [
  "'",
  "\"",
  ",",
  ";",
  "=",
  "+",
  "-",
  "@",
  " ",
  "\t",
  "\u{a0}",
  "\u{feff}",
  "0",
  "7",
  "é",
  "true",
]

test "any name that can be read is kept by saving" (pieces: List<u8>) {
  name = Text(unicode.trim(pieces.map(piece => marks[Int(piece) % marks.size]).join("")))
  if name == "" { return }
  rows = read_rows(book_club)[1..3].map(row => Row { ..row, room: name })
  booking = Row { ..rows[1], who: name, series: name }
  expect read_rows(write_rows([rows[0], booking])).map(row => row.cells())
    == [rows[0].cells(), booking.cells()]
}

test "no name is saved as a formula" {
  name = each("=1+1", "@SUM(A1)", "+cmd|x", "-2+3")
  saved = write_rows([Row { kind: :room, room: name, people: 2 }])
  expect csv.rows(saved, ',')[1][4] == "'{name}" and read_rows(saved)[0].room == name
}
