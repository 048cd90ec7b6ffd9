// Reads a file's rows, or refuses it at its first bad line.
import csv
import time
import unicode
import ./row { ClockTime, Column, Kind, Period, Refusal, Row, header, most_people }

// What stops a line from being read as cells. A line break in a cell is valid CSV, but it's also
// how the rows between two stray quotes get lost.
table Flaw   | why: Str {
  line_break | "A cell holds a line break. Look for a stray quote."
  bad_quotes | "A quote or a line break is out of place."
}

type Contents = cells(List<Text>) | flawed(Flaw)

// A line that isn't blank. Its cells are trimmed.
data Line { number: Int, contents: Contents }

pub fn read_rows(text: Str) -> List<Row> {
  lines = split_lines(text)
  check_header(lines)
  listed_at = find_listings(lines)
  if find_unlisted(lines, listed_at) is some(at) {
    // Any other fault in this line, or in one above it, is named first.
    for line in lines[1..at + 1] { _ = line.row(listed_at) }
    fail lines[at].refusal("The room “{lines[at].cell(:room)}” is never listed.")
  }

  lines[1..].map(line => line.row(listed_at))
}

fn check_header(lines: [Line]) {
  first = lines.first() else fail wrong_header(1)
  match first.contents {
    :cells(cells) if is_header(cells) => {}
    :flawed(:line_break) => fail first.refusal(Flaw.line_break.why)
    else => fail wrong_header(first.number)
  }
}

// The line that first lists each room. It may be below the rows that name it, or below a bad line.
fn find_listings(lines: [Line]) -> Map<Text, Int> {
  var listed_at = Map<Text, Int>()
  for line in lines {
    if line.cell(:kind) == "room" { _ = listed_at.get_or_insert(line.cell(:room), line.number) }
  }

  listed_at
}

// The position of the first line whose room is never listed. That can't be said of any room in a
// file with a line break, since the quotes around it may have swallowed the room's row.
fn find_unlisted(lines: [Line], listed_at: Map<Text, Int>) -> Int? {
  if lines.any(line => line.contents is :flawed(:line_break)) { return none }
  lines.find_where(line => {
    line.cell(:kind) is "booking" | "count" and not listed_at.has(line.cell(:room))
  })
}

fn split_lines(text: Str) -> List<Line> {
  leniency = csv.Leniency { quotes: :allow_bare, trim_around_quotes: true }
  repaired = csv.repair(text, ',', leniency)
  var reader = csv.line_reader(','), lines = List<Line>()
  (reader.reread_after_error, reader.max_row_bytes) = (true, repaired.size + 1)
  for raw in repaired.split('\n') {
    keep(edit lines, reader.add_line(raw), reader)
    while reader.reread_next() is some(outcome) { keep(edit lines, outcome, reader) }
  }

  while reader.is_mid_row() { keep(edit lines, reader.end(), reader) }
  lines
}

fn keep(edit lines: List<Line>, outcome: csv.LineResult, reader: csv.LineReader) {
  contents: Contents = match outcome {
    :need_input => return
    :invalid(_) => :flawed(:bad_quotes)
    :row => contents_of(reader.row)
  }

  is_blank = contents is :cells(cells) and cells.all(cell => cell.is_empty())
  if not is_blank { lines.push(Line { number: reader.line, contents }) }
}

fn contents_of(row: [Text]) -> Contents {
  // This comes before trimming, which would take a line break off either end of a cell.
  if row.any(cell => cell.has('\n') or cell.has('\r')) { return :flawed(:line_break) }
  :cells(row.map(value_in))
}

// This takes off the ' that saving puts before a name that looks like a formula.
fn value_in(cell: Str) -> Text { unicode.trim(csv.unescape_formula(unicode.trim(cell))) }

// A spreadsheet may save empty columns after the last.
fn is_header(cells: [Text]) -> Bool {
  cells.strip_prefix(header) is some(rest) and rest.all(cell => cell.is_empty())
}

fn wrong_header(line: Int) -> Refusal {
  Refusal { line, why: "The header has to be {header.join(",")}." }
}

fn Line.refusal(self, why: Str) -> Refusal { Refusal { line: @number, why } }

// A row may stop short of its last cells, and a flawed line has none.
fn Line.cell(self, column: Column) -> Str {
  if @contents is :cells(cells) and Int(column) < cells.size { cells[Int(column)] } else { "" }
}

fn Line.needed(self, column: Column) -> Str {
  if @cell(column).is_empty() { fail @refusal("The “{column.name}” cell is empty.") }
  @cell(column)
}

fn Line.row(self, listed_at: Map<Text, Int>) -> Row {
  if @contents is :flawed(flaw) { fail @refusal(flaw.why) }
  kind = Kind.from_name(@needed(:kind))
    else fail @refusal("The kind “{@cell(:kind)}” isn't room, booking, count or search.")
  row = Row {
    line: @number,
    kind,
    period: if kind == :room { none } else { @period() },
    room: if kind == :search { "" } else { @needed(:room) },
    people: @people(fewest: if kind == :count { 0 } else { 1 }),
    who: if kind is :booking | :search { @needed(:who) } else { "" },
    series: if kind == :booking { @cell(:series) } else { "" },
  }

  if kind == :room and listed_at[row.room] != @number {
    fail @refusal("The room “{row.room}” is already listed, on line {listed_at[row.room]}.")
  }

  row
}

fn Line.period(self) -> Period {
  date = time.Date.parse(@needed(:date))
    else fail @refusal("“{@cell(:date)}” isn't a real date, written like 2027-03-01.")
  (from, to) = (@clock_time(:from), @clock_time(:to))
  if to <= from {
    fail @refusal("The end, {@cell(:to)}, isn't after the start, {@cell(:from)}.")
  }

  Period { date, from, to }
}

fn Line.clock_time(self, column: Column) -> ClockTime {
  parse_time(@needed(column))
    else fail @refusal("“{@cell(column)}” isn't a time from 0:00 to 24:00.")
}

// A spreadsheet may add ":00" for the seconds.
fn parse_time(text: Str) -> ClockTime? {
  ([hours, minutes] | [hours, minutes, "00"]) = text.split(':').list() else return none
  if hours.size > 2 or minutes.size != 2 { return none }
  (hour, minute) = (try hours.parse_digits(10), try minutes.parse_digits(10))
  if minute < 60 { ClockTime.of(hour * 60 + minute) } else { none }
}

fn Line.people(self, fewest: Int) -> Int {
  if @needed(:people).parse_digits(10) is some(people) and fewest <= people <= most_people {
    return people
  }

  fail @refusal("“{@cell(:people)}” isn't a number of people from {fewest} to {most_people}.")
}
