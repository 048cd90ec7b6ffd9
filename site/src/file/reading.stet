// Reads a file's rows, or refuses it at its first bad line.
import csv
import time
import unicode
import ./row { ClockTime, Column, Kind, Period, Refusal, Row, header, most_people }

// A row that isn't blank, as its trimmed cells. It has none if its quotes make no sense.
data Line { number: Int, cells: List<Text>, has_line_break: Bool = false }

pub fn read_rows(text: Str) -> List<Row> {
  lines = split_lines(text)
  first = lines.first() else fail wrong_header(1)
  first.refuse_a_line_break()
  if not is_header(first.cells) { fail wrong_header(first.number) }

  // A room may be listed below the rows that name it, and even below a bad line.
  var listed_at = Map<Text, Int>()
  for line in lines {
    if line.cell(:kind) == "room" { _ = listed_at.get_or_insert(line.cell(:room), line.number) }
  }

  // Stray quotes may have swallowed a room's row. The file is then refused at those instead.
  may_hide_a_room = lines.any(line => line.has_line_break)
  lines[1..].map(line => {
    row = line.row()
    if row.kind == :search { return row }
    listing = listed_at.get(row.room) else {
      if may_hide_a_room { return row }
      fail line.refusal("The room “{row.room}” is never listed.")
    }

    if row.kind == :room and listing != line.number {
      fail line.refusal("The room “{row.room}” is already listed, on line {listing}.")
    }

    row
  })
}

fn split_lines(text: Str) -> List<Line> {
  leniency = csv.Leniency { quotes: :allow_bare, trim_around_quotes: true }
  repaired = csv.repair(text, ',', leniency)
  var reader = csv.line_reader(','), lines = List<Line>()
  (reader.reread_after_error, reader.max_row_bytes) = (true, repaired.size + 1)
  for raw in repaired.split('\n') {
    keep(edit lines, reader.add_line(raw), reader)
    while reader.reread_next() is some(outcome) { keep(edit lines, outcome, reader) }
  }

  while reader.is_mid_row() { keep(edit lines, reader.end(), reader) }
  lines
}

fn keep(edit lines: List<Line>, outcome: csv.LineResult, reader: csv.LineReader) {
  match outcome {
    :need_input => {}
    :invalid(_) => lines.push(Line { number: reader.line, cells: [] })
    :row => {
      // This comes before trimming, which would take a line break off either end of a cell.
      has_line_break = reader.row.any(cell => cell.has('\n') or cell.has('\r'))
      cells = reader.row.map(value_in)
      if has_line_break or cells.any(cell => not cell.is_empty()) {
        lines.push(Line { number: reader.line, cells, has_line_break })
      }
    }
  }
}

// This takes off the ' that saving puts before a name that looks like a formula.
fn value_in(cell: Str) -> Text { unicode.trim(csv.unescape_formula(unicode.trim(cell))) }

// A spreadsheet may save empty columns after the last.
fn is_header(cells: [Text]) -> Bool {
  cells.strip_prefix(header) is some(rest) and rest.all(cell => cell.is_empty())
}

fn wrong_header(line: Int) -> Refusal {
  Refusal { line, why: "The header has to be {header.join(",")}." }
}

fn Line.refusal(self, why: Str) -> Refusal { Refusal { line: @number, why } }

// It's valid CSV, but it's also how the rows between two stray quotes get lost.
fn Line.refuse_a_line_break(self) {
  if @has_line_break {
    fail @refusal("A cell holds a line break. Look for a stray quote.")
  }
}

// A row may stop short of its last cells.
fn Line.cell(self, column: Column) -> Str {
  if Int(column) < @cells.size { @cells[Int(column)] } else { "" }
}

fn Line.needed(self, column: Column) -> Str {
  if @cell(column).is_empty() { fail @refusal("The “{column.name}” cell is empty.") }
  @cell(column)
}

fn Line.row(self) -> Row {
  @refuse_a_line_break()
  if @cells.is_empty() { fail @refusal("A quote or a line break is out of place.") }
  kind = Kind.from_name(@needed(:kind))
    else fail @refusal("The kind “{@cell(:kind)}” isn't room, booking, count or search.")
  Row {
    line: @number,
    kind,
    period: if kind == :room { none } else { @period() },
    room: if kind == :search { "" } else { @needed(:room) },
    people: @people(fewest: if kind == :count { 0 } else { 1 }),
    who: if kind is :booking | :search { @needed(:who) } else { "" },
    series: if kind == :booking { @cell(:series) } else { "" },
  }
}

fn Line.period(self) -> Period {
  date = time.Date.parse(@needed(:date))
    else fail @refusal("“{@cell(:date)}” isn't a real date, written like 2027-03-01.")
  (from, to) = (@clock_time(:from), @clock_time(:to))
  if to <= from {
    fail @refusal("The end, {@cell(:to)}, isn't after the start, {@cell(:from)}.")
  }

  Period { date, from, to }
}

fn Line.clock_time(self, column: Column) -> ClockTime {
  parse_time(@needed(column))
    else fail @refusal("“{@cell(column)}” isn't a time from 0:00 to 24:00.")
}

// A spreadsheet may add ":00" for the seconds.
fn parse_time(text: Str) -> ClockTime? {
  ([hours, minutes] | [hours, minutes, "00"]) = text.split(':').list() else return none
  if hours.size > 2 or minutes.size != 2 { return none }
  (hour, minute) = (try hours.parse_digits(10), try minutes.parse_digits(10))
  if minute < 60 { ClockTime.of(hour * 60 + minute) } else { none }
}

fn Line.people(self, fewest: Int) -> Int {
  if @needed(:people).parse_digits(10) is some(people) and fewest <= people <= most_people {
    return people
  }

  fail @refusal("“{@cell(:people)}” isn't a number of people from {fewest} to {most_people}.")
}
