// The lines of a file that weren't used just as they were written.
import fields
import extra/data_table { column }
import ../file/row { Row }
import ../file/tidying { Reason, Tidied }
import ../rules/hours { whole_day }

data Line { number: Int, reason: Text, contents: Text }
Line is fields.Fields

fn Line.new(row: Row, reason: Str) -> Line {
  Line { number: row.line, reason, contents: row.cells().filter(cell => cell != "").join(", ") }
}

pub view FileLines(rows: Tidied) {
  live left_out = rows.left_out.map(left => Line(left.row, reason_text(left.reason)))
  live cut =
    rows.cut.map(row => Line(row, "It runs outside {whole_day.text()}, and the rest is used"))

  if not @left_out.is_empty() {
    <Lines id="left-out" title="Lines left out" lines={@left_out}/>
  }
  if not @cut.is_empty() { <Lines id="cut" title="Lines cut" lines={@cut}/> }
}

view Lines(title: Str, lines: List<Line>, ...details) {
  live columns = [
    column("number", "Line", cell_class: "line-number"),
    column("reason", "Reason", cell_class: "reason"),
    column("contents", "Row", cell_class: "contents"),
  ]

  live table = data_table.table(lines, line => "{line.number}", @columns)

  <details ...>
    <summary>{title}</summary>
    <data_table.Table table={@table} label={title} class="lines"/>
    if @table.page_count > 1 { <data_table.Footer table={@table}/> }
  </details>
}

fn reason_text(reason: Reason) -> Text {
  match reason {
    :weekend => "It's on a weekend"
    :outside_hours => "It's wholly outside {whole_day.text()}"
    :search_partly_outside => "The search is partly outside {whole_day.text()}"
    :unknown_date => "No room has a count in that date's open hours"
    :unknown_room => "The room has no count in any date's open hours"
    :unknown_room_that_day => "The room has no count in that date's open hours"
    :overlaps(line) => "It overlaps the booking on line {line}"
  }
}
