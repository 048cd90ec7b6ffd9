// The repeating series as a table that can be sorted, with each one's attendance.
import fields
import extra/data_table { column }
import ../report/standings { Standing }
import ../rules/series { Meeting, Series, missed_in_a_row }
import ../state
import ./words { duration }

// What the table sorts by. The cells draw the rest from the standing that has this id.
data Row { id: Int, title: Text, starts: Text, empty_minutes: Int, turned_away: Int }
Row is fields.Fields

fn Row.new(standing: Standing) -> Row {
  series = standing.series
  Row {
    id: series.id,
    title: series.title,
    starts: "{Int(series.weekday)} {series.span.from.zero_pad(4)}",
    empty_minutes: standing.empty_minutes,
    turned_away: standing.turned_away,
  }
}

pub view SeriesTable(standings: List<Standing>, empty: Str) {
  live columns = [
    column("title", "Series", cell_class: "series"),
    column("starts", "Holds", cell_class: "holds"),
    column("attendance", "Attendance", has_data: false),
    column("empty_minutes", "Empty", cell_class: "empty-time"),
    column("turned_away", "Turned away", cell_class: "turned-away"),
    column("cancel", "What if", has_data: false),
  ]

  live table = data_table.table(
    standings.map(standing => Row(standing)),
    row => "{row.id}",
    @columns,
    default_sort: "-turned_away",
  )

  <data_table.Table table={@table} label="Repeating series" empty={empty} class="series-table">
    view cell(row, field) {
      standing = standings.first_where(it => it.series.id == row.id) else return
      series = standing.series
      match field {
        "title" => <Title standing={standing}/>
        "starts" => "{series.room.title}, {series.schedule()}"
        "attendance" => <Attendance standing={standing}/>
        "empty_minutes" => "{duration(row.empty_minutes)}"
        "turned_away" => <TurnedAway count={row.turned_away} most={most_turned_away(standings)}/>
        else => if standing.is_abandoned { <CancelSwitch series={series}/> }
      }
    }
  </data_table.Table>
  if @table.page_count > 1 { <data_table.Footer table={@table}/> }
}

fn most_turned_away(standings: [Standing]) -> Int {
  standings.map(it => it.turned_away).max() else 0
}

view Title(standing: Standing) {
  series = standing.series

  <button
    class="link name"
    aria-pressed={state.filter.series == series.id}
    on.click={state.toggle_series(series.id)}
  >
    {series.title}
  </button>
  <small class="host muted">" {series.host}, {words.people(series.people)}"</small>
}

view Attendance(standing: Standing) {
  <span class="meetings">
    for meeting in standing.meetings key meeting.date {
      <MeetingMark series={standing.series} meeting={meeting}/>
    }
    <small class.abandoned={standing.is_abandoned}>{attendance_text(standing)}</small>
  </span>
}

fn attendance_text(standing: Standing) -> Text {
  claim (result == "In use")
    == (not standing.is_abandoned and standing.meetings.any(meeting => meeting.was_attended))

  if not standing.is_abandoned {
    has_met = standing.meetings.any(meeting => meeting.was_attended)
    return if has_met { "In use" } else { "Not used yet" }
  }

  missed = missed_in_a_row(standing.meetings)
  if missed == standing.meetings.size { "Never came" } else { "Missed the last {missed}" }
}

view MeetingMark(series: Series, meeting: Meeting) {
  live label = "{series.title}, {state.source.short_date(meeting.date)}: "
    + (if meeting.was_attended { "attended" } else { "nobody came" })

  <button
    class="plain meeting"
    class.missed={not meeting.was_attended}
    aria-label={@label}
    data-tip={@label}
    on.click={
      state.show_day(meeting.date)
      Window.focus("day")
      Window.scroll_to("day")
    }
  ></button>
}

view TurnedAway(count: Int, most: Int) {
  <span class="meter"><i style.width="{words.percent(count, most)}%"></i></span>
  <b>"{count}"</b>
}

view CancelSwitch(series: Series) {
  <label class="cancel">
    <input
      type="checkbox"
      role="switch"
      aria-label="Cancel {series.title}"
      checked={state.canceled.has(series.id)}
      on.change={state.set_canceled([series.id], checked)}
    />
    "Cancel it"
  </label>
}
