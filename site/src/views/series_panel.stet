// The abandoned repeat reservations, and the members that they turned away.
import ../figures
import ../report/standings { Standing, count_turned_away }
import ../state
import ./panel { Panel }
import ./series_table { SeriesTable }
import ./words { duration }

pub view SeriesPanel() {
  var shows_all = false

  <Panel
    id="series"
    title="Repeat reservations that nobody uses"
    hint="A series is abandoned once it has missed its last three meetings. Click a name to filter by it, or a meeting to see that day."
  >
    <div class="row">
      <Summary abandoned={figures.abandoned}/>
      <div class="row end">
        <div class="segmented" role="group" aria-label="Series to list">
          <button aria-pressed={not @shows_all} on.click={@shows_all = false}>"Abandoned"</button>
          <button aria-pressed={@shows_all} on.click={@shows_all = true}>"All series"</button>
        </div>
        <CancelAll ids={figures.abandoned.map(standing => standing.series.id)}/>
      </div>
    </div>
    <SeriesTable
      standings={if @shows_all { figures.standings } else { figures.abandoned }}
      empty={
        if state.filter.is_empty() {
          if @shows_all { "No booking is part of a series." } else { "No series is abandoned." }
        } else if @shows_all {
          "No series matches the filters."
        } else {
          "No abandoned series matches the filters."
        }
      }
    />
    <p class="footnote">
      "A series turned a search away if canceling that series alone would have rescued it. "
      "Two series can share the blame for one search, which the total counts once. "
      "Canceling several series together can rescue more searches than they turned away one by one. "
      "Canceling gives back only the bookings that nobody came to."
      if state.filter.size is not none {
        " Empty time goes by the size that a series booked for, and a search by its own size."
      }
    </p>
  </Panel>
}

view Summary(abandoned: List<Standing>) {
  live turned_away = count_turned_away(abandoned, figures.across_series)

  <p class="summary">
    <strong>"{abandoned.size} abandoned series"</strong>
    " held rooms empty for "
    <strong>{duration(abandoned.sum(standing => standing.empty_minutes))}</strong>
    " and turned away "
    <strong>{@turned_away.with_noun("search", "searches")}</strong>
    "."
  </p>
}

// This acts on the abandoned series that are listed, and not on any that the filters hide.
view CancelAll(ids: List<Int>) {
  live are_canceled = not ids.is_empty() and ids.all(id => state.canceled.has(id))

  <button
    class.primary={not @are_canceled}
    disabled={ids.is_empty()}
    on.click={state.set_canceled(ids, not @are_canceled)}
  >
    if @are_canceled { "Restore the abandoned" } else { "Cancel the abandoned" }
  </button>
}
