// The week at a glance: shading for rooms that were booked but empty, and discs for failed
// searches.
import ../figures
import ../report/brush { Brush, Cell, hour_count }
import ../report/heat { Heat }
import ../rules/calendar { Weekday }
import ../rules/hours { clock_text }
import ../state
import ./brushable { Brushable }
import ./panel { Panel }
import ./words { failed_searches, duration, percent }

pub view HeatMap() {
  live most_empty = figures.heat.map(heat => heat.empty_minutes).max() else 0
  live most_searches = figures.heat.map(heat => heat.searches.size).max() else 0

  <Panel
    id="week"
    title="When it happens"
    hint="{state.source.folded()}. Drag across some hours to filter the other charts."
  >
    <div class="map">
      <Headings/>
      <Brushable class="cells">
        for heat in figures.heat {
          <HeatCell heat={heat} most_empty={@most_empty} most_searches={@most_searches}/>
        }
        if state.filter.brush is some(brush) { <Outline brush={brush}/> }
      </Brushable>
    </div>
    <ul class="key">
      <li><i class="swatch ramp"></i>"Booked but empty, up to {duration(@most_empty)}"</li>
      <li><i class="swatch sample"></i>"Failed searches"</li>
      <li>
        <i class="swatch sample rescued"></i>
        "The share that's {words.rescued_in(state.filter.room)}"
      </li>
    </ul>
  </Panel>
}

view Headings() {
  <div class="hours">
    for column in 0..hour_count {
      hour = Cell.nearest(0, column).hour
      <Heading label="Every day at {clock_text(hour * 60)}" brush={Brush.all_week(hour)}>
        "{hour}"<span class="wide-only">":00"</span>
      </Heading>
    }
  </div>
  <div class="days">
    for weekday in Weekday.all {
      <Heading label="Every {weekday.title}" brush={Brush.all_day(weekday)}>
        {weekday.short}
      </Heading>
    }
  </div>
}

view Heading(label: Str, brush: Brush, children: view()) {
  <button
    class="plain"
    aria-label={label}
    aria-pressed={state.filter.is_brushing(brush)}
    on.click={state.toggle_brush(brush)}
  >
    children()
  </button>
}

view HeatCell(heat: Heat, most_empty: Int, most_searches: Int) {
  live count = heat.searches.size
  live rescued = figures.count_rescued(figures.scenario, heat.searches)
  live summary = "{Brush.on(heat.cell).text()}: {duration(heat.empty_minutes)} booked but empty, "
    + "{failed_searches(@count)}, {@rescued} rescued"

  <div
    class="cell"
    class.outside={not state.filter.has_time(heat.cell.weekday, heat.cell.hour * 60)}
    role="img"
    aria-label={@summary}
    data-tip={@summary}
    style.--heat="{percent(heat.empty_minutes, most_empty)}%"
  >
    if @count > 0 {
      <span
        class="disc"
        style.--size="{(F64(@count) / F64(max(1, most_searches))).sqrt()}"
        style.--share="{percent(@rescued, @count)}%"
      >
        <b>"{@count}"</b>
      </span>
    }
  </div>
}

view Outline(brush: Brush) {
  (first, last) = (brush.first(), brush.last())

  <div
    class="outline"
    style.grid-row="{first.row() + 1} / {last.row() + 2}"
    style.grid-column="{first.column() + 1} / {last.column() + 2}"
  ></div>
}
