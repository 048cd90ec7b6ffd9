// A button for each day, with a square for each of its failed searches.
import ../figures
import ../rules/calendar { Date }
import ../state
import ./words { failed_searches }

pub view CalendarStrip() {
  <div class="calendar" role="group" aria-label="Day to show">
    for week in state.building.days.chunks_by(day => day.date.week) key week[0].date.week {
      <div class="week">
        for day in week key day.date { <DayButton date={day.date}/> }
        <small>{state.source.week_title(week[0].date)}</small>
      </div>
    }
  </div>
}

view DayButton(date: Date) {
  live title = state.source.long_date(date)
  live searches = figures.selected.searches.filter(failed => failed.date == date)
  live rescued = figures.count_rescued(figures.scenario, @searches)

  <button
    class="plain"
    aria-label={@title}
    aria-pressed={date == figures.day.date}
    data-tip="{@title}: {failed_searches(@searches.size)}, {@rescued} rescued"
    style.grid-column="{Int(date.weekday) + 1}"
    on.click={state.show_day(date)}
  >
    <span class="squares">
      for i in 0..@searches.size { <i class.rescued={i < @rescued}></i> }
    </span>
    <span class="weekday">{date.weekday.short.first_bytes(2)}</span>
    if state.source.real_date(date) is some(real) { <span class="day-of-month">"{real.day}"</span> }
  </button>
}
