// One day, minute by minute, with a calendar to choose it from.
import ../rules/day { Day }
import ../rules/usage { Use }
import ../state
import ./panel { Panel }
import ./timeline { Timeline }

pub view DayPanel() {
  <Panel
    id="day"
    title="{state.day.date.text()}, minute by minute"
    hint="Each frame is a booking, laid over what the room's sensor counted."
  >
    <Calendar/>
    <Timeline/>
    <Key/>
  </Panel>
}

view Calendar() {
  live most = state.building.days.map(day => day.searches.size).max() else 0

  <div class="calendar" role="group" aria-label="Day to show">
    for week in state.building.days.chunks_by(day => day.date.week) key week[0].date.week {
      <div class="week">
        <small>"Week {week[0].date.week}"</small>
        for day in week key day.date { <DayButton day={day} most={@most}/> }
      </div>
    }
  </div>
}

// The button fills up with the number of searches that failed that day.
view DayButton(day: Day, most: Int) {
  <button
    class="plain"
    aria-label={day.date.text()}
    aria-pressed={day.date == state.day.date}
    data-tip="{day.date.text()}: {day.searches.size.with_noun("failed search", "failed searches")}"
    style.--fill="{day.searches.size * 100 / max(1, most)}%"
    on.click={state.show_day(day.date)}
  >
    {day.date.weekday.short.first_bytes(2)}
  </button>
}

view Key() {
  <ul class="key">
    for class in Use.all {
      <li><i class="swatch use-{class.name}"></i>{class.title}</li>
    }
    <li><i class="swatch headcount"></i>"Share of seats filled"</li>
  </ul>
}
