// The slider and its result stay in sight, so that their effect on any chart can be watched.
import icons { Icon }
import ../figures
import ../state
import ./words { wait_text }

pub view Dock() {
  live wait = wait_text(figures.scenario.policy.wait)
  live rescued = figures.count_rescued(figures.scenario, figures.selected.searches)
  live elsewhere = figures.scenario.count_rescued(figures.selected.searches, none) - @rescued
  live late = figures.count_late(figures.scenario)

  // The most that any notch needs.
  live digits = figures.scenarios
      .map(scenario => {
        most = max(
          figures.count_rescued(scenario, figures.selected.searches),
          figures.count_late(scenario),
        )
        "{most}".size
      })
      .max()
    else 0

  <aside class="dock" aria-label="What if" tabindex="-1">
    if not state.filter.is_empty() { <Chips/> }
    <div class="controls">
      <label>
        <span>
          "Release an unclaimed room: "
          <strong>{@wait}</strong>
          if not state.canceled.is_empty() {
            ", with " <strong>"{state.canceled.size} series canceled"</strong>
          }
        </span>
        <input
          type="range"
          id="wait"
          min="0"
          max={state.waits.size - 1}
          aria-valuetext={@wait}
          value={state.notch}
          on.input={state.move_slider(value)}
        />
      </label>
      <div class="results" role="status" style.--digits="{@digits}">
        <p class="gain">
          <strong>"{@rescued}"</strong>
          <span>
            " of {words.failed_searches(figures.selected.searches.size)} "
            {words.rescued_in(state.filter.room)}
          </span>
        </p>
        if state.filter.room is not none {
          <p class="elsewhere">
            if @elsewhere > 0 { "{@elsewhere} more in other rooms" }
          </p>
        }
        <p class="cost">
          <strong>"{@late}"</strong>
          <span>
            if @late == 1 { " late group loses" } else { " late groups lose" } " their booking"
          </span>
        </p>
      </div>
    </div>
  </aside>
}

view Chips() {
  <div class="chips">
    <span>"Showing only"</span>
    if state.filter.brush is some(brush) {
      <Chip label={brush.text()} on.remove={state.set_brush(none)}/>
    }
    if state.filter.room is some(room) {
      <Chip label={room.title} on.remove={state.toggle_room(room)}/>
    }
    if state.filter.size is some(size) {
      <Chip label={size.title} on.remove={state.toggle_size(size)}/>
    }
    for series in state.building.series if state.filter.series == series.id {
      <Chip label={series.title} on.remove={state.toggle_series(series.id)}/>
    }
    <button class="plain clear" on.click={state.clear_filter()}>"Show everything"</button>
  </div>
}

view Chip(label: Str, on.remove) {
  <button class="plain filter-chip" aria-label="Stop showing only {label}" on.click={on.remove()}>
    <span>{label}</span>
    <Icon name={icons.x}/>
  </button>
}
