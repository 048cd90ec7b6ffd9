// The slider and its result stay in sight, since every chart answers to them.
import ../figures
import ../state
import ./words { grace_text }

pub view Dock() {
  live grace = grace_text(figures.scenario.policy.grace)
  live rescued = figures.scenario.count_rescued(figures.searches)
  live late = figures.scenario.late_groups.size

  <aside class="dock" aria-label="What if">
    <div class="controls">
      <label>
        <span>"Release a room that nobody has come to: " <strong>{@grace}</strong></span>
        <input
          type="range"
          id="grace"
          min="0"
          max={state.graces.size - 1}
          aria-valuetext={@grace}
          value={state.notch}
          on.input={state.move_slider(value)}
        />
      </label>
      <div class="results" role="status">
        <p class="gain">
          <strong>"{@rescued}"</strong>
          <span>" of {words.failed_searches(figures.searches.size)} rescued"</span>
        </p>
        <p class="cost">
          <strong>"{@late}"</strong>
          <span>
            if @late == 1 { " late group loses" } else { " late groups lose" } " their booking"
          </span>
        </p>
      </div>
    </div>
  </aside>
}
