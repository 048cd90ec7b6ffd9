// Every notch of the slider side by side, with its rescues above the line and its cost below.
import ../figures
import ../state
import ./panel { Panel }
import ./words { wait_text }

data Outcome { rescued: Int, late: Int }

pub view TradeOff() {
  live outcomes = figures.scenarios.map(scenario => Outcome {
    rescued: figures.count_rescued(scenario, figures.selected.searches),
    late: figures.count_late(scenario),
  })

  live most_rescued = @outcomes.map(outcome => outcome.rescued).max() else 0
  live most_late = @outcomes.map(outcome => outcome.late).max() else 0

  <Panel
    id="trade-off"
    title="How long should a room wait?"
    hint="A short wait frees more time, but takes the booking from groups that were only running late. Pick a wait here, or with the slider."
  >
    <ul class="key">
      <li>
        <i class="swatch rescued-bar"></i>"Failed searches {words.rescued_in(state.filter.room)}"
      </li>
      <li><i class="swatch late-bar"></i>"Late groups that lose their booking"</li>
    </ul>
    // Both kinds of bar have the same scale, and the tallest of each together fill the chart.
    <div
      class="notches"
      style.--most-rescued="{@most_rescued}"
      style.--most-late="{@most_late}"
      style.--range="{max(1, @most_rescued + @most_late)}"
    >
      for notch, outcome in @outcomes key notch { <Notch notch={notch} outcome={outcome}/> }
    </div>
    <p class="footnote">
      "Searches are replayed in the order they were made, and each gets the smallest room that's "
      "free for its whole length. Time that a late group really spent in its room is never handed out. "
      "Searches are served in order, so a shorter wait can rescue fewer."
    </p>
  </Panel>
}

view Notch(notch: Int, outcome: Outcome) {
  live wait = state.waits[notch]

  <button
    class="plain"
    aria-label="Release {wait_text(@wait)}"
    aria-description="{outcome.rescued} rescued, {outcome.late} late"
    aria-pressed={notch == state.notch}
    on.click={state.move_slider(notch)}
  >
    <span class="above">
      "{outcome.rescued}" <i class="rescued-bar" style.--count="{outcome.rescued}"></i>
    </span>
    <span class="wait">
      if @wait is some(minutes) {
        "{minutes}" <span class="wide-only">" min"</span>
      } else {
        "Never"
      }
    </span>
    <span class="below">
      <i class="late-bar" style.--count="{outcome.late}"></i> "{outcome.late}"
    </span>
  </button>
}
