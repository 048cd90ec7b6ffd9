import ../report/tally { Tally }
import ../rules/usage { Use }
import ./words { duration }

// The waste comes first, so that it can be compared from one bar to the next.
pub const bar_order: List<Use> = [:no_show, :left_early, :proper, :unbooked, :vacant]

// A stacked bar, which is full when the tally reaches `full` minutes.
pub view UseBar(tally: Tally, full: Int, ...span) {
  <span class="use-bar" aria-hidden="true" ...>
    for class in bar_order {
      minutes = tally.minutes(class)
      <span
        class="use-{class.name}"
        style.width="{F64(minutes * 100) / F64(max(1, full))}%"
        data-tip="{class.title}: {duration(minutes)}"
      ></span>
    }
  </span>
}
