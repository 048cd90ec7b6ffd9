// What the five classes mean, for anyone who can't hover over the overview.
import ../rules/hours { clock_text, closes, opens }
import ../rules/spillover { longest_spillover, shortest_booking_to_spill_into }
import ../rules/usage { Use }

pub view Definitions() {
  <section aria-label="How minutes are counted">
    <h2>"Every open minute is in exactly one class"</h2>
    <dl>
      for class in Use.all {
        <div>
          <dt><i class="swatch use-{class.name}"></i>{class.title}</dt>
          <dd>"{class.meaning}."</dd>
        </div>
      }
    </dl>
    <div id="spillover">
      <p>
        "A booking of {shortest_booking_to_spill_into} minutes or more starts with an "
        <b>"overrun"</b>
        " if the room is in use in the minute before it, stays in use for its first 1 to "
        "{longest_spillover} minutes, and is then empty for at least a minute. A shorter booking, or "
        "one at {clock_text(opens)}, never has one. A group that came early, and left within "
        "{longest_spillover} minutes of its start, looks the same."
      </p>
      <p>
        "A booking of {shortest_booking_to_spill_into} minutes or more ends with an "
        <b>"early arrival"</b>
        " if, apart from any overrun, the room is in use for just its last 1 to "
        "{longest_spillover} minutes, and is still in use in the minute after it. A shorter "
        "booking, or one that ends at {clock_text(closes)}, never has one. A group that comes that "
        "late, and stays on, looks the same."
      </p>
      <p>
        "An overrun or an early arrival is unbooked use, however many people there are and whether "
        "or not they had booked. It belongs to the size that was counted and to no series, and is "
        "never given to a search. Otherwise its booking is judged as if the room had been empty: "
        "it's a no-show until somebody comes, and the wait still runs from its start."
      </p>
    </div>
  </section>
}
