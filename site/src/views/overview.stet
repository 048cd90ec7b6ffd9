// The finding in a sentence, and where all the open time went.
import ../figures
import ./use_bar { UseBar, bar_order }
import ./words { duration, percent }

pub view Overview() {
  live tally = figures.selected.tally()

  <section class="overview" aria-label="Overview">
    <p class="finding">
      "Rooms stood empty for "
      <strong class="waste">"{percent(@tally.booked_but_empty(), @tally.booked())}%"</strong>
      " of the time they were booked, while "
      <strong class="searches">
        {figures.selected.searches.size.with_noun("search", "searches")}
      </strong>
      " for a room came up with nothing."
    </p>
    <div class="division">
      <UseBar tally={@tally} full={@tally.total()}/>
      <dl>
        for class in bar_order {
          <div data-tip={class.meaning} tabindex="0">
            <dt><i class="swatch use-{class.name}"></i>{class.title}</dt>
            <dd>
              "{duration(@tally.minutes(class))} "
              <small>"{percent(@tally.minutes(class), @tally.total())}%"</small>
            </dd>
          </div>
        }
      </dl>
    </div>
  </section>
}
