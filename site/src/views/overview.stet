// The finding in a sentence, and where all the open time went.
import ../figures
import ../report/standings { count_turned_away }
import ../state
import ./use_bar { UseBar, bar_order }
import ./words { duration, percent }

pub view Overview() {
  live tally = figures.selected.tally()

  <section class="overview" aria-label="Overview">
    <p class="finding">
      if @tally.booked() == 0 {
        "No booking matches the filters, and "
      } else {
        "Rooms stood empty for "
        <strong class="waste">"{percent(@tally.booked_but_empty(), @tally.booked())}%"</strong>
        if state.filter.is_empty() {
          " of the time they were booked, while "
        } else {
          " of this booked time, while "
        }
      }
      <strong class="searches">
        {figures.selected.searches.size.with_noun("search", "searches")}
      </strong>
      " for a room found nothing."
    </p>
    <div class="division">
      <UseBar tally={@tally} full={@tally.total()}/>
      <dl>
        for class in bar_order {
          <div data-tip={class.meaning} tabindex="0">
            <dt><i class="swatch use-{class.name}"></i>{class.title}</dt>
            <dd>
              "{duration(@tally.minutes(class))} "
              <small>"{percent(@tally.minutes(class), @tally.total())}%"</small>
            </dd>
          </div>
        }
      </dl>
      <Lead/>
    </div>
  </section>
}

view Lead() {
  live turned_away = count_turned_away(figures.abandoned, figures.selected)

  <a class="lead" href="#series">
    if @turned_away == 0 {
      "See the repeat reservations ↓"
    } else {
      "See the abandoned repeat reservations that turned away {@turned_away.with_noun("search", "searches")} ↓"
    }
  </a>
}
