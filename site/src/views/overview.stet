// The finding in a sentence, and where all the open time went.
import ../figures
import ../report/standings { count_turned_away }
import ../state
import ./use_bar { UseBar, bar_order }
import ./words { duration, percent }

// A hidden copy of each sentence, at its longest, reserves its height. Otherwise the heat map would
// jump under a drag as the words rewrap.
live search_count = state.building.days.sum(day => day.searches.size)
live widest_count = "8".repeat(max(3, "{@search_count}".size)).to_int() else panic("it's digits")

pub view Overview() {
  live tally = figures.selected.tally()
  live share = if @tally.booked() == 0 {
    none
  } else {
    some(percent(@tally.booked_but_empty(), @tally.booked()))
  }

  <section class="overview" aria-label="Overview">
    <div class="headline reserved">
      <p class="finding">
        <Finding
          share={@share}
          is_filtered={not state.filter.is_empty()}
          searches={figures.selected.searches.size}
        />
      </p>
      <p class="longest"><Finding share={100} is_filtered={false} searches={@widest_count}/></p>
    </div>
    <div class="division">
      <UseBar tally={@tally} full={@tally.total()}/>
      <dl>
        for class in bar_order {
          <div data-tip={class.meaning} tabindex="0">
            <dt><i class="swatch use-{class.name}"></i>{class.title}</dt>
            <dd>
              "{duration(@tally.minutes(class))} "
              <small>"{percent(@tally.minutes(class), @tally.total())}%"</small>
            </dd>
          </div>
        }
      </dl>
      <Lead/>
    </div>
  </section>
}

// `share` is the percentage of the booked time that was empty, or none if nothing was booked.
view Finding(share: Int?, is_filtered: Bool, searches: Int) {
  if share is some(empty) {
    "Rooms stood empty for "
    <strong class="waste">"{empty}%"</strong>
    if is_filtered {
      " of this booked time, while "
    } else {
      " of the time they were booked, while "
    }
  } else if is_filtered {
    "No booking matches the filters, and "
  } else {
    "No room was booked, and "
  }
  <strong class="searches">{searches.with_noun("search", "searches")}</strong>
  " for a room found nothing."
}

view Lead() {
  live chosen = state.building.series.first_where(series => state.filter.series == series.id)

  // A chosen series' searches are just those that it turned away.
  live label = if @chosen is some(series) {
    lead_to_series(series.title, figures.selected.searches.size)
  } else {
    lead_to_abandoned(count_turned_away(figures.abandoned, figures.selected))
  }

  <div class="onward reserved">
    <a class="lead" href="#series">{@label}</a>
    <span class="longest">{lead_to_abandoned(@widest_count)}</span>
    if @chosen is some(series) {
      <span class="longest">{lead_to_series(series.title, @widest_count)}</span>
    }
  </div>
}

fn lead_to_series(title: Str, turned_away: Int) -> Text {
  "See {title}, which turned away {turned_away.with_noun("search", "searches")} ↓"
}

fn lead_to_abandoned(turned_away: Int) -> Text {
  if turned_away == 0 { return "See the repeat reservations ↓" }
  "See the abandoned repeat reservations that turned away {turned_away.with_noun("search", "searches")} ↓"
}
