// Goes through the rooms for the chosen search, and says what stood in its way in each.
import ../figures
import ../report/searches { FailedSearch }
import ../report/verdict { Verdict, judge }
import ../rules/day { Day, Search }
import ../rules/hours { clock_text }
import ../rules/rooms { Room }
import ../state
import ./words

pub view Explanation() {
  <div id="explanation" aria-live="polite">
    if figures.chosen_search is some(failed) {
      <Reasons failed={failed}/>
    } else if not figures.day_searches.is_empty() {
      <p class="muted">"Pick a failed search to see what stood in its way in each room."</p>
    }
  </div>
}

view Reasons(failed: FailedSearch) {
  live given = figures.scenario.replay_with(failed)
  live search = failed.search

  <p class="outcome">
    "{@search.member} wanted a room for {words.people(@search.people)}, {@search.span.text()}. "
    if figures.scenario.room_for(failed) is some(room) {
      <strong class="rescued">"Rescued in the {room.title}."</strong>
    } else {
      <strong>{why_not_rescued(figures.day, @search)}</strong>
    }
  </p>
  <dl>
    for room in state.building.rooms {
      verdict = judge(figures.day, @given, failed.id.position, room, figures.scenario.policy)
      <div class.given={verdict is :given} class.held={verdict is :held(_, _)}>
        <dt>{room.title}</dt>
        <dd>{reason(verdict, room)}</dd>
      </div>
    }
  </dl>
}

fn why_not_rescued(day: Day, search: Search) -> Str {
  if day.had_room_for(search) {
    "A room was vacant, so there's nothing to rescue."
  } else {
    "Still no room."
  }
}

fn reason(verdict: Verdict, room: Room) -> Text {
  match verdict {
    :given => "Free for the whole time"
    :no_count => "No count"
    :too_small => "Only {words.seats(room)}"
    :in_use(minute) => "In use at {clock_text(minute)}"
    :held(minute, booking) =>
      "Empty at {clock_text(minute)}, but held for {state.building.title_of(booking)}"
    :vacant => "Vacant for the whole time"
    :taken(member) => "Freed, but {member} asked first"
    :spare => "Also free, but not needed"
  }
}
