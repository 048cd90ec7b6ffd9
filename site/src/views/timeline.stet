// A track for each room, on which the day's bookings lie over its use.
import icons { Icon }
import page
import widgets/list_keys
import ../figures
import ../report/layout { believed_counts, freed_spans, stack_in_rows }
import ../report/searches { FailedSearch }
import ../rules/diary { Booking }
import ../rules/hours { clock_text, closing_hour, minutes_open, opening_hour, opens, whole_day }
import ../rules/rooms { Room }
import ../rules/usage { Stretch, divide }
import ../state
import ./block { Block }
import ./words

// This many minutes show before the one that's scrolled to, to keep it clear of the rooms' names.
const lead_in = 15

pub view Timeline() {
  task scroll_to_what_is_picked {
    restart on figures.day, state.filter

    minute = figures.selected.first_minute_on(figures.day.date) else opens
    await next_draw()
    track = page.rect("#timeline .track") else return
    left = track.width * F64(minute - lead_in - opens) / F64(minutes_open)
    Window.scroll("timeline", left.to_int_clamped(0, Int.max_value()), 0)
  }

  <p class="footnote sideways">"Scroll sideways for the rest of the day →"</p>
  <div id="timeline" class="scroller" tabindex="0" role="group" aria-label="Timeline">
    <div class="timeline">
      <Ruler/>
      for room in state.building.rooms { <RoomLane room={room}/> }
      <SearchTrack/>
      if figures.chosen_search is some(failed) {
        <div class="overlay"><Block span={failed.search.span} class="band"/></div>
      }
    </div>
  </div>
}

view Ruler() {
  <div class="lane ruler" aria-hidden="true">
    <div class="name"></div>
    <div class="hours">
      for hour in opening_hour..closing_hour { <span>{clock_text(hour * 60)}</span> }
    </div>
  </div>
}

view RoomLane(room: Room) {
  <div class="lane" data-room={room.title} class.dimmed={not state.filter.has_room(room)}>
    <div class="name"><span>{room.title}</span> <small>{words.seats(room)}</small></div>
    if figures.day.rooms.has(room) {
      <Track room={room}/>
    } else {
      <div class="track unknown"><span>"No count"</span></div>
    }
  </div>
}

view Track(room: Room) {
  live diary = figures.day.diary(room)
  live counts = believed_counts(@diary)

  <div class="track">
    <Stretches room={room} stretches={divide(@diary, whole_day)}/>
    for i, count in @counts key i {
      // A crowd that's far over the seats still has to stay in its own track.
      height = min(100, count.people * 60 / room.seats)
      <Block span={count.span} class="count" style.height="{height}%"/>
    }
    for i, span in freed_spans(@diary, figures.scenario.policy) key i {
      <Block span={span} class="freed"/>
    }
    for i, booking in @diary.bookings key i { <BookingFrame booking={booking}/> }
    for failed in figures.day_searches if figures.scenario.room_for(failed) == room {
      <Rescue failed={failed}/>
    }
  </div>
}

// Tab stops at one stretch of each room, and the arrow keys go on to the others, to show their
// tips.
view Stretches(room: Room, stretches: List<Stretch>) {
  var last_focused = 0

  // Another day may have fewer stretches.
  live tab_stop = min(@last_focused, stretches.size - 1)

  fn step(event: KeyEvent, from: Size) {
    if event.alt or event.ctrl or event.meta { return }
    move = list_keys.move_for(event.key, :row) else return
    to = list_keys.item_after(move, from, stretches.size, :stop, _ => true) else return
    event.prevent_default()
    Window.focus("stretch-{room.id}-{to}")
  }

  for i, stretch in stretches key i {
    label = "{stretch.span.text()} {stretch.class.title}"
    <Block
      span={stretch.span}
      id="stretch-{room.id}-{i}"
      class="stretch use-{stretch.class.name}"
      role="img"
      aria-label={label}
      data-tip={label}
      tabindex={if i == @tab_stop { 0 } else { -1 }}
      on.focus={@last_focused = i}
      on.keydown={step(event, i)}
    />
  }
}

view BookingFrame(booking: Booking) {
  <Block
    span={booking.span}
    class="booking"
    class.chosen={booking.series is not none and booking.series == state.filter.series}
  >
    <span>
      if booking.series is not none { "↻ " }
      {state.building.title_of(booking)}
    </span>
  </Block>
}

view Rescue(failed: FailedSearch) {
  <Block span={failed.search.span} class="rescue" data-tip={describe(failed)}>
    <Icon name={icons.user}/>
    "{failed.search.people}"
  </Block>
}

view SearchTrack() {
  <div class="lane searches">
    <div class="name">"Failed searches"</div>
    <div>
      for i, row in stack_in_rows(figures.day_searches) key i {
        <div class="search-row">
          for failed in row { <SearchBlock failed={failed}/> }
        </div>
      }
      if figures.day_searches.is_empty() {
        <p class="muted">"Everyone who looked for a room found one."</p>
      }
    </div>
  </div>
}

view SearchBlock(failed: FailedSearch) {
  <Block span={failed.search.span} class.dimmed={not state.filter.has_search(failed)}>
    <button
      class="plain search"
      class.rescued={figures.scenario.rescues(failed)}
      aria-label={describe(failed)}
      aria-pressed={state.chosen_search_id == failed.id}
      data-tip={describe(failed)}
      on.click={
        state.toggle_search(failed)
        await next_draw()
        Window.scroll_into_view("explanation")
      }
    >
      <Icon name={icons.user}/>
      "{failed.search.people}"
    </button>
  </Block>
}

fn describe(failed: FailedSearch) -> Text {
  search = failed.search
  outcome =
    figures.scenario.room_for(failed).map(room => "rescued in the {room.title}") else "not rescued"
  "{search.member}, {words.people(search.people)}, {search.span.text()}: {outcome}"
}
