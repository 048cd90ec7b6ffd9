// A track for each room, on which the day's bookings lie over its use.
import ../rules/diary { Booking }
import ../rules/hours {
  Span, clock_text, closing_hour, minutes_open, opening_hour, opens, whole_day,
}
import ../rules/rooms { Room }
import ../rules/usage { divide }
import ../state

pub view Timeline() {
  <div class="scroller" tabindex="0" role="group" aria-label="Timeline">
    <div class="timeline">
      <Ruler/>
      for room in Room.all { <RoomTrack room={room}/> }
    </div>
  </div>
}

view Ruler() {
  <div class="lane ruler" aria-hidden="true">
    <div class="name"></div>
    <div class="hours">
      for hour in opening_hour..closing_hour { <span>{clock_text(hour * 60)}</span> }
    </div>
  </div>
}

view RoomTrack(room: Room) {
  live diary = state.day.diary(room)
  live stretches = divide(@diary, whole_day)

  <div class="lane" data-room={room.name}>
    <div class="name">{room.title} <small>"{room.seats} seats"</small></div>
    <div class="track">
      for i, stretch in @stretches key i {
        words = "{stretch.span.text()} {stretch.class.title}"
        <Block
          span={stretch.span}
          class="stretch use-{stretch.class.name}"
          role="img"
          aria-label={words}
          data-tip={words}
        />
      }
      for i, count in @diary.headcounts key i {
        <Block span={count.span} class="count" style.height="{count.people * 60 / room.seats}%"/>
      }
      for i, booking in @diary.bookings key i { <BookingFrame booking={booking}/> }
    </div>
  </div>
}

view BookingFrame(booking: Booking) {
  <Block span={booking.span} class="booking">
    <span>
      if booking.series is not none { "↻ " }
      {state.building.title_of(booking)}
    </span>
  </Block>
}

// A box that's placed along a track by its time.
view Block(span: Span, children: view() = view() {}, ...div) {
  <div
    style.left="{percent_of_day(span.from - opens)}%"
    style.width="{percent_of_day(span.length())}%"
    ...
  >
    children()
  </div>
}

fn percent_of_day(minutes: Int) -> F64 { F64(minutes * 100) / F64(minutes_open) }
