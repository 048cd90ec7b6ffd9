// One day, minute by minute, with a calendar to choose it from.
import ../figures
import ../rules/usage { Use }
import ../state
import ./calendar_strip { CalendarStrip }
import ./explanation { Explanation }
import ./panel { Panel }
import ./timeline { Timeline }
import ./words { rescued_in }

pub view DayPanel() {
  <Panel
    id="day"
    tabindex="-1"
    title="{state.source.long_date(figures.day.date)}, minute by minute"
    hint="Each square is a failed search, and turns green when it's {rescued_in(state.filter.room)}. Pick a day to see its bookings laid over what the sensors counted."
  >
    <CalendarStrip/>
    <ul class="key">
      for class in Use.all {
        <li><i class="swatch use-{class.name}"></i>{class.title}</li>
      }
      <li><i class="swatch frame"></i>"Booking (↻ repeats)"</li>
      <li><i class="swatch headcount"></i>"Seats filled"</li>
      <li><i class="swatch released"></i>"Released"</li>
      <li><i class="swatch rescue"></i>"Rescued search"</li>
    </ul>
    <Timeline/>
    <Explanation/>
  </Panel>
}
