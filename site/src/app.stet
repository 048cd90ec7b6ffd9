import widgets/tooltips
import ./views/day_panel { DayPanel }
import ./views/overview { Overview }

view Page() {
  <main>
    <h1>"Booked but Empty"</h1>
    <Overview/>
    <DayPanel/>
  </main>
  <tooltips.Tooltips delay={150ms}/>
}
