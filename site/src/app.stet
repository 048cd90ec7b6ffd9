import widgets/tooltips
import ./views/day_panel { DayPanel }

view Page() {
  <main>
    <h1>"Booked but Empty"</h1>
    <DayPanel/>
  </main>
  <tooltips.Tooltips delay={150ms}/>
}
