// What the person has chosen, and the records that the choices apply to.
import ./file/opening
import ./file/saving
import ./report/brush { Brush }
import ./report/filter { Filter, GroupSize }
import ./report/searches { FailedSearch, SearchId }
import ./rules/calendar { Date }
import ./rules/diary { SeriesId }
import ./rules/release { Wait }
import ./rules/rooms { Room }
import ./source { OpenFile, Source }

// The seed of the latest made-up weeks.
var seed = 1

pub var source = Source.from_seed(@seed)
pub live building = @source.building()

// Why the last file that was chosen wasn't opened.
pub var refusal: Text? = none

pub var chosen_date: Date? = none
pub var chosen_search_id: SearchId? = none

pub fn show_day(date: Date) { @chosen_date = date }

// The search's day is chosen too, so that a change of filter doesn't take it out of sight.
pub fn toggle_search(failed: FailedSearch) {
  @chosen_date = failed.date
  @chosen_search_id = toggled(@chosen_search_id, failed.id)
}

// The slider's notches. At the last one, no room is ever released.
pub const waits: List<Wait?> = [5, 10, 15, 20, 25, 30, 35, 40, 45, 50, 55, 60, none]

pub var notch = 2

pub fn move_slider(to: Int) { @notch = to.clamp(0, waits.size - 1) }

pub var canceled: List<SeriesId> = []

pub fn set_canceled(ids: [SeriesId], is_canceled: Bool) {
  @canceled.retain(id => not ids.has(id))
  if is_canceled { @canceled.extend(ids) }
}

pub var filter = Filter {}

pub fn set_brush(brush: Brush?) {
  // Most moves of the pointer stay within a cell, and needn't refigure the charts.
  if brush != @filter.brush { @filter.brush = brush }
}

pub fn toggle_brush(brush: Brush) {
  @filter.brush = if @filter.is_brushing(brush) { none } else { brush }
}

pub fn toggle_room(room: Room) { @filter.room = toggled(@filter.room, room) }

pub fn toggle_size(size: GroupSize) { @filter.size = toggled(@filter.size, size) }

pub fn toggle_series(id: SeriesId) { @filter.series = toggled(@filter.series, id) }

pub fn clear_filter() { @filter = Filter {} }

// Choosing what's already chosen takes the choice back.
fn toggled<T: Equal + Copy>(current: T?, chosen: T) -> T? {
  if current == chosen { none } else { chosen }
}

pub action open_file(chosen: File) {
  restart if running

  @refusal = none
  name = Files.name(chosen)
  text = (await Files.read_text(chosen)) else return refuse(name, "It can't be read as UTF-8 text.")
  records = opening.open(text) catch fault { return refuse(name, fault.text()) }
  @source = :file(OpenFile { name, records })
  clear_filter()
  drop_choices_of_records()
}

fn refuse(name: Str, why: Str) { @refusal = "{name} wasn't opened. {why}" }

pub fn save_file() {
  text = saving.write_rows(@source.rows_to_save())
  Files.download(Files.from_bytes("room-records.csv", "text/csv", text))
}

// Made-up weeks all have the same rooms, so most filters can stay unless this leaves a file.
pub fn make_up_other_weeks() {
  open_file.stop()
  if @source is :file(_) { clear_filter() }
  @seed += 1
  @source = Source.from_seed(@seed)
  @refusal = none
  drop_choices_of_records()
}

// New records have other days, series and searches.
fn drop_choices_of_records() {
  @canceled = []
  @filter.series = none
  @chosen_date = none
  @chosen_search_id = none
}
