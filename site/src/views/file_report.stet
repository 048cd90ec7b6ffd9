// What became of the file that was chosen.
import ../source { OpenFile }
import ../state
import ./file_help { FileHelp }
import ./file_lines { FileLines }

pub view FileReport() {
  <section id="file" aria-label="File of records">
    if state.refusal is some(message) { <p class="alert danger" role="alert">{message}</p> }
    <p class="file-summary" role="status">
      if state.source is :file(file) { <Summary file={file}/> }
    </p>
    if state.source is :file(file) { <FileLines rows={file.records.rows}/> }
    <FileHelp/>
  </section>
}

view Summary(file: OpenFile) {
  live rows = file.records.rows
  live had_room =
    file.records.building.days.sum(day => day.searches.count(search => day.had_room_for(search)))

  <strong>{file.name}</strong>
  ": {@rows.used.size.with_noun("row", "rows")} used ({@rows.cut.size.with_commas()} cut), "
  "{@rows.left_out.size.with_commas()} left out. "
  "{@had_room.with_noun("search", "searches")} had a vacant room."
}
