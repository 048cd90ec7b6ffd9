// What a file of records has to hold, and what's done with it.
import ../file/opening { most_rooms, most_weeks }
import ../file/row { most_people }
import ../rules/hours { whole_day }

const example = """
  kind,date,from,to,room,people,who,series
  room,,,,Attic,4,,
  booking,2027-03-01,10:00,11:00,Attic,3,Ana,Book club
  count,2027-03-01,10:05,10:40,Attic,3,,
  search,2027-03-01,10:20,10:50,,2,"Bo, Jr.",
  """

pub view FileHelp() {
  <details id="file-help">
    <summary>"What goes in a file of records"</summary>
    <div class="help">
      <div>
        <p>
          "“Open records” reads one CSV file in UTF-8, as a spreadsheet saves it, with the header "
          "below. “Save records” writes the records in use in the same form. Nothing is uploaded or "
          "stored."
        </p>
        <pre tabindex="0" role="group" aria-label="An example file">{example}</pre>
        <ul>
          <li>"A " <b>"room"</b> " needs room and people, which is its seats."</li>
          <li>
            "A "
            <b>"booking"</b>
            " needs date, from, to, room, people and who. Bookings with the same series are one series."
          </li>
          <li>
            "A "
            <b>"count"</b>
            " is what a sensor saw, and needs date, from, to, room and people. 0 means empty."
          </li>
          <li>
            "A " <b>"search"</b> " is one that failed, and needs date, from, to, people and who."
          </li>
        </ul>
        <p>
          "Dates are like 2027-03-01, times run from 0:00 to 24:00, and people from 1 to {most_people}. "
          "Rows come in any order. Blank rows, spaces around a value and cells that a kind doesn't need are ignored."
        </p>
      </div>
      <div>
        <p>
          "A file is refused for a wrong header, an unknown kind, a missing or impossible value, an end "
          "that isn't after its start, a room that's listed twice or never, or a line break in a cell. "
          "Otherwise it's tidied, in this order:"
        </p>
        <ol>
          <li>
            "Weekend rows are left out, and so are those wholly outside {whole_day.text()}, and a search "
            "that's partly outside. Such a booking or count is cut to those hours."
          </li>
          <li>
            "A date with no count in any room, not even of 0, is left out with its rows. So is a room with none on any date. "
            "A room with none on one date is unknown that day: its bookings are left out, and it's neither vacant nor free."
          </li>
          <li>
            "A booking is left out if it overlaps a kept one, higher in the file, in the same room."
          </li>
          <li>"Where counts overlap, the highest is believed."</li>
        </ol>
        <p>
          "It's then refused if nothing remains, or over {most_rooms} rooms do, or the dates stretch over more than {most_weeks} calendar weeks."
        </p>
      </div>
    </div>
  </details>
}
