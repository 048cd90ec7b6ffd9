// A room with no count on a day when others have one, as the page shows it.
import test_tabs { BrowserTab, css }
import ./file/examples { uneven_days }
import ./page { attendance, open_with, save_and_open, times_shown }

with test_tabs

// The Attic has no count after 1 March.
const silent_attic = """
  kind,date,from,to,room,people,who,series
  room,,,,Attic,4,,
  room,,,,Hall,8,,
  count,2027-03-01,10:00,11:00,Attic,2,,
  booking,2027-03-01,10:00,11:00,Attic,2,Bo,Chess
  booking,2027-03-08,10:00,11:00,Attic,2,Bo,Chess
  booking,2027-03-15,10:00,11:00,Attic,2,Bo,Chess
  booking,2027-03-22,10:00,11:00,Attic,2,Bo,Chess
  count,2027-03-01,8:00,18:00,Hall,5,,
  count,2027-03-08,8:00,18:00,Hall,5,,
  count,2027-03-15,8:00,18:00,Hall,5,,
  count,2027-03-22,8:00,18:00,Hall,5,,
  search,2027-03-22,10:20,10:50,,2,Cy,
  """

fn with_zero_on(days: [Text]) -> Text {
  silent_attic + days.map(day => "\ncount,2027-03-{day},8:00,8:01,Attic,0,,").join("")
}

fn left_out(tab: BrowserTab) -> List<Text> {
  tab.click(css("summary", text: "Lines left out"))
  tab.texts(css("#left-out td.line-number"))
}

test "a silent sensor doesn't make a series abandoned, or rescue a search" {
  tab = open_with(silent_attic)
  expect times_shown(tab) == ["0 h", "0 h", "1.0 h", "40 h", "9.0 h"]
  expect tab.texts(css(".file-summary"))
    == ["ours.csv: 9 rows used (0 cut), 3 left out. 0 searches had a vacant room."]
  expect left_out(tab) == ["6", "7", "8"]
  expect tab.texts(css("#left-out td.reason"))
    == List.filled(3, "The room has no count in that date's open hours")
  expect tab.is_visible("No series is abandoned.")
  expect attendance(tab) == ["In use"] and tab.count(css("#series .meeting")) == 1
  expect tab.texts(css(".gain")) == ["0 of 1 failed search rescued"]
}

test "the timeline and the explanation say that a silent room has no count" {
  tab = open_with(silent_attic)
  expect tab.texts(css("#day h2")) == ["Monday, 22 March 2027, minute by minute"]
  expect tab.texts(css("#timeline .track")) == ["No count", ""]
  expect tab.count(css("[data-room=Attic] .stretch")) == 0
  tab.click("Cy, 2 people, 10:20–10:50: not rescued")
  expect tab.texts(css(".outcome strong")) == ["Still no room."]
  expect tab.texts(css("#explanation dl div")) == ["Attic No count", "Hall In use at 10:20"]

  tab.click("Monday, 1 March 2027")
  expect tab.texts(css("#timeline .track")) == ["↻ Chess", ""]
  tab.click("Monday, 8 March 2027")
  expect tab.texts(css("#timeline .track")) == ["No count", ""]
}

test "a search belongs to a silent room that's large enough" {
  tab = open_with(silent_attic + "\nsearch,2027-03-22,11:00,11:30,,5,Di,")
  expect tab.texts(css("#rooms .failed")) == ["1", "2"]
  tab.click("Attic")
  expect tab.texts(css(".gain")) == ["0 of 1 failed search rescued in the Attic"]
  tab.click("Di, 5 people, 11:00–11:30: not rescued")
  expect tab.texts(css("#explanation dd")) == ["No count", "In use at 11:00"]
}

test "a silent room is still silent after saving and opening" {
  tab = open_with(silent_attic)
  figures = css(".overview, .charts, .details, .dock")
  before = tab.texts(figures)
  save_and_open(tab)
  expect tab.has_text(css(".file-summary"), ": 9 rows used (0 cut), 0 left out.")
  expect tab.texts(figures) == before
}

test "a count of 0 makes a room known for that day alone" {
  tab = open_with(with_zero_on(["22"]))
  expect times_shown(tab) == ["1.0 h", "0 h", "1.0 h", "40 h", "18 h"]
  expect left_out(tab) == ["6", "7"]
  expect tab.is_visible("Cy, 2 people, 10:20–10:50: rescued in the Attic")
  expect attendance(tab) == ["In use"] and tab.count(css("#series .meeting")) == 2
}

test "with a count of 0 on each day, the series is abandoned" {
  tab = open_with(with_zero_on(["08", "15", "22"]))
  expect tab.has_text(css(".file-summary"), ": 15 rows used (0 cut), 0 left out.")
  expect times_shown(tab) == ["3.0 h", "0 h", "1.0 h", "40 h", "36 h"]
  expect attendance(tab) == ["Missed the last 3"]
}

test "a series that booked a silent room and a known one on a day goes by the known one" {
  tab = open_with(uneven_days)
  expect tab.has_text(css(".file-summary"), ": 11 rows used (1 cut), 1 left out.")
  expect left_out(tab) == ["4"]
  tab.click(css("summary", text: "Lines cut"))
  expect tab.texts(css("#cut td.line-number")) == ["6"]

  tab.click("All series")
  expect tab.count(css("#series .meeting")) == 1
  expect tab.texts(css("#series tbody td")).filter(text => text != "")
    == ["Chess Bo, 6 people", "Hall, Mon 14:00–15:00", "Not used yet", "1.0 h", "1"]
  tab.click("Monday, 1 March 2027")
  expect tab.is_visible("Cy, 5 people, 14:20–14:50: rescued in the Hall")
  expect tab.texts(css(".lead")) == ["See the repeat reservations ↓"]
  tab.click("Chess")
  expect tab.texts(css(".lead")) == ["See Chess, which turned away 1 search ↓"]
}
