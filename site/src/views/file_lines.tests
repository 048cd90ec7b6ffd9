import test_tabs { css }
import ../file/examples { book_club, book_club_and, uneven_days_and, untidy_lines }
import ../page { choose_file, open_with, times_shown }

with test_tabs

test "an untidy file lists each line that's left out or cut, with its reason" {
  tab = open_with(book_club_and(untidy_lines))
  expect tab.texts(css(".file-summary"))
    == ["ours.csv: 22 rows used (1 cut), 6 left out. 1 search had a vacant room."]
  for list in ["Lines left out", "Lines cut"] { tab.click(css("summary", text: list)) }
  expect tab.texts(css("#left-out tbody tr")) == [
    "21 It's on a weekend booking, 2027-03-06, 10:00, 11:00, Hall, 4, Hal",
    "22 It overlaps the booking on line 4 booking, 2027-03-01, 10:30, 11:30, Attic, 2, Ivy",
    "25 The search is partly outside 8:00–18:00 search, 2027-03-01, 17:30, 18:30, 2, Lee",
    "26 No room has a count in that date's open hours booking, 2027-09-06, 10:00, 11:00, Attic, 3, Ana, Book club",
    "27 The room has no count in any date's open hours room, Shed, 2",
    "28 The room has no count in any date's open hours booking, 2027-03-03, 9:00, 10:00, Shed, 2, Max",
  ]
  expect tab.texts(css("#cut td.line-number")) == ["24"]
  expect tab.texts(css("#cut td.reason")) == ["It runs outside 8:00–18:00, and the rest is used"]
  expect tab.texts(css("#cut td.contents")) == ["booking, 2027-03-01, 17:00, 19:00, Hall, 6, Kit"]

  choose_file(tab, book_club)
  expect tab.count(css("#left-out, #cut")) == 0
}

test "an untidy file's figures count only what's used" {
  tab = open_with(book_club_and(untidy_lines))
  expect tab.count(css("#rooms .bar-row")) == 2 and tab.count(css(".calendar button")) == 4
  expect tab.texts(css("#series .meetings small")) == ["Missed the last 3"]
  expect times_shown(tab) == ["5.1 h", "20 min", "35 min", "5.0 h", "69 h"]
  tab.click("7 or more")
  expect times_shown(tab)[3] == "2.0 h"
}

test "every left-out line can be reached, however many there are" {
  tab = open_with(book_club_and(List.filled(60, "count,2027-03-01,5:00,6:00,Hall,1,,")))
  tab.click(css("summary", text: "Lines left out"))
  var seen = tab.texts(css("#left-out td.line-number"))
  while tab.is_enabled("Next page") {
    tab.click("Next page")
    seen += tab.texts(css("#left-out td.line-number"))
  }

  expect seen == List.filled_by(60, i => "{i + 21}")
  expect tab.texts(css("#left-out td.reason"))[0] == "It's wholly outside 8:00–18:00"

  // The table was left on its last page, which the next file doesn't have.
  choose_file(tab, book_club_and(untidy_lines))
  expect tab.texts(css("#left-out td.line-number")) == ["21", "22", "25", "26", "27", "28"]
}

test "a row is left out for its date first, then for its room, and then for the two together" {
  tab = open_with(uneven_days_and([
    "booking,2027-03-01,10:30,11:30,Attic,2,Hal,",
    "room,,,,Shed,2,,",
    "booking,2027-03-03,9:00,10:00,Shed,2,Ivy,",
    "booking,2027-03-02,9:00,10:00,Shed,2,Ivy,",
  ]))

  tab.click(css("summary", text: "Lines left out"))
  expect tab.texts(css("#left-out td.line-number")) == ["4", "14", "15", "16", "17"]
  expect tab.texts(css("#left-out td.reason"))[1..] == [
    "The room has no count in that date's open hours",
    "The room has no count in any date's open hours",
    "No room has a count in that date's open hours",
    "The room has no count in any date's open hours",
  ]
}
