// Opening a file, leaving it and saving it.
import test_tabs { css, open_tab }
import ./file/examples { book_club, book_club_and, file_of, uneven_days, untidy_lines }
import ./model { forever }
import ./page { choose_file, open_with, save_and_open, set_wait, times_shown }

with test_tabs

test "an opened file's figures replace the made-up ones" {
  tab = open_with(each(book_club, "\u{feff}{book_club.replace("\n", "\r\n")}\r\n"))
  expect tab.texts(css(".file-summary"))
    == ["ours.csv: 19 rows used (0 cut), 0 left out. 1 search had a vacant room."]
  expect tab.texts(css("#rooms .title")) == ["Attic 4 seats", "Hall 10 seats"]
  expect tab.texts(css("#rooms .failed")) == ["3", "4"]
  expect tab.count(css(".calendar button")) == 4
  expect times_shown(tab) == ["3.1 h", "20 min", "35 min", "4.0 h", "72 h"]
  expect tab.texts(css(".gain")) == ["2 of 5 failed searches rescued"]
  expect tab.is_visible("Cy, 2 people, 10:20–10:50: rescued in the Attic")
  tab.click(css(".calendar > :last-child button"))
  expect tab.is_visible("Fay, 8 people, 14:15–15:00: rescued in the Hall")
  tab.click(css(".calendar > :nth-child(2) button"))
  tab.click("Di, 2 people, 10:15–10:45: not rescued")
  expect tab.texts(css(".outcome strong")) == ["A room was vacant, so there's nothing to rescue."]
}

test "a file's series has its latest booking's details, and can be canceled" {
  tab = open_with(book_club)
  expect tab.texts(css("#series tbody td")) == [
    "Book club Eve, 5 people",
    "Hall, Wed 14:00–15:00",
    "Missed the last 3",
    "3.4 h",
    "2",
    "Cancel it",
  ]
  tab.click("Cancel Book club")
  set_wait(tab, forever)
  expect tab.texts(css(".gain")) == ["2 of 5 failed searches rescued"]
  expect tab.is_visible("Bo, Jr., 4 people, 10:00–10:30: rescued in the Attic")
  tab.click("Cy, 2 people, 10:20–10:50: not rescued")
  expect tab.texts(css("#explanation dd")) == ["Freed, but Bo, Jr. asked first", "In use at 10:20"]
  tab.click(css(".calendar > :last-child button"))
  expect tab.is_visible("Fay, 8 people, 14:15–15:00: rescued in the Hall")
}

const stray_quotes = file_of([
  "room,,,,Attic,4,,",
  `booking,2027-03-01,10:00,11:00,Attic,3,Ana,"`,
  "count,2027-03-01,9:00,13:00,Attic,3,,",
  `booking,2027-03-01,12:00,13:00,Attic,3,Ana,"`,
  "count,2027-03-01,8:00,9:00,Attic,0,,",
])

test "a refused file changes nothing but the message" {
  tab = open_with(book_club)
  for label in ["Attic", "Cancel Book club", "Cy, 2 people, 10:20–10:50: not rescued"] {
    tab.click(label)
  }

  before = tab.screen()
  refused: List<(List<u8>, Text)> = [
    (concat([book_club.replace("2027-03-01,10:05", "2027-02-30,10:05")]), "Line 5: “2027-02-30”"),
    (concat([book_club.replace("12:00,Hall", "12:00,Hal")]), "Line 7: The room “Hal” is never"),
    (concat([book_club_and(["room,,,,Hall,8,,"])]), "Line 21: The room “Hall” is already"),
    (concat([book_club_and(["count,2027-05-31,9:00,10:00,Hall,1,,"])]), "over 14 calendar weeks"),
    (concat([stray_quotes]), "Line 3: A cell holds a line break. Look for a stray quote."),
    (concat([book_club, [0xe9]]), "UTF-8"),
    ([], "Line 1: The header"),
  ]

  for (contents, why) in refused {
    choose_file(tab, contents, name: "bad.csv")
    message = tab.texts(css("#file [role=alert]"))[0]
    expect message.starts_with("bad.csv wasn't opened. ") and message.contains(why)
    expect tab.screen().replace("{message}\n", "") == before
  }

  choose_file(
    tab,
    book_club_and([
      "count,2027-05-28,9:00,10:00,Hall,1,,", "count,2027-05-28,9:00,10:00,Attic,0,,",
    ]),
    name: "bad.csv",
  )
  expect tab.count(css("#file [role=alert]")) == 0
  expect tab.count(css(".calendar button")) == 5 and times_shown(tab)[4] == "91 h"
}

test "opening a file, or leaving one, clears every choice but the slider" {
  tab = open_tab("/")
  for label in [
    "Loft",
    "Cancel the abandoned",
    "Release after 5 min",
    "Writing club",
    "Every Monday",
    "3–4 people",
    "Friday, week 6",
    "Monday, week 1",
  ] {
    tab.click(label)
  }

  tab.click(css(".search-row:first-child > :first-child .search"))
  choose_file(tab, book_club)
  expect tab.count(css(".filter-chip, .outcome")) == 0
  expect tab.texts(css(".dock label strong")) == ["after 5 min"]
  expect tab.texts(css(".results p"))
    == ["2 of 5 failed searches rescued", "1 late group loses their booking"]

  // This is the worst day, and not the Monday that was chosen.
  tab.click("Cy, 2 people, 10:20–10:50: rescued in the Attic")
  for label in ["Hall", "Cancel Book club", "Book club", "Every Wednesday", "3–4 people"] {
    tab.click(label)
  }

  choose_file(tab, "", name: "bad.csv")
  tab.click("Make up other weeks")
  expect not tab.screen().contains(".csv")
  expect tab.count(css("#rooms .bar-row")) == 6

  other = open_tab("/")
  for label in ["Release after 5 min", "Make up other weeks"] { other.click(label) }
  expect tab.screen() == other.screen()
}

test "saving writes all the rows in use, whatever the filter" {
  tab = open_with(book_club_and(untidy_lines))
  figures = css(".overview, .charts, .details, .dock")
  before = tab.texts(figures)
  tab.click("Attic")
  save_and_open(tab)
  expect tab.texts(css(".file-summary"))
    == ["room-records.csv: 22 rows used (0 cut), 0 left out. 1 search had a vacant room."]
  expect tab.texts(figures) == before and tab.count(css(".filter-chip")) == 0
  expect tab.count(css(".calendar button")) == 4 and tab.is_visible("Monday, 8 March 2027")
  expect tab.is_visible("Bo, Jr., 4 people, 10:00–10:30: not rescued")
}

test "a saved file has a byte-order mark, CRLF line ends, and the used rows in order, as cut" {
  tab = open_with(uneven_days)
  tab.click("Save records")
  [saved] = tab.downloads() else panic("one file was saved")
  expect saved.name == "room-records.csv"
  expect saved.body[..3] == [0xef, 0xbb, 0xbf]
  expect saved.body[3..].utf8()
    == [
      "kind,date,from,to,room,people,who,series\r\n",
      "room,,,,Attic,4,,\r\n",
      "room,,,,Hall,8,,\r\n",
      "booking,2027-03-01,14:00,15:00,Hall,6,Bo,Chess\r\n",
      "count,2027-03-01,8:00,18:00,Hall,0,,\r\n",
      "search,2027-03-01,14:20,14:50,,5,Cy,\r\n",
      "count,2027-03-02,10:57,11:03,Attic,2,,\r\n",
      "count,2027-03-02,8:00,18:00,Hall,3,,\r\n",
      "booking,2027-03-02,10:00,11:00,Attic,2,Di,\r\n",
      "booking,2027-03-02,11:00,12:00,Attic,4,Eve,\r\n",
      "search,2027-03-02,11:15,11:45,,2,Fay,\r\n",
      "search,2027-03-02,10:30,11:00,,2,Gus,\r\n",
    ].join("")
}

test "the made-up weeks keep their figures when they're saved and opened" {
  tab = open_tab("/")
  save_and_open(tab)
  expect tab.has_text(css("hgroup p"), "30 days, 4 January 2027 to 12 February 2027")
  expect tab.has_text(css(".file-summary"), "(0 cut), 0 left out. 0 searches had a vacant room.")
  expect tab.texts(css(".results p"))
    == ["112 of 395 failed searches rescued", "15 late groups lose their booking"]
  expect tab.texts(css("#rooms .rescued")) == ["9", "23", "29", "14", "16", "21"]
  expect tab.texts(css(".summary strong")) == ["7 abandoned series", "65 h", "52 searches"]
}
