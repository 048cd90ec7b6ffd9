import test_tabs { css, open_tab }
import ./file/examples { book_club, file_of, uneven_days }
import ./page { choose_file, open_with }

with test_tabs

test "the page says how many weeks it made up, or how many days a file has" {
  tab = open_tab("/")
  expect tab.texts(css("hgroup p"))
    == ["Six made-up weeks in a coworking space's six meeting rooms, weekdays from 8:00 to 18:00"]
  hint = css("#week header p")
  expect tab.texts(hint)[0].starts_with("All six weeks, folded into one. ")
  choose_file(tab, uneven_days)
  expect tab.texts(hint)[0].starts_with("The file's 2 days, folded into one week. ")
}

test "a file's days have their real dates, and nothing calls them made up" {
  tab = open_with(book_club)
  expect tab.texts(css("hgroup p"))
    == ["2 rooms on 4 days, 1 March 2027 to 17 March 2027, weekdays from 8:00 to 18:00"]
  expect tab.texts(css(".calendar .week"))
    == ["Mo 1 We 3 Week of 1 Mar", "Mo 8 Week of 8 Mar", "We 17 Week of 15 Mar"]
  expect tab.texts(css("#day h2")) == ["Wednesday, 3 March 2027, minute by minute"]
  expect tab.attribute("Monday, 8 March 2027", "data-tip")
    == "Monday, 8 March 2027: 1 failed search, 0 rescued"
  tab.click("Book club, 1 March 2027: attended")
  expect tab.texts(css("#day h2")) == ["Monday, 1 March 2027, minute by minute"]

  page_text = tab.screen().lower_ascii()
  expect not ["made-up", "made up", "six", ", week 1"].any(words => page_text.contains(words))
  tab.click("Make up other weeks")
  expect ["made-up", "six", ", week 1"].all(words => tab.screen().lower_ascii().contains(words))
}

test "a day keeps to its weekday's place in a week that lacks others" {
  tab = open_with(book_club)
  (week, day) =
    (tab.bounding_box(css(".calendar > :last-child")), tab.bounding_box("Wednesday, 17 March 2027"))
  expect (day.x - week.x - week.width * 0.4).abs() < 1.0
}

test "if nothing matches, the timeline keeps to a brushed weekday that the file has" {
  tab = open_with(file_of([
    "room,,,,Hall,2,,", "count,2027-03-02,9:00,10:00,Hall,0,,",
    "count,2027-03-11,9:00,10:00,Hall,0,,",
  ]))
  for label in ["7 or more", "Every Thursday"] { tab.click(label) }
  expect tab.texts(css("#day h2")) == ["Thursday, 11 March 2027, minute by minute"]
  tab.click("Every Friday")
  expect tab.texts(css("#day h2")) == ["Tuesday, 2 March 2027, minute by minute"]
}

test "the least that a file can hold is described without blaming the filters" {
  tab = open_with(file_of(["room,,,,Booth,1,,", "count,2027-03-02,9:00,10:00,Booth,0,,"]))
  expect tab.texts(css("hgroup p")) == ["1 room on 2 March 2027, weekdays from 8:00 to 18:00"]
  expect tab.texts(css(".finding"))
    == ["No room was booked, and 0 searches for a room found nothing."]
  expect tab.texts(css("#rooms .title")) == ["Booth 1 seat"]
  expect tab.is_visible("No series is abandoned.")
  tab.click("All series")
  expect tab.is_visible("No booking is part of a series.")
}
