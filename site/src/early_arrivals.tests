// The next group coming in before a booking has ended, as the page shows it.
import test_tabs { BrowserTab, css }
import ./file/examples { uneven_days }
import ./model { forever }
import ./page {
  attendance, late, open_with, rescued, save_and_open, set_wait, stretches, times_shown,
}

with test_tabs

// Nobody ever comes to Chess, but on 15 March Ana's group walks in at 10:58.
const ana_comes_early = """
  kind,date,from,to,room,people,who,series
  room,,,,Attic,4,,
  booking,2027-03-15,10:00,11:00,Attic,2,Bo,Chess
  booking,2027-03-15,11:00,12:00,Attic,3,Ana,
  count,2027-03-15,10:58,12:00,Attic,3,,
  search,2027-03-15,10:20,10:50,,2,Cy,
  search,2027-03-15,10:50,11:00,,2,Di,
  booking,2027-03-01,10:00,11:00,Attic,2,Bo,Chess
  count,2027-03-01,8:00,18:00,Attic,0,,
  booking,2027-03-08,10:00,11:00,Attic,2,Bo,Chess
  count,2027-03-08,8:00,18:00,Attic,0,,
  """

fn counted(from: Str, to: Str) -> Text { ana_comes_early.replace("10:58,12:00", "{from},{to}") }

fn expect_only_cy_rescued(tab: BrowserTab) {
  expect rescued(tab) == "1" and late(tab) == "0"
  expect tab.is_visible("Cy, 2 people, 10:20–10:50: rescued in the Attic")
  expect tab.is_visible("Di, 2 people, 10:50–11:00: not rescued")
}

test "an early arrival is unbooked use, and doesn't hide an abandoned series" {
  tab = open_with(ana_comes_early)
  expect stretches(tab)
    == ["10:00–10:58 No-show", "10:58–11:00 Unbooked use", "11:00–12:00 Proper use"]
  expect tab.texts(css("#series tbody td"))
    == ["Chess Bo, 2 people", "Attic, Mon 10:00–11:00", "Never came", "3.0 h", "1", "Cancel it"]
  expect_only_cy_rescued(tab)
  save_and_open(tab)
  expect_only_cy_rescued(tab)
}

test "canceling gives back all of the booking but the early arrival's minutes" {
  tab = open_with(ana_comes_early)
  set_wait(tab, forever)
  expect rescued(tab) == "0"
  tab.click("Cancel Chess")
  expect_only_cy_rescued(tab)
  tab.click("Di, 2 people, 10:50–11:00: not rescued")
  expect tab.texts(css("#explanation dd")) == ["In use at 10:58"]
  expect page.times_within(tab, ".track", css(".freed")) == [(10 * 60, 10 * 60 + 58)]
}

test "an early arrival belongs to the size that was counted, and not to the series" {
  tab = open_with(ana_comes_early)
  tab.click("3–4 people")
  expect times_shown(tab) == ["0 h", "0 h", "1.0 h", "2 min", "0 h"]
  for label in ["Show everything", "Chess"] { tab.click(label) }
  expect times_shown(tab) == ["3.0 h", "0 h", "0 h", "0 h", "0 h"]
}

test "ten minutes are still an early arrival" {
  tab = open_with(counted("10:50", "12:00"))
  expect times_shown(tab)[3] == "10 min" and attendance(tab) == ["Never came"]
}

test "eleven minutes are a late group" {
  tab = open_with(counted("10:49", "12:00"))
  expect stretches(tab) == ["10:00–10:49 No-show", "10:49–12:00 Proper use"]
  expect attendance(tab) == ["In use"] and late(tab) == "1"
}

test "those who leave when the booking ends came for it" {
  tab = open_with(counted("10:58", "11:00"))
  expect stretches(tab).has("10:58–11:00 Proper use") and attendance(tab) == ["In use"]
}

test "a booking of 30 minutes can end with an early arrival, and one of 29 can't" {
  (start, label) = each(("10:30", "Never came"), ("10:31", "In use"))
  tab = open_with(ana_comes_early.replace("03-15,10:00,11:00", "03-15,{start},11:00"))
  expect attendance(tab) == [label]
}

test "those who come early needn't have booked" {
  tab = open_with(ana_comes_early.replace("booking,2027-03-15,11:00,12:00,Attic,3,Ana,\n", ""))
  expect stretches(tab) == ["10:00–10:58 No-show", "10:58–12:00 Unbooked use"]
  expect attendance(tab) == ["Never came"]
}

test "a booking can have both an overrun and an early arrival" {
  tab = open_with("{ana_comes_early}\ncount,2027-03-15,9:00,10:04,Attic,4,,")
  expect stretches(tab)[..3]
    == ["9:00–10:04 Unbooked use", "10:04–10:58 No-show", "10:58–11:00 Unbooked use"]
  expect attendance(tab) == ["Never came"]
}

test "once anybody has come, there's no early arrival" {
  tab = open_with("{ana_comes_early}\ncount,2027-03-15,10:05,10:10,Attic,2,,")
  expect stretches(tab) == ["10:00–10:05 No-show", "10:05–12:00 Proper use"]
  expect attendance(tab) == ["In use"]
}

test "a booking that's cut to end at 18:00 has no early arrival, whoever stays on" {
  tab = open_with(
    "{ana_comes_early}\nbooking,2027-03-15,17:00,18:30,Attic,2,Eve,\ncount,2027-03-15,17:55,19:00,Attic,2,,"
  )
  expect stretches(tab)[3..] == ["17:00–17:55 No-show", "17:55–18:00 Proper use"]
}

test "one short visit across two bookings claims neither" {
  tab = open_with(uneven_days)
  tab.click("Tuesday, 2 March 2027")
  expect stretches(tab)
    == ["10:00–10:57 No-show", "10:57–11:03 Unbooked use", "11:03–12:00 No-show"]
  expect late(tab) == "0"
  expect tab.is_visible("Fay, 2 people, 11:15–11:45: rescued in the Attic")
  tab.click("Gus, 2 people, 10:30–11:00: not rescued")
  expect tab.texts(css("#explanation dl div")) == ["Attic In use at 10:57", "Hall In use at 10:30"]
}
