// A meeting that runs over into the next booking, as the page shows it.
import test_tabs { css, open_tab }
import ./file/examples { weeks_that_run_over }
import ./model { forever }
import ./page {
  attendance, first_weeks, late, open_with, rescued, set_wait, stretches, times_shown,
}
import ./rules/building { Building }
import ./rules/series { is_abandoned }

with test_tabs

// Nobody ever comes to Chess, but on 15 March Ana's meeting runs four minutes into it.
const ana_runs_over = """
  kind,date,from,to,room,people,who,series
  room,,,,Attic,4,,
  booking,2027-03-15,9:00,10:00,Attic,4,Ana,
  count,2027-03-15,9:00,10:04,Attic,4,,
  booking,2027-03-15,10:00,11:00,Attic,2,Bo,Chess
  search,2027-03-15,10:10,10:20,,3,Cy,
  search,2027-03-15,10:20,10:50,,2,Di,
  booking,2027-03-01,10:00,11:00,Attic,2,Bo,Chess
  count,2027-03-01,8:00,18:00,Attic,0,,
  booking,2027-03-08,10:00,11:00,Attic,2,Bo,Chess
  count,2027-03-08,8:00,18:00,Attic,0,,
  """

const overrun_and_no_show: List<Text> = [
  "9:00–10:00 Proper use",
  "10:00–10:04 Unbooked use",
  "10:04–11:00 No-show",
]

fn with_count_until(end: Str) -> Text { ana_runs_over.replace("9:00,10:04", "9:00,{end}") }

fn with_count(file: Str, from: Str, to: Str, people: Int) -> Text {
  "{file}\ncount,2027-03-15,{from},{to},Attic,{people},,"
}

test "an overrun is unbooked use, and doesn't hide an abandoned series" {
  tab = open_with(ana_runs_over)
  expect stretches(tab) == overrun_and_no_show
  expect times_shown(tab) == ["2.9 h", "0 h", "1.0 h", "4 min", "26 h"]
  expect tab.texts(css("#series tbody td"))
    == ["Chess Bo, 2 people", "Attic, Mon 10:00–11:00", "Never came", "2.9 h", "2", "Cancel it"]
  expect tab.texts(css(".gain")) == ["1 of 2 failed searches rescued"]
  expect tab.is_visible("Di, 2 people, 10:20–10:50: rescued in the Attic")
  expect late(tab) == "0"
}

test "an overrun belongs to the size that was counted, and not to the series" {
  tab = open_with(ana_runs_over)
  tab.click("Chess")
  expect times_shown(tab) == ["2.9 h", "0 h", "0 h", "0 h", "0 h"]
  for label in ["Show everything", "3–4 people"] { tab.click(label) }
  expect times_shown(tab) == ["0 h", "0 h", "1.0 h", "4 min", "0 h"]
}

test "a booking with an overrun can be released or canceled" {
  tab = open_with(ana_runs_over)
  set_wait(tab, 10)
  expect rescued(tab) == "2"
  set_wait(tab, forever)
  expect rescued(tab) == "0"
  tab.click("Cancel Chess")
  expect rescued(tab) == "2"
}

test "ten minutes are still an overrun" {
  tab = open_with(with_count_until("10:10"))
  expect times_shown(tab)[3] == "10 min" and attendance(tab) == ["Never came"]
}

test "eleven minutes claim the booking" {
  tab = open_with(with_count_until("10:11"))
  expect stretches(tab) == ["9:00–10:11 Proper use", "10:11–11:00 Early departure"]
  expect attendance(tab) == ["In use"] and rescued(tab) == "0"
}

test "a group that comes after an overrun is late by the booking's start" {
  tab = open_with(with_count(ana_runs_over, "10:12", "11:00", 2))
  expect stretches(tab)[1..]
    == ["10:00–10:04 Unbooked use", "10:04–10:12 No-show", "10:12–11:00 Proper use"]
  expect attendance(tab) == ["In use"] and late(tab) == "0"
  set_wait(tab, 10)
  expect late(tab) == "1"
}

test "without an empty minute there's no overrun, and nobody is late" {
  tab = open_with(with_count(ana_runs_over, "10:04", "11:00", 2))
  expect stretches(tab) == ["9:00–11:00 Proper use"]
  expect tab.texts(css(".below")) == List.filled(13, "0")
}

test "those who run over needn't have booked" {
  tab = open_with(ana_runs_over.replace("booking,2027-03-15,9:00,10:00,Attic,4,Ana,\n", ""))
  expect stretches(tab) == ["9:00–10:04 Unbooked use", "10:04–11:00 No-show"]
  expect attendance(tab) == ["Never came"]
}

test "one person who stays behind is an overrun" {
  tab = open_with(with_count(with_count_until("10:00"), "10:00", "10:04", 1))
  expect stretches(tab) == overrun_and_no_show
}

test "one person who comes to an empty room claims the booking" {
  tab = open_with(with_count(with_count_until("9:59"), "10:00", "10:04", 1))
  expect stretches(tab).has("10:00–10:04 Proper use") and attendance(tab) == ["In use"]
}

test "a booking of 30 minutes can have an overrun" {
  tab = open_with(ana_runs_over.replace("03-15,10:00,11:00", "03-15,10:00,10:30"))
  expect stretches(tab).has("10:04–10:30 No-show") and attendance(tab) == ["Never came"]
}

test "a booking of 29 minutes can't" {
  tab = open_with(ana_runs_over.replace("03-15,10:00,11:00", "03-15,10:00,10:29"))
  expect stretches(tab) == ["9:00–10:04 Proper use", "10:04–10:29 Early departure"]
  expect attendance(tab) == ["In use"]
}

test "a booking that's cut to start at 8:00 has no overrun, whoever was there before" {
  tab = open_with(
    with_count("{ana_runs_over}\nbooking,2027-03-15,7:30,8:45,Attic,2,Eve,", "7:00", "8:04", 2)
  )
  expect stretches(tab)[..2] == ["8:00–8:04 Proper use", "8:04–8:45 Early departure"]
}

test "a search for one of the overrun's minutes isn't rescued, or blamed on the series" {
  tab = open_with(ana_runs_over.replace("10:10,10:20", "10:03,10:20"))
  tab.click("Cancel Chess")
  expect rescued(tab) == "1" and tab.texts(css("#series td.turned-away")) == ["1"]
  tab.click("Cy, 3 people, 10:03–10:20: not rescued")
  expect tab.texts(css("#explanation dd")) == ["In use at 10:03"]
  expect page.times_within(tab, ".track", css(".freed")) == [(10 * 60 + 4, 11 * 60)]
}

test "the made-up weeks have no overrun or early arrival, and keep their figures" {
  for diary in first_weeks().days.flat_map(day => day.diaries.values()) {
    expect model.heads_but_spillover(diary) == model.heads(diary)
  }

  tab = open_tab("/")
  expect tab.texts(css(".gain")) == ["112 of 395 failed searches rescued"] and late(tab) == "15"
  expect tab.texts(css(".summary strong")) == ["7 abandoned series", "65 h", "52 searches"]
}

fn abandoned_titles(weeks: Building) -> List<Text> {
  weeks.series.filter(series => is_abandoned(series.meetings(weeks.days))).map(it => copy it.title)
}

test "all seven abandoned series are still found when three meetings in ten run over" {
  weeks = weeks_that_run_over(each(1..11))
  expect weeks.days.any(day => day.diaries.any((_, diary) => {
    diary.bookings.any(b => b.series is some(0..=6) and model.overrun(model.heads(diary), b) > 0)
  }))

  found = abandoned_titles(weeks)
  expect found.size == 7 and found == abandoned_titles(first_weeks())
}
