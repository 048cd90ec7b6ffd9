// The answers here were worked out by hand, from the records of Tuesday in week 4. Podcast taping
// has the Snug from 14:30 and doesn't come, and the groups in the Nook and the Loft leave by 15:00.
import test_tabs { BrowserTab, css, open_tab, wait }
import ../model { forever }
import ../page { set_wait }
import ../rules/helpers { monday, wanted }
import ../sample/floor

with test_tabs

const tilda = "Tilda, 2 people, 15:00–15:45: not rescued"

fn open_tuesday() -> BrowserTab {
  tab = open_tab("/")
  tab.click("Tuesday, week 4")
  tab
}

test "a search that still fails is explained room by room, and follows the policy" {
  tab = open_tuesday()
  tab.click(tilda)
  expect tab.texts(css(".outcome"))
    == ["Tilda wanted a room for 2 people, 15:00–15:45. Still no room."]
  expect tab.texts(css("#explanation dd")) == [
    "Empty at 15:00, but held for Wen", "In use at 15:00", "Freed, but Oskar asked first",
    "In use at 15:00", "In use at 15:00", "Empty at 15:00, but held for Zofia",
  ]

  set_wait(tab, forever)
  expect tab.texts(css("#explanation dd"))[2] == "Empty at 15:00, but held for Podcast taping"
  tab.click("Cancel Podcast taping")
  expect tab.texts(css("#explanation dd"))[2] == "Freed, but Yusuf asked first"
}

test "a rescued search names its room, until a longer wait loses it" {
  tab = open_tuesday()
  tab.click("Oskar, 2 people, 14:45–15:15: rescued in the Snug")
  expect tab.texts(css(".outcome strong")) == ["Rescued in the Snug."]
  expect tab.texts(css("#explanation .given dt")) == ["Snug"]
  set_wait(tab, 20)
  expect tab.texts(css(".outcome strong")) == ["Still no room."]
}

test "the explanation goes with a second click, or with its day" {
  tab = open_tuesday()
  tab.click(tilda)
  tab.click(tilda)
  expect tab.count(css(".outcome, .band")) == 0
  tab.click(tilda)
  expect tab.count(css(".outcome, .band")) == 2
  tab.click("Friday, week 5")
  expect tab.count(css(".outcome, .band")) == 0
  expect tab.is_visible("Everyone who looked for a room found one.")
}

test "the explanation isn't left behind the dock" {
  tab = open_tuesday()
  tab.resize(each(360, 1280), 640)
  for label in ["Cancel Writing club", "Snug"] { tab.click(label) }
  tab.click(tilda)
  wait(1s)
  box = tab.bounding_box(css("#explanation"))
  expect box.y + box.height <= tab.bounding_box(css(".dock")).y
}

test "a chosen search stays in sight when the filter changes" {
  tab = open_tab("/")
  tab.click(css(".search-row:first-child > :first-child .search"))
  outcome = tab.texts(css(".outcome"))
  tab.click("Every Monday")
  expect outcome.size == 1 and tab.texts(css(".outcome")) == outcome
}

test "a search that had a vacant room isn't told that there was none" {
  expect why_not_rescued(Day(monday(1), floor.all_rooms), wanted(1500, 1530))
    == "A room was vacant, so there's nothing to rescue."
  expect why_not_rescued(Day(monday(1), floor.all_rooms), wanted(1500, 1530, people: 15))
    == "Still no room."
}

test "a room that stood vacant says so" {
  expect reason(:vacant, floor.nook) == "Vacant for the whole time"
}
