import test_tabs { css, open_tab }
import ../model { forever }
import ../page { first_weeks, set_wait }

with test_tabs

test "the slider shows how many searches are rescued, and how many groups are late" {
  tab = open_tab("/")
  days = first_weeks().days
  failed = days.sum(day => day.searches.size)
  expect tab.texts(css(".finding .searches")) == ["{failed} searches"]
  expect tab.texts(css(".dock label strong")) == ["after 15 min"]
  for wait in [5, 15, 60] {
    set_wait(tab, wait)
    expect tab.texts(css(".dock label strong")) == ["after {wait} min"]
    expect tab.texts(css(".gain"))
      == ["{model.count_rescued(days, wait)} of {failed} failed searches rescued"]
    expect tab.texts(css(".cost strong")) == ["{model.count_late(days, wait)}"]
  }
}

test "if no room is ever released, nothing is won or lost" {
  tab = open_tab("/")
  set_wait(tab, forever)
  expect tab.texts(css(".dock strong")) == ["never", "0", "0"]
}

test "a chosen room is named, with the rescues that other rooms had" {
  tab = open_tab("/")
  tab.click("Nook")
  expect tab.texts(css(".results p")) == [
    "9 of 99 failed searches rescued in the Nook",
    "35 more in other rooms",
    "0 late groups lose their booking",
  ]
  for key in ["The share that's rescued in the Nook", "Failed searches rescued in the Nook"] {
    expect tab.is_visible(key)
  }

  expect tab.has_text(css("#day header"), "turns green when it's rescued in the Nook.")
  tab.click("Release never")
  expect not tab.has_text(css(".dock"), "other rooms")
}

test "a room that rescues nobody still tells of the others" {
  tab = open_tab("/")
  for label in ["Cancel the abandoned", "Release never"] { tab.click(label) }
  expect tab.texts(css(".gain")) == ["56 of 395 failed searches rescued"]
  tab.click("Studio")
  expect tab.texts(css(".gain, .elsewhere"))
    == ["0 of 374 failed searches rescued in the Studio", "56 more in other rooms"]
}

test "the slider stays where it is as the other rooms' rescues come and go" {
  tab = open_tab("/")
  tab.resize(each(320, 390, 700, 1280), 800)
  tab.click("Library")
  before = tab.bounding_box(css("#wait"))
  set_wait(tab, forever)
  expect tab.bounding_box(css("#wait")) == before
}
