import test_tabs { css, open_tab }
import ../model
import ../page { first_weeks }

with test_tabs

test "the slider shows how many searches are rescued, and how many groups are late" {
  tab = open_tab("/")
  days = first_weeks().days
  failed = days.sum(day => day.searches.size)
  expect tab.texts(css(".finding .searches")) == ["{failed} searches"]
  expect tab.texts(css(".dock label strong")) == ["after 15 min"]
  for (notch, grace) in [(0, 5), (2, 15), (11, 60)] {
    tab.type(css("#grace"), "{notch}")
    expect tab.texts(css(".dock label strong")) == ["after {grace} min"]
    expect tab.texts(css(".gain"))
      == ["{model.count_rescued(days, grace)} of {failed} failed searches rescued"]
    expect tab.texts(css(".cost strong")) == ["{model.count_late(days, grace)}"]
  }
}

test "if no room is ever released, nothing is won or lost" {
  tab = open_tab("/")
  tab.type(css("#grace"), "12")
  expect tab.texts(css(".dock strong")) == ["never", "0", "0"]
}
