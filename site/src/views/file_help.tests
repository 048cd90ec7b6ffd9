import test_tabs { css, open_tab }
import ../file/opening { open }

test "the example is a file that opens, with every row used" {
  expect open(example).rows.used.size == 4
}

test "the page explains the file before one is opened, on a phone too" with test_tabs {
  tab = open_tab("/")
  tab.resize(320, 700)
  tab.click("What goes in a file of records")
  expect tab.has_text(css("#file-help"), "kind,date,from,to,room,people,who,series")
  expect tab.has_text(css("#file-help"), "over 12 rooms do, or the dates stretch over more than 13")
  expect tab.has_text(css("#file-help"), "those wholly outside 8:00–18:00, and a search")
  expect not tab.overflows_horizontally(css("html"))
}
