import test_tabs { css, open_tab }
import ../model
import ../page { first_weeks }
import ./words { duration, percent }

with test_tabs

test "the overview divides all 1,800 open hours among the five classes" {
  var minutes = [0; 5]
  for day in first_weeks().days {
    for diary in day.diaries {
      for class in model.classes(diary)[480..1080] { minutes[Int(class)] += 1 }
    }
  }

  [proper, no_show, left_early, unbooked, vacant] = minutes
  tab = open_tab("/")
  expect tab.texts(css(".division dd")) == [no_show, left_early, proper, unbooked, vacant].map(
    n => "{duration(n)} {percent(n, 1800 * 60)}%"
  )
  expect tab.texts(css(".finding .waste"))
    == ["{percent(no_show + left_early, proper + no_show + left_early)}%"]
}
