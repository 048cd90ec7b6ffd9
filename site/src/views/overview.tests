import test_tabs { css, open_tab }
import ../model
import ../page { first_weeks }
import ./words { duration, percent }

with test_tabs

test "the overview divides all 1,800 open hours among the five classes" {
  var minutes = [0; 5]
  for day in first_weeks().days {
    for _, diary in day.diaries {
      for class in model.classes(diary)[480..1080] { minutes[Int(class)] += 1 }
    }
  }

  [proper, no_show, left_early, unbooked, vacant] = minutes
  tab = open_tab("/")
  expect tab.texts(css(".division dd")) == [no_show, left_early, proper, unbooked, vacant].map(
    n => "{duration(n)} {percent(n, 1800 * 60)}%"
  )
  expect tab.texts(css(".finding .waste"))
    == ["{percent(no_show + left_early, proper + no_show + left_early)}%"]
}

test "the link names the chosen series, with the searches that it turned away" {
  tab = open_tab("/")
  tab.click("Writing club")
  expect tab.texts(css(".lead")) == ["See Writing club, which turned away 12 searches ↓"]
  expect tab.texts(css(".summary strong")) == ["7 abandoned series", "65 h", "52 searches"]
  for label in ["All series", "Founders' hour"] { tab.click(label) }
  expect tab.texts(css(".lead")) == ["See Founders' hour, which turned away 3 searches ↓"]
}

test "the link agrees with each series' own row, abandoned or not, under the other filters" {
  set_time_limit(3m)
  tab = open_tab("/")
  for label in ["All series", each("Release never", "1–2 people", "Every Wednesday", "Loft")] {
    tab.click(label)
  }

  (titles, counts) = (tab.texts(css("#series .name")), tab.texts(css("#series td.turned-away")))
  expect titles.size > 1
  for i, title in titles {
    tab.click(css("#series .name", text: title))
    noun = if counts[i] == "1" { "search" } else { "searches" }
    expect tab.texts(css(".lead")) == ["See {title}, which turned away {counts[i]} {noun} ↓"]
  }
}
