import test_tabs { css, open_tab }
import ../model { forever }
import ../page { first_weeks, notch_for, set_wait, waits }
import ../sample/floor

with test_tabs

test "each wait shows its rescues and its late groups, on one scale" {
  tab = open_tab("/")
  days = first_weeks().days
  rescued = waits.map(wait => model.count_rescued(days, wait))
  late = waits.map(wait => model.count_late(days, wait))
  expect tab.texts(css(".above")) == rescued.map(n => "{n}")
  expect tab.texts(css(".below")) == late.map(n => "{n}")

  unit = tab.bounding_box(css(".notches > :first-child .rescued-bar")).height / F64(rescued[0])
  expect (
    tab.bounding_box(css(".notches > :nth-child(6) .rescued-bar")).height - unit * F64(rescued[5])
  ).abs() < 0.5
  expect (
    tab.bounding_box(css(".notches > :first-child .late-bar")).height - unit * F64(late[0])
  ).abs() < 0.5
}

test "the waits answer to the filters" {
  tab = open_tab("/")
  tab.click("Every Tuesday")
  tuesdays = first_weeks().days.filter(day => day.date.weekday == :tuesday)
  expect tab.texts(css(".above")) == waits.map(wait => "{model.count_rescued(tuesdays, wait)}")
  expect tab.texts(css(".below")) == waits.map(wait => "{model.count_late(tuesdays, wait)}")

  tab.click("Cabin")
  tab.click("3–4 people")
  late = tuesdays.sum(day => {
    diary = day.diary(floor.cabin)
    diary.bookings.count(booking => booking.people >= 3 and model.is_late(diary, booking, 5))
  })

  expect tab.texts(css(".below"))[0] == "{late}"
}

test "a wait and the slider move each other" {
  tab = open_tab("/")
  tab.click("Release after 40 min")
  expect tab.value(css("#wait")) == notch_for(40)
  set_wait(tab, forever)
  expect tab.texts(css(".notches [aria-pressed=true] .wait")) == ["Never"]
}

test "the footnote explains a shorter wait that rescues fewer" {
  tab = open_tab("/")
  tab.click("5–6 people")
  expect tab.texts(css(".above"))[7..9] == ["6", "7"]
  expect tab.has_text(
    css("#trade-off .footnote"),
    "Searches are served in order, so a shorter wait can rescue fewer.",
  )
}
