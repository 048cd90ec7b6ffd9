import test_tabs { css, open_tab }
import ../model
import ../page { attributes, first_weeks }
import ../rules/diary { Diary }
import ../rules/rooms { Room }

with test_tabs

fn expected_stretches(diary: Diary) -> List<Text> {
  var from = 480, labels = List<Text>()
  for run in model.classes(diary)[480..1080].chunks_by(class => class) {
    labels.push("{model.clock(from)}–{model.clock(from + run.size)} {run[0].title}")
    from += run.size
  }

  labels
}

test "the page opens on the day when the most searches failed" {
  tab = open_tab("/")
  worst = first_weeks().days.sorted_by(day => -day.searches.size)[0]
  expect tab.texts(css("#day h2")) == ["{worst.date.text()}, minute by minute"]
}

test "a chosen day shows each room's stretches and bookings" {
  tab = open_tab("/")
  tab.click("Thursday, week 2")
  weeks = first_weeks()
  for room in Room.all {
    diary = weeks.days[8].diary(room)
    track = "[data-room={room.name}] .track"
    expect attributes(tab, track, ".stretch", "aria-label") == expected_stretches(diary)
    expect tab.texts(css("{track} .booking")) == diary.bookings.map(booking => {
      if booking.series is some(id) { "↻ {weeks.series[id].title}" } else { booking.host }
    })
  }
}

test "bookings and headcounts are drawn at their times, and to scale" {
  tab = open_tab("/")
  tab.click("Thursday, week 2")
  weeks = first_weeks()
  diary = weeks.days[8].diary(:library)
  track = tab.bounding_box(css("[data-room=library] .track"))
  frames = tab.bounding_boxes(css("[data-room=library] .booking"))
  for i, booking in diary.bookings {
    expect (480.0 + (frames[i].x - track.x) / track.width * 600.0).round() == F64(booking.span.from)
    expect (frames[i].width / track.width * 600.0).round() == F64(booking.span.length())
  }

  // A full room, which is six people here, fills three fifths of the track.
  bars = tab.bounding_boxes(css("[data-room=library] .count"))
  expect bars.map(bar => (bar.height / track.height * 10.0).round())
    == diary.headcounts.map(count => F64(count.people))
}
