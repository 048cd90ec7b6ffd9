// Helpers for the tests that open the page.
import test_tabs { BrowserTab, css, open_tab }
import ./rules/building { Building }
import ./model { Choice, forever, size_bands }
import ./rules/day { Day }
import ./rules/rooms { Room }
import ./sample/made_up
import ./views/words { failed_searches, duration, percent }

// The weeks that the page opens with.
pub fn first_weeks() -> Building { made_up.building(1) }

// What the page should call a day of the made-up weeks.
pub fn day_name(day: Day) -> Text { "{day.date.weekday.title}, week {day.date.week}" }

pub fn choose_file(tab: BrowserTab, contents: [u8], name: Str = "ours.csv") {
  tab.add_file(name, "text/csv", contents)
  tab.type(css("input[type=file]"), name)
}

pub fn open_with(contents: [u8]) -> BrowserTab {
  tab = open_tab("/")
  choose_file(tab, contents)
  tab
}

pub fn save_and_open(tab: BrowserTab) {
  tab.click("Save records")
  saved = tab.downloads().last() else panic("nothing was saved")
  choose_file(tab, saved.body, name: saved.name)
}

// The wait in minutes at each of the slider's notches.
pub const waits = [5, 10, 15, 20, 25, 30, 35, 40, 45, 50, 55, 60, forever]

pub fn notch_for(wait: Int) -> Text { "{waits.find(wait) else panic("it's on the slider")}" }

pub fn set_wait(tab: BrowserTab, wait: Int) { tab.type(css("#wait"), notch_for(wait)) }

// What "All series" says of each one's attendance.
pub fn attendance(tab: BrowserTab) -> List<Text> {
  tab.click("All series")
  tab.texts(css("#series .meetings small"))
}

// What the timeline shows of the Attic, apart from its vacant time.
pub fn stretches(tab: BrowserTab) -> List<Text> {
  attributes(tab, "[data-room=Attic] .track", ".stretch", "aria-label")
    .filter(label => not label.ends_with("Vacant"))
}

pub fn rescued(tab: BrowserTab) -> Text { tab.texts(css(".gain strong")).join(" ") }

pub fn late(tab: BrowserTab) -> Text { tab.texts(css(".cost strong")).join(" ") }

// The five classes' times: no-show, early departure, proper use, unbooked use and vacant.
pub fn times_shown(tab: BrowserTab) -> List<Text> {
  tab.texts(css(".division dd")).map(text => Text(text.cut_last(' ').0))
}

// One attribute of everything that matches, in the order of the page.
pub fn attributes(tab: BrowserTab, parent: Str, child: Str, name: Str) -> List<Text> {
  List.filled_by(tab.count(css("{parent} > {child}")), i => {
    tab.attribute(css("{parent} > :nth-child({i + 1} of {child})"), name) else ""
  })
}

// Moves the pointer to the middle of a cell of the heat map.
pub fn point(tab: BrowserTab, row: Int, hour: Int) {
  map = "Hours of the week"
  box = tab.bounding_box(map)
  tab.point_at(map, (F64(hour - 8) + 0.5) * box.width / 10.0, (F64(row) + 0.5) * box.height / 5.0)
}

// Reads back the figures that answer to a filter, and compares them with the model's.
pub fn expect_figures(tab: BrowserTab, choice: Choice, weeks: Building = first_weeks()) {
  days = weeks.days
  [proper, no_show, left_early, unbooked, vacant] =
    model.minutes(days, choice) else panic("five classes")
  shown = [no_show, left_early, proper, unbooked, vacant]
  expect tab.texts(css(".division dd"))
    == shown.map(n => "{duration(n)} {percent(n, shown.sum())}%")

  (empty, booked) = (no_show + left_early, proper + no_show + left_early)
  expect tab.texts(css(".finding .waste"))
    == if booked == 0 { [] } else { ["{percent(empty, booked)}%"] }

  searches = model.searches(days, choice)
  expect tab.texts(css(".finding .searches")) == [searches.size.with_noun("search", "searches")]
  rescued = searches.count(is_rescued => is_rescued)
  place = choice.room.map(room => " in the {room.title}") else ""
  expect tab.texts(css(".gain")) == ["{rescued} of {failed_searches(searches.size)} rescued{place}"]
  elsewhere = model.rooms_given(days, choice)
    .count(given => given is some(room) and room != (choice.room else room))
  expect tab.texts(css(".elsewhere")).join("")
    == if elsewhere == 0 { "" } else { "{elsewhere} more in other rooms" }
  expect tab.texts(css(".cost strong")) == ["{model.count_chosen_late(days, choice)}"]

  rooms = weeks.rooms.map(room => Choice { ..choice, room })
  by_room = rooms.map(one => model.searches(days, one).count(is_rescued => is_rescued))
  expect_rows(tab, "#rooms", days, rooms, rescued: by_room)
  expect_rows(tab, "#sizes", days, size_bands.map(people => Choice { ..choice, people }))
}

fn expect_rows(tab: BrowserTab, chart: Str, days: [Day], rows: [Choice], rescued: [Int] = []) {
  empty = rows.map(row => duration(model.empty_minutes(days, row)))
  failed = rows.map(row => model.searches(days, row).size)
  expect tab.texts(css("{chart} .empty-time")) == empty
  expect tab.texts(css("{chart} .failed")) == failed.map(count => "{count}")
  expect tab.texts(css("{chart} .rescued")) == rescued.map(count => "{count}")
  expect attributes(tab, "{chart} .rows", ".bar-row", "aria-description")
    == List.filled_by(rows.size, i => {
      rescues = rescued.get(i).map(count => ", {count} rescued here") else ""
      "{empty[i]} booked but empty, {failed_searches(failed[i])}{rescues}"
    })
}

// The heat map answers to everything but its own brush.
pub fn expect_heat_map(tab: BrowserTab, days: [Day], choice: Choice) {
  var labels = List<Text>(), discs = List<Text>()
  for row, name in ["Mon", "Tue", "Wed", "Thu", "Fri"] {
    for hour in 8..18 {
      cell = Choice { ..choice, weekdays: (row, row), hours: (hour, hour) }
      searches = model.searches(days, cell)
      rescued = searches.count(is_rescued => is_rescued)
      labels.push(
        "{name} {hour}:00–{hour + 1}:00: {duration(model.empty_minutes(days, cell))} booked but "
          + "empty, {failed_searches(searches.size)}, {rescued} rescued"
      )

      is_brushed =
        choice.weekdays.0 <= row <= choice.weekdays.1 and choice.hours.0 <= hour <= choice.hours.1
      expect tab.count(css(".cell.outside:nth-child({labels.size})")) == Int(not is_brushed)
      if searches.is_empty() { continue }
      discs.push("{searches.size}")
      ring = tab.attribute(css(".cell:nth-child({labels.size}) .disc"), "style") else ""
      expect ring.contains("--share: {percent(rescued, searches.size)}%;")
    }
  }

  expect attributes(tab, ".cells", ".cell", "aria-label") == labels
  expect tab.texts(css(".disc")) == discs
}

// The times that a room's blocks of one kind are drawn at.
fn drawn_times(tab: BrowserTab, room: Room, kind: Str) -> List<(Int, Int)> {
  times_within(tab, "[data-room={room.title}] .track", css("[data-room={room.title}] {kind}"))
}

pub fn times_within(tab: BrowserTab, lane: Str, blocks: Str) -> List<(Int, Int)> {
  if tab.count(blocks) == 0 { return [] }
  track = tab.bounding_box(css(lane))
  tab.bounding_boxes(blocks).map(box => {
    from = ((box.x - track.x) / track.width * 600.0).round().to_int_clamped(0, 600)
    (480 + from, 480 + from + (box.width / track.width * 600.0).round().to_int_clamped(0, 600))
  })
}

// Reads back the timeline's rescues and hatching, which no filter changes.
pub fn expect_replay(tab: BrowserTab, day: Day, choice: Choice) {
  given = model.rescues(day, choice.wait, choice.canceled)
  expect tab.count(css(".search")) == day.searches.size
  expect tab.count(css(".search.rescued")) == given.count(room => room is not none)
  for room in day.rooms {
    var expected = List<(Int, Int)>()
    for i, search in day.searches {
      if given[i] == room { expected.push((search.span.from, search.span.to)) }
    }

    expect drawn_times(tab, room, ".rescue") == expected

    free = model.free_minutes(day.diary(room), choice.wait, choice.canceled)
    classes = model.classes(day.diary(room))
    hatched = drawn_times(tab, room, ".freed")
    for minute in 480..1080 {
      expect hatched.any(((from, to)) => from <= minute < to)
        == (free[minute] and classes[minute] != :vacant)
    }
  }
}
