import random
import ../model
import ../report/ledger { Ledger }
import ../report/scenario { Scenario }
import ../rules/release { Policy }
import ./examples { book_club_and, file_of, odd_file }

fn refusal_of(text: Str) -> Text {
  _ = open(text) catch refusal { return refusal.text() }
  "opened"
}

test "rooms go by seats, days by date, and searches by start time, and then by the file" {
  building =
    open(book_club_and(["room,,,,Alcove,4,,", "count,2027-03-01,8:00,9:00,Alcove,0,,"])).building
  expect building.rooms.map(room => room.title) == ["Attic", "Alcove", "Hall"]
  expect building.days.map(day => (day.date.week, day.date.weekday))
    == [(1, :monday), (1, :wednesday), (2, :monday), (3, :wednesday)]
  expect building.days.map(day => day.searches.map(search => search.member).join(" "))
    == ["", "Bo, Jr. Cy", "Di", "Fay Gus"]
}

fn described(lines: [Text]) -> List<Text> {
  open(book_club_and(lines)).building.series.map(series => {
    "{series.title}: {series.host}, {series.people}, {series.room.title}, {series.schedule()}"
  })
}

test "a series is described by the latest booking that's kept, as it's cut" {
  expect described([]) == ["Book club: Eve, 5, Hall, Wed 14:00–15:00"]
  expect described(["booking,2027-03-17,14:30,16:00,Hall,2,Jo,Book club"]) == described([])
  expect described(["booking,2027-03-17,13:00,18:00,Attic,2,Jo,Book club"]) == described([])
  expect described(["booking,2027-03-17,14:00,19:00,Attic,2,Jo,Book club"])
    == ["Book club: Jo, 2, Attic, Wed 14:00–18:00"]
  expect described(["booking,2027-03-06,9:00,10:00,Attic,2,Jo,Choir"]) == described([])
}

test "a file is refused if nothing remains" {
  lines = each("", "room,,,,Hall,2,,", "room,,,,Hall,2,,\ncount,2027-03-06,9:00,10:00,Hall,1,,")
  expect refusal_of(file_of([lines]))
    == "Nothing remains, since the file has no count on a weekday between 8:00 and 18:00."
}

fn with_rooms(listed: Int, counted: Int) -> Text {
  file_of(
    List.filled_by(listed, i => "room,,,,R{i},2,,")
      + List.filled_by(counted, i => "count,2027-03-01,9:00,10:00,R{i},0,,")
  )
}

test "a file is refused if over 12 rooms remain" {
  expect refusal_of(with_rooms(14, 12)) == "opened"
  expect refusal_of(with_rooms(14, 13)) == "It has 13 rooms, and the most is 12."
}

fn counted_on(dates: [Text]) -> Text {
  file_of(dates.map(date => "count,{date},9:00,10:00,Hall,1,,") + ["room,,,,Hall,2,,"])
}

test "a file is refused if its dates stretch over more than 13 calendar weeks" {
  expect refusal_of(counted_on(["2027-05-28", "2027-03-01"])) == "opened"
  expect refusal_of(counted_on(["2027-05-31", "2027-03-05"]))
    == "Its dates, from 2027-03-05 to 2027-05-31, stretch over 14 calendar weeks, and the most is 13."
  expect refusal_of(counted_on(["0000-01-03", "9999-12-31"])).starts_with("Its dates")
}

test "a day keeps its real date, at either end of the calendar and across a new year" {
  dates = each("0000-01-03 0000-01-04", "2026-12-31 2027-01-01", "9999-12-24 9999-12-31")
  opened = open(counted_on(dates.split(' ').map(date => Text(date))))
  expect opened.building.days.map(day => "{day.date.real(opened.first_monday)}").join(" ") == dates
}

test "an odd file has the model's rows, rooms, days, minutes and searches" (seed: Int) {
  var rng = random.new(seed)
  text = odd_file(edit rng)
  written = read_rows(text)
  used = model.used_rows(written)
  if used.is_empty() {
    expect refusal_of(text).starts_with("Nothing remains")
    return
  }

  opened = open(text)
  (rows, building) = (opened.rows, opened.building)
  expect rows.used == used
  expect rows.cut == written.filter(row => used.any(one => one.line == row.line and one != row))
  expect rows.left_out.map(left => left.row)
    == written.filter(row => used.all(one => one.line != row.line))
  expect building.rooms.map(room => (room.title, Int(room.seats))) == model.rooms_in(used)
  expect building.days.map(day => day.date.real(opened.first_monday))
    == Set.of(used.filter_map(row => row.period?.date)).keys().sorted()
  for day in building.days {
    date = day.date.real(opened.first_monday)
    expect day.searches == model.searches_in(used, date)
    expect day.rooms == building.rooms.filter(room => model.has_reported(used, date, room.title))
    for room in day.rooms {
      diary = day.diary(room)
      expect model.heads(diary) == model.heads_in(used, date, room.title)
      expect diary.bookings.map(b => {
        series = b.series.map(id => building.series[id].title) else ""
        (some(Period { date, from: b.span.from, to: b.span.to }), b.host, Int(b.people), series)
      })
        == used
          .filter(
            row => row.kind == :booking and row.room == room.title and row.period?.date == date
          )
          .map(row => (row.period, row.who, row.people, row.series))
    }
  }
}

test "only a room that reported has open time, a rescue or a missed meeting that day" (seed: Int) {
  var rng = random.new(seed)
  opened = open(odd_file(edit rng) + "count,2026-12-28,9:00,9:01,Hall,0,,")
  (used, building) = (opened.rows.used, opened.building)
  ledger = Ledger(building)
  scenario = Scenario(building.days, Policy { wait: 5, canceled: [0] })
  for day in building.days {
    date = day.date.real(opened.first_monday)
    reported = building.rooms.filter(room => model.has_reported(used, date, room.title))
    for room in building.rooms {
      slices = ledger.slices.filter(slice => slice.date == day.date and slice.room == room)
      expect slices.sum(slice => slice.span.length()) == if reported.has(room) { 600 } else { 0 }
    }

    for failed in ledger.searches {
      if failed.date == day.date and scenario.room_for(failed) is some(room) {
        expect reported.has(room)
      }
    }

    for series in building.series {
      expect series.meetings([day]).size == Int(used.any(row => {
        row.series == series.title
          and row.period?.date == date
          and reported.any(room => room.title == row.room)
      }))
    }
  }
}
