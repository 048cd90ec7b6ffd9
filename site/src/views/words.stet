// How figures and dates are written.
import time
import ../rules/rooms { Room }

pub fn duration(minutes: Int) -> Text {
  match minutes {
    0 => "0 h"
    1..=59 => "{minutes} min"
    60..=596 => "{(minutes + 3) / 60}.{(minutes + 3) % 60 / 6} h"
    else => "{((minutes + 30) / 60).with_commas()} h"
  }
}

expect [0, 59, 60, 63, 117, 596, 597, 64_830].map(duration)
  == ["0 h", "59 min", "1.0 h", "1.1 h", "2.0 h", "9.9 h", "10 h", "1,081 h"]

// The share to the nearest percent. A share of nothing is 0.
pub fn percent(part: Int, whole: Int) -> Int {
  if whole == 0 { 0 } else { (part * 200 + whole) / (whole * 2) }
}

expect [percent(1, 3), percent(2, 3), percent(1, 200), percent(0, 0)] == [33, 67, 1, 0]

pub fn failed_searches(count: Int) -> Text { count.with_noun("failed search", "failed searches") }

pub fn rescued_in(room: Room?) -> Text {
  if room is some(chosen) { "rescued in the {chosen.title}" } else { "rescued" }
}

pub fn people(count: Int) -> Text { count.with_noun("person", "people") }

pub fn seats(room: Room) -> Text { room.seats.with_noun("seat", "seats") }

pub fn wait_text(wait: Int?) -> Text {
  if wait is some(minutes) { "after {minutes} min" } else { "never" }
}

const small_numbers: List<Text> = [
  "zero", "one", "two", "three", "four", "five", "six", "seven", "eight", "nine",
]

pub fn spelled(number: Int) -> Text { small_numbers.get(number) else "{number}" }

expect [0, 6, 9, 10].map(spelled) == ["zero", "six", "nine", "10"]

pub fn capitalized(word: Str) -> Text {
  initial = word.first_bytes(1)
  initial.upper_ascii() + word[initial.size..]
}

pub fn full_date(date: time.Date) -> Text { "{date.day} {month_name(date)} {date.year}" }

pub fn month_name(date: time.Date) -> Str { time.month_names[date.month - 1] }
