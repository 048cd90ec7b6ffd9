// Cuts a part of the day wherever something about its minutes changes.
import ./hours { Minute, Span }

// Every minute of the span has this value.
pub data Run<T> { span: Span, value: T }

// Each run lasts for as long as `value_at` gives the same answer.
pub fn cut_into_runs<T: Equal + Copy>(part: Span, value_at: fn(Minute) -> T) -> List<Run<T>> {
  // The runs follow each other without a gap or an overlap, from the start to the end.
  claim result.size > 0 and result[0].span.from == part.from
  claim every i in 1..result.size { result[i - 1].span.to == result[i].span.from }
  claim result[result.size - 1].span.to == part.to
  claim every run in result {
    every minute in run.span.from..run.span.to { value_at(minute) == run.value }
  }

  var runs = List<Run<T>>()
  var from: Minute = part.from
  while from < part.to {
    value = value_at(from)
    var to: Minute = from + 1
    while to < part.to and value_at(to) == value { to += 1 }
    runs.push(Run { span: Span { from, to }, value })
    from = to
  }

  runs
}

test "a run ends just where the value changes, or the part does" {
  runs = cut_into_runs(Span { from: 530, to: 601 }, minute => minute / 60)
  expect runs.map(run => (run.span.text(), run.value))
    == [("8:50–9:00", 8), ("9:00–10:00", 9), ("10:00–10:01", 10)]
}
