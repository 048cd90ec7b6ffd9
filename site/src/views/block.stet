import ../rules/hours { Span, minutes_open, opens }

// A box that's placed along a track of the timeline by its time.
pub view Block(span: Span, children: view() = view() {}, ...div) {
  <div
    style.position="absolute"
    style.left="{percent_of_day(span.from - opens)}%"
    style.width="{percent_of_day(span.length())}%"
    ...
  >
    children()
  </div>
}

fn percent_of_day(minutes: Int) -> F64 { F64(minutes * 100) / F64(minutes_open) }
