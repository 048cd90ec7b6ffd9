import test_tabs { css, open_tab }

test "the definitions give the rules for overruns and early arrivals, and their limits"
    with test_tabs {
  tab = open_tab("/")
  for words in [
    "A booking of 30 minutes or more starts with an overrun if the room is in use in the minute",
    "stays in use for its first 1 to 10 minutes, and is then empty for at least a minute.",
    "A shorter booking, or one at 8:00, never has one.",
    "A group that came early, and left within 10 minutes of its start, looks the same.",
    "A booking of 30 minutes or more ends with an early arrival if, apart from any overrun, the room",
    "is in use for just its last 1 to 10 minutes, and is still in use in the minute after it.",
    "A shorter booking, or one that ends at 18:00, never has one.",
    "A group that comes that late, and stays on, looks the same.",
  ] {
    expect tab.has_text(css("#spillover"), words)
  }
}
