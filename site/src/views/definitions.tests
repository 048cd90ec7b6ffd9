import test_tabs { css, open_tab }

test "the definitions give the rule for overruns, and its limit" with test_tabs {
  tab = open_tab("/")
  for words in [
    "A booking of 30 minutes or more starts with an overrun if the room is in use in the minute",
    "stays in use for its first 1 to 10 minutes, and is then empty for at least a minute.",
    "A shorter booking, or one at 8:00, never has one.",
    "A group that came early, and left within 10 minutes of its start, looks the same.",
  ] {
    expect tab.has_text(css("#overruns"), words)
  }
}
