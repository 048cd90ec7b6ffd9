// Follows the example in README.md, and sees that the page says what's quoted there.
import test_tabs { BrowserTab, css }
import ./page { open_with }

const readme: Str = embed "../../README.md"

fn expect_quoted(tab: BrowserTab, selector: Str) {
  [shown] = tab.texts(css(selector)) else panic("{selector} should match once")
  expect readme.words().list().join(" ").contains("\"{shown}\"")
}

test "the example runs as it's shown" with test_tabs {
  example = (readme.cut_text("```csv\n").1 else panic("there's an example")).cut_text("```").0
  tab = open_with(example)
  expect tab.has_text(css(".file-summary"), ": 10 rows used (0 cut), 0 left out.")
  expect_quoted(tab, ".finding")
  expect_quoted(tab, "#series .summary")
  expect tab.texts(css("#series .meetings small")) == ["Never came"]
  expect tab.texts(css(".gain")) == ["1 of 2 failed searches rescued"]
  expect_quoted(tab, ".gain")

  tab.click("Cy, 3 people, 10:00–10:30: not rescued")
  expect_quoted(tab, "#explanation dd")

  tab.click("Cancel Chess")
  expect tab.texts(css(".gain")) == ["2 of 2 failed searches rescued"]
  expect_quoted(tab, ".gain")
}
