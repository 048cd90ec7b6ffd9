import test_tabs { open_tab }

with test_tabs

test "the page survives random clicks" {
  tab = open_tab("/")
  tab.run_random_steps(40)
}
