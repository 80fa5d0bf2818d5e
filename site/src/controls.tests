import test_tabs { open_tab }

with test_tabs

test "the ride stays paused if P is held a moment too long" {
  tab = open_tab("/")
  tab.key_down("p")
  tab.key_repeat("p")
  tab.key_up("p")
  expect tab.is_visible("Resume")
}
