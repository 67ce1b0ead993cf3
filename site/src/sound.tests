import test_tabs { open_tab }

test "a heavier elephant trumpets lower" {
  expect 100.0 < tune(:choosing(:maximus))[0].from < tune(:choosing(:mo))[0].from
}

test "muting outlasts a reload" with test_tabs {
  tab = open_tab("/")
  tab.click("Mute")
  tab.reload()
  tab.click("Unmute")
  expect tab.is_visible("Mute")
}
