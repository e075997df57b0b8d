import test_tabs { css, open_tab, wait }

test "the suit unravels from when the thread is pulled until it's stopped" with test_tabs {
  tab = open_tab("/")
  tab.set_frame_rate(10)
  wait(1s)
  expect tab.texts(css("#intact")) == ["900"]
  tab.click("Pull the thread")
  wait(2s)
  tab.click("Stop the thread")
  intact = tab.texts(css("#intact"))
  wait(2s)
  expect intact != ["900"] and tab.texts(css("#intact")) == intact
}
