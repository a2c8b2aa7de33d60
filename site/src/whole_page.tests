import test_tabs { css, open_tab }

with test_tabs

test "every stage fits a phone" {
  tab = open_tab("/")
  tab.resize(360, 740)
  tab.click("The server in the closet")
  for stage in ["Releases", "Your setup", "Follow-ups", "Your guide"] {
    tab.click(stage)
    expect not tab.overflows_horizontally(css("html"))
  }
}
