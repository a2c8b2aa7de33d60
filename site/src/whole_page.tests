import test_tabs { css, open_tab }

with test_tabs

test "every stage fits a phone" {
  tab = open_tab("/")
  tab.resize(360, 740)
  tab.click("The server in the closet")
  for stage in ["Releases", "Your setup", "Follow-ups", "Your guide"] {
    tab.click(stage)
    expect not tab.overflows_horizontally(css("html"))
  }
}

test "clicking and typing at random breaks nothing" {
  set_time_limit(120s)
  tab = open_tab("/")
  tab.click("A photo studio")
  tab.click(each("Your setup", "Your guide"))
  tab.run_random_steps(60)
}
