import test_tabs { css, open_tab }

with test_tabs

test "the page counts the releases and notes that she'd be skipping" {
  tab = open_tab("/")
  expect tab.is_visible("That's 11 releases and 47 change notes.")
  tab.click("I have 2.3")
  tab.click("I want 3.0")
  expect tab.is_visible("That's 1 release and 3 change notes.")
  expect tab.texts(css(".on-route b")) == ["2.3", "3.0"]
  tab.reload()
  expect tab.is_checked("I have 2.3") and tab.is_checked("I want 3.0")
}

test "she can't ask to go backward" {
  tab = open_tab("/")
  tab.click("I want 2.0")
  tab.click("I have 2.0")
  expect tab.is_checked("I want 4.1")
  expect tab.is_disabled("I want 2.0") and tab.is_disabled("I have 4.1")
}

test "a saved interview that makes no sense is set aside" {
  tab = open_tab("/")
  tab.store(:local, "interview", `{"span":{"have":5,"want":99}}`)
  tab.reload()
  expect tab.is_checked("I have 1.0") and tab.is_checked("I want 4.1")
}
