import test_tabs { css, open_tab }

with test_tabs

test "an answer can open a further question, and taking it back closes it" {
  tab = open_tab("/#setup")
  tab.click("Use remote")
  tab.click("Next: follow-ups")
  expect tab.texts(css("h2")) == ["Where does your second copy go?"]
  tab.click("Copy backups to a cloud bucket")
  expect tab.texts(css("h2")) == ["Where does your second copy go?", "What kind of bucket is it?"]
  tab.click("Copy backups to a cloud bucket")
  expect tab.count(css("h2")) == 1
}

test "she can't get past a file with a problem, and isn't moved on as she mends it" {
  tab = open_tab("/#setup")
  tab.type("Your settings file", "use remote\nnonsense")
  expect tab.is_disabled("Next: follow-ups") and tab.is_disabled("Follow-ups")
  tab.visit("/#questions")
  tab.click("Remove it")
  expect tab.texts(css("h1")) == ["What do you use in 1.0?"]
  expect not tab.is_disabled("Next: follow-ups")
}

test "the guide waits for an answer to every question" {
  tab = open_tab("/#setup")
  tab.click("Use remote")
  tab.visit("/#guide")
  tab.click("Copy backups to a cloud bucket")
  expect tab.is_disabled("Write my guide") and tab.is_disabled("Your guide")
  tab.click("Copy backups to slow, cheap storage")
  tab.click("Write my guide")
  expect tab.texts(css(".chapter h2")) == ["Stop over at 3.0", "Stop over at 4.0", "Arrive at 4.1"]
}
