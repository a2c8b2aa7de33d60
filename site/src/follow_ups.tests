import test_tabs { css, open_tab }
import ./helpers { notes_under, open_guide }

with test_tabs

test "an answer can open a further question, and taking it back closes it" {
  tab = open_tab("/#setup")
  tab.click("Use remote")
  tab.click("Next: follow-ups")
  expect tab.texts(css("h2")) == ["Where does your second copy go?"]
  tab.click("Copy backups to a cloud bucket")
  expect tab.texts(css("h2")) == ["Where does your second copy go?", "What kind of bucket is it?"]
  tab.click("Copy backups to a cloud bucket")
  expect tab.count(css("h2")) == 1
}

test "she can't get past a file with a problem, and isn't moved on as she mends it" {
  tab = open_tab("/#setup")
  tab.type("Your settings file", "use remote\nnonsense")
  expect tab.is_disabled("Next: follow-ups") and tab.is_disabled("Follow-ups")
  tab.visit("/#questions")
  tab.click("Remove it")
  expect tab.texts(css("h1")) == ["What do you use in 1.0?"]
  expect not tab.is_disabled("Next: follow-ups")
}

test "the guide waits for an answer to every question" {
  tab = open_tab("/#setup")
  tab.click("Use remote")
  tab.visit("/#guide")
  tab.click("Copy backups to a cloud bucket")
  expect tab.is_disabled("Write my guide") and tab.is_disabled("Your guide")
  tab.click("Copy backups to slow, cheap storage")
  tab.click("Write my guide")
  expect tab.texts(css(".chapter h2")) == ["Stop over at 3.0", "Stop over at 4.0", "Arrive at 4.1"]
}

test "a fork that comes after the release that she wants isn't asked about" {
  tab = open_guide("1.0", "2.0", "use remote\nuse alerts", ["Copy backups to a cloud bucket"])
  tab.click("Follow-ups")
  expect tab.texts(css("h2")) == ["Where does your second copy go?"]
}

test "her answer reaches the steps, the map and the table, which cover every leg" {
  tab = open_guide("2.3", "4.0", "use alerts\njobs = 1\nread_wait = 1m", [
    "Get alerts in a chat room",
  ])
  expect tab.texts(css(".chapter h3")) == [
    "Install Godwit 3.0",
    "keep_days now defaults to 30, not 90",
    "verify now defaults to weekly, not never",
    "Run godwit index convert",
    "Install Godwit 4.0",
    "Rename alerts to chat",
    "chat_on now defaults to every run, not failure",
  ]
  expect tab.texts(css(".reason"))[5] == "alerts forked, and you chose chat. From 3.1"
  expect tab.texts(css(".mark.step")) == ["chat"]
  expect tab.texts(css(".mark.raised")) == ["= 30", "= every run", "= weekly"]
  expect notes_under(tab, "A default you rely on: 3")
    == ["keep_days defaults to 30", "verify defaults to weekly", "chat_on defaults to every run"]
}
