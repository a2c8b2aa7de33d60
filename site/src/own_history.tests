// Loading, editing and downloading a history.
import test_tabs { BrowserTab, css, open_tab, role }
import ./helpers { go_to_guide, load_history, open_with_history }
import ./rules/samples { heron, heron_with }

with test_tabs

fn versions(tab: BrowserTab) -> List<Text> { tab.texts(css(".release b")) }

test "a pasted history takes Godwit's place, and hides its examples" {
  tab = open_tab("/")
  expect tab.count(css(".example")) == 3 and not tab.is_visible("Return to Godwit")
  load_history(tab, heron)
  expect tab.is_visible("Loaded Heron, with 3 releases.")
  tab.reload()
  expect versions(tab) == ["1.0", "2.0", "3.0"] and tab.count(css(".example")) == 0
  tab.click("Download the history in use")
  expect tab.downloads().map(it => (it.name, it.text())) == [("Heron history.txt", heron)]
  tab.click("Paste or edit a history")
  expect tab.value("History") == heron and tab.count(css(".form li")) == 15
  expect tab.texts(css(".form li")).last() == "withdrawn | why"
}

test "a history is opened from disk, and her edits give way to it only if she agrees" {
  tab = open_tab("/")
  tab.add_file("heron.txt", "text/plain", heron.replace("\n", "\r\n").bytes)
  tab.add_file("photo.png", "image/png", [0x89, 0xff])
  tab.type(css("input[type=file]"), "photo.png")
  expect tab.is_visible("That file couldn't be read as UTF-8 text.")
  tab.add_file("huge.txt", "text/plain", "#".repeat(750_001).bytes)
  tab.type(css("input[type=file]"), "huge.txt")
  expect tab.is_visible("A history can have at most 750,000 bytes.")

  tab.click("Paste or edit a history")
  tab.type("History", "product Mine")
  tab.type(css("input[type=file]"), "heron.txt")
  tab.click("Cancel")
  expect tab.value("History") == "product Mine"
  tab.type(css("input[type=file]"), "heron.txt")
  tab.click("Discard")
  expect tab.value("History") == heron
  tab.click("Load this history")
  expect versions(tab) == ["1.0", "2.0", "3.0"]
}

test "a mistake is refused at its line, her text stays, and nothing else changes" {
  set_time_limit(120s)
  tab = open_with_history(heron)
  go_to_guide(tab, "1.0", "3.0", "port = 8080\ntimeout = 5s\nuse cache", answers: ["On disk"])
  tab.click("Keep disk_size at 64MB")
  (steps, saved) = (tab.texts(css(".chapter")), tab.stored(:local, "interview"))
  tab.click("Releases")
  for (text, number) in [
    (heron_with([(4, "setting port = #80")]), 4),
    (heron_with([(10, "rename port to timeout")]), 10),
    (heron_with([(11, "default port = 443")]), 11),
    (heron_with([(12, "release 2.0")]), 12),
    (heron_with([(13, "remove cache")]), 13),
    (heron_with([(16, "branch memory takes port as memory_port")]), 16),
    (heron.cut_text("branch disk").0, 15),
  ] {
    load_history(tab, text)
    expect tab.texts(css(".editor [role=alert] b")) == ["Line {number}:"]
    expect tab.value("History") == text and tab.stored(:local, "interview") == saved
  }

  tab.click("Your guide")
  expect tab.texts(css(".chapter")) == steps
}

test "a refusal puts her caret at the mistake's line" {
  text = heron_with([(3, "release 1.0 | Première"), (10, "ename port to listen")])
  tab = open_with_history(text)
  tab.press("r")
  expect tab.value("History") == text.replace("ename port", "rename port")
}

test "edits that she hasn't loaded outlast a reload and a return to Godwit, until she undoes them" {
  tab = open_with_history(heron)
  load_history(tab, "{heron}oops")
  tab.reload()
  tab.click("Return to Godwit")
  tab.click("Discard")
  tab.click("Paste or edit a history")
  expect tab.value("History") == "{heron}oops"
  tab.click("Undo my edits")
  tab.click("Discard")
  expect tab.value("History").contains("\nproduct Godwit\n")
}

test "a changed history asks first, keeps her file and her releases, and clears the rest" {
  set_time_limit(120s)
  tab = open_with_history(heron)
  go_to_guide(tab, "2.0", "3.0", "use cache", answers: ["On disk"])
  tab.click("Keep disk_size at 64MB")
  tab.click("Step 1 is done")
  saved = tab.stored(:local, "interview")
  tab.click("Releases")
  load_history(tab, heron)
  expect tab.count(role(:dialog)) == 0 and tab.stored(:local, "interview") == saved

  load_history(tab, heron_with([(8, "release 1.5\nrelease 2.0")]))
  expect tab.is_visible("Load the changed history?")
  tab.click("Cancel")
  expect tab.stored(:local, "interview") == saved
  tab.click("Load this history")
  tab.click("Discard")
  expect tab.is_checked("I have 2.0") and tab.is_checked("I want 3.0")
  expect tab.is_disabled("Your guide")
  tab.click("Your setup")
  expect tab.value("Your settings file") == "use cache"
  tab.click("Next: follow-ups")
  tab.click("On disk")
  tab.click("Write my guide")
  expect tab.texts(css(".progress")) == ["0 of 3 done"]
  expect not tab.is_checked("Keep disk_size at 64MB")

  tab.click("Start over")
  tab.click("Discard")
  expect versions(tab) == ["1.0", "1.5", "2.0", "3.0"] and tab.count(css(".example")) == 0
  tab.click("Return to Godwit")
  expect tab.is_visible("Return to Godwit?")
  tab.click("Discard")
  expect tab.count(css(".example")) == 3 and tab.count(css(".on-route")) == 12
  tab.click("Your setup")
  expect tab.value("Your settings file") == ""
}

test "she's asked before her settings or her history give way to another product" {
  tab = open_tab("/#setup")
  if each(false, true) { tab.type("threads", "3") }
  tab.click("Releases")
  if tab.stored(:local, "interview") is none { load_history(tab, heron) }
  saved = tab.stored(:local, "interview")
  load_history(tab, heron_with([(1, "product Egret")]))
  expect tab.is_visible("Switch to Egret?")
  tab.click("Cancel")
  expect tab.stored(:local, "interview") == saved
}

test "a load doesn't discard what another tab did while she was being asked" {
  first = open_with_history(heron)
  second = open_tab("/#setup")
  first.click("Return to Godwit")
  second.type("port", "1")
  first.click("Discard")
  expect first.is_visible("Another tab has just changed this interview. Try again.")
  expect second.value("Your settings file") == "port = 1\n"
}

test "a tab that's showing a guide follows another tab to its history" {
  first = open_tab("/")
  first.click("The server in the closet")
  _ = open_with_history(heron)
  expect first.texts(css("h1")) == ["Your guide from 1.0 to 3.0"]
  expect first.texts(css(".version")) == ["1.0", "2.0", "3.0"]
  expect first.texts(css(".chapter h3"))[0] == "Install Heron 3.0"
}

test "the history field says how to leave it, and that way leads to Load" {
  tab = open_tab("/")
  tab.click("Paste or edit a history")
  expect tab.is_focused("History")
    and tab.attribute("History", "aria-describedby") == "history-hint"
  expect tab.has_text(css("#history-hint"), "press Escape and then Tab")
  tab.press("escape")
  tab.press("tab")
  expect tab.is_focused("Load this history")
}
