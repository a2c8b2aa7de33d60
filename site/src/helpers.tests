import test_tabs { BrowserTab, css, open_tab }

// Goes through the interview as a reader would, and stops at her guide.
pub fn open_guide(have: Str, want: Str, file: Str, answers: [Str] = []) -> BrowserTab {
  tab = open_tab("/")
  go_to_guide(tab, have, want, file, answers: answers)
  tab
}

pub fn go_to_guide(tab: BrowserTab, have: Str, want: Str, file: Str, answers: [Str] = []) {
  tab.click("I have {have}")
  tab.click("I want {want}")
  tab.click("Next: what you use")
  tab.type("Your settings file", file)
  tab.click("Next: follow-ups")
  for answer in answers { tab.click(answer) }
  tab.click("Write my guide")
}

// Typing a long text takes a long time.
pub fn paste_over(tab: BrowserTab, field: Str, text: Str) {
  tab.press_in(field, "ctrl+a")
  tab.paste(field, text)
}

// From the first stage. She may then be asked whether she's sure.
pub fn load_history(tab: BrowserTab, text: Str) {
  tab.click("Paste or edit a history")
  paste_over(tab, "History", text)
  tab.click("Load this history")
}

pub fn open_with_history(text: Str) -> BrowserTab {
  tab = open_tab("/")
  load_history(tab, text)
  tab
}

pub fn notes_under(tab: BrowserTab, button: Str) -> List<Text> {
  tab.click(button)
  tab.texts(css(".change"))
}

pub fn new_file(tab: BrowserTab, name: Str = "godwit.conf") -> Text {
  tab.click("Download {name}")
  download = tab.downloads().last() else panic("nothing was downloaded")
  expect download.name == name
  download.text()
}

pub fn markdown_of(tab: BrowserTab) -> Text {
  tab.click("Copy as Markdown")
  tab.copied() else panic("nothing was copied")
}
