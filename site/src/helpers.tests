import test_tabs { BrowserTab, css, open_tab }

// Goes through the interview as a reader would, and stops at her guide.
pub fn open_guide(have: Str, want: Str, file: Str, answers: [Str] = []) -> BrowserTab {
  tab = open_tab("/")
  tab.click("I have {have}")
  tab.click("I want {want}")
  tab.click("Next: what you use")
  tab.type("Your settings file", file)
  tab.click("Next: follow-ups")
  for answer in answers { tab.click(answer) }
  tab.click("Write my guide")
  tab
}

pub fn notes_under(tab: BrowserTab, button: Str) -> List<Text> {
  tab.click(button)
  tab.texts(css(".change"))
}

pub fn new_file(tab: BrowserTab) -> Text {
  tab.click("Download godwit.conf")
  download = tab.downloads().last() else panic("nothing was downloaded")
  download.text()
}
