import test_tabs { BrowserTab, css, open_tab }

with test_tabs

const file = "Your settings file"
const focused = css(":focus")

// A tab and its panel have the same name.
fn control_in_focus(tab: BrowserTab) -> (Text, Text?) {
  (tab.name_of(focused), tab.attribute(focused, "role"))
}

// What's both shown and read out as the description of the control that has the focus.
fn hint(tab: BrowserTab) -> Text {
  id = tab.attribute(focused, "aria-describedby") else return ""
  tab.texts(css("#{id}")).join(" ")
}

test "the file field says how to leave it, and that way leads to Next" {
  tab = open_tab("/#setup")
  tab.type(file, "use tape")
  expect tab.is_focused(file)
  expect hint(tab) == "Tab indents. To leave this field, press Escape and then Tab."
  tab.press("escape")
  tab.press("tab")
  expect tab.is_focused("Next: follow-ups") and tab.value(file) == "use tape"
  tab.press("enter")
  expect tab.is_visible("Nothing more to ask")
}

test "Tab and Shift+Tab lead through every stage, and a control that holds them says how to leave" {
  set_time_limit(120s)
  tab = open_tab("/")
  tab.click("A photo studio")
  (stage, last) = each(
    ("Releases", "Download the history in use"),
    ("Your setup", "Next: follow-ups"),
    ("Follow-ups", "Write my guide"),
    ("Your guide", "Download godwit.conf"),
  )
  tab.click(stage)
  saved = tab.stored(:local, "interview")

  for (key, goal) in [("tab", last), ("shift+tab", "Start over")] {
    while not tab.is_focused(goal) {
      was = control_in_focus(tab)
      if hint(tab).contains("press Escape and then Tab") { tab.press("escape") }
      tab.press(key)
      expect control_in_focus(tab) != was
    }
  }

  expect tab.stored(:local, "interview") == saved
}
