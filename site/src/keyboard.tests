import test_tabs { BrowserTab, css, open_tab }

with test_tabs

const file = "Your settings file"
const focused = css(":focus")

// What's both shown and read out as the description of the control that has the focus.
fn hint(tab: BrowserTab) -> Text {
  id = tab.attribute(focused, "aria-describedby") else return ""
  tab.texts(css("#{id}")).join(" ")
}

test "the file field says how to leave it, and that way leads to Next" {
  tab = open_tab("/#setup")
  tab.type(file, "use tape")
  expect tab.is_focused(file)
  expect hint(tab) == "Tab indents. To leave this field, press Escape and then Tab."
  tab.press("escape")
  tab.press("tab")
  expect tab.is_focused("Next: follow-ups") and tab.value(file) == "use tape"
  tab.press("enter")
  expect tab.is_visible("Nothing more to ask")
}
