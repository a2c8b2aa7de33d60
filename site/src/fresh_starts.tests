import test_tabs { css, open_tab }
import ./helpers { open_guide }
import ./rules/examples { examples }

with test_tabs

test "each example opens straight at its guide" {
  tab = open_tab("/")
  tab.click("Mina's laptop")
  expect tab.texts(css(".chapter h2")) == ["Arrive at 2.3"]
  expect tab.is_visible("Swap log and output")
  tab.back()
  tab.click("A photo studio")
  expect tab.texts(css(".chapter h2")) == ["Stop over at 3.0", "Arrive at 4.1"]
  tab.back()
  tab.click("The server in the closet")
  expect tab.has_text(css(".lede"), "with stopovers at 2.1, 3.0 and 4.0.")
}

test "her own answers aren't discarded unless she agrees" {
  tab = open_tab("/#setup")
  tab.type("threads", "3")
  tab.click("Releases")
  tab.click("Mina's laptop")
  tab.click("Cancel")
  tab.click("Your setup")
  expect tab.value("threads") == "3"
  tab.click("Start over")
  tab.click("Discard")
  tab.click("Next: what you use")
  expect tab.value("Your settings file") == ""
}

test "if she pastes her file over an example, she's asked what kind of bucket she has" {
  tab = open_tab("/")
  tab.click("A photo studio")
  tab.click("Your setup")
  tab.type("Your settings file", "use bucket")
  expect tab.is_disabled("Your guide")
  tab.click("Next: follow-ups")
  tab.click("Copy backups to slow, cheap storage")
  tab.click("Write my guide")
  expect tab.texts(css(".chapter h2")) == ["Stop over at 3.0", "Stop over at 4.0", "Arrive at 4.1"]
}

test "however she changes an example's file, the only answers that count are her own" {
  example = examples[each(0..examples.size)]
  if example.answers.chosen.is_empty() { return }
  tab = open_tab("/")
  tab.click(example.title)
  tab.click("Your setup")
  expect not tab.is_disabled("Your guide")

  match each("paste", "set", "clear", "tick", "untick") {
    "paste" => tab.paste("Your settings file", "# Mine\n")
    "set" => tab.type("timeout", "5s")
    "clear" => tab.type(if tab.value("source") == "" { "target" } else { "source" }, "")
    "tick" => tab.click("Use schedule")
    else => tab.click(if tab.is_checked("Use tape") { "Use tape" } else { "Use alerts" })
  }

  tab.click("Follow-ups")
  expect tab.count(css("input")) > 0 and tab.count(css("input:checked")) == 0
}

test "her own answers outlast a change to her file" {
  tab = open_tab("/")
  tab.click("A photo studio")
  tab.click("Follow-ups")
  tab.click("Copy backups to slow, cheap storage")
  tab.click("Your setup")
  tab.type("timeout", "5s")
  tab.click("Follow-ups")
  expect tab.is_checked("Copy backups to slow, cheap storage")
}

test "she's asked before she loses her ticks and kept defaults, even if her file is empty" {
  tab = open_guide("2.3", "3.0", "")
  tab.click("Keep keep_days at 90")
  tab.click("Step 1 is done")
  tab.click("Releases")
  tab.click(each("Start over", "I have 2.2"))
  tab.click("Cancel")
  expect tab.is_checked("I have 2.3") and not tab.is_checked("I have 2.2")
  tab.click("Your guide")
  expect tab.is_checked("Keep keep_days at 90")
  expect tab.texts(css(".progress")) == ["1 of 4 done"]
}

test "nothing that she has done is lost unless she agrees, whatever she started from" {
  set_time_limit(120s)
  tab = open_tab("/")
  (start, stage, control) = each(
    ("Start over", "Your setup", "Use tape"),
    ("Start over", "Your guide", "Step 1 is done"),
    ("A photo studio", "Follow-ups", "Get alerts by email"),
    ("A photo studio", "Your guide", "Keep keep_days at 90"),
  )
  tab.click(start)
  tab.click(stage)
  tab.click(control)
  tab.click("Releases")

  (saved, have) = (tab.stored(:local, "interview"), tab.texts(css(".first b"))[0])
  for way in ["Start over", "Mina's laptop", "I have 1.1"] {
    tab.click(way)
    if tab.is_visible("Discard") { tab.click("Cancel") }
    tab.click("I have {have}")
    expect tab.stored(:local, "interview") == saved
  }
}
