// What becomes of "Keep it" when her stops move.
import test_tabs { BrowserTab, css }
import ./helpers { go_to_guide, new_file, open_with_history }
import ./rules/samples { tern, tern_header, tern_with_split }

with test_tabs

fn open_tern(history: Str, want: Str, file: Str) -> BrowserTab {
  tab = open_with_history(history)
  go_to_guide(tab, "1.0", want, file)
  tab
}

fn change(tab: BrowserTab, stage: Str, control: Str) {
  for label in [stage, control, "Your guide"] { tab.click(label) }
}

fn toggle_vault(tab: BrowserTab) { change(tab, "Your setup", "Use vault") }

fn tern_file(tab: BrowserTab) -> Text { new_file(tab, name: "tern.conf") }

test "the value that she kept is kept at a stopover that she comes to need" {
  tab = open_tern(tern, "3.0", "")
  tab.click("Keep keep_days at 90")
  toggle_vault(tab)
  if each(false, true) { tab.reload() }
  expect tab.texts(css(".review label")) == ["Keep it at 90, by adding this line"]
  expect tab.texts(css(".stopover .review ins")) == ["keep_days = 90"]
  expect tern_file(tab) == "use vault\nkeep_days = 90\n"
}

test "it's still kept once she passes the release where she chose it" {
  is_stopover = each(true, false)
  tab = if is_stopover { open_tern(tern, "3.0", "use vault") } else { open_tern(tern, "2.0", "") }
  tab.click("Keep keep_days at 90")
  if is_stopover { toggle_vault(tab) } else { change(tab, "Releases", "I want 3.0") }
  expect tab.is_checked("Keep keep_days at 90")
  expect tern_file(tab) == "keep_days = 90\n"
}

test "no switch comes on for another value, and hers is on again when her stops move back" {
  tab = open_tern(tern, "3.0", "use vault")
  tab.click("Keep keep_days at 30")
  toggle_vault(tab)
  expect not tab.is_checked("Keep keep_days at 90")
  expect tab.is_visible("Your file will be empty, so Tern will use its defaults.")
  toggle_vault(tab)
  expect tab.is_checked("Keep keep_days at 30") and not tab.is_checked("Keep keep_days at 90")
}

test "before a split the whole is kept if any part is, and afterward only that part" {
  tab = open_tern(tern_with_split, "3.0", "")
  for part in ["files", "logs", "logs"] { tab.click("Keep keep_{part} at 90") }
  toggle_vault(tab)
  expect tab.is_checked("Keep keep_days at 90")
  expect tern_file(tab) == "use vault\nkeep_files = 90\nkeep_logs = 90\n"
  toggle_vault(tab)
  expect tern_file(tab) == "keep_files = 90\n"
}

test "a branch that she no longer chooses doesn't keep the whole" {
  set_time_limit(120s)
  tab = open_with_history(
    tern_header + """
      release 1.0
      feature mail
      setting tries of mail = 3
      release 2.0
      default tries = 5
      release 3.0
      fork mail
      branch pop takes tries as pop_tries
      branch imap takes tries as imap_tries
      """
  )
  go_to_guide(tab, "1.0", "3.0", "use mail", answers: ["imap"])
  tab.click("Keep imap_tries at 3")
  change(tab, "Releases", "I want 2.0")
  expect tab.is_checked("Keep tries at 3")
  expect tern_file(tab) == "use mail\ntries = 3\n"

  for label in ["Releases", "I want 3.0", "Follow-ups", "pop", "imap", "Your guide"] {
    tab.click(label)
  }

  expect not tab.is_checked("Keep pop_tries at 3")
  expect tern_file(tab) == "use pop\n"
  change(tab, "Releases", "I want 2.0")
  expect not tab.is_checked("Keep tries at 3")
  expect tern_file(tab) == "use mail\n"
}

test "her choice outlasts a spell with no guide" {
  history = tern_header + """
    release 1.0
    setting keep_days = 90
    feature vault
    release 2.0
    withdrawn
    stopover for vault: tern rekey
    default keep_days = 30
    release 3.0
    """
  tab = open_tern(history, "3.0", "")
  tab.click("Keep keep_days at 90")
  toggle_vault(tab)
  expect tab.texts(css("h1")) == ["There's no guide from 1.0 to 3.0"]
  toggle_vault(tab)
  expect tab.is_checked("Keep keep_days at 90")
  expect tern_file(tab) == "keep_days = 90\n"
}
