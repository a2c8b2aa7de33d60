// Settings that arrive in a release that the reader skips, as `verify` does in 1.2.
import test_tabs { BrowserTab, css }
import ./helpers { markdown_of, new_file, notes_under, open_guide }

with test_tabs

// Each chapter's title, followed by its steps about `verify`.
fn verify_outline(tab: BrowserTab) -> List<Text> {
  titles = tab.texts(css(".chapter h2"))
  tab.texts(css(".chapter :is(h2, h3)")).filter(it => titles.has(it) or it.contains("verify"))
}

test "a new setting's changed default is raised against its first, and can be kept" {
  tab = open_guide("1.0", "3.0", "")
  expect tab.texts(css(".chapter h3")) == [
    "Install Godwit 3.0",
    "keep_days now defaults to 30, not 90",
    "compression now defaults to zstd, not gzip",
    "jobs now defaults to 4, not 2",
    "verify now defaults to weekly, not never",
    "Run godwit index convert",
  ]
  expect notes_under(tab, "A default you rely on: 4").has("verify defaults to weekly")
  expect tab.is_visible("Your file will be empty, so Godwit will use its defaults.")
  expect markdown_of(tab)
    .contains("- [ ] `verify` now defaults to `weekly`, not `never`. Damage is")

  tab.click("Keep verify at never")
  expect new_file(tab) == "verify = never\n"
}

test "it's raised at each stop where it differs, until she keeps it" {
  tab = open_guide("1.1", "4.1", "")
  expect verify_outline(tab) == [
    "Stop over at 3.0",
    "verify now defaults to weekly, not never",
    "Arrive at 4.1",
    "verify now defaults to never, not weekly",
  ]

  tab.click("Keep verify at never")
  expect verify_outline(tab)
    == ["Stop over at 3.0", "verify now defaults to weekly, not never", "Arrive at 4.1"]
  expect notes_under(tab, "You set your own: 1") == ["verify defaults to never"]
  expect new_file(tab) == "verify = never\n"
}

test "a new setting whose default hasn't changed has no step" {
  tab = open_guide("1.0", "2.3", "use schedule")
  expect tab.texts(css(".review h3")) == [
    "compression now defaults to zstd, not gzip",
    "jobs now defaults to 4, not 2",
    "on_battery now defaults to no, not yes",
  ]
  news = notes_under(tab, "New and optional: 4")
  expect news.has("New setting verify") and news.has("New setting jitter")
}

test "it's raised just once if she stops between its arrival and its change" {
  expect verify_outline(open_guide("1.0", "3.0", "use encryption"))
    == ["Stop over at 2.1", "Arrive at 3.0", "verify now defaults to weekly, not never"]
}

test "skipping its arrival adds no step and no remark" {
  tab = open_guide("1.1", "2.0", "")
  expect tab.texts(css(".review h3")) == ["compression now defaults to zstd, not gzip"]
  expect tab.texts(css(".remark"))
    == ["Nothing to do: The default of follow_links changed on the way, but is no again."]
}
