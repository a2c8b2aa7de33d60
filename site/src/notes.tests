import test_tabs { css }
import ./helpers { notes_under, open_guide }

with test_tabs

test "every note is accounted for" {
  tab = open_guide("1.0", "2.3", "exclude = *.iso\nthreads = 8")
  expect notes_under(tab, "In your steps: 2") == ["threads becomes workers", "workers becomes jobs"]
  expect tab.texts(css(".notes b")) == ["2.0", "2.3"]
  expect notes_under(tab, "A default you rely on: 1") == ["compression defaults to zstd"]
  expect notes_under(tab, "You set your own: 1") == ["threads defaults to 4"]
  expect notes_under(tab, "Canceled out: 4") == [
    "exclude becomes ignore",
    "follow_links defaults to yes",
    "follow_links defaults to no",
    "ignore becomes exclude",
  ]
  expect notes_under(tab, "New and optional: 4").size == 4
  expect tab.is_visible("Misses you: 14") and tab.is_visible("All: 26")
}

test "a note about the setting that took over one of her names misses her" {
  tab = open_guide("1.1", "2.2", "output = file")
  expect notes_under(tab, "In your steps: 1") == ["output becomes log"]
  expect notes_under(tab, "You set your own: 0").is_empty()
  expect tab.is_visible("No note is of that kind.")
}
