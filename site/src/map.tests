import test_tabs { BrowserTab, css }
import ./helpers { go_to_guide, open_guide, open_with_history }
import ./rules/samples { heron }

with test_tabs

fn column_of(tab: BrowserTab, version: Str) -> Text {
  tab.attribute(css(".version", text: version), "x") else panic("no such column")
}

fn row_of(tab: BrowserTab, name: Str) -> Text {
  tab.attribute(css(".last-name", text: name), "y") else panic("no such row")
}

fn is_marked(tab: BrowserTab, label: Str, version: Str, row: Str) -> Bool {
  tab.attribute(css(".mark", text: label), "transform")
    == "translate({column_of(tab, version)} {row_of(tab, row)})"
}

test "the map puts each change on its own track, at its own release" {
  tab = open_guide("1.0", "3.1", "exclude = a\nthreads = 8\nuse tape\ncompression = xz")
  expect tab.texts(css(".stop .version")) == ["1.0", "3.0", "3.1"]
  expect tab.texts(css(".stopover .version")) == ["3.0"]
  expect tab.texts(css(".first-name"))
    == ["exclude", "threads", "tape", "keep_days", "follow_links", "timeout", "verify"]
  expect tab.texts(css(".last-name"))
    == ["exclude", "jobs", "keep_days", "follow_links", "open_wait", "read_wait", "verify"]
  expect tab.texts(css(".mark.step")) == ["workers", "jobs", "removed"]
  expect tab.texts(css(".mark.raised")) == ["= 30", "= 15s", "= weekly"]
  expect tab.texts(css(".mark.undone")) == ["ignore", "exclude", "= yes", "= no"]
  expect is_marked(tab, "workers", "2.0", "jobs")
  expect is_marked(tab, "ignore", "1.1", "exclude")
  expect is_marked(tab, "= 15s", "3.1", "read_wait")
  expect tab.count(css(".detour")) == 2 and tab.count(css("line.written")) == 3
  expect tab.attribute(css(".track:has(.cross) line"), "x2") == column_of(tab, "2.3")
}

test "a new setting's track starts at the release that brings it, though she skips that" {
  tab = open_guide("1.0", "3.0", "")
  expect tab.texts(css(".mark.raised")) == ["= 30", "= zstd", "= 4", "= weekly"]
  expect is_marked(tab, "= weekly", "3.0", "verify")
  expect tab.attribute(css(".track:last-child line.relied"), "x1") == column_of(tab, "1.2")
}

test "a track turns solid where she keeps its default" {
  tab = open_guide("2.3", "3.1", "")
  tab.click("Keep keep_days at 90")
  expect tab.attribute(css("line.written"), "x1") == column_of(tab, "3.0")
}

test "there's no map if nothing of hers changes" {
  tab = open_guide("2.0", "2.1", "use tape")
  expect tab.is_visible("For you, 4 change notes come down to 1 step, with no stopover.")
  expect tab.count(css(".version")) == 0
}

test "a detour joins a change to its undoing, and a branch leaves the track that split" {
  // Here 1.0 is at 120 and the releases are 176 apart. The tracks are at 74, 112 and 150.
  tab = open_guide("1.0", "2.2", "exclude = a\ntimeout = 1s\nfollow_links = no")
  expect tab.attribute(css(".detour"), "d") == "M 296 74 q 4 13 22 13 H 978 q 18 0 22 -13"
  expect tab.attribute(css("path.written"), "d") == "M 944 112 c 26 0 -4 38 26 38 H 1000"
}

test "a detour runs from a change to its undoing, by way of any others" {
  more = "release 4.0;rename port to a;release 5.0;rename a to b;default b = 1;default b = 80;"
    + "release 6.0;rename b to port"
  tab = open_with_history(heron + more.replace(";", "\n"))
  go_to_guide(tab, "3.0", "6.0", "port = 1")
  expect tab.count(css(".detour")) == 1
  expect tab.attribute(css(".detour"), "d") == "M 340 74 q 4 13 22 13 H 758 q 18 0 22 -13"
}

test "no two labels overlap or are cut off, though they're long and a release has several" {
  set_time_limit(120s)
  var text = "product Egret\nfile e\nrelease 0\nsetting a0W = 0\nsetting b0W = 0\nsetting c = 0\n"
  last = each(2, 14)
  for at in 1..=last {
    text.add("release {at}.WWWWWW\nrename a{at - 1}W to xW\nrename xW to a{at}W\n")
    text.add(
      "split b{at - 1}W into b{at}W, p{at}W\ndefault b{at}W = {at}W\ndefault c = {at}日本語\n"
    )
    text.add("setting n{at}W = 0\n{if at > 1 { "default n{at - 1}W = 1\n" } else { "" }}")
  }

  tab = open_with_history(text.replace("WWWWWW", "mmmmmm").replace("W", "w".repeat(28)))
  tab.click("Your setup")
  tab.type("a0{"w".repeat(28)}", "1")
  tab.click("Your guide")
  sheet = tab.bounding_box(css(".sheet"))
  labels = tab.bounding_boxes(css(".sheet text")).filter(it => it.width > 0.0)
  expect labels.size > 20
  for i, label in labels {
    expect labels[..i].all(other => not other.overlaps(label))
    expect sheet.x <= label.x and label.x + label.width <= sheet.x + sheet.width
    expect label.height >= 9.0
  }

  // Only the short one can be read on paper.
  tab.set_printing(true)
  is_left_out = tab.is_visible("The map is too wide for paper, and is only on the screen.")
  expect is_left_out == (last == 14) and tab.is_visible(css(".map")) == (last == 2)
}
