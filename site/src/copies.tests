// What she takes to the machine: the Markdown and the printout.
import test_tabs { BrowserTab, css }
import ./helpers { markdown_of, open_guide }

with test_tabs

const file = "exclude = *.iso\nuse encryption"

test "the Markdown marks the step that's only for the stopover, and no other" {
  tab = open_guide("1.0", "2.2", file)
  mark = "Only for the stopover. You'll undo it later."
  expect markdown_of(tab).lines().filter(row => row.contains(mark))
    == ["- [ ] Rename `exclude` to `ignore`. It matches the word that Git uses. {mark}"]
}

test "the printout has the stopover's whole file, though she hasn't opened it" {
  tab = open_guide("1.0", "2.2", file)
  expect not tab.has_text(css(".chapter.stopover"), "use encryption")
  tab.set_printing(true)
  expect tab.texts(css(".chapter footer"))
    == ["Your whole file at 2.1 ignore = *.iso use encryption"]
  expect tab.texts(css(".new-file"))[0].ends_with("exclude = *.iso use encryption")
}

// Guides with one, two and three stopovers, which between them have every kind of step.
fn open_each_guide() -> BrowserTab {
  long_line = "source = {"/srv/a-folder ".repeat(20)}"
  forking = "use remote\nremote_url = s3://vault\nuse tape\ntimeout = 2m"
  match each(1, 2, 3) {
    1 => open_guide("1.1", "3.1", "use schedule\n{long_line}")
    2 => open_guide("1.0", "3.1", "{file}\nlog = debug\noutput = x")
    else => open_guide("1.0", "4.1", "{file}\n{forking}", answers: [
      "Copy backups to a cloud bucket",
      "Copy backups to your own server",
      "Copy backups to slow, cheap storage",
    ])
  }
}

// Without what marks code, emphasis and changed lines, and with single spaces.
fn plain(markdown: Str) -> Text {
  rows = markdown.replace("```diff", "").replace("`", "").replace("> **", "").replace("**", "")
  rows.replace("\n  -", " ").replace("\n  +", " ").words().list().join(" ")
}

test "each step says the same in the Markdown as on the page" {
  set_time_limit(120s)
  tab = open_each_guide()
  items = markdown_of(tab).split_text("- [ ] ").list()[1..].map(it => it.cut_text("\n\n").0)

  // The Markdown cites no releases and has no switches, and its titles end with a period.
  var steps = tab.texts(css(".chapter .body"))
  for aside in tab.texts(css(".body :is(small, label)")).sorted_by(it => -Int(it.size)) {
    steps = steps.map(it => it.replace(" {aside}", ""))
  }

  expect items.map(it => plain(it).replace(".", "")) == steps.map(it => it.replace(".", ""))
}

test "the printout has all that a chapter shows, and each file once, whichever she has opened" {
  set_time_limit(120s)
  tab = open_each_guide()
  files = markdown_of(tab)
    .split_text(" is now:")
    .list()[1..]
    .map(it => plain(it.split_text("```").list()[1]))
  said = css(".chapter :is(h2, .body, .remark), .alert")
  on_screen = tab.texts(said)
  if each(false, true) { tab.click("Your whole file at 3.0") }

  tab.set_printing(true)
  expect tab.texts(said) == on_screen
  printed = tab.texts(css(".chapter.stopover, .new-file"))
  expect printed.size == files.size
  for i, text in printed { expect text.split_text(files[i]).list().size == 2 }

  // Paper doesn't scroll.
  expect not tab.overflows_horizontally(css(".new-file .print-only pre"))
  for i in 1..files.size {
    expect not tab.overflows_horizontally(css(".chapter:nth-of-type({i}) footer pre"))
  }
}

test "the printout says so if a stopover's file is empty" {
  tab = open_guide("2.3", "3.1", "")
  tab.set_printing(true)
  expect tab.texts(css(".chapter footer")) == ["Your whole file at 3.0 is empty."]
}

test "with What changed selected, the printout has her whole new file, once" {
  comments = List.filled_by(12, it => "# Note {it}.\n").join("")
  tab = open_guide("1.0", "2.0", "threads = 8\n{comments}target = /mnt")
  tab.click("What changed")
  on_screen = tab.texts(css(".new-file"))
  expect on_screen[0].contains("threads = 8") and not on_screen[0].contains("Note 11.")

  tab.set_printing(true)
  printed = tab.texts(css(".new-file"))[0]
  expect printed.ends_with(plain("workers = 8\n{comments}target = /mnt"))
  expect printed.count("workers") == 1 and not printed.contains("threads")
  tab.set_printing(false)
  expect tab.texts(css(".new-file")) == on_screen
}

test "nothing that she selects or opens on the screen changes the printout" {
  set_time_limit(120s)
  tab = open_guide("1.0", "2.2", file)
  tab.set_printing(true)
  printed = tab.screen()
  tab.set_printing(false)

  controls = "main :is([role=tab], [aria-expanded], [aria-pressed]:not(.tick), summary)"
  labels = tab.texts(css(controls))
  expect labels.has("What changed") and labels.has("Your whole file at 2.1")
  for label in labels {
    tab.click(css(controls, text: label))
    tab.set_printing(true)
    expect tab.screen() == printed
    tab.set_printing(false)
  }
}
