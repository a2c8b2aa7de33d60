// What she takes to the machine: the Markdown and the printout.
import test_tabs { css }
import ./helpers { open_guide }

with test_tabs

const file = "exclude = *.iso\nuse encryption"

test "the Markdown marks the step that's only for the stopover, and no other" {
  tab = open_guide("1.0", "2.2", file)
  tab.click("Copy as Markdown")
  mark = "Only for the stopover. You'll undo it later."
  expect (tab.copied() else "").lines().filter(row => row.contains(mark))
    == ["- [ ] Rename `exclude` to `ignore`. It matches the word that Git uses. {mark}"]
}

test "the printout has the stopover's whole file, though she hasn't opened it" {
  tab = open_guide("1.0", "2.2", file)
  expect not tab.has_text(css(".stopover"), "use encryption")
  tab.set_printing(true)
  expect tab.has_text(css(".stopover"), "Your whole file at 2.1")
  expect tab.has_text(css(".stopover"), "ignore = *.iso use encryption")
  expect tab.has_text(css(".new-file"), "exclude = *.iso use encryption")
}
