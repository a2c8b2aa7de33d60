import test_tabs { css }
import ./helpers { markdown_of, new_file, open_guide }

with test_tabs

const file = "# Mine\nuse encryption\nexclude = *.iso  # big\nthreads = 8\ncompression = xz\n"

test "the guide gives her steps in order, and her file at each stop" {
  tab = open_guide("1.0", "2.3", file)
  expect tab.is_visible("For you, 26 change notes come down to 8 steps, with a stopover at 2.1.")
  expect tab.texts(css(".chapter :is(h2, h3)")) == [
    "Stop over at 2.1",
    "Install Godwit 2.1",
    "Rename exclude to ignore",
    "Rename threads to workers",
    "cipher now defaults to aes-256, not aes-128",
    "Run godwit keys rewrap",
    "Arrive at 2.3",
    "Install Godwit 2.3",
    "Rename ignore to exclude",
    "Rename workers to jobs",
  ]
  expect tab.texts(css(".tick")).join(" ") == "1 2 3 4 5 6 7 8"
  expect tab.texts(css(".reason"))[0]
    == "You can skip 1.1, 1.2 and 2.0. Don't start it until your settings are ready."
  expect tab.texts(css(".stopover del")) == ["exclude = *.iso # big", "threads = 8"]
  expect tab.texts(css(".stopover ins")) == ["ignore = *.iso # big", "workers = 8"]
  expect tab.texts(css("li:has(.badge) h3")) == ["Rename exclude to ignore"]
  expect new_file(tab) == file.replace("threads", "jobs")
  expect tab.has_text(css(".new-file"), "jobs = 8")
    and not tab.has_text(css(".new-file"), "threads")

  tab.click("What changed")
  expect tab.has_text(css(".new-file"), "threads = 8")
  tab.click("Your whole file at 2.1")
  expect tab.has_text(css(".chapter footer"), "workers = 8")
}

test "without the stopover, the rename that was undone has no step" {
  tab = open_guide("1.0", "2.3", file.replace("use encryption\n", ""))
  expect tab.texts(css(".chapter h3")) == ["Install Godwit 2.3", "Rename threads to jobs"]
}

test "keeping an old default adds a line, which the later steps carry on" {
  tab = open_guide("2.3", "4.1", "")
  expect tab.is_visible("keep_logs now defaults to 14, not 30")
  tab.click("Keep keep_days at 90")
  expect tab.texts(css(".review ins")) == ["keep_days = 90"]
  expect tab.is_visible("Split keep_days into keep_files and keep_logs")
  expect not tab.is_visible("keep_logs now defaults to 14, not 30")
  expect new_file(tab) == "keep_files = 90\nkeep_logs = 90\n"
  tab.click("Keep keep_days at 90")
  expect tab.is_visible("Your file will be empty, so Godwit will use its defaults.")
}

test "a default that was renamed on the way is kept under its new name" {
  tab = open_guide("1.0", "2.3", "")
  tab.click("Keep jobs at 2")
  expect tab.is_checked("Keep jobs at 2") and not tab.is_checked("Keep compression at gzip")
  expect new_file(tab) == "jobs = 2\n"
}

test "a tick lasts until its step asks for something else" {
  tab = open_guide("1.0", "1.1", "")
  tab.click("Step 1 is done")
  tab.click("Step 2 is done")
  tab.reload()
  expect tab.texts(css(".progress")) == ["All done. Welcome to 1.1!"]
  tab.click("Keep threads at 2")
  expect tab.texts(css(".progress")) == ["1 of 2 done"]
  tab.click("Step 1 is done")
  expect tab.texts(css(".progress")) == ["0 of 2 done"]
}

test "she's told of a default that changed back, unless she sets it herself" {
  tab = open_guide("1.1", "2.0", "")
  expect tab.texts(css(".remark"))
    == ["Nothing to do: The default of follow_links changed on the way, but is no again."]
  tab.click("Your setup")
  tab.type("follow_links", "yes")
  tab.click("Your guide")
  expect tab.count(css(".remark")) == 0
}

test "the guide is copied as a checklist" {
  tab = open_guide("1.1", "2.0", "threads = 8")
  tab.click("Step 1 is done")
  markdown = markdown_of(tab)
  expect tab.is_visible("Your guide is on the clipboard.")
  expect markdown == """
    # Upgrading Godwit from 1.1 to 2.0

    ## Arrive at 2.0

    - [x] Install Godwit 2.0. You can skip 1.2. Don't start it until your settings are ready.
    - [ ] Rename `threads` to `workers`. They're separate processes now.
      ```diff
      -threads = 8
      +workers = 8
      ```
    - [ ] `compression` now defaults to `zstd`, not `gzip`. It's faster, but Godwit 1 can't read it.

    The default of `follow_links` changed on the way, but is `no` again.

    Your godwit.conf is now:

    ```
    workers = 8
    ```

    """
}

test "a raised default names the release that changed it, and the name that she knew" {
  tab = open_guide("1.0", "2.3", "compression = xz")
  expect tab.texts(css(".review .reason"))
    == ["Backups finish sooner, but work the disk harder. You knew this as threads. From 1.1"]
}

test "starting from another release clears her ticks and the defaults that she kept" {
  tab = open_guide("1.0", "2.0", "")
  tab.click("Step 1 is done")
  tab.click("Keep compression at gzip")
  tab.click("Releases")
  tab.click("I have 1.1")
  tab.click("Discard")
  tab.click("Your guide")
  expect tab.texts(css(".progress")) == ["0 of 2 done"]
  expect not tab.is_checked("Keep compression at gzip")
}

test "a default stays kept when she wants a later release, or comes to need a stopover" {
  tab = open_guide("1.0", "2.2", "")
  tab.click("Keep workers at 2")
  tab.click("Releases")
  tab.click("I want 2.3")
  tab.click("Your guide")
  expect tab.is_checked("Keep jobs at 2")
  expect new_file(tab) == "jobs = 2\n"

  tab.click("Your setup")
  tab.click("Use encryption")
  tab.click("Your guide")
  expect new_file(tab) == "use encryption\njobs = 2\n"
  tab.click("Keep workers at 2")
  expect new_file(tab) == "use encryption\n"
}

test "if she has a stopover release, she's warned before she leaves it without its command" {
  tab = open_guide("3.0", "3.2", "")
  expect tab.texts(css(".reason"))[0]
    == "If you upgraded to 3.0 and haven't run godwit index convert, do that first. "
      + "Only 3.0 can convert the old index of your backups. No later release can read it. "
      + "You can skip 3.1. Don't start it until your settings are ready."
}
