// The guides of other products.
import test_tabs { BrowserTab, css, open_tab, role }
import ./helpers { go_to_guide, load_history, markdown_of, new_file, open_with_history }
import ./rules/examples { examples }
import ./rules/godwit
import ./rules/samples { heron, tern_header }

with test_tabs

test "a guide has her product's name, file name and words, and never Godwit's" {
  tab = open_with_history(heron)
  go_to_guide(tab, "1.0", "3.0", "port = 8080")
  expect tab.texts(css(".chapter :is(h2, h3)")) == [
    "Arrive at 3.0",
    "Install Heron 3.0",
    "timeout now defaults to 10s, not 30s",
    "idle_wait now defaults to 10s, not 30s",
  ]
  expect tab.texts(css(".review .reason")) == [
    "Slow clients are dropped <b>sooner</b>. From 2.0",
    "Slow clients are dropped <b>sooner</b>. You knew this as timeout. From 2.0",
  ]
  expect new_file(tab, name: "heron.conf") == "port = 8080\n"
  text = markdown_of(tab)
  expect text.starts_with("# Upgrading Heron from 1.0 to 3.0\n")
  for is_printing in [false, true] {
    tab.set_printing(is_printing)
    expect not (text + tab.title() + tab.screen()).lower_ascii().contains("godwit")
  }
}

test "a stopover, a fork and a kept default work as they do for Godwit, and outlast a reload" {
  tab = open_with_history(heron)
  go_to_guide(tab, "1.0", "3.0", "port = 8080\ntimeout = 5s\nuse cache", answers: ["On disk"])
  tab.click("Keep disk_size at 64MB")
  tab.reload()
  expect tab.texts(css(".chapter :is(h2, h3)")) == [
    "Stop over at 2.0",
    "Install Heron 2.0",
    "Rename port to listen",
    "Run heron cache rebuild",
    "Arrive at 3.0",
    "Install Heron 3.0",
    "Rename listen to port",
    "Copy timeout to idle_wait",
    "Rename cache to disk",
    "disk_size now defaults to 1GB, not 64MB",
  ]
  expect tab.texts(css("li:has(.badge) h3")) == ["Rename port to listen"]
  expect tab.count(css(".alert")) == 0
  expect new_file(tab, name: "heron.conf")
    == "port = 8080\ntimeout = 5s\nidle_wait = 5s\nuse disk\ndisk_size = 64MB\n"
  tab.click("Follow-ups")
  expect tab.texts(css("h2")) == ["Where do you keep copies?"]
}

test "two names that trade places within a release do so in one step" {
  trade = "release 4.0\nrename port to spare\nrename timeout to port\nrename spare to timeout"
  tab = open_with_history(heron + trade)
  go_to_guide(tab, "3.0", "4.0", "port = 1\ntimeout = 2")
  expect tab.texts(css(".chapter h3")) == ["Install Heron 4.0", "Swap port and timeout"]
  expect new_file(tab, name: "heron.conf") == "timeout = 1\nport = 2\n"
}

test "Godwit's history under another name gives the same guides and checklists" {
  set_time_limit(120s)
  example = examples[each(0..examples.size)]
  tab = open_tab("/")
  tab.click(example.title)
  expected = markdown_of(tab)
    .replace("Upgrading Godwit", "Upgrading Avocet")
    .replace("Install Godwit", "Install Avocet")
  tab.click("Follow-ups")
  answers = tab.texts(css("label:has(:checked) b"))
  tab.click("Your setup")
  checklist = tab.texts(css(".group"))

  tab.click("Releases")
  tab.click("Download the history in use")
  load_history(tab, tab.downloads()[0].text().replace("product Godwit", "product Avocet"))
  span = example.answers.span
  (have, want) = (godwit.releases[span.have].version, godwit.releases[span.want].version)
  go_to_guide(tab, have, want, example.answers.text, answers: answers.map(it => it[..]))
  expect markdown_of(tab) == expected
  tab.click("Your setup")
  expect tab.texts(css(".group")) == checklist
}

test "a history with no texts reads well, though one name forks twice and a note is repeated" {
  text = "product Egret;file e;release one;feature f;release two;fork f;branch f;branch g;branch h;"
    + "rename g to x;rename x to g;rename g to x;fork f;branch i;branch j;release three;remove h"
  tab = open_with_history(text.replace(";", "\n"))
  tab.click("Your setup")
  expect tab.texts(css(".feature")) == ["f"] and tab.is_visible("This release has none.")
  tab.click("Use f")
  tab.click("Next: follow-ups")
  tab.click(role(:checkbox, "f"))
  tab.click(role(:checkbox, "j"))
  expect tab.texts(css("section :is(h2, p)")) == [
    "What do you need in place of f?",
    "f forked in two.",
    "What do you need in place of f?",
    "f forked in two.",
  ]
  expect tab.has_text(css(".lede"), "Tick one or more.")
  tab.click("Write my guide")
  expect tab.texts(css(".chapter h3")) == ["Install Egret three", "Rename f to j"]

  // They sort in the order that they came out, and not by their spelling.
  tab.click("Release")
  expect tab.texts(css(".notes b")) == ["two", "two", "two", "two", "two", "three"]
}

test "her words appear as written in every place, with backticks marking code" {
  words = "<i>a</i> `b` & c`d"
  text = "product <Egret>;file e;release 1 | W | W;feature f | W;setting s = <1> | W;release 2;"
    + "stopover go | W;fork f | W | W;branch g | W;branch h;default s = 2 | W"
  tab = open_with_history(text.replace(";", "\n").replace("W", words))
  go_to_guide(tab, "1", "2", "use f", answers: [words])
  for (stage, count) in [("Releases", 2), ("Your setup", 2), ("Follow-ups", 3), ("Your guide", 4)] {
    tab.click(stage)
    expect tab.texts(css("main"))[0].count("<i>a</i> b & c`d") == count
    expect tab.texts(css("main code")).count(it => it == "b") == count
  }

  expect markdown_of(tab).contains("- [ ] `s` now defaults to `2`, not `<1>`. {words}\n")
}

test "every stage fits a phone, however long her names and words are" {
  set_time_limit(120s)
  text = "product W;file W;release 1W | W | W;feature fW | W;setting sW of fW = W | W;release 2W;"
    + "stopover for fW: W | W;default sW = 2W | W;release 3W;fork fW | W | W;"
    + "branch gW takes sW as tW | W;branch hW takes sW as uW"
  long = "m".repeat(90)
  tab = open_with_history(text.replace(";", "\n").replace("W", long))
  go_to_guide(tab, "1{long}", "3{long}", "use f{long}", answers: [long, "h{long}"])
  tab.click("Keep s{long} at {long}")
  tab.resize(360, 740)
  for stage in ["Your guide", "Follow-ups", "Your setup", "Releases", "Paste or edit a history"] {
    tab.click(stage)
    expect not tab.overflows_horizontally(css("html"))
  }
}

test "a | in quotes cuts neither a default nor a command short" {
  (why, sentence) = each((" | The index is new.", " The index is new."), ("", ""))
  tab = open_with_history(
    tern_header + """
      release 1.0
      setting skip = r"tmp|bak"
      release 2.0
      default skip = r"tmp|log"
      stopover awk -F"|" -f convert.awk old.db{why}
      release 3.0
      """
  )
  go_to_guide(tab, "1.0", "3.0", "")
  expect markdown_of(tab).lines().filter(it => it.starts_with("- ") and not it.contains("Install"))
    == [
      "- [ ] `skip` now defaults to `r\"tmp|log\"`, not `r\"tmp|bak\"`.",
      "- [ ] Run `awk -F\"|\" -f convert.awk old.db`.{sentence}",
    ]
}

test "a description stays out of its default, and a headline goes on past a | in backticks" {
  tab = open_with_history(
    tern_header + """
      release 1.0
      setting quote = "\\"" | Wraps a field, as in "a,b"
      release 2.0 | Fields are joined by ` | ` now
      default quote = none
      """
  )
  expect tab.texts(css(".release.last .about")) == ["2.0 Fields are joined by | now"]
  expect tab.texts(css(".release.last small")).join("") == ""
  go_to_guide(tab, "1.0", "2.0", "")
  tab.click(css("[role=switch]"))
  expect new_file(tab, name: "tern.conf") == `quote = "\""` + "\n"
}

test "a step that leaves her a line gives that line's reason, and says which parts were removed" {
  tab = open_with_history(
    tern_header + """
      release 1.0
      setting timeout = 60
      feature remote
      setting url of remote = ask
      release 2.0
      split timeout into open_wait, read_wait | Opening takes longer.
      fork remote
      branch s3 takes url as s3_url
      branch ftp takes url as ftp_url
      release 3.0
      remove read_wait | Nothing reads this any more, so delete it.
      remove ftp, ftp_url | It was never safe.
      """
  )
  go_to_guide(tab, "1.0", "3.0", "timeout = 30\nuse remote\nurl = x", answers: ["s3", "ftp"])
  forked = "`remote` forked, and you chose `s3` and `ftp`."
  steps = [
    (
      "Rename `timeout` to `open_wait`",
      "Opening takes longer. `read_wait` was removed. Nothing reads this any more, so delete it.",
    ),
    ("Rename `remote` to `s3`", "{forked} `ftp` was removed. It was never safe."),
    ("Rename `url` to `s3_url`", "{forked} `ftp_url` was removed. It was never safe."),
  ]
  expect markdown_of(tab).lines().filter(it => it.starts_with("- "))[1..].join("\n")
    == steps.map(it => "- [ ] {it.0}. {it.1}").join("\n")
  expect tab.texts(css("li:has(del) :is(h3, .reason)"))
    == steps.flat_map(it => [Text(it.0), "{it.1} From 2.0 and 3.0"]).map(it => it.replace("`", ""))
  expect new_file(tab, name: "tern.conf") == "open_wait = 30\nuse s3\ns3_url = x\n"
}

test "a stray backtick in a reason doesn't garble the name of a part that was removed" {
  notes = "split a into b, c | It`s new\nremove c"
  tab = open_with_history("{tern_header}release 1\nsetting a = 1\nrelease 2\n{notes}")
  go_to_guide(tab, "1", "2", "a = 5")
  expect tab.texts(css("li:has(del) .reason")) == ["It`s new. c was removed. From 2"]
}

test "a step gives one note's reason, a setting that's brought back is new, and a # is no comment" {
  tab = open_with_history(
    tern_header + """
      release 1.0
      setting timeout = 60
      setting keep_days = 90
      release 2.0
      rename timeout to timeout_ms | Multiply yours by 1000.
      remove keep_days
      setting keep_days = 7
      release 3.0 # big one
      rename timeout_ms to wait | Shorter.
      """
  )
  go_to_guide(tab, "1.0", "3.0 # big one", "timeout = 30")
  expect tab.texts(css(".chapter h3")) == ["Install Tern 3.0 # big one", "Rename timeout to wait"]
  expect tab.texts(css("li:has(del) .reason")) == ["Shorter. From 2.0 and 3.0 # big one"]
  expect new_file(tab, name: "tern.conf") == "wait = 30\n"
  expect tab.texts(css(".notes .verdict"))
    == ["In your steps", "Misses you", "New and optional", "In your steps"]
  expect tab.texts(css(".notes .muted")).first() == "Multiply yours by 1000."
}
