import sim
import test_tabs { css, open_blank_tab, open_tab }
import ./helpers { new_file }

with test_tabs

const file = "Your settings file"

test "the checklist writes her file, which outlasts a reload" {
  tab = open_tab("/")
  tab.click("Next: what you use")
  expect tab.is_focused(css("h1"))
  tab.click("Use schedule")
  tab.type("interval", "6h")
  tab.type("source", "My ")
  expect tab.value("source") == "My "
  tab.type("source", "My box #2")
  tab.reload()
  expect tab.value(file) == "use schedule\ninterval = 6h\nsource = \"My box #2\"\n"
  tab.type("source", " ")
  expect tab.value(file) == "use schedule\ninterval = 6h\n"
}

test "a pasted file fills in the checklist" {
  tab = open_tab("/#setup")
  tab.type(file, "use tape\nthreads=8 # fast")
  expect tab.is_checked("Use tape") and not tab.is_checked("Use remote")
  expect tab.value("threads") == "8"
  tab.type("threads", "9")
  expect tab.value(file) == "use tape\nthreads = 9  # fast\n"
}

test "the checklist has the names and defaults of her release" {
  tab = open_tab("/")
  tab.click("I have 2.0")
  tab.click("Your setup")
  expect tab.texts(css(".feature code"))
    == ["schedule", "encryption", "alerts", "tape", "browse", "bucket", "ssh"]
  expect tab.attribute("workers", "placeholder") == "default: 4"
  tab.back()
  expect tab.is_checked("I have 2.0")
}

test "a feature that's unticked by mistake gets its settings back" {
  tab = open_tab("/#setup")
  tab.type(file, "log = debug\nuse remote\nretries = 9\n")
  tab.click("Use remote")
  expect tab.value(file) == "log = debug\n"
  tab.click("Use remote")
  expect tab.value(file) == "log = debug\nuse remote\nretries = 9\n"
}

test "each problem has a button that mends it" {
  tab = open_tab("/#setup")
  tab.type(file, "jobs = 3\ncipher = x\n???\ncolor = red")
  expect tab.texts(css(".problem p")) == [
    "Line 1: In release 1.0, jobs is called threads.",
    "Line 2: cipher needs the encryption feature.",
    "Line 3: Write use feature or setting = value.",
  ]
  expect tab.is_visible("And 1 more after those.")
  for fix in ["Remove it", "Turn it on", "Rename it", "Remove it"] { tab.click(fix) }
  expect tab.value(file) == "threads = 3\nuse encryption\ncipher = x\n"
  expect tab.count(css(".problem")) == 0
}

test "the one fix for a repeated setting removes the later line" {
  tab = open_tab("/#setup")
  tab.paste(file, "keep_days = 30\nkeep_days = 365")
  expect tab.texts(css(".problem p")) == ["Line 2: keep_days is already in the file."]
  expect tab.texts(css(".problem button")) == ["Remove it"]
  tab.click("Remove it")
  expect tab.value(file) == "keep_days = 30\n"
}

test "two tabs edit the same file" {
  (first, second) = (open_tab("/#setup"), open_tab("/#setup"))
  first.type(file, "log = debug")
  second.click("Use tape")
  first.type("threads", "3")
  expect first.value(file) == "log = debug\nuse tape\nthreads = 3\n"
  expect second.value(file) == first.value(file)
}

test "a setting that has only a comment isn't taken to have a value" {
  tab = open_tab("/#setup")
  tab.type(file, "keep_days =   # the default is fine")
  expect tab.value("keep_days") == ""
  expect tab.is_disabled("Your guide")
  tab.click("Remove it")
  tab.click("Your guide")
  expect tab.is_visible("keep_days now defaults to 30, not 90")
}

test "a line keeps its comment and its place when she clears its field and types a new value" {
  tab = open_tab("/#setup")
  tab.type(file, "# The disk is slow.\nthreads = 8  # ask Priya\nlog = debug\n")
  tab.type("threads", "")
  expect tab.value(file) == "# The disk is slow.\nlog = debug\n"
  tab.type("threads", "9")
  expect tab.value(file) == "# The disk is slow.\nthreads = 9  # ask Priya\nlog = debug\n"
}

test "a cleared line's comment is gone once she leaves the stage" {
  tab = open_tab("/#setup")
  tab.paste(file, "threads = 8  # slow disk")
  tab.type("threads", "")
  tab.click("Releases")
  tab.click("Your setup")
  tab.type("threads", "9")
  expect tab.value(file) == "threads = 9\n"
}

test "a cleared line keeps its comment though its feature is unticked and ticked again" {
  tab = open_tab("/#setup")
  tab.paste(file, "use schedule\ninterval = 6h  # ask Priya")
  tab.type("interval", "")
  for _ in 0..2 { tab.click("Use schedule") }
  expect tab.value(file) == "use schedule\n"
  tab.type("interval", "12h")
  expect tab.value(file) == "use schedule\ninterval = 12h  # ask Priya\n"
}

test "a line that went with its feature comes back when she fills it in, however that was turned on" {
  tab = open_tab("/#setup")
  tab.paste(file, "use schedule\ninterval = 6h  # ask Priya")
  tab.click("Use schedule")
  tab.type(file, "use schedule")
  tab.type("interval", "12h")
  expect tab.value(file) == "use schedule\ninterval = 12h  # ask Priya\n"
}

test "a comment with quotes in it outlasts the typing of a quoted value" {
  tab = open_tab("/#setup")
  tab.type(file, `source = a  # the "big" disk`)
  tab.type("source", `"My box"`)
  expect tab.value(file) == "source = \"My box\"  # the \"big\" disk\n"
}

test "lines that were put back once don't return after she has deleted them" {
  tab = open_tab("/#setup")
  tab.type(file, "use remote\nretries = 9\n")
  tab.click("Use remote")
  tab.click("Use remote")
  tab.type(file, "log = debug\n")
  tab.click("Use remote")
  expect tab.value(file) == "log = debug\nuse remote\n"
}

test "any control that she changes and changes back leaves her file as it was" {
  set_time_limit(120s)
  text = """
    retries = 9  # flaky line
    # Offsite
    use remote  # since May
    threads = 8
    part_size = 1MB  # keep it "small"
      use tape
    log = debug  # for now

    """
  tab = open_tab("/#setup")
  tab.paste(file, text)
  for name in tab.texts(css(".setting code")) {
    value = tab.value(name)
    for typed in ["", " ", "\"", value] { tab.type(name, typed) }
    expect tab.value(file) == text
  }

  for name in tab.texts(css(".feature code")) {
    for _ in 0..2 { tab.click("Use {name}") }
    expect tab.value(file) == text
  }
}

// The lines of a file. A step clears or fills in its setting, or unticks or ticks its feature.
table Step   | line: Str                    | needs_schedule: Bool {
  interval   | "interval = 6h  # ask Priya" | true
  schedule   | "use schedule  # since May"  | false
  threads    | "threads = 8  # slow disk"   | false
  on_battery | "on_battery = no  # laptop"  | true
}

test "in whatever order she clears, fills in, unticks and ticks, her lines come back as they were" {
  set_time_limit(120s)
  tab = open_tab("/#setup")
  tab.paste(file, Step.all.map(it => "{it.line}\n").join(""))
  var is_in = List.filled(Step.all.size, true)
  for _ in 0..120 {
    step = sim.one_of(Step.all)
    if step.needs_schedule and not is_in[Int(Step.schedule)] { continue }
    is_in[Int(step)] = not is_in[Int(step)]
    if step == :schedule {
      tab.click("Use schedule")
    } else {
      tab.type(step.name, if is_in[Int(step)] { step.line.words().list()[2] } else { "" })
    }

    shown =
      Step.all.filter(it => is_in[Int(it)] and (not it.needs_schedule or is_in[Int(Step.schedule)]))
    expect tab.value(file) == shown.map(it => "{it.line}\n").join("")
  }
}

test "a # that could begin a value or a comment is a problem, and hides no default" {
  tab = open_tab("/")
  tab.click("I have 2.3")
  tab.click("I want 3.0")
  tab.click("Your setup")
  tab.type(file, each("keep_days = #use the default", "keep_days=#90"))
  expect tab.is_disabled("Your guide")
  expect tab.texts(css(".problem p"))
    == ["Line 1: What follows keep_days = begins with #, so it could be a value or a comment."]
  expect tab.texts(css(".problem button")) == ["Put it in quotes", "Remove it"]

  tab.click("Remove it")
  tab.click("Your guide")
  expect tab.texts(css(".chapter h3")) == [
    "Install Godwit 3.0",
    "keep_days now defaults to 30, not 90",
    "verify now defaults to weekly, not never",
    "Run godwit index convert",
  ]
}

test "a chat room is put in quotes, and keeps its comment all the way to her new file" {
  tab = open_tab("/")
  tab.click("I have 3.0")
  tab.click("I want 3.1")
  tab.click("Your setup")
  tab.type(file, "use alerts\nalert_to = #backups  # night shift")
  expect tab.value("alert_to") == "#backups"
  tab.click("Put it in quotes")
  expect tab.value(file) == "use alerts\nalert_to = \"#backups\"  # night shift\n"
  tab.click("Next: follow-ups")
  tab.click("Get alerts in a chat room")
  tab.click("Write my guide")
  expect new_file(tab) == "use chat\nchat_room = \"#backups\"  # night shift\n"
  expect tab.count(css(".alert")) == 0
}

test "the checklist quotes a value that begins with #, and a # inside a word needs no quotes" {
  tab = open_tab("/")
  tab.click("I have 3.0")
  tab.click("Your setup")
  tab.click("Use alerts")
  tab.type("alert_to", "#ops")
  expect tab.value(file) == "use alerts\nalert_to = \"#ops\"\n"
  expect tab.count(css(".problem")) == 0

  tab.click("Releases")
  tab.click("I have 1.2")
  tab.click("Your setup")
  tab.type(file, "use remote\nremote_url = s3://b/p#f")
  expect tab.count(css(".problem")) == 0 and tab.value("remote_url") == "s3://b/p#f"
}

test "an interview that was saved with a bare # reopens at the setup stage, with nothing lost" {
  saved = `{"span":{"have":6,"want":8},"text":"keep_days = #use the default\nuse alerts\n",`
    + `"chosen":["email"],"kept":[[7,"verify"],[8,"verify"],[9,"verify"],[10,"verify"]],`
    + `"done":["7 Install Godwit 3.0 "]}`
  tab = open_blank_tab()
  tab.store(:local, "interview", saved)
  tab.visit(each("/", "/#questions", "/#guide"))
  expect tab.is_visible("What do you use in 2.3?")
  expect tab.value(file) == "keep_days = #use the default\nuse alerts\n"
  expect tab.stored(:local, "interview") == saved

  tab.click("Remove it")
  tab.click("Your guide")
  expect tab.texts(css(".progress")) == ["1 of 7 done"]
  expect new_file(tab) == "use email\nverify = never\n"
}
