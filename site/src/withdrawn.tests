// A history in which some releases were taken down.
import json
import test_tabs { BrowserTab, css }
import ./helpers { go_to_guide, load_history, markdown_of, new_file, open_with_history }
import ./rules/interview { Interview, Span }
import ./rules/samples { heron_with, stint, stint_with }

with test_tabs

const versions: List<Text> = ["1.0", "1.1", "1.2", "2.0", "2.1"]

// `verb` is "have" or "want".
fn offered(tab: BrowserTab, verb: Str) -> List<Text> {
  versions.filter(it => not tab.is_disabled("I {verb} {it}"))
}

fn goes(tab: BrowserTab, have: Str, want: Str) -> Bool {
  tab.is_checked("I have {have}") and tab.is_checked("I want {want}")
}

test "a withdrawn release is marked, and she can have it but is never taken to want it" {
  tab = open_with_history(stint)
  expect goes(tab, "1.0", "2.0")
  expect tab.texts(css(".release:has(.withdrawal) b")) == ["1.1", "2.1"]
  expect tab.texts(css(".withdrawal")) == ["Withdrawn It can lose data.", "Withdrawn"]
  expect offered(tab, "want") == ["1.2", "2.0"]
  expect offered(tab, "have") == ["1.0", "1.1", "1.2"]

  tab.click("I want 1.2")
  tab.click("I have 1.2")
  tab.reload()
  expect goes(tab, "1.2", "2.0")
  tab.click("Start over")
  expect goes(tab, "1.0", "2.0")
}

test "a history that withdraws the release that she wanted asks first, and keeps her file" {
  set_time_limit(120s)
  (had, file, has) = each(("1.2", "listen = 8080", "1.2"), ("2.0", "address = 8080", "1.0"))
  tab = open_with_history(stint_with([(14, "")]))
  go_to_guide(tab, had, "2.1", file)
  tab.click("Step 1 is done")
  tab.click("Releases")
  load_history(tab, stint)
  expect tab.is_visible("Load the changed history?")
  tab.click("Discard")
  expect goes(tab, has, "2.0")
  tab.click("Your setup")
  expect tab.value("Your settings file") == file
  if has == had {
    tab.click("Your guide")
    expect tab.texts(css(".progress")) == ["0 of 2 done"]
  }
}

test "a tab that hasn't heard of a withdrawal can't want that release" {
  set_time_limit(120s)
  tab = open_with_history(stint_with([(14, "")]))
  tab.click("I want 1.2")
  saved = json.encode(Interview { history: stint, span: Span { have: 0, want: 2 } })
  tab.store(:local, "interview", saved, is_heard: false)
  tab.click(each("I want 2.1", "I have 2.0"))
  expect tab.stored(:local, "interview") == saved and goes(tab, "1.0", "1.2")
}

test "a withdrawal that's a mistake is refused at its line, and nothing else changes" {
  set_time_limit(120s)
  tab = open_with_history(stint)
  tab.click("I have 1.1")
  saved = tab.stored(:local, "interview")
  for (text, number) in [
    (stint_with([(3, "withdrawn\nrelease 1.0")]), 3),
    (stint_with([(8, "withdrawn\nrename port to listen")]), 8),
    (stint.lines()[..9].join("\n"), 7),
  ] {
    load_history(tab, text)
    expect tab.texts(css(".editor [role=alert] b")) == ["Line {number}:"]
    expect tab.value("History") == text and tab.stored(:local, "interview") == saved
  }
}

// Checks what the first install says, on the page and on paper, and gives the Markdown.
fn expect_install(tab: BrowserTab, reason: Str, warnings: [Text]) -> Text {
  markdown = markdown_of(tab)
  for is_printing in [true, false] {
    tab.set_printing(is_printing)
    expect tab.texts(css(".chapter li:first-child .reason")).join("") == reason
    expect tab.texts(css(".chapter li:first-child .alert")) == warnings
  }

  markdown
}

const not_yet = "Don't start it until your settings are ready."
const dont_install = "Don't install 1.1, which was withdrawn. It can lose data."

test "an install that passes over a withdrawn release warns of it, and its notes still apply" {
  set_time_limit(120s)
  tab = open_with_history(stint)
  go_to_guide(tab, "1.0", "2.0", "port = 8080\n")
  expect tab.is_visible("For you, 3 change notes come down to 3 steps, with no stopover.")
  expect tab.texts(css(".chapter h3"))
    == ["Install Stint 2.0", "Rename port to address", "retries now defaults to 5, not 3"]
  text = expect_install(tab, "You can skip 1.2. {not_yet}", [dont_install])
  expect text.contains("Install Stint 2.0. You can skip 1.2. {not_yet}\n  > **{dont_install}**\n")
  expect not text.contains("2.1") and not tab.screen().contains("2.1")
  expect new_file(tab, name: "stint.conf") == "address = 8080\n"
}

test "her first install says that she has a withdrawn release" {
  tab = open_with_history(stint)
  go_to_guide(tab, "1.1", "1.2", "listen = 8080\n")
  expect tab.texts(css(".chapter h3")) == ["Install Stint 1.2"]
  warning = "You have 1.1, which was withdrawn. It can lose data."
  expect expect_install(tab, "", [warning]).contains("Install Stint 1.2.\n  > **{warning}**\n")
  expect new_file(tab, name: "stint.conf") == "listen = 8080\n"
}

test "several withdrawn releases are warned of in order, with or without a reason" {
  set_time_limit(120s)
  tab = open_with_history("{stint}release 2.2")
  go_to_guide(tab, "1.0", "2.2", "port = 8080\n")
  (reason, second) =
    ("You can skip 1.2 and 2.0. {not_yet}", "Don't install 2.1, which was withdrawn.")
  expect expect_install(tab, reason, [dont_install, second])
    .contains("{reason}\n  > **{dont_install}**\n  > **{second}**\n")
  expect tab.texts(css(".chapter h3")).last() == "retries now defaults to 9, not 3"
  expect new_file(tab, name: "stint.conf") == "address = 8080\n"
}

// Heron's 2.0 is a stopover for those who use `cache`.
const bad_stopover = heron_with([(8, "release 2.0\nwithdrawn | It can lose data.")])

test "if she'd have to stop at a withdrawn release, she gets no guide and is told why" {
  tab = open_with_history(bad_stopover)
  go_to_guide(tab, "1.0", "3.0", "use cache", answers: ["On disk"])
  expect tab.texts(css("h1")) == ["There's no guide from 1.0 to 3.0"]
  expect tab.has_text(css(".lede"), "For you, 2.0 is a stopover that can't be skipped")
  expect tab.texts(css("main .alert"))
    == ["Don't install 2.0, which was withdrawn. It can lose data."]
  expect tab.count(css("main button")) == 0 and not tab.screen().contains("Install")
}

test "she does get one if she needn't stop there" {
  tab = open_with_history(bad_stopover)
  go_to_guide(tab, "1.0", "3.0", "")
  expect tab.texts(css(".chapter h2")) == ["Arrive at 3.0"]
  _ = expect_install(tab, not_yet, ["Don't install 2.0, which was withdrawn. It can lose data."])
}

test "or if she already has it, and then she's still reminded of its command" {
  tab = open_with_history(bad_stopover)
  go_to_guide(tab, "2.0", "3.0", "use cache", answers: ["On disk"])
  reminder = "If you upgraded to 2.0 and haven't run heron cache rebuild, do that first. "
    + "Only 2.0 reads the old cache. {not_yet}"
  _ = expect_install(tab, reminder, ["You have 2.0, which was withdrawn. It can lose data."])
}
