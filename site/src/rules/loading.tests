import ./examples { examples }
import ./keeping { Choice }
import ./reading
import ./samples { heron, heron_with, stint, stint_with }
import ./saves
import ./stations { Switch }

pub const at_work = Interview {
  history: heron,
  span: Span { have: 1, want: 2 },
  text: "use cache\n",
  chosen: ["disk"],
  choices: [Choice { switch: Switch { at: 2, name: "disk_size", value: "64MB" }, stops: [2] }],
  done: ["2 Install Heron 3.0 "],
}

// The interview afterward, and what she's asked about first.
fn after_loading(before: Interview, text: Str) -> (Interview, Text) {
  current = saves.product_of(before.history) else panic("her history can't be read")
  next = reading.read(text) catch mistake { panic("{mistake.message}") }
  lost = losses(before, current, next)
  asked = [(lost.answers, "answers"), (lost.interview, "interview"), (lost.history, "history")]
  (load(before, current, next, text), asked.filter(it => it.0).map(it => Text(it.1)).join(" "))
}

test "a changed history keeps her file and her two releases, and nothing else" {
  text = heron_with([(8, "release 1.5\nrelease 2.0")])
  loaded = Interview { history: text, span: Span { have: 2, want: 3 }, text: "use cache\n" }
  expect after_loading(at_work, text) == (loaded, "answers")
  expect after_loading(loaded, heron).1 == ""
}

test "she gets the first and the last release if hers have gone, or have changed places" {
  text = each(
    heron_with([(8, "release 2.1")]),
    heron_with([(12, "release 3.1")]),
    heron_with([(8, "release 3.0"), (12, "release 2.0")]),
  )
  expect after_loading(at_work, "{text}\nrelease 4.0").0.span == Span { have: 0, want: 3 }
}

// The versions that she has and wants once `text` is loaded over Stint with nothing withdrawn.
fn versions_after(have: Size, want: Size, text: Str) -> Text fails reading.Mistake {
  before = Interview { history: stint_with([(7, ""), (14, "")]), span: Span { have, want } }
  (span, releases) = (after_loading(before, text).0.span, reading.read(text).releases)
  "{releases[span.have].version} to {releases[span.want].version}"
}

test "if the release that she wanted is withdrawn she wants the latest, and keeps hers if it's earlier" {
  expect versions_after(2, 4, stint) == "1.2 to 2.0"
  expect versions_after(1, 4, stint) == "1.1 to 2.0"
  expect versions_after(3, 4, stint) == "1.0 to 2.0"
  expect versions_after(0, 1, stint) == "1.0 to 2.0"
  expect versions_after(3, 4, "{stint}release 2.2") == "2.0 to 2.2"
  expect versions_after(2, 4, stint_with([(10, "release 1.3")])) == "1.0 to 2.0"
  expect versions_after(3, 4, stint_with([(12, "withdrawn")])) == "1.0 to 1.2"

  // The two have changed places.
  expect versions_after(1, 2, stint_with([(6, "release 1.2"), (10, "release 1.1")])) == "1.1 to 2.0"
}

test "any other withdrawal leaves her releases alone, and none is picked for her" {
  expect versions_after(1, 2, stint) == "1.1 to 1.2"
  expect versions_after(2, 4, stint_with([(13, "release 2.2")])) == "1.0 to 2.0"
  expect versions_after(1, 2, stint_with([(1, "product Egret")])) == "1.0 to 2.0"
}

test "an unchanged history changes nothing, though her new comments are saved" {
  expect after_loading(at_work, heron) == (at_work, "")
  text = "# Mine\n{heron}"
  expect after_loading(at_work, text) == (Interview { ..at_work, history: text }, "")
  studio = examples[1].answers
  expect after_loading(studio, godwit.text.trim()) == (studio, "")
}

test "another product starts a blank interview, and she's asked about only what's hers" {
  blank = Interview { history: heron, span: Span { have: 0, want: 2 } }
  expect after_loading(each(Interview {}, examples[1].answers), heron) == (blank, "")
  expect after_loading(Interview { text: "log = 1" }, heron) == (blank, "interview")
  expect after_loading(blank, godwit.text) == (Interview {}, "history")
  expect after_loading(at_work, heron_with([(1, "product Egret")])).1 == "answers interview history"
}

test "she's asked before Godwit's own history replaces her version of it" {
  edited = Interview { history: "{godwit.text}release 5.0", text: "log = 1" }
  expect after_loading(edited, godwit.text) == (Interview { text: "log = 1" }, "history")
}

test "under her own history, an example's answers are her own work" {
  var reader = Interview { ..examples[1].answers, history: godwit.text.replace("Godwit", "Avocet") }
  expect reader.has_own_work()
  reader.set_text("use bucket")
  expect reader.chosen == ["cloud", "chat"]
}
