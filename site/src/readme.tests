// Follows the example in README.md, so that it goes on running as it's shown.
import test_tabs { css }
import ./helpers { markdown_of, new_file, open_with_history, paste_over }

with test_tabs

const readme: Str = embed "../../README.md"

fn block(language: Str, place: Size) -> Text {
  readme.split_text("```{language}\n").list()[1 + place].cut_text("```").0
}

test "the example gives the steps and the new file that README.md shows" {
  tab = open_with_history(block("text", 0))
  expect tab.is_checked("I have 1.0") and tab.is_checked("I want 3.0")
  tab.click("Next: what you use")
  expect tab.texts(css("aside h2")) == ["Your tern.conf"]
  paste_over(tab, "Your settings file", block("ini", 0))
  tab.click("Next: follow-ups")
  tab.click("Write my guide")

  steps = markdown_of(tab).lines().filter_map(it => it.strip_prefix("- [ ] ")).map(it => Text(it))
  numbered = List.filled_by(steps.size, i => "{i + 1}. {steps[i]}\n").join("")
  expect readme.contains("You get these three steps.\n\n{numbered}\n")
  tab.click("Keep keep_days at 90")
  expect new_file(tab, name: "tern.conf") == block("ini", 1)
}
