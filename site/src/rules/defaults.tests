import ./edits { moving }
import ./lines

fn setting(name: Str, default: Str) -> Setting {
  Setting { name, about: "", default, feature: "mail" }
}

fn raised(text: Str, history: [Edit], after: [Setting]) -> List<Text> {
  changed(lines.parse(text), [setting("wait", "5")], history, after)
    .map(it => it.keeping_line().text())
}

test "a changed default is raised only for a reader who relies on it" {
  after = [setting("wait", "9")]
  expect raised("use mail", [], after) == ["wait = 5"]
  expect raised("use mail\n# wait = 5", [], after) == ["wait = 5"]
  expect raised("use mail\nwait = 5", [], after).is_empty()
  expect raised("", [], after).is_empty()
}

test "a default is followed through a split, and not confused with a setting that takes its name" {
  after = [setting("send", "5"), setting("fetch", "9"), setting("wait", "1")]
  expect raised("use mail", [moving("wait", ["send", "fetch"])], after) == ["fetch = 5"]
}
