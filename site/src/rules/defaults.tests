import ./edits { Edit, moving }
import ./lines

fn setting(name: Str, default: Str) -> Setting {
  Setting { name, about: "", default, feature: "mail" }
}

fn station(history: [Edit], settings: [Setting]) -> Station {
  Station { edits: history, settings, stopover: none, switched_on: [] }
}

// The lines that would keep the defaults that are raised on a jump over the whole of `route`.
fn raised_over(text: Str, route: [Station]) -> List<Text> {
  last = route.size - 1
  changed(relied_on(lines.parse(text), route, 0, last), route, last)
    .map(it => it.keeping_line().text())
}

fn raised(text: Str, history: [Edit], after: [Setting]) -> List<Text> {
  raised_over(text, [station([], [setting("wait", "5")]), station(history, after)])
}

test "a changed default is raised only for a reader who relies on it" {
  after = [setting("wait", "9")]
  expect raised("use mail", [], after) == ["wait = 5"]
  expect raised("use mail\n# wait = 5", [], after) == ["wait = 5"]
  expect raised("use mail\nwait = 5", [], after).is_empty()
  expect raised("", [], after).is_empty()
}

test "a default is followed through a split, and not confused with a setting that takes its name" {
  after = [setting("send", "5"), setting("fetch", "9"), setting("wait", "1")]
  expect raised("use mail", [moving("wait", ["send", "fetch"])], after) == ["fetch = 5"]
}

test "a new setting is relied on if she uses its feature, whatever that's called by then" {
  wait = Setting { ..setting("wait", "5"), feature: "post" }
  route = [
    station([], []),
    station([moving("mail", ["post"])], [wait]),
    station([], [Setting { ..wait, default: "9" }]),
  ]
  expect raised_over("use mail", route) == ["wait = 5"]
  expect raised_over("", route).is_empty()
}

test "a new setting is compared with its first default, and with no later one" {
  route = [
    station([], []),
    station([], [setting("wait", "5")]),
    station([], [setting("wait", "7")]),
    station([moving("wait", ["pause"])], [setting("pause", "9")]),
    station([], [setting("pause", "5")]),
  ]
  expect raised_over("use mail", route[..2]).is_empty()
  expect raised_over("use mail", route[..4]) == ["pause = 5"]
  expect raised_over("use mail", route).is_empty()
}

test "a new setting is relied on even if it takes the name of one that she set" {
  route = [
    station([], [setting("wait", "5")]),
    station([moving("wait", ["pause"])], [setting("pause", "5"), setting("wait", "1")]),
    station([], [setting("pause", "5"), setting("wait", "2")]),
  ]
  expect raised_over("use mail\nwait = 8", route) == ["wait = 1"]
}

test "a history that could raise a default twice isn't consistent" {
  (wait, pause, later) = (setting("wait", "5"), setting("pause", "7"), setting("wait", "9"))
  merged: List<Station> = [
    station([], [wait, pause]),
    station([moving("pause", ["wait"])], [later]),
  ]
  repeated: List<Station> = [station([], [wait, wait]), station([], [later])]
  vanished: List<Station> = [
    station([], [wait]),
    station([], []),
    station([], [wait]),
    station([], [later]),
  ]
  route = each(merged, repeated, vanished)
  expect raised_over("use mail", route).size == 2
  claim not is_consistent(route)
}
