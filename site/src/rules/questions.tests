import ./godwit { releases }
import ./lines

fn asked(text: Str, chosen: [Text] = []) -> List<Text> {
  to_ask(lines.parse(text), releases[1..], chosen).map(it => "{it.version} {it.fork.feature}")
}

test "only a feature that she uses, and that forked, is asked about" {
  expect asked("use schedule\nuse tape\ntimeout = 5s\n# use remote").is_empty()
  expect asked("use alerts\nuse remote") == ["2.0 remote", "3.1 alerts"]
  expect to_ask(lines.parse("use remote"), releases[1..3], []).is_empty()
}

test "a second fork is asked about only on the branch that reaches it" {
  expect asked("use remote", ["ssh"]) == ["2.0 remote"]
  expect asked("use remote", ["bucket"]) == ["2.0 remote", "3.2 bucket"]
}
