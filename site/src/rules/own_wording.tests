// The wording of what another product's history can have, and Godwit's doesn't.
import ./helpers { WholeGuide, whole_guide }
import ./lines
import ./reading
import ./stations { Switch }

const opening = """
  product Egret
  file egret.conf
  release 1
  setting a = 1
  feature f
  setting s of f = 1
  release 2

  """

// The guide from release 1 to the last.
fn guide_for(rest: Str, file: Str, chosen: [Text] = [], switched_on: [Switch] = []) -> WholeGuide {
  product = reading.read(opening + rest) catch mistake { panic("{mistake.message}") }
  want = product.releases.size - 1
  whole_guide(product, lines.parse(file), 0, want, chosen: chosen, switched_on: switched_on)
}

fn reasons(rest: Str, file: Str = "") -> List<Text> {
  steps = guide_for(rest, file).chapters[0].instructions[1..].list()
  steps.map(it => "{it.reason.text()} ({it.sources.join(" ")})")
}

fn remarks(rest: Str) -> List<Text> { guide_for(rest, "").chapters[0].remarks }

test "each part of a split is raised with its own note, and not with one that changed nothing" {
  rest = "split a into a, b\ndefault a = 2 | Mine.\nrelease 3\ndefault b = 2 | Other.\ndefault a = 2 | Same."
  expect reasons(rest) == ["Mine. (2)", "Other. You knew this as `a`. (3)"]
}

test "a default that comes back gets one remark, under the name that it ends with" {
  expect remarks("default a = 2\nrename a to b\ndefault b = 1\nrename b to c")
    == ["The default of `c` changed on the way, but is `1` again."]
  expect remarks("default a = 2\nsplit a into b, c\ndefault c = 1")
    == ["The default of `c` changed on the way, but is `1` again."]
  expect remarks("default a = 1").is_empty()
}

test "a step cites a release once, however many of its notes it stands for" {
  expect reasons("rename a to b\nrename b to c | Why.", file: "a = 5") == ["Why. (2)"]
}

test "the guide's own sentences read well after a reason that's missing or unfinished" {
  expect reasons("rename a to b\ndefault b = 2") == ["You knew this as `a`. (2)"]
  expect reasons("rename a to b\ndefault b = 2 | Faster") == ["Faster. You knew this as `a`. (2)"]
  expect reasons("rename a to b\ndefault b = 2 | It`s new")
    == ["You knew this as `a`. It`s new (2)"]

  whole = guide_for("stopover go\nrename a to b | Shorter\nrelease 3\nrename b to a", "a = 5")
  expect whole.markdown.lines().filter(it => it.starts_with("- ") and not it.contains("Install"))
    == [
      "- [ ] Rename `a` to `b`. Shorter. Only for the stopover. You'll undo it later.",
      "- [ ] Run `go`.",
      "- [ ] Rename `b` to `a`.",
    ]
}

fn first_change(rest: Str, file: Str) -> Text {
  guide_for(rest, file).markdown.lines().filter(it => it.starts_with("- "))[1].trim_prefix("- [ ] ")
}

test "removed parts follow the reason in order, whatever the reasons are like" {
  split = "split a into b, c, d, e"
  expect first_change("{split} | It`s new\nremove e, c | Slow\nremove d | Old", "a = 5")
    == "Rename `a` to `b`. It`s new. `e` was removed. Slow. `c` was removed. Slow. `d` was removed. Old"
  expect first_change("{split}\nremove c\nrename e to g | Gone too.\nremove g", "a = 5")
    == "Split `a` into `b` and `d`. `c` was removed. `g` was removed."
}

test "a removed part isn't taken for the line that has its name now" {
  expect first_change("split a into b, c\nremove b | Delete it.\nrename c to b | Shorter.", "a = 5")
    == "Rename `a` to `b`. Shorter. An earlier `b` was removed. Delete it."
}

test "a swap says which parts were removed too, and a step that leaves no line doesn't" {
  split = "split a into b, c | Split.\nremove c | First."
  expect first_change("{split}\nrename s to a\nrename b to s", "a = 5\nuse f\ns = 6")
    == "Swap `a` and `s`. They've traded names, so change them together. `c` was removed. First."
  expect first_change("{split}\nremove b | Last.", "a = 5") == "Remove `a`. Last."
}

test "a default that she keeps, and that then goes to two branches, is warned of at her new file" {
  rest =
    "stopover go\ndefault s = 2\nrelease 3\nfork f\nbranch g takes s as t\nbranch h takes s as u"
  switch = Switch { at: 1, name: "s", value: "1" }
  chapters = guide_for(rest, "use f", chosen: ["g", "h"], switched_on: [switch]).chapters
  expect chapters[1].file_warnings == ["Check `t` and `u`: each has the value of your `s`."]
}

test "a withdrawal's reason is as she wrote it, and there may be nothing left to skip" {
  whole = guide_for("withdrawn | <b>Loses</b> `*.db`\nrelease 3", "")
  warning = "Don't install 2, which was withdrawn. <b>Loses</b> `*.db`"
  expect whole.chapters[0].instructions.map(it => (it.reason.text(), it.warnings))
    == [("", [warning])]
  expect whole.markdown.contains(warning)
}
