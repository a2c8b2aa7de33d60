import ./edits { moving }
import ./lines

fn steps_for(text: Str, history: [Edit]) -> List<Edit> { condense(lines.parse(text), history) }

test "a chain of renames is one step" {
  expect steps_for("a = 1", [moving("a", ["b"]), moving("b", ["c"])]) == [moving("a", ["c"])]
}

test "a rename that's undone is no step" {
  expect steps_for("a = 1", [moving("a", ["b"]), moving("b", ["a"])]).is_empty()
}

test "a change to a name that isn't in the file is no step" {
  expect steps_for("# a = 1\n\nc = 2", [moving("a", ["b"])]).is_empty()
}

test "a setting that's renamed and then removed is just removed" {
  expect steps_for("a = 1", [moving("a", ["b"]), moving("b", [])]) == [moving("a", [])]
}

test "a split that loses one half is a rename" {
  expect steps_for("a = 1", [moving("a", ["b", "c"]), moving("b", [])]) == [moving("a", ["c"])]
}

test "a name is freed before it's used again" {
  history = [moving("b", ["c"]), moving("a", ["b"])]
  expect steps_for("a = 1\nb = 2", history) == history
}

test "two names that trade places do so in one step" {
  history = [moving("a", ["spare"]), moving("b", ["a"]), moving("spare", ["b"])]
  swap = Edit { moves: [Move { from: "a", to: ["b"] }, Move { from: "b", to: ["a"] }] }
  expect steps_for("a = 1\nb = 2", history) == [swap]
}

test "names are changed together only with those that they trade places with" {
  trade = [moving("a", ["spare"]), moving("b", ["a"]), moving("spare", ["b"])]
  round = [moving("c", ["spare"]), moving("d", ["c"]), moving("e", ["d"]), moving("spare", ["e"])]
  steps = steps_for("a = 1\nc = 2\nb = 3\nd = 4\ne = 5", trade.list() + round.list())
  expect steps.map(step => step.moves.map(it => it.from).join(" ")) == ["a b", "c d e"]
}

// With so few names, a generated history often reuses one.
type Name = a | b | c | d | e

fn has_repeats(file: [Line]) -> Bool { Set.of(file.map(line => line.name)).size < file.size }

test "no step writes over a line, if no release did" (changes: List<(Name, Name?, Name?)>) {
  file = lines.parse("a = 1\nb = 2\nc = 3")
  var history = List<Edit>()
  for (from, first, second) in changes {
    history.push(moving(from.name, [first, second].filter_map(to => to.map(it => Text(it.name)))))
    if has_repeats(edits.apply(file, history)) { history.pop() }
  }

  steps = condense(file, history)
  for done in 0..=steps.size { expect not has_repeats(edits.apply(file, steps[..done])) }
  expect steps.size <= file.size
}
